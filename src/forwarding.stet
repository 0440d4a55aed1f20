// Works out what happens to a probe that follows the next hops to one destination.
import ./mesh { Latency }

// Where a router sends a probe, as a position among the mesh's routers, and how long that takes.
pub data Hop { to: Size, latency: Latency }

pub type Fate =
  | delivered(Int)  // This holds the microseconds that it took.
  | looped
  | dropped

// Returns the fate of a probe from each router. Probes that meet share the rest of their way, so
// each hop is followed only once.
pub fn fates(hops: [Hop?], destination: Size) -> List<Fate> {
  // A router counts as dropping its probes until it's visited, and then as looping them until its
  // walk has ended. So a walk that comes to a router twice ends as it should.
  var fates = List.filled(hops.size, Fate.dropped), is_visited = List.filled(hops.size, false)
  fates[destination] = :delivered(0)
  is_visited[destination] = true

  var trail = List<(Size, Hop)>()
  for sender in 0..hops.size {
    var router: Size = sender
    while not is_visited[router] and hops[router] is some(hop) {
      is_visited[router] = true
      fates[router] = :looped
      trail.push((router, hop))
      router = hop.to
    }

    while trail.pop() is some((passed, hop)) { fates[passed] = fates[hop.to].after(hop) }
  }

  fates
}

// The fate of a probe that takes this hop first, and then meets this fate.
fn Fate.after(self, hop: Hop) -> Fate {
  match self {
    :delivered(micros) => :delivered(hop.latency.units + micros)
    :looped | :dropped => self
  }
}
