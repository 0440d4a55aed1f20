// Works out what happens to a probe that follows the next hops to one destination.
import ./mesh { Latency }

part forwarding_rules

// Where a router sends a probe, as a position among the mesh's routers, and how long that takes.
pub data Hop { to: Size, latency: Latency }

pub type Fate =
  | delivered(Int)  // This holds the microseconds that it took.
  | looped
  | dropped

// Returns the fate of a probe from each router. Probes that meet share the rest of their way, so
// each hop is followed only once.
pub fn fates(hops: [Hop?], destination: Size) -> List<Fate> {
  claim result.size == hops.size
  claim every sender in 0..hops.size { is_fate(hops, destination, sender, result[sender]) }

  // A router counts as dropping its probes until it's visited, and then as looping them until its
  // walk has ended. So a walk that comes to a router twice ends as it should.
  var fates = List.filled(hops.size, Fate.dropped), is_visited = List.filled(hops.size, false)
  fates[destination] = :delivered(0)
  is_visited[destination] = true
  proof shows_fate(hops, destination, destination, fates[destination], Steps { count: 0 })

  var trail = List<(Size, Hop)>()
  for sender in 0..hops.size {
    invariant trail.is_empty() and is_visited[destination]
    invariant every each in 0..sender { is_visited[each] or hops[each] is none }
    invariant every each in 0..hops.size {
      if is_visited[each] {
        is_fate(hops, destination, each, fates[each])
      } else {
        fates[each] is :dropped
      }
    }

    // Walk on until a dead end, or a router that's been visited.
    var router: Size = sender
    while not is_visited[router] and hops[router] is some(hop) {
      invariant is_visited[destination] and (router == sender or is_visited[sender])
      invariant every each in 0..sender { is_visited[each] or hops[each] is none }
      invariant is_trail(hops, destination, trail, router)
      invariant every step in trail { is_visited[step.0] }
      invariant every each in 0..hops.size {
        if is_visited[each] {
          is_fate(hops, destination, each, fates[each])
            or (fates[each] is :looped and any step in trail { step.0 == each })
        } else {
          fates[each] is :dropped
        }
      }

      is_visited[router] = true
      fates[router] = :looped
      trail.push((router, hop))
      router = hop.to
    }

    // The fate of the router that stopped the walk is right, even if it's on the trail.
    prove if not is_visited[router] { ends_as(hops, destination, router, fates[router], 0) }
    prove every index, step in trail {
      if step.0 == router { ends_as(hops, destination, router, :looped, 0) }
    } by {
      follows_trail(hops, destination, trail, router, index)
    }

    // Pass that fate back along the trail.
    while trail.pop() is some((passed, hop)) {
      invariant is_trail(hops, destination, trail, router) and router < hops.size
      invariant is_fate(hops, destination, router, fates[router])
      invariant every step in trail { is_visited[step.0] }
      invariant every each in 0..hops.size {
        if is_visited[each] {
          is_fate(hops, destination, each, fates[each]) or any step in trail { step.0 == each }
        } else {
          fates[each] is :dropped
        }
      }

      fate = fates[router].after(hop)
      proof one_hop_more(hops, destination, passed, hop, fates[router], fate)
      fates[passed] = fate
      router = passed
    }
  }

  prove every each in 0..hops.size {
    if not is_visited[each] { ends_as(hops, destination, each, fates[each], 0) }
  }

  fates
}

// The fate of a probe that takes this hop first, and then meets this fate.
fn Fate.after(self, hop: Hop) -> Fate {
  match self {
    :delivered(micros) => :delivered(hop.latency.units + micros)
    :looped | :dropped => self
  }
}
