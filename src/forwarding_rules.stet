// What a probe's fate means, by following it a hop at a time. None of this calls the code that it
// judges.
part of forwarding

// Unlike an Int, this has no limit.
pub spec data Steps { count: Int }

pub spec fn is_fate(hops: [Hop?], destination: Size, sender: Int, fate: Fate) -> Bool {
  any steps: Steps { ends_as(hops, destination, sender, fate, steps.count) }
}

// After this many hops, the probe has arrived, or met a router with no route, or met one that it
// will come to again.
pub spec fn ends_as(hops: [Hop?], destination: Size, sender: Int, fate: Fate, count: Int) -> Bool {
  end = place_after(hops, destination, sender, count) else return false
  count >= 0 and match fate {
    :delivered(micros) => end == destination and micros == delay_after(hops, sender, count)
    :dropped => end != destination and hop_from(hops, end) is none
    :looped => any lap: Int { lap > 0 and place_after(hops, destination, end, lap) == end }
  }
}

// Where a probe is after this many hops, or none if it doesn't take so many.
pub spec fn place_after(hops: [Hop?], destination: Size, router: Int, count: Int) -> Int? {
  if count <= 0 { return router }
  if router == destination { return none }
  place_after(hops, destination, (try hop_from(hops, router)).to, count - 1)
}

pub spec fn delay_after(hops: [Hop?], router: Int, count: Int) -> Int {
  if count <= 0 { return 0 }
  hop = hop_from(hops, router) else return 0
  hop.latency.units + delay_after(hops, hop.to, count - 1)
}

pub spec fn hop_from(hops: [Hop?], router: Int) -> Hop? { try hops.get(router) }

// Each step is a router and its hop, which leads to the next step's router, or at last to `end`.
spec fn is_trail(hops: [Hop?], destination: Size, trail: [(Size, Hop)], end: Size) -> Bool {
  every index, step in trail {
    step.0 != destination
      and step.0 < hops.size
      and hops[step.0] == step.1
      and step.1.to == if index + 1 < trail.size { trail[index + 1].0 } else { end }
  }
}

proof fn follows_trail(
  hops: [Hop?],
  destination: Size,
  trail: [(Size, Hop)],
  end: Size,
  index: Int,
) {
  require is_trail(hops, destination, trail, end), 0 <= index < trail.size

  claim place_after(hops, destination, trail[index].0, trail.size - index) == end

  decreases trail.size - index

  if index + 1 < trail.size { follows_trail(hops, destination, trail, end, index + 1) }
}

proof fn one_hop_more(
  hops: [Hop?],
  destination: Size,
  router: Size,
  hop: Hop,
  onward: Fate,
  fate: Fate,
) {
  require router != destination, hop_from(hops, router) == hop
  require is_fate(hops, destination, hop.to, onward)
  require match onward {
    :delivered(rest) => fate is :delivered(micros) and micros == hop.latency.units + rest
    :looped | :dropped => fate == onward
  }

  claim is_fate(hops, destination, router, fate)

  prove every steps: Steps {
    if ends_as(hops, destination, hop.to, onward, steps.count) {
      is_fate(hops, destination, router, fate)
    }
  } by {
    shows_fate(hops, destination, router, fate, Steps { count: steps.count + 1 })
  }
}

proof fn shows_fate(hops: [Hop?], destination: Size, sender: Int, fate: Fate, steps: Steps) {
  require ends_as(hops, destination, sender, fate, steps.count)

  claim is_fate(hops, destination, sender, fate)
}
