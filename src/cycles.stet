// Finds the cycles in a graph where each node has at most one next node.

// When a node was first reached: on the walk from which node, and after how many hops.
data Visit { start: Int, hops: Size }

// Returns each cycle once, in the order of its hops, beginning with its lowest node. It takes time
// in proportion to the number of nodes.
pub fn find(next: [Size?]) -> List<List<Size>> {
  // Everything that's returned is a cycle.
  claim every cycle in result { is_cycle(next, cycle) }

  // None is returned twice, and each is always written the same way.
  claim every node: Size { result.count(cycle => cycle.has(node)) <= 1 }
  claim every cycle in result { begins_with_lowest(cycle) }

  // Every node that some number of hops brings back to itself is in one of them.
  claim every node: Size {
    every hops: Size {
      if hops > 0 and follow(next, node, hops) == node { is_in_any(result, node) }
    }
  }

  var cycles = List<List<Size>>(), trail = List<Size>()
  var visits: List<Visit?> = List.filled(next.size, none)
  for start in 0..next.size {
    // Only a cycle that was found can bring a visited node back to itself.
    invariant every node in 0..next.size {
      if visits[node] is some(visit) {
        visit.start < start and is_explained(next, visits, cycles, node)
      }
    }

    invariant every cycle in cycles {
      every node in cycle { node < visits.size and visits[node] is not none }
    }

    invariant every node: Size { cycles.count(cycle => cycle.has(node)) <= 1 }

    end = walk(next, start, edit visits, edit trail)

    // A walk that runs into itself has closed a cycle. One that runs into an earlier walk hasn't.
    if end is some(node) and visits[node] is some(visit) and visit.start == start {
      cycles.push(from_lowest(next, trail[visit.hops..]))
    }
  }

  prove every node: Size {
    every hops: Size {
      if hops > 0 and follow(next, node, hops) == node { is_in_any(cycles, node) }
    }
  } by {
    ends_downstream(next, visits, cycles, node, hops)
  }

  cycles
}

// Follows the hops from `start` for as long as the nodes are new, and leaves those nodes in
// `trail`. Returns the node that stopped it, or none at a dead end.
fn walk(next: [Size?], start: Size, edit visits: List<Visit?>, edit trail: List<Size>) -> Size? {
  proved require start < next.size == visits.size

  claim is_walk(next, start, old visits, visits, trail, result)
  claim if result is some(node) { node < visits.size and visits[node] is not none }

  trail.clear()
  var ahead: Size? = start
  while ahead is some(node) and visits[node] is none {
    // The trail so far is a chain of hops from the start, and nothing else has been marked.
    invariant is_walk(next, start, old visits, visits, trail, ahead)

    visits[node] = Visit { start, hops: trail.size }
    trail.push(node)
    ahead = next[node]
  }

  ahead
}

fn from_lowest(next: [Size?], cycle: [Size]) -> List<Size> {
  proved require is_cycle(next, cycle)

  claim is_cycle(next, result) and begins_with_lowest(result)
  claim every node in result { cycle.has(node) }
  claim every node in cycle { result.has(node) }

  lowest = cycle.find_min_by(node => node) else panic("a cycle has a node")
  cycle[lowest..] + cycle[..lowest]
}

// The nodes are all different, each leads to the one after it, and the last leads to the first.
pub spec fn is_cycle(next: [Size?], nodes: [Size]) -> Bool {
  nodes.size > 0
    and (every node in nodes { node < next.size })
    and (every i in 0..nodes.size {
      every j in 0..i { nodes[i] != nodes[j] }
    })
    and (every i in 1..nodes.size { next[nodes[i - 1]] == nodes[i] })
    and next[nodes[nodes.size - 1]] == nodes[0]
}

pub spec fn begins_with_lowest(nodes: [Size]) -> Bool {
  every node in nodes { nodes[0] <= node }
}

// Where this many hops lead from a node, or none if they come to a dead end.
pub spec fn follow(next: [Size?], node: Size, hops: Int) -> Size? {
  if hops <= 0 { return node }
  try next.get(try follow(next, node, hops - 1))
}

pub spec fn is_in_any(cycles: [List<Size>], node: Size) -> Bool {
  any cycle in cycles { cycle.has(node) }
}

// `trail` leads from `start` to just before `ahead`, and its nodes are the ones newly visited.
spec fn is_walk(
  next: [Size?],
  start: Size,
  before: [Visit?],
  visits: [Visit?],
  trail: [Size],
  ahead: Size?,
) -> Bool {
  before.size == visits.size == next.size
    and (every hops, node in trail {
      node < next.size
        and before[node] is none
        and visits[node] is some(visit)
        and visit.start == start
        and visit.hops == hops
    })
    and (every node in 0..next.size {
      visits[node] == before[node]
        or (visits[node] is some(visit) and visit.hops < trail.size and trail[visit.hops] == node)
    })
    and (every i in 1..trail.size { next[trail[i - 1]] == trail[i] })
    and if trail.size == 0 {
      ahead == start
    } else {
      trail[0] == start and ahead == next[trail[trail.size - 1]]
    }
}

// The second node is in an earlier walk than the first, or later in the same one. No chain of such
// steps comes back to where it began.
spec fn is_downstream(visits: [Visit?], from: Size, to: Size) -> Bool {
  from < visits.size
    and to < visits.size
    and visits[from] is some(a)
    and visits[to] is some(b)
    and (b.start < a.start or (b.start == a.start and b.hops > a.hops))
}

// The node's hop goes into a cycle that was found, or else downstream.
spec fn is_explained(next: [Size?], visits: [Visit?], cycles: [List<Size>], node: Int) -> Bool {
  if not 0 <= node < next.size { return false }
  to = next[node] else return true
  is_in_any(cycles, to) or is_downstream(visits, node, to)
}

proof fn ends_downstream(
  next: [Size?],
  visits: [Visit?],
  cycles: [List<Size>],
  node: Size,
  hops: Size,
) {
  require every cycle in cycles { is_cycle(next, cycle) }
  require every other in 0..next.size { is_explained(next, visits, cycles, other) }

  claim if hops > 0 and follow(next, node, hops) is some(end) {
    is_in_any(cycles, end) or is_downstream(visits, node, end)
  }

  if hops > 0 { ends_downstream(next, visits, cycles, node, hops - 1) }
}
