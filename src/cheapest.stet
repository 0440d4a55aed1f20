// Finds the cheapest ways over the links as they are at one tick, whatever the routers believe.
import graph
import ./drift { LinkState }
import ./mesh { Mesh }

// The links that are up, with the positions of their ends and their latencies in microseconds.
pub type LiveMesh { ends: List<(Int, Int)>, latencies: List<u32>, links: graph.Network }
  claim @latencies.size == @ends.size
  claim graph.Network.undirected(@links.graph.node_count, @ends) is some(built)
    and identical(built, @links)

pub spec fn LiveMesh.joins(self, a: Int, b: Int, micros: Int) -> Bool {
  any index in 0..@ends.size {
    (@ends[index] == (a, b) or @ends[index] == (b, a)) and @latencies[index] == micros
  }
}

pub spec fn LiveMesh.has_links_of(self, network: Mesh, states: [LinkState]) -> Bool {
  every index, link in network.links.values {
    if states.get(index) is some(state) and state.is_up {
      (a, b) = link.ends
      @joins(network.routers.position_of(a), network.routers.position_of(b), state.latency.units)
    }
  }
}

pub fn LiveMesh.new(network: Mesh, states: [LinkState]) -> LiveMesh {
  claim result.has_links_of(network, states)

  var ends = List<(Int, Int)>(), latencies = List<u32>()
  for index, link in network.links.values {
    if not states[index].is_up { continue }
    ends.push((network.routers.position_of(link.ends.0), network.routers.position_of(link.ends.1)))
    latencies.push(u32(states[index].latency.units))
  }

  links = graph.Network.undirected(network.routers.size(), ends)
    else panic("a mesh that can be emulated has under 2^30 routers and links")
  LiveMesh { ends, latencies, links }
}

// Returns the cost in microseconds of each router's cheapest way to the router at this position, or
// none if it has no way there.
pub fn LiveMesh.costs_to(self, destination: Size) -> List<Int?> {
  claim destination < result.size and result[destination] == 0

  // No link offers a router anything cheaper.
  claim every a: Int {
    every b: Int {
      every micros: Int {
        if @joins(a, b, micros) { cost_at(result, a) <= micros + cost_at(result, b) }
      }
    }
  }

  // allow(slow-guard): it loops over the starts, and there is only one, so it costs one comparison.
  paths = @links.shortest_paths([destination], @latencies)
  List.filled_by(paths.node_count, router => paths.cost(router))
}

// Having no way counts as the highest cost that there is.
pub spec fn cost_at(costs: [Int?], router: Int) -> Int {
  if costs.get(router) is some(some(cost)) { cost } else { Int.max_value() }
}
