// Finds the cheapest ways over the links as they are at one tick, whatever the routers believe.
import graph
import ./drift { LinkState }
import ./mesh { Mesh }

// The links that are up, and their latencies in microseconds.
pub type LiveMesh { links: graph.Network, latencies: List<u32> }

pub fn LiveMesh.new(network: Mesh, states: [LinkState]) -> LiveMesh {
  var ends = List<(Int, Int)>(), latencies = List<u32>()
  for index, link in network.links.values {
    if not states[index].is_up { continue }
    ends.push((network.routers.position_of(link.ends.0), network.routers.position_of(link.ends.1)))
    latencies.push(u32(states[index].latency.units))
  }

  links = graph.Network.undirected(network.routers.size(), ends)
    else panic("a mesh that can be emulated has under 2^30 routers and links")
  LiveMesh { links, latencies }
}

// Returns the cost in microseconds of each router's cheapest way to the router at this position, or
// none if it has no way there.
pub fn LiveMesh.costs_to(self, destination: Size) -> List<Int?> {
  paths = @links.shortest_paths([destination], @latencies)
  List.filled_by(paths.node_count, router => paths.cost(router))
}
