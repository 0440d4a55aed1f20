// Sends probes along the routes, and counts what they suffer.
import idmap { Id }
import ./cheapest { LiveMesh }
import ./drift { LinkState }
import ./engine { Engine }
import ./forwarding { Fate, Hop }
import ./mesh { Mesh, Router }
import ./routing { Table }

pub data Tally {
  delivered: Size = 0,
  looped: Size = 0,
  dropped: Size = 0,
  extra_micros: i128 = 0,  // the delivered probes' extra delays, added up
}

pub fn Tally.lost(self) -> Int { @looped + @dropped }

pub fn Tally.sent(self) -> Int { @delivered + @lost() }

// Sends the probes of the engine's latest tick to each of these destinations.
pub fn Tally.probe(edit self, state: Engine, destinations: [Id<Router>]) {
  live = LiveMesh.new(state.network, state.links)
  for destination in destinations {
    position = state.network.routers.position_of(destination)
    hops = hops_of(state.network, state.links, state.destinations[position].table)
    @count_all(forwarding.fates(hops, position), live.costs_to(position), position)
  }
}

fn hops_of(network: Mesh, links: [LinkState], table: Table) -> List<Hop?> {
  table.routes.map(route => route.path.map(path => Hop {
    to: network.routers.position_of(path.port.neighbor),
    latency: links[network.links.position_of(path.port.link)].latency,
  }))
}

// A router that has no way to the destination sends nothing.
fn Tally.count_all(edit self, fates: [Fate], least_costs: [Int?], destination: Size) {
  for sender, fate in fates {
    if sender == destination { continue }
    least = least_costs[sender] else continue
    match fate {
      :delivered(micros) => {
        @delivered += 1
        @extra_micros += micros - least
      }
      :looped => @looped += 1
      :dropped => @dropped += 1
    }
  }
}
