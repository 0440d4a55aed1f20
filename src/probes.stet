// Sends probes along the routes, and counts what they suffer.
import idmap { Id }
import ./cheapest { LiveMesh, cost_at }
import ./drift { LinkState }
import ./engine { Engine }
import ./forwarding { Fate, Hop, Steps }
import ./mesh { Mesh, Router }
import ./routing { Table }

part probes_rules

pub data Tally {
  delivered: Size = 0,
  looped: Size = 0,
  dropped: Size = 0,
  extra_micros: i128 = 0,  // the delivered probes' extra delays, added up
}

pub fn Tally.lost(self) -> Int { @looped + @dropped }

pub fn Tally.sent(self) -> Int { @delivered + @lost() }

// Sends the probes of the engine's latest tick to each of these destinations.
pub fn Tally.probe(edit self, state: Engine, destinations: [Id<Router>]) {
  // Each destination's probes are counted once, with the fates that its next hops give them.
  claim Tally.count_all.calls.size == destinations.size
  claim before Tally.count_all(_, fates, _, position) {
    destinations.get(Tally.count_all.calls.size) == state.network.routers.id_at(position)
      and fates.size == state.network.routers.values.size
      and every sender, fate in fates {
        forwarding.is_fate(
          true_hops(state.network, state.links, state.destinations[position].table),
          position,
          sender,
          fate,
        )
      }
  }

  live = LiveMesh.new(state.network, state.links)
  for destination in destinations {
    position = state.network.routers.position_of(destination)
    table = state.destinations[position].table
    hops = hops_of(state.network, state.links, table)
    fates = forwarding.fates(hops, position)
    least_costs = live.costs_to(position)
    prove every router in 0..hops.size {
      if hops[router] is some(hop) { live.joins(router, hop.to, hop.latency.units) }
    } by {
      hop_is_live(state.network, state.links, table, live, router)
    }

    proof none_is_faster(hops, position, least_costs, fates)
    @count_all(fates, least_costs, position)
  }
}

fn hops_of(network: Mesh, links: [LinkState], table: Table) -> List<Hop?> {
  claim result == true_hops(network, links, table)

  table.routes.map(route => route.path.map(path => Hop {
    to: network.routers.position_of(path.port.neighbor),
    latency: links[network.links.position_of(path.port.link)].latency,
  }))
}

// A router that has no way to the destination sends nothing.
fn Tally.count_all(edit self, fates: [Fate], least_costs: [Int?], destination: Size) {
  // No probe arrives faster than the cheapest way.
  proved require every sender, fate in fates {
    if fate is :delivered(micros) { cost_at(least_costs, sender) <= micros }
  }

  // Each probe is counted as exactly one of the three.
  claim @has_counted(
    old self,
    fates,
    least_costs,
    senders_below(least_costs, destination, fates.size),
  )
  claim @extra_micros >= old @extra_micros

  for sender, fate in fates {
    invariant @has_counted(
      old self,
      fates,
      least_costs,
      senders_below(least_costs, destination, sender),
    )

    if sender == destination { continue }
    least = least_costs[sender] else continue
    match fate {
      :delivered(micros) => {
        @delivered += 1
        @extra_micros += micros - least
      }
      :looped => @looped += 1
      :dropped => @dropped += 1
    }
  }
}
