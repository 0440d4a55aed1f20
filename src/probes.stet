// Sends probes along the routes, and counts what they suffer.
import idmap { Id }
import ./cheapest { LiveMesh, cost_at }
import ./drift { LinkState }
import ./engine { Engine }
import ./forwarding { Fate, Hop, Steps }
import ./mesh { Mesh, Router }
import ./routing { Table }

part probes_rules

// What became of the probes that one router sent.
pub data Tally {
  delivered: Size = 0,
  looped: Size = 0,
  dropped: Size = 0,
  extra_micros: i128 = 0,  // the delivered probes' extra delays, added up
}

pub fn Tally.lost(self) -> Int { @looped + @dropped }

pub fn Tally.sent(self) -> Int { @delivered + @lost() }

// Sends the probes of the engine's latest tick to each of these destinations. There's a tally for
// each router, in the mesh's order.
pub fn send(edit tallies: List<Tally>, state: Engine, destinations: [Id<Router>]) {
  // Each destination's probes are counted once, with the fates that its next hops give them.
  claim count_all.calls.size == destinations.size
  claim before count_all(_, fates, _, position) {
    destinations.get(count_all.calls.size) == state.network.routers.id_at(position)
      and fates.size == state.network.routers.values.size
      and every sender, fate in fates {
        forwarding.is_fate(
          true_probe_hops(state.network, state.links, state.destinations[position].table),
          position,
          sender,
          fate,
        )
      }
  }

  live = LiveMesh.new(state.network, state.links)
  for destination in destinations {
    position = state.network.routers.position_of(destination)
    table = state.destinations[position].table
    hops = probe_hops(state.network, state.links, table)
    fates = forwarding.fates(hops, position)
    least_costs = live.costs_to(position)
    prove every router in 0..hops.size {
      if hops[router] is some(hop) { live.joins(router, hop.to, hop.latency.units) }
    } by {
      hop_is_live(state.network, state.links, table, live, router)
    }

    proof none_is_faster(hops, position, least_costs, fates)
    count_all(edit tallies, fates, least_costs, position)
  }
}

fn probe_hops(network: Mesh, links: [LinkState], table: Table) -> List<Hop?> {
  claim result == true_probe_hops(network, links, table)

  table.routes.map(route => route.path.map(path => Hop {
    to: network.routers.position_of(path.port.neighbor),
    latency: links[network.links.position_of(path.port.link)].latency,
  }))
}

// A router that has no way to the destination sends nothing.
fn count_all(edit tallies: List<Tally>, fates: [Fate], least_costs: [Int?], destination: Size) {
  // No probe arrives faster than the cheapest way.
  proved require every sender, fate in fates {
    if fate is :delivered(micros) { cost_at(least_costs, sender) <= micros }
  }

  // Each probe is counted for its own sender, as exactly one of the three.
  claim tallies.size == (old tallies).size
  claim every sender, tally in tallies {
    if sender != destination
        and fates.get(sender) is some(fate)
        and least_costs.get(sender) is some(some(least)) {
      tally.has_counted((old tallies)[sender], fate, least)
    } else {
      tally == (old tallies)[sender]
    }
  }

  claim every sender, tally in tallies { tally.extra_micros >= (old tallies)[sender].extra_micros }

  for sender, fate in fates {
    if sender == destination { continue }
    least = least_costs[sender] else continue
    edit tally = tallies[sender]
    match fate {
      :delivered(micros) => {
        tally.delivered += 1
        tally.extra_micros += micros - least
      }
      :looped => tally.looped += 1
      :dropped => tally.dropped += 1
    }
  }
}
