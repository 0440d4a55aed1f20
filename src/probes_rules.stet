// What counting the probes has to do. None of this calls the code that it judges.
part of probes

// The tally has gained one probe, which met this fate, and whose cheapest way cost `least`.
spec fn Tally.has_counted(self, before: Tally, fate: Fate, least: Int) -> Bool {
  @delivered == before.delivered + (if fate is :delivered(_) { 1 } else { 0 })
    and @looped == before.looped + (if fate is :looped { 1 } else { 0 })
    and @dropped == before.dropped + (if fate is :dropped { 1 } else { 0 })
    and @extra_micros
      == before.extra_micros + (if fate is :delivered(micros) { micros - least } else { 0 })
}

// Each router's next hop, with the latency that its link really has.
spec fn true_probe_hops(network: Mesh, links: [LinkState], table: Table) -> [Hop?] {
  table.routes.map(route => {
    if route.path is some(path)
        and network.routers.has(path.port.neighbor)
        and network.links.has(path.port.link)
        and links.get(network.links.position_of(path.port.link)) is some(link) {
      some(Hop { to: network.routers.position_of(path.port.neighbor), latency: link.latency })
    } else {
      none
    }
  })
}

proof fn hop_is_live(network: Mesh, links: [LinkState], table: Table, live: LiveMesh, router: Int) {
  require table.fits(network), table.avoids_down_links(network, links)
  require live.has_links_of(network, links), 0 <= router < table.routes.size

  claim if true_probe_hops(network, links, table)[router] is some(hop) {
    live.joins(router, hop.to, hop.latency.units)
  }

  if table.routes[router].path is some(path) {
    id = network.routers.id_at(router)
    prove network.routers.at(id).ports.has(path.port)
    ends = network.links.values[network.links.position_of(path.port.link)].ends
    prove ends == (id, path.port.neighbor) or ends == (path.port.neighbor, id)
  }
}

// No single hop offers anything cheaper than these costs.
spec fn are_unbeaten(hops: [Hop?], destination: Size, costs: [Int?]) -> Bool {
  cost_at(costs, destination) == 0 and every router in 0..hops.size {
    if hops[router] is some(hop) {
      cost_at(costs, router) <= hop.latency.units + cost_at(costs, hop.to)
    }
  }
}

proof fn none_is_faster(hops: [Hop?], destination: Size, costs: [Int?], fates: [Fate]) {
  require are_unbeaten(hops, destination, costs)
  require every sender, fate in fates { forwarding.is_fate(hops, destination, sender, fate) }

  claim every sender, fate in fates {
    if fate is :delivered(micros) { cost_at(costs, sender) <= micros }
  } by {
    prove every steps: Steps {
      if forwarding.ends_as(hops, destination, sender, fate, steps.count) {
        cost_at(costs, sender) <= forwarding.delay_after(hops, sender, steps.count)
      }
    } by {
      no_way_is_faster(hops, destination, costs, sender, steps.count)
    }
  }
}

proof fn no_way_is_faster(hops: [Hop?], destination: Size, costs: [Int?], router: Int, count: Int) {
  require are_unbeaten(hops, destination, costs)

  claim if forwarding.place_after(hops, destination, router, count) == destination {
    cost_at(costs, router) <= forwarding.delay_after(hops, router, count)
  }

  if count > 0 and forwarding.hop_from(hops, router) is some(hop) {
    no_way_is_faster(hops, destination, costs, hop.to, count - 1)
  }
}
