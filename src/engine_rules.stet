// What a tick has to do. The claims in engine.stet use these, and none of them calls the code that
// it judges.
part of engine

// Every route has obeyed the rules of this round, and the loops are the cycles of the new table.
pub spec fn Destination.follows(self, before: Destination, round: Round) -> Bool {
  @table.destination == before.table.destination
    and @table.routes.size == before.table.routes.size
    and (every index, route in @table.routes {
      routing.obeys_rules(before.table, round, index, route)
    })
    and @loops.shows(true_next_hops(round.network, @table), round.tick)
    and @loops.continues(before.loops, round.tick)
}

// If the tick is measured, the timer has recorded whether the new table is settled.
pub spec fn Destination.has_recorded(self, before: Destination, is_measured: Bool) -> Bool {
  is_settled = every route in @table.routes { not route.is_news and route.step != :held }
  @timer.history == before.timer.history + if is_measured { [is_settled] } else { [] }
}

// The position of each router's next hop.
spec fn true_next_hops(network: Mesh, table: Table) -> [Size?] {
  table.routes.map(route => {
    if route.path is some(path) and network.routers.has(path.port.neighbor) {
      some(network.routers.position_of(path.port.neighbor))
    } else {
      none
    }
  })
}

// An event for each loop that was there before, and isn't now.
pub spec fn ended_events(before: [Destination], after: [Destination]) -> [Event] {
  if after.size == 0 or after.size > before.size { return [] }
  last = after.size - 1
  ended_events(before, after[..last]) + loops_broken(before[last], after[last])
}

spec fn loops_broken(before: Destination, after: Destination) -> [Event] {
  after.loops.ended_since(before.loops)
    .map(ended => Event { destination: after.table.destination, kind: :ended_loop(ended) })
}

// An event for each loop that's there now.
pub spec fn open_events(destinations: [Destination]) -> [Event] {
  destinations.flat_map(each => each.loops.open.map(found => Event {
    destination: each.table.destination,
    kind: :open_loop(found),
  }))
}

// An event for each route that's marked as a flap.
pub spec fn flap_events(network: Mesh, destinations: [Destination], tick: Tick) -> [Event] {
  destinations.flat_map(each => flaps_marked_in(network, each.table, tick))
}

spec fn flaps_marked_in(network: Mesh, table: Table, tick: Tick) -> [Event] {
  range_list(0, table.routes.size).flat_map(index => flap_marked_at(network, table, index, tick))
}

spec fn flap_marked_at(network: Mesh, table: Table, index: Int, tick: Tick) -> [Event] {
  route = table.routes.get(index) else return []
  :flapped(cause) = route.step else return []
  if index >= network.routers.values.size { return [] }

  flap = Flap { tick, router: network.routers.id_at(index), cause, new_path: route.path }
  [Event { destination: table.destination, kind: :flap(flap) }]
}
