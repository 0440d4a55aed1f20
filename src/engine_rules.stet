// What a tick has to do. The claims in engine.stet use these, and none of them calls the code that
// it judges.
part of engine

// Every route has obeyed the rules of this round, and the loops are the cycles of the new table.
pub spec fn Destination.follows(self, before: Destination, round: Round) -> Bool {
  @table.destination == before.table.destination
    and @table.routes.size == before.table.routes.size
    and (every index, route in @table.routes {
      routing.obeys_rules(before.table, round, index, route)
    })
    and @loops.shows(hops_of(round.network, @table), round.tick)
    and @loops.continues(before.loops, round.tick)
}

// The position of each router's next hop.
spec fn hops_of(network: Mesh, table: Table) -> [Size?] {
  table.routes.map(route => {
    if route.path is some(path) and network.routers.has(path.port.neighbor) {
      some(network.routers.position_of(path.port.neighbor))
    } else {
      none
    }
  })
}
