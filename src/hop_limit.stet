// Shows that a path that's lost for too many hops had passed some router twice, as it was offered.
// That loop may have broken since, so the limit can still take away a route that would now work.
// The rules only compare a count with a limit, and this follows the path itself.
part of routing

// A path that's lost for too many hops passes some router twice.
pub proof fn only_loops_have_too_many_hops(
  network: Mesh,
  tables: [Table],
  rounds: [Round],
  round: Round,
  router: Id<Router>,
  port: Port,
) {
  require is_history(network, tables, rounds), identical(round.network, network)
  require network.routers.has(router), network.routers.has(port.neighbor)
  require is_lost_by(tables[rounds.size], round, router, port, :too_many_hops)

  claim not ([position(network, router)] + trail(network, tables, port.neighbor)).all_distinct(
    each => each
  )

  hops_count_the_trail(network, tables, rounds, port.neighbor)
  passed = [position(network, router)] + trail(network, tables, port.neighbor)
  if passed.all_distinct(each => each) {
    pigeonhole_in_range(passed, each => each, 0, network.routers.values.size)
  }
}

// The first table is empty, and each round leads by the rules from one table to the next.
pub spec fn is_history(network: Mesh, tables: [Table], rounds: [Round]) -> Bool {
  tables.size == rounds.size + 1
    and tables[0].is_blank()
    and (every table in tables {
      table.fits(network) and table.destination == tables[0].destination
    })
    and every tick, round in rounds {
      identical(round.network, network) and every index, route in tables[tick + 1].routes {
        obeys_rules(tables[tick], round, index, route)
      }
    }
}

// The positions of the routers along a router's path in the last table, from that router to the
// destination. Each hop is one tick older than the one before, as that's when it was heard.
pub spec fn trail(network: Mesh, tables: [Table], router: Id<Router>) -> [Int] {
  claim every each in result { 0 <= each < network.routers.values.size }

  if tables.size == 0 or not network.routers.has(router) { return [] }
  here = position(network, router)
  path = tables[tables.size - 1].routes.get(here)?.path else return [here]
  [here] + trail(network, tables[..tables.size - 1], path.port.neighbor)
}

pub spec fn position(network: Mesh, router: Id<Router>) -> Int {
  if network.routers.has(router) { network.routers.position_of(router) } else { -1 }
}

proof fn hops_count_the_trail(network: Mesh, tables: [Table], rounds: [Round], router: Id<Router>) {
  require is_history(network, tables, rounds), network.routers.has(router)

  claim if tables[rounds.size].routes[position(network, router)].path is some(path) {
    trail(network, tables, router).size == path.hops + 1
  }

  last = rounds.size
  here = position(network, router)
  if last > 0 and tables[last].routes[here].path is some(path) {
    prove obeys_rules(tables[last - 1], rounds[last - 1], here, tables[last].routes[here])
    hops_count_the_trail(network, tables[..last], rounds[..last - 1], path.port.neighbor)

    // The trail ends at the destination, since that never has a path of its own.
    if path.port.neighbor == tables[0].destination {
      there = position(network, path.port.neighbor)
      if last > 1 {
        prove obeys_rules(tables[last - 2], rounds[last - 2], there, tables[last - 1].routes[there])
      }
    }
  }
}
