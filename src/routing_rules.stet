// What a round of routing has to do. The claims in routing.stet use these, and none of them calls
// the code that it judges.
part of routing

// The table has a route for each router, and each path leaves by one of that router's own ports.
pub spec fn Table.fits(self, network: Mesh) -> Bool {
  @routes.size == network.routers.values.size and every index, route in @routes {
    if route.path is some(path) { network.routers.values[index].ports.has(path.port) }
  }
}

pub spec fn Table.avoids_down_links(self, network: Mesh, links: [LinkState]) -> Bool {
  every route in @routes {
    if route.path is some(path) {
      network.links.has(path.port.link)
        and links.get(network.links.position_of(path.port.link)) is some(link)
        and link.is_up
    }
  }
}

// No router has a route, or has ever had one.
pub spec fn Table.is_blank(self) -> Bool {
  every route in @routes { route.path is none and route.last_flap is none }
}

// It's right for the router at this index to go from its route in `table` to `after`.
pub spec fn obeys_rules(table: Table, round: Round, index: Int, after: Route) -> Bool {
  if not (0 <= index < table.routes.size and index < round.network.routers.values.size) {
    return false
  }

  router = round.network.routers.id_at(index)
  before = table.routes[index]
  if router == table.destination { return after.path is none and after.step == :kept }

  (if after.path is some(path) { is_true_path(table, round, router, path) } else { true })
    and obeys_margin(table, round, router, before, after)
    and obeys_hold_down(round, before, after)
    and misses_no_path(table, round, router, before, after)
    and tells_what_happened(table, round, router, before, after)
}

// While the current path isn't lost, the router stays on it, or moves to one that beats it by more
// than the margin.
spec fn obeys_margin(
  table: Table,
  round: Round,
  router: Id<Router>,
  before: Route,
  after: Route,
) -> Bool {
  old_path = before.path else return true
  current = cost_through(table, round, router, old_path.port) else return true
  path = after.path else return false
  path.port == old_path.port or path.cost.units + round.policy.margin.units < current
}

// A new next hop is taken only when the hold-down of the last flap is over.
spec fn obeys_hold_down(round: Round, before: Route, after: Route) -> Bool {
  after.last_flap == (if after.step is :flapped(_) { some(round.tick) } else { before.last_flap })
    and (after.path is none or port_of(after) == port_of(before) or not is_held(round, before))
}

// A router that's free to move doesn't end up with no path while it's offered one, or with one that
// another beats by more than the margin. Losing a path starts a hold-down, so then it isn't free,
// unless it fails over.
spec fn misses_no_path(
  table: Table,
  round: Round,
  router: Id<Router>,
  before: Route,
  after: Route,
) -> Bool {
  if not round.network.routers.has(router) { return false }
  if is_held(round, before) { return true }
  if after.step is :flapped(:lost(_, _))
      and round.policy.hold_down > 0
      and not round.policy.failover {
    return after.path is none
  }

  slack = if port_of(after) == port_of(before) { round.policy.margin.units } else { 0 }
  every port in round.network.routers.at(router).ports {
    if cost_through(table, round, router, port) is some(cost) {
      after.path is some(path) and path.cost.units <= cost + slack
    }
  }
}

// Each change of next hop is marked as one, with its true cause, and nothing else is.
spec fn tells_what_happened(
  table: Table,
  round: Round,
  router: Id<Router>,
  before: Route,
  after: Route,
) -> Bool {
  has_changed = port_of(after) != port_of(before)
  match after.step {
    :kept => not has_changed
    :held => not has_changed and is_held(round, before)
    :learned => has_changed and before.path is none and before.last_flap is none
    :flapped(:restored) => has_changed and before.path is none and before.last_flap is not none
    :flapped(:beaten(path)) =>
      has_changed and port_of(before) == path.port and is_true_path(table, round, router, path)
    :flapped(:lost(port, loss)) =>
      has_changed and port_of(before) == port and is_lost_by(table, round, router, port, loss)
  }
}

// The path leads to a neighbor over a link that's up, and has the cost and the hops that it says.
spec fn is_true_path(table: Table, round: Round, router: Id<Router>, path: Path) -> Bool {
  round.network.routers.has(router)
    and round.network.routers.at(router).ports.has(path.port)
    and state_of(round, path.port) is some(link)
    and link.is_up
    and cost_through(table, round, router, path.port) == path.cost.units
    and hops_through(table, round, path.port) == path.hops
}

// A path has one hop more than its next hop's.
spec fn hops_through(table: Table, round: Round, port: Port) -> Int? {
  if port.neighbor == table.destination { return 1 }
  (try advertised_by(table, round, port.neighbor)).hops + 1
}

// The cost in microseconds of the path through a port, or none if it's lost.
spec fn cost_through(table: Table, round: Round, router: Id<Router>, port: Port) -> Int? {
  link = try state_of(round, port)
  if not link.is_up { return none }
  if port.neighbor == table.destination { return link.latency.units }

  onward = try advertised_by(table, round, port.neighbor)
  if onward.port.neighbor == router or onward.hops + 1 >= table.routes.size { return none }
  link.latency.units + onward.cost.units
}

// Where several causes apply, it's the first of these, so each loss has just one.
spec fn is_lost_by(table: Table, round: Round, router: Id<Router>, port: Port, loss: Loss) -> Bool {
  link = state_of(round, port) else return false
  if cost_through(table, round, router, port) is not none { return false }
  if not link.is_up { return loss == :link_down }

  onward = advertised_by(table, round, port.neighbor) else return loss == :withdrawn
  if onward.port.neighbor == router { return loss == :poisoned }
  onward.hops + 1 >= table.routes.size and loss == :too_many_hops
}

spec fn is_held(round: Round, route: Route) -> Bool {
  round.policy.hold_down > 0
    and route.last_flap is some(tick)
    and round.tick - tick < round.policy.hold_down
}

spec fn advertised_by(table: Table, round: Round, router: Id<Router>) -> Path? {
  if not round.network.routers.has(router) { return none }
  (try table.routes.get(round.network.routers.position_of(router))).path
}

spec fn state_of(round: Round, port: Port) -> LinkState? {
  if not round.network.links.has(port.link) { return none }
  round.links.get(round.network.links.position_of(port.link))
}

spec fn port_of(route: Route) -> Port? { route.path?.port }
