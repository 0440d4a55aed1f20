// Shows what the rules of a round come to for a user of `--failover`.
part of routing

// Traffic isn't dropped for want of a path that's on offer: unless it's already in hold-down, a
// route that has lost its path takes one that no other beats, whatever the margin. That's a flap
// with the cause of the loss, and a hold-down starts.
pub proof fn a_lost_path_is_replaced(table: Table, round: Round, index: Int, after: Route) {
  require round.policy.failover, obeys_rules(table, round, index, after)

  spec router = round.network.routers.id_at(index)
  spec before = table.routes[index]
  claim if router != table.destination
      and not is_held(round, before)
      and port_of(before) is some(lost)
      and cost_through(table, round, router, lost) is none {
    after.step is :flapped(:lost(_, loss))
      and is_lost_by(table, round, router, lost, loss)
      and after.last_flap == round.tick
      and every port in round.network.routers.at(router).ports {
        if cost_through(table, round, router, port) is some(cost) {
          after.path is some(path) and path.cost.units <= cost
        }
      }
  }
}

// With no hold-down, a round gives each router the same route with failover as without.
pub proof fn failover_needs_a_hold_down(table: Table, round: Round, index: Int) {
  require table.fits(round.network), 0 <= index < table.routes.size, round.policy.hold_down == 0

  spec flipped = Round {
    ..round,
    policy: Policy { ..round.policy, failover: not round.policy.failover },
  }

  claim if table.route_after(round, index) returns route {
    if table.route_after(flipped, index) returns other { route == other }
  }
}
