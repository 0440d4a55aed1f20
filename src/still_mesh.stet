// Times the cold start on the still mesh, where every link is always up and at its base.
import idmap { Id }
import ./drift { LinkState }
import ./mesh { Mesh, Router, Tick }
import ./routing { Policy, Round, Table }

// Returns the first tick at which every destination is settled, or none if that takes all `ticks`.
//
// With the links still, a destination that has settled stays settled. So each is run by itself, and
// only until then, which needs far less time and memory than a second run of the whole mesh.
pub fn converge(network: Mesh, policy: Policy, ticks: Tick) -> Tick? uses nothing {
  // Each round has the given margin and hold-down, and every link up and at its base.
  claim before Table.after(_, round) {
    identical(round.network, network)
      and round.policy == policy
      and round.links.size == network.links.values.size
      and every index, link in network.links.values {
        round.links[index].is_up and round.links[index].latency == link.profile.base
      }
  }

  claim if result is some(tick) { tick < ticks }

  var slowest: Tick? = none
  for destination in network.routers.ids() {
    slowest = max(slowest else 0, try first_settled_tick(network, destination, policy, ticks))
  }

  slowest
}

fn first_settled_tick(
  network: Mesh,
  destination: Id<Router>,
  policy: Policy,
  ticks: Tick,
) -> Tick? {
  links = network.links.values.map(link => LinkState { latency: link.profile.base, is_up: true })
  var table = Table.new(network, destination), tick = 0
  while tick < ticks {
    table = table.after(Round { network, links, policy, tick })
    if table.is_settled() { return tick }
    tick = next_change(table, policy, tick)
  }

  none
}

// Returns the next tick at which a table that isn't settled can change. If no path changed at this
// one, every round would give the same table again, until some router's hold-down is over.
fn next_change(table: Table, policy: Policy, tick: Tick) -> Int {
  if table.routes.any(route => route.is_news) { return tick + 1 }

  held = table.routes.filter(route => route.step is :held)
  first_flap = held.filter_map(route => route.last_flap).min()
    else panic("a table with no news is unsettled only by a hold-down")
  first_flap + policy.hold_down
}
