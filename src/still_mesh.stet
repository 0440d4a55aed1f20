// Times the cold start on the still mesh, where every link is always up and at its base.
import ./drift { LinkState }
import ./mesh { Mesh, Tick }
import ./routing { Policy, Round, Table }

// Returns the first tick at which every destination is settled, or none if that takes all `ticks`.
//
// With the links still, a destination that has settled stays settled. So each is run by itself, and
// only until then, which needs far less time and memory than a second run of the whole mesh.
pub fn converge(network: Mesh, policy: Policy, ticks: Tick) -> Tick? uses nothing {
  links = network.links.values.map(link => LinkState { latency: link.profile.base, is_up: true })
  var slowest: Tick? = none
  for destination in network.routers.ids() {
    var table = Table.new(network, destination), tick: Tick = 0
    loop {
      if tick == ticks { return none }
      table = table.after(Round { network, links, policy, tick })
      if table.is_settled() { break }
      tick += 1
    }

    slowest = max(slowest else 0, tick)
  }

  slowest
}
