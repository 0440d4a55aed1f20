// Distance-vector routing to one destination, with hysteresis, hold-down and poisoned reverse.
//
// Rounds are synchronous: at each tick, a router sees its own links as they are now, and its
// neighbors' routes as they were at the tick before. That lag is what lets loops form.
import idmap { Id }
import ./drift { LinkState }
import ./mesh { Mesh, Millis, Port, Router, Tick }

part routing_rules, hop_limit, failover

pub type Margin = Millis where 0 <= it, "can't be negative"

pub data Policy {
  margin: Margin,
  hold_down: Tick,
  failover: Bool = false,  // A lost path is replaced before the loss's own hold-down starts.
}

pub data Path { port: Port, cost: Millis, hops: Int }

// Why there's no path through a neighbor.
pub type Loss = link_down | withdrawn | poisoned | too_many_hops

type Offer = path(Path) | lost(Loss)

pub type Cause =
  | beaten(Path)      // This holds the old path, at what it would cost now.
  | lost(Port, Loss)  // There may be a new path, or none.
  | restored          // There was no path since an earlier loss.

// What a router did about a route at one tick.
pub type Step =
  | kept
  | held     // It would have taken a new next hop, but for its hold-down.
  | learned  // It took its first next hop, which isn't a flap.
  | flapped(Cause)

pub data Route {
  path: Path? = none,
  step: Step = :kept,
  last_flap: Tick? = none,
  is_news: Bool = false,  // The path changed at this tick, here or further along.
}

// Each router's route to one destination, in the order of the mesh's routers. The destination's own
// route stays empty.
pub type Table { pub readonly destination: Id<Router>, pub readonly routes: List<Route> }

// What the routers go by at one tick, apart from each other's routes.
pub data Round { network: read Mesh, links: [LinkState], policy: Policy, tick: Tick }

// Returns a table in which no router has a route yet.
pub fn Table.new(network: Mesh, destination: Id<Router>) -> Table {
  claim result.fits(network) and result.destination == destination
  claim result.is_blank()

  Table { destination, routes: List.filled(network.routers.size(), Route {}) }
}

// Returns the table as it is after one more round.
pub fn Table.after(self, round: Round) -> Table {
  proved require @fits(round.network)

  claim result.fits(round.network) and result.destination == @destination
  claim every index in 0..@routes.size { obeys_rules(self, round, index, result.routes[index]) }

  routes = List.filled_by(@routes.size, index => @route_after(round, index))
  Table { destination: @destination, routes }
}

// No path changed at this tick, and no router is waiting out a hold-down to change one.
pub fn Table.is_settled(self) -> Bool {
  not @routes.any(route => route.is_news or route.step is :held)
}

fn Table.route_after(self, round: Round, index: Int) -> Route {
  proved require @fits(round.network) and 0 <= index < @routes.size

  claim obeys_rules(self, round, index, result)

  router = round.network.routers.id_at(index)
  if router == @destination { return Route {} }

  before = @routes[index]
  best = @best_path(round, router)
  is_holding = round.policy.is_holding(before.last_flap, round.tick)

  old_path = before.path else {
    if best is none { return Route { last_flap: before.last_flap } }
    if is_holding { return Route { step: :held, last_flap: before.last_flap } }
    if before.last_flap is none { return Route { path: best, step: :learned, is_news: true } }
    return flap(round, best, :restored)
  }

  match @offer(round, router, old_path.port) {
    // A loss starts a hold-down of its own, so it's only replaced at once if there are none, or by
    // a failover. Even that can't break the hold-down of an earlier flap.
    :lost(loss) => {
      may_replace = round.policy.hold_down == 0 or (round.policy.failover and not is_holding)
      replacement = if may_replace { best } else { none }
      flap(round, replacement, :lost(old_path.port, loss))
    }
    :path(current) => {
      is_beaten = best is some(rival) and current.cost - rival.cost > round.policy.margin
      if is_beaten and not is_holding { return flap(round, best, :beaten(current)) }
      Route {
        path: current,
        step: if is_beaten { :held } else { :kept },
        last_flap: before.last_flap,
        is_news: @route_of(round.network, current.port.neighbor).is_news,
      }
    }
  }
}

fn Policy.is_holding(self, last_flap: Tick?, now: Tick) -> Bool {
  @hold_down > 0 and last_flap is some(tick) and now < tick + @hold_down
}

fn flap(round: Round, path: Path?, cause: Cause) -> Route {
  Route { path, step: :flapped(cause), last_flap: round.tick, is_news: true }
}

// Of paths that cost the same, this returns the one whose link was added first.
fn Table.best_path(self, round: Round, router: Id<Router>) -> Path? {
  proved require round.network.routers.has(router)

  claim if result is some(path) { is_true_path(self, round, router, path) }
  claim every port in round.network.routers.at(router).ports {
    if cost_through(self, round, router, port) is some(cost) {
      result is some(path) and path.cost.units <= cost
    }
  }

  var best: Path? = none
  for port in round.network.routers.at(router).ports {
    :path(path) = @offer(round, router, port) else continue
    if best is some(rival) and rival.cost <= path.cost { continue }
    best = path
  }

  best
}

// Returns the path that a router has through one of its ports.
fn Table.offer(self, round: Round, router: Id<Router>, port: Port) -> Offer {
  claim match result {
    :path(path) => path.port == port
      and cost_through(self, round, router, port) == path.cost.units
      and hops_through(self, round, port) == path.hops
    :lost(loss) => is_lost_by(self, round, router, port, loss)
  }

  link = round.links[round.network.links.position_of(port.link)]
  if not link.is_up { return :lost(:link_down) }
  if port.neighbor == @destination { return :path(Path { port, cost: link.latency, hops: 1 }) }

  onward = @route_of(round.network, port.neighbor).path else return :lost(:withdrawn)
  if onward.port.neighbor == router { return :lost(:poisoned) }

  // A longer path visits some router twice. Refusing it is what ends a count to infinity.
  if onward.hops >= @routes.size - 1 { return :lost(:too_many_hops) }

  :path(Path { port, cost: link.latency + onward.cost, hops: onward.hops + 1 })
}

fn Table.route_of(self, network: Mesh, router: Id<Router>) -> read Route {
  @routes[network.routers.position_of(router)]
}
