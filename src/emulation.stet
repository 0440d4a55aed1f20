// Runs the routing to every destination over simulated time.
import idmap { Id }
import ./drift { Drift }
import ./loops { Loop }
import ./mesh { Mesh, Router, Tick }
import ./routing { Cause, Path, Policy, Round, Table }

pub data Run { seed: u64, ticks: Tick, policy: Policy }

pub data Flap { tick: Tick, router: Id<Router>, cause: Cause, new_path: Path? }

pub data Event { destination: Id<Router>, kind: EventKind }

pub type EventKind =
  | flap(Flap)
  | ended_loop(Loop)
  | open_loop(Loop)  // It was still there when the run ended.

// All that's kept about the routes to one destination. No destination affects another.
type Destination { table: Table, loops: loops.Tracker }

// Passes each event to `notify`, in order of time. A loop's time is its last tick.
pub fn emulate<E>(network: Mesh, run: Run, notify: fn(Event) fails E) uses nothing {
  noise = Drift.new(network, run.seed)
  var destinations = network.routers.ids()
    .map(id => Destination { table: Table.new(network, id), loops: loops.Tracker.new() })

  for tick in 0..run.ticks {
    invariant every destination in destinations { destination.table.fits(network) }

    links = noise.states_at(network, tick)
    round = Round { network, links, policy: run.policy, tick }
    for edit destination in destinations {
      invariant every each in destinations { each.table.fits(network) }

      for ended in destination.advance(round) {
        notify(Event { destination: destination.table.destination, kind: :ended_loop(ended) })
      }
    }

    for destination in destinations {
      for flap in flaps_in(destination.table, round) {
        notify(Event { destination: destination.table.destination, kind: :flap(flap) })
      }
    }
  }

  for destination in destinations {
    for open in destination.loops.open {
      notify(Event { destination: destination.table.destination, kind: :open_loop(open) })
    }
  }
}

// Runs one round, and returns the loops that it broke.
fn Destination.advance(edit self, round: Round) -> List<Loop> {
  proved require @table.fits(round.network)

  claim @table.fits(round.network)

  @table = @table.after(round)
  next_hops = @table.routes.map(route => next_hop(round.network, route))
  @loops.observe(next_hops, round.tick)
}

fn next_hop(network: Mesh, route: routing.Route) -> Size? {
  network.routers.position_of((try route.path).port.neighbor)
}

fn flaps_in(table: Table, round: Round) -> List<Flap> {
  var flaps = List<Flap>()
  for index, route in table.routes {
    :flapped(cause) = route.step else continue
    router = round.network.routers.id_at(index)
    flaps.push(Flap { tick: round.tick, router, cause, new_path: route.path })
  }

  flaps
}
