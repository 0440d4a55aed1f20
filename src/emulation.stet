// Runs the routing to every destination over simulated time.
import idmap { Id }
import ./convergence
import ./drift { Drift }
import ./loops { Loop }
import ./mesh { Mesh, Router, Tick }
import ./routing { Cause, Path, Policy, Round, Table }

pub data Run { seed: u64, ticks: Tick, policy: Policy }

pub data Flap { tick: Tick, router: Id<Router>, cause: Cause, new_path: Path? }

pub data Event { destination: Id<Router>, kind: EventKind }

pub type EventKind =
  | flap(Flap)
  | ended_loop(Loop)
  | open_loop(Loop)  // It was still there when the run ended.

// Apart from `times`, each figure is a total over all destinations and ticks.
pub data Summary {
  flaps: Int = 0,
  loops: Int = 0,
  loop_ticks: Int = 0,
  routed_ticks: Int = 0,    // one for each route that has a path, at each tick
  cost_micros: i128 = 0,    // what the routers believed those paths to cost
  unrouted_ticks: Int = 0,  // one for each route that's lost and not yet restored, at each tick
  times: convergence.Times = convergence.combine([]),
}

// All that's kept about the routes to one destination. No destination affects another.
type Destination {
  table: Table,
  loops: loops.Tracker = loops.Tracker.new(),
  timer: convergence.Timer = convergence.Timer.new(),
}

// Passes each event to `notify`, in order of time. A loop's time is its last tick. It uses no port,
// so what happens depends on the arguments alone.
pub fn emulate<E>(network: Mesh, run: Run, notify: fn(Event) fails E) -> Summary uses nothing {
  var summary = Summary {}
  noise = Drift.new(network, run.seed)
  var destinations = network.routers.ids().map(id => Destination { table: Table.new(network, id) })

  for tick in 0..run.ticks {
    invariant every destination in destinations { destination.table.fits(network) }

    links = noise.states_at(network, tick)
    round = Round { network, links, policy: run.policy, tick }
    for edit destination in destinations {
      for ended in destination.advance(round) {
        summary.count_loop(ended)
        notify(Event { destination: destination.table.destination, kind: :ended_loop(ended) })
      }
    }

    for destination in destinations {
      summary.count_routes(destination.table)
      for flap in flaps_in(destination.table, round) {
        summary.flaps += 1
        notify(Event { destination: destination.table.destination, kind: :flap(flap) })
      }
    }
  }

  for destination in destinations {
    for open in destination.loops.open {
      summary.count_loop(open)
      notify(Event { destination: destination.table.destination, kind: :open_loop(open) })
    }
  }

  summary.times = convergence.combine(destinations.map(destination => destination.timer))
  summary
}

fn Summary.count_loop(edit self, found: Loop) {
  @loops += 1
  @loop_ticks += found.duration()
}

fn Summary.count_routes(edit self, table: Table) {
  for route in table.routes {
    if route.path is some(path) {
      @routed_ticks += 1
      @cost_micros += path.cost.units
    } else if route.last_flap is not none {
      @unrouted_ticks += 1
    }
  }
}

// Runs one round, and returns the loops that it broke.
fn Destination.advance(edit self, round: Round) -> List<Loop> {
  proved require @table.fits(round.network)

  claim @table.fits(round.network)

  // The loops are the cycles of the table as it is after this round.
  claim @loops.shows(next_hops(round.network, @table), round.tick)

  @table = @table.after(round)
  @timer.observe(@table.is_settled())
  @loops.observe(next_hops(round.network, @table), round.tick)
}

fn next_hops(network: Mesh, table: Table) -> List<Size?> {
  claim result.size == table.routes.size
  claim every index, route in table.routes {
    if route.path is some(path) {
      result[index] is some(hop) and network.routers.id_at(hop) == path.port.neighbor
    } else {
      result[index] is none
    }
  }

  table.routes.map(route => route.path.map(path => network.routers.position_of(path.port.neighbor)))
}

fn flaps_in(table: Table, round: Round) -> List<Flap> {
  var flaps = List<Flap>()
  for index, route in table.routes {
    :flapped(cause) = route.step else continue
    router = round.network.routers.id_at(index)
    flaps.push(Flap { tick: round.tick, router, cause, new_path: route.path })
  }

  flaps
}
