// Holds the routes to every destination, and moves them on a tick at a time.
import idmap { Id }
import ./drift { Drift, LinkState }
import ./loops { Loop }
import ./mesh { Mesh, Router, Tick }
import ./recoveries
import ./routing { Cause, Path, Policy, Round, Table }

part engine_rules

pub data Run { seed: u64, ticks: Tick, policy: Policy }

pub data Flap { tick: Tick, router: Id<Router>, cause: Cause, new_path: Path? }

pub data Event { destination: Id<Router>, kind: EventKind }

pub type EventKind =
  | flap(Flap)
  | ended_loop(Loop)
  | open_loop(Loop)  // It was still there when the run ended.

// All that's kept about the routes to one destination. No destination affects another.
pub type Destination {
  pub readonly table: Table,
  pub readonly loops: loops.Tracker = loops.Tracker.new(),
  pub readonly timer: recoveries.Timer = recoveries.Timer.new(),
}

// A run that's under way. Other modules can only change it by `advance`.
pub type Engine {
  pub readonly network: read Mesh,
  pub readonly run: Run,
  pub readonly noise: Drift,
  pub readonly destinations: List<Destination>,
  pub readonly links: List<LinkState> = [],  // as they were at the latest tick
  pub readonly tick: Tick = 0,               // the next one to run
}
  claim every destination in @destinations { destination.table.fits(@network) }
  claim every destination in @destinations { destination.table.avoids_down_links(@network, @links) }

pub fn Engine.new(network: Mesh, run: Run) -> Engine {
  claim identical(result.network, network) and result.run == run and result.tick == 0
  claim identical(result.noise, Drift.new(network, run.seed))

  // Every router is a destination, with no routes, no loops and no recoveries yet.
  claim result.destinations.size == network.routers.values.size
  claim every index, destination in result.destinations {
    destination.table.destination == network.routers.id_at(index)
      and destination.table.is_blank()
      and destination.loops.open.is_empty()
      and destination.timer.history.size == 0
  }

  destinations = network.routers.ids().map(id => Destination { table: Table.new(network, id) })
  Engine { network, run, noise: Drift.new(network, run.seed), destinations }
}

// Runs one tick. Returns the loops that it broke, and then its flaps.
pub fn Engine.advance(edit self, is_measured: Bool) -> List<Event> {
  claim @tick == old @tick + 1 and @destinations.size == (old @destinations).size
  claim @run == old @run and identical(@network, old @network) and identical(@noise, old @noise)

  // Each destination has had one round, with the run's margin and hold-down, on this tick's links.
  claim if @noise.states_at(@network, old @tick) returns links {
    round = Round { network: @network, links, policy: @run.policy, tick: old @tick }
    @links == links and every index, destination in @destinations {
      destination.follows((old @destinations)[index], round)
    }
  }

  // Each destination's timer is told of this tick once if it's measured, and otherwise not at all.
  claim every index, destination in @destinations {
    destination.has_recorded((old @destinations)[index], is_measured)
  }

  // Each loop that it broke and each flap is returned once, and nothing else is.
  claim result
    == ended_events(old @destinations, @destinations)
      + flap_events(@network, @destinations, old @tick)

  spec before = @destinations
  links = @noise.states_at(@network, @tick)
  round = Round { network: @network, links, policy: @run.policy, tick: @tick }
  var broken = List<Event>(), events = List<Event>()
  for index, edit destination in @destinations {
    invariant broken == ended_events(before, @destinations[..index])
    invariant events == flap_events(@network, @destinations[..index], @tick)

    broken.append(destination.advance(round, is_measured))

    // The table is still in the cache here. A loop of its own for this is slower on a large mesh.
    add_flaps(edit events, destination.table, round)
  }

  @links = links
  @tick += 1
  events.replace_range(0, 0, broken)  // There are far more flaps, so this saves a copy of them.
  events
}

// Returns the loops that are there at the latest tick.
pub fn Engine.open_loops(self) -> List<Event> {
  claim result == open_events(@destinations)

  @destinations.flat_map(destination => destination.loops.open.map(open => Event {
    destination: destination.table.destination,
    kind: :open_loop(open),
  }))
}

// Runs one round, and returns the loops that it broke.
fn Destination.advance(edit self, round: Round, is_measured: Bool) -> List<Event> {
  proved require @table.fits(round.network)

  claim @table.fits(round.network) and @follows(old self, round)
  claim @has_recorded(old self, is_measured)
  claim result == loops_broken(old self, self)

  @table = @table.after(round)
  if is_measured { @timer.observe(@table.is_settled()) }
  broken = @loops.observe(next_hops(round.network, @table), round.tick)
  broken.map(ended => Event { destination: @table.destination, kind: :ended_loop(ended) })
}

fn next_hops(network: Mesh, table: Table) -> List<Size?> {
  claim result == true_next_hops(network, table)

  table.routes.map(route => route.path.map(path => network.routers.position_of(path.port.neighbor)))
}

fn add_flaps(edit events: List<Event>, table: Table, round: Round) {
  claim events == old events + flaps_marked_in(round.network, table, round.tick)

  for index, route in table.routes {
    :flapped(cause) = route.step else continue
    router = round.network.routers.id_at(index)
    flap = Flap { tick: round.tick, router, cause, new_path: route.path }
    events.push(Event { destination: table.destination, kind: :flap(flap) })
  }
}
