// Runs the routing over simulated time, and sums up what happens.
import idmap { Id }
import ./engine { Engine, Event, Run }
import ./measured_ticks { MeasuredTicks }
import ./mesh { Mesh, Router }
import ./probes { Tally }
import ./recoveries
import ./routing { Table }

// Apart from `times`, each figure is a total over all destinations and ticks.
pub data Summary {
  flaps: Int = 0,
  loops: Int = 0,
  loop_ticks: Int = 0,
  routed_ticks: Int = 0,      // one for each route that has a path, at each tick
  cost_micros: i128 = 0,      // what the routers believed those paths to cost
  unrouted_ticks: Int = 0,    // one for each route that's lost and not yet restored, at each tick
  senders: List<Tally> = [],  // each router's own probes, in the mesh's order
  times: recoveries.Times = recoveries.combine([]),
}

// Passes each event to `notify`, in order of time. A loop's time is its last tick. It uses no port,
// so what happens depends on the arguments alone. Probes go to the destinations in `probed`.
pub fn emulate<E>(
  network: Mesh,
  run: Run,
  measured: MeasuredTicks,
  notify: fn(Event) fails E,
  probed: [Id<Router>] = [],
) -> Summary uses nothing {
  proved require measured.fits(network, run.ticks)

  // There's one engine, for this mesh and run, and it runs each tick in turn.
  claim Engine.new.calls.size <= 1
  claim before Engine.advance(state, _) {
    identical(state.network, network)
      and state.run == run
      and state.tick == Engine.advance.calls.size
  }

  // Each tick's events are announced, and then the loops that are open after the last.
  claim before Engine.open_loops(state) { state.tick == run.ticks }
  claim before announce_all(events, _, _) {
    if announce_all.calls.size < run.ticks {
      Engine.advance.calls.size == announce_all.calls.size + 1
        and last Engine.advance returned latest
        and latest == events
    } else {
      last Engine.open_loops returned open and open == events
    }
  }

  claim if succeeds { announce_all.calls.size == run.ticks + 1 }

  // Probes are sent once at each measured tick, after that tick's round.
  claim before probes.send(_, state, destinations) {
    identical(state.network, network)
      and state.run == run
      and destinations == probed
      and state.tick == Engine.advance.calls.size
      and measured.first == state.tick - 1 - probes.send.calls.size
  }

  claim if succeeds and probed.size > 0 {
    probes.send.calls.size == measured.count_before(run.ticks)
  }

  // Each destination's recoveries are counted over just the same ticks.
  claim before Engine.advance(state, is_measured) {
    is_measured == (measured.first is some(first) and state.tick >= first)
  }

  claim before recoveries.combine(timers) {
    every timer in timers { timer.history.size == measured.count_before(run.ticks) }
  }

  var summary = Summary { senders: List.filled(network.routers.size(), Tally {}) }
  var state = Engine.new(network, run)
  for tick in 0..run.ticks {
    invariant Engine.advance.calls.size == tick and announce_all.calls.size == tick
    invariant probes.send.calls.size
      == if probed.size > 0 { measured.count_before(tick) } else { 0 }
    invariant every destination in state.destinations {
      destination.timer.history.size == measured.count_before(tick)
    }

    is_measured = measured.has(tick)
    announce_all(state.advance(is_measured), edit summary, notify)
    for destination in state.destinations { summary.count_routes(destination.table) }
    if is_measured and probed.size > 0 { probes.send(edit summary.senders, state, probed) }
  }

  announce_all(state.open_loops(), edit summary, notify)
  timers = state.destinations.map(destination => destination.timer)
  summary.times = recoveries.combine(timers)
  summary
}

fn announce_all<E>(events: [Event], edit summary: Summary, notify: fn(Event) fails E) {
  // Each is passed on once, in order.
  claim before announce(event, _) { events.get(announce.calls.size) == event }
  claim if succeeds { announce.calls.size == events.size }

  for event in events {
    summary.count_event(event)
    announce(event, notify)
  }
}

// Claims can't see the calls of a closure, so every call of `notify` has to go through here.
fn announce<E>(event: Event, notify: fn(Event) fails E) { notify(event) }

fn Summary.count_event(edit self, event: Event) {
  match event.kind {
    :flap(_) => @flaps += 1
    :ended_loop(found) | :open_loop(found) => {
      @loops += 1
      @loop_ticks += found.duration()
    }
  }
}

fn Summary.count_routes(edit self, table: Table) {
  for route in table.routes {
    if route.path is some(path) {
      @routed_ticks += 1
      @cost_micros += path.cost.units
    } else if route.last_flap is not none {
      @unrouted_ticks += 1
    }
  }
}
