// Compares whole runs, line by line, with the model in model.tests. After those tests come the ones
// for rules that a run has to keep even if the model shares a mistake with it.
import ./commands
import ./drawn {
  Node, Small, Wire, destinations_of, margin_of, mesh_of, slow_starting_mesh, stormy_mesh,
}
import ./mesh { Tick }
import ./model { Findings, modeled, modeled_converge, modeled_first_measured }
import ./routing { Policy }
import ./tables

fn summary_of(network: Mesh, run: Run, probed: [Id<Router>] = []) -> Summary {
  emulate(network, run, MeasuredTicks.new(network, run.ticks), _ => {}, probed)
}

// The lines and `converge` are as `run` prints them.
fn emulated(network: Mesh, run: Run) -> Findings {
  var printed = ""
  commands.run(network, run, piece => printed.add(piece))
  lines = printed.lines()
  Findings {
    lines: lines[..lines.find("") else 0].map(line => "{line}"),
    converge: converge_in(printed),
    first_measured: MeasuredTicks.new(network, run.ticks).first,
    summary: summary_of(network, run),
  }
}

fn converge_in(printed: Str) -> Tick? {
  cell = tables.only_row_in(printed).cell("converge")
  if cell == "never" { return none }
  Tick(cell.to_int() else panic("it's a tick"))
}

fn printed_converge(network: Mesh, run: Run) -> Tick? {
  converge_in(commands.compare(network, run.seed, run.ticks, [run.policy]))
}

test "the line of every flap and every loop, and the summary, match the model" (
  wires: List<Wire>,
  seed: u64,
  margin: Small,
  hold_down: Small,
) {
  network = mesh_of(wires)
  policy = Policy { margin: margin_of(margin), hold_down, failover: each(false, true) }
  run = Run { seed, ticks: 35, policy }
  expect emulated(network, run) == modeled(network, run)
}

test "a long, stormy run matches the model, and does have long loops and every cause" {
  run = Run { seed: 1, ticks: 1000, policy: Policy { margin: 0, hold_down: each(0, 1) } }
  found = emulated(stormy_mesh(), run)
  expect found == modeled(stormy_mesh(), run)
  expect found.summary.loop_ticks > found.summary.loops
  for cause in ["better path", "link down", "withdrawn", "poisoned", "too many hops", "restored"] {
    expect found.lines.any(line => line.contains(cause))
  }
}

test "a stormy run with failover matches the model, and does fail over for every cause" {
  run = Run { seed: 1, ticks: 1000, policy: Policy { margin: 0, hold_down: 1, failover: true } }
  found = emulated(stormy_mesh(), run)
  expect found == modeled(stormy_mesh(), run)
  for cause in ["link down", "withdrawn", "poisoned", "too many hops"] {
    expect found.lines.any(line => line.contains(cause) and line.contains("=> via"))
  }
}

test "a run matches the model at whatever tick it ends" {
  run = Run { seed: 1, ticks: each(0..25), policy: Policy { margin: 0, hold_down: 0 } }
  expect emulated(stormy_mesh(), run) == modeled(stormy_mesh(), run)
}

test "recoveries match the model, however soon or late the setting converges" (
  wires: List<Wire>,
  seed: u64,
  hold_down: Small,
) {
  network = slow_starting_mesh(wires)
  run = Run { seed, ticks: 20, policy: Policy { margin: each(0, 20), hold_down: 5 * hold_down } }
  expect emulated(network, run) == modeled(network, run)
}

// The program skips the still mesh's idle ticks, and the model runs them all.
test "converge matches the model with long hold-downs, down to the last tick of the run" (
  wires: List<Wire>,
  hold_down: Small,
) {
  network = slow_starting_mesh(wires)
  policy = Policy { margin: 0, hold_down: 3 * hold_down }
  tick = modeled_converge(network, Run { seed: 1, ticks: 1000, policy }) else panic("it settles")
  for ticks in [tick, tick + 1] {
    converge = printed_converge(network, Run { seed: 1, ticks, policy })
    expect converge == if tick < ticks { some(tick) } else { none }
  }
}

test "probes match the model, and change nothing else" (
  wires: List<Wire>,
  seed: u64,
  margin: Small,
  hold_down: Small,
  only: Node?,
) {
  network = mesh_of(wires)
  policy = Policy { margin: margin_of(margin), hold_down, failover: each(false, true) }
  run = Run { seed, ticks: 35, policy }
  probed = destinations_of(only)
  senders = modeled(network, run, probed).summary.senders
  expect summary_of(network, run, probed.map(index => network.routers.id_at(index)))
    == Summary { ..summary_of(network, run), senders }
}

test "a stormy run's probes match the model, and do meet every fate and a partition" {
  network = stormy_mesh()
  run = Run { seed: 1, ticks: 100, policy: Policy { margin: 0, hold_down: each(0, 1) } }
  senders = summary_of(network, run, network.routers.ids()).senders
  expect senders == modeled(network, run, destinations_of(none)).summary.senders
  expect senders.any(sender => sender.looped > 0 and sender.dropped > 0 and sender.extra_micros > 0)

  // The router a is cut off from the other seven for ticks 9 to 18.
  expect modeled_first_measured(network, run) is some(first)
    and senders.sum(sender => sender.sent()) == (100 - first) * 8 * 7 - 10 * 2 * 7
}

test "with no hold-down, failover changes no line and no figure" (
  wires: List<Wire>,
  seed: u64,
  margin: Small,
) {
  network = mesh_of(wires)
  policy = Policy { margin: margin_of(margin), hold_down: 0 }
  expect emulated(network, Run { seed, ticks: 35, policy: Policy { ..policy, failover: true } })
    == emulated(network, Run { seed, ticks: 35, policy })
}

test "the seed, the drift, the outages and failover don't change converge" (
  wires: List<Wire>,
  seeds: (u64, u64),
  margin: Small,
  hold_down: Small,
) {
  policy = Policy { margin: margin_of(margin), hold_down }
  steady = wires.map(wire => Wire { ..wire, drift: 0, outage: none })
  first = printed_converge(mesh_of(wires), Run { seed: seeds.0, ticks: 35, policy })
  second = printed_converge(mesh_of(steady), Run { seed: seeds.1, ticks: 35, policy })
  expect first == second

  failing_over = Run { seed: seeds.0, ticks: 35, policy: Policy { ..policy, failover: true } }
  expect printed_converge(mesh_of(wires), failing_over) == first
}

test "no setting is spared any probes: all are sent the same number" (
  wires: List<Wire>,
  seed: u64,
  margin: Small,
  hold_down: Small,
) {
  network = slow_starting_mesh(wires)
  policy = Policy { margin: margin_of(margin), hold_down: 10 * hold_down }
  ticks: Tick = each(4, 35)
  sent = [policy, Policy { margin: 0, hold_down: 0 }].map(tried => {
    summary = summary_of(network, Run { seed, ticks, policy: tried }, network.routers.ids())
    summary.senders.map(sender => sender.sent())
  })

  expect sent[0] == sent[1]
}

// This takes only the first measured tick from the model.
test "a mesh that flaps never looks calm: each measured tick with a flap is in a recovery" (
  wires: List<Wire>,
  seed: u64,
  hold_down: Small,
) {
  var flaps = Set<(Tick, Size)>()
  network = mesh_of(wires)
  run = Run {
    seed,
    ticks: 60,
    policy: Policy { margin: 0, hold_down, failover: each(false, true) },
  }

  measured = MeasuredTicks.new(network, run.ticks)
  summary = emulate(network, run, measured, event => if event.kind is :flap(flap) {
    flaps.add((flap.tick, network.routers.position_of(event.destination)))
  })

  expect modeled_first_measured(network, run) is some(first)
    and summary.times.recovery_ticks >= flaps.count(((tick, _)) => tick >= first)
}
