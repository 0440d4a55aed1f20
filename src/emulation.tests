// Compares whole runs, line by line, with a plain model. It takes the links' states from the drift
// module, and calls nothing else of the program's.
import ./cycles
import ./drift { Drift }
import ./report
import ./routing { Round }
import ./topology
import ./trials

// With fewer routers, the limit on hops would break nearly every loop after one tick.
const names = ["a", "b", "c", "d", "e", "f", "g", "h"]

type Node = Int where 0 <= it < 8
type Small = Int where 0 <= it <= 6

data Wire { from: Node, to: Node, base: Small, drift: Small, outage: (Small, Small)? }

// Whole milliseconds make ties common. The ring makes sure that there's something to route over.
fn mesh_of(wires: [Wire]) -> Mesh {
  var text = "router {names.join(" ")}\n", joined = Set<(Int, Int)>()
  ring =
    List.filled_by(8, from => Wire { from, to: (from + 1) % 8, base: 3, drift: 3, outage: none })
  for wire in wires + ring {
    pair = (min(wire.from, wire.to), max(wire.from, wire.to))
    if wire.from == wire.to or joined.has(pair) { continue }
    joined.add(pair)
    text.add(
      "link {names[wire.from]} {names[wire.to]} base={wire.base} drift={wire.drift} period=10"
    )
    if wire.outage is some((start, length)) {
      text.add(" down={start * 3}..{start * 3 + length * 2}")
    }

    text.add("\n")
  }

  topology.parse(text)
}

// A route as a path vector: every router that it was last heard to pass, ending at the destination.
data Known { through: List<Int>, micros: Int }

// The model's state for one destination.
type Model {
  destination: Int,
  known: List<Known?>,
  flapped_at: List<Int?>,
  history: Text = "",  // an x for each unsettled tick, and a dot for each settled one
  costs: List<Int> = [],
  unrouted: Int = 0,
}

// One tick of a loop, as (tick, destination, members).
type LoopRow = (Int, Int, List<Int>)

fn Model.choices(self, network: Mesh, states: [drift.LinkState], router: Int) -> List<Known> {
  var choices = List<Known>()
  for index, link in network.links.values {
    ends = [link.ends.0, link.ends.1].map(id => Int(network.routers.position_of(id)))
    if not ends.has(router) or not states[index].is_up { continue }
    neighbor = ends.sum() - router
    onward = if neighbor == @destination {
      Known { through: [], micros: 0 }
    } else {
      @known[neighbor] else continue
    }

    if onward.through.first() == router or onward.through.size + 1 >= names.size { continue }
    micros = onward.micros + states[index].latency.units
    choices.push(Known { through: [neighbor] + onward.through, micros })
  }

  choices.sorted_by(choice => choice.micros)
}

// Why the router has no choice through this neighbor.
fn Model.loss(self, network: Mesh, states: [drift.LinkState], router: Int, neighbor: Int) -> Text {
  for index, link in network.links.values {
    ends = [link.ends.0, link.ends.1].map(id => Int(network.routers.position_of(id)))
    if ends.has(router) and ends.has(neighbor) and not states[index].is_up { return "link down" }
  }

  onward = @known[neighbor] else return "withdrawn"
  if onward.through[0] == router { return "poisoned reverse" }

  // The limit on hops never costs a path that's sound.
  expect Set.of([router, neighbor] + onward.through).size < 2 + onward.through.size
  "too many hops"
}

fn via(choice: Known?) -> Text {
  known = choice else return "no route"
  "via {names[known.through[0]]} ({known.micros / 1000}.{(known.micros % 1000).zero_pad(3)} ms)"
}

// Runs one tick, and returns a line for each flap.
fn Model.step(
  edit self,
  network: Mesh,
  states: [drift.LinkState],
  policy: Policy,
  tick: Int,
) -> List<Text> {
  var next = List<Known?>(), flaps = List<Text>(), is_settled = true
  for router in 0..names.size {
    choices = if router == @destination { List<Known>() } else { @choices(network, states, router) }
    old_hop = @known[router]?.through.first()
    current = choices.filter(choice => choice.through[0] == old_hop).first()
    is_lost = old_hop is not none and current is none
    was_free = (@flapped_at[router] else -1000) + policy.hold_down <= tick
    if is_lost { @flapped_at[router] = tick }

    var chosen = if is_lost and policy.failover and was_free { choices.first() } else { current }
    is_free = (@flapped_at[router] else -1000) + policy.hold_down <= tick
    if choices.first() is some(best)
        and best.micros + policy.margin.units < (current?.micros else 1_000_000_000) {
      is_settled = false
      if is_free { chosen = best }
    }

    new_hop = chosen?.through.first()
    if new_hop != old_hop and (old_hop is not none or @flapped_at[router] is not none) {
      change = if old_hop is some(hop) and current is none {
        "lost ({@loss(network, states, router, hop)}): via {names[hop]}"
      } else if old_hop is none {
        "restored: no route"
      } else {
        "better path: {via(current)}"
      }

      route = "{names[router]} to {names[@destination]}"
      flaps.push("tick {tick}  flap  {route}: {change} => {via(chosen)}")
      @flapped_at[router] = tick
    }

    if chosen?.through != @known[router]?.through { is_settled = false }
    if chosen is some(known) { @costs.push(known.micros) }
    if chosen is none and @flapped_at[router] is not none { @unrouted += 1 }
    next.push(chosen)
  }

  @known = next
  @history.add(if is_settled { "." } else { "x" })
  flaps
}

// Forwards a packet from each router, and keeps the trips that come back to their lowest member.
fn Model.loops(self, tick: Int) -> List<LoopRow> {
  var rows = List<LoopRow>()
  for start in 0..names.size {
    var trip: List<Int> = [start]
    while @known[trip[trip.size - 1]] is some(known) {
      hop = known.through[0]
      if hop == start and trip.min() == start { rows.push((tick, @destination, trip)) }
      if trip.has(hop) { break }
      trip.push(hop)
    }
  }

  rows
}

// Returns a line for each loop whose last tick this is. `rows` has every tick of every loop.
fn loop_lines(rows: [LoopRow], tick: Int, run: Run) -> List<Text> {
  var lines = List<Text>()
  for (at, to, members) in rows {
    if at != tick or rows.has((tick + 1, to, members)) { continue }
    var first = tick
    while rows.has((first - 1, to, members)) { first -= 1 }

    trip = (members + [members[0]]).map(member => names[member]).join(" > ")
    length = if first == tick { "1 tick" } else { "{tick - first + 1} ticks" }
    end = if tick == run.ticks - 1 { ", still open when the run ended" } else { "" }
    lines.push("tick {tick}  loop  to {names[to]}: {trip}: lasted {length} from tick {first}{end}")
  }

  lines
}

fn cold_models() -> List<Model> {
  List.filled_by(names.size, destination => Model {
    destination,
    known: List.filled(names.size, none),
    flapped_at: List.filled(names.size, none),
  })
}

fn still_links(network: Mesh) -> List<drift.LinkState> {
  network.links.values.map(link => drift.LinkState { latency: link.profile.base, is_up: true })
}

fn modeled(network: Mesh, run: Run) -> (List<Text>, Tick?, Summary) {
  var flaps_by_tick = List<List<Text>>(), loop_ticks = List<LoopRow>(), models = cold_models()
  for tick in 0..run.ticks {
    states = Drift.new(network, run.seed).states_at(network, tick)
    var flaps = List<Text>()
    for edit model in models {
      flaps.append(model.step(network, states, run.policy, tick))
      loop_ticks.append(model.loops(tick))
    }

    flaps_by_tick.push(flaps)
  }

  var lines = List<Text>()
  for tick, flaps in flaps_by_tick { lines.append(flaps + loop_lines(loop_ticks, tick, run)) }

  costs = models.flat_map(model => model.costs)
  summary = Summary {
    flaps: flaps_by_tick.sum(flaps => flaps.size),
    loops: loop_ticks.count(((tick, to, members)) => not loop_ticks.has((tick - 1, to, members))),
    loop_ticks: loop_ticks.size,
    routed_ticks: costs.size,
    cost_micros: costs.sum(),
    unrouted_ticks: models.sum(model => model.unrouted),
    senders: List.filled(names.size, Tally {}),
    times: modeled_times(models, modeled_first_measured(network, run)),
  }

  (lines, modeled_converge(network, run), summary)
}

// Runs every destination of the still mesh together, until all are settled at the same tick.
fn modeled_converge(network: Mesh, run: Run) -> Tick? {
  var models = cold_models()
  for tick in 0..run.ticks {
    for edit model in models {
      _ = model.step(network, still_links(network), run.policy, tick)
    }

    if models.all(model => model.history.ends_with(".")) { return tick }
  }

  none
}

fn modeled_first_measured(network: Mesh, run: Run) -> Tick? {
  modeled_converge(network, Run { ..run, policy: Policy { margin: 0, hold_down: 0 } })
}

fn modeled_times(models: [Model], first_measured: Tick?) -> convergence.Times {
  var lengths = List<Int>(), cut_short = List<Int>()
  for model in models {
    first = first_measured else continue
    spells = model.history[first..].split('.').map(spell => Int(spell.size))
    lengths.append(spells.filter(spell => spell > 0))
    cut_short.push(spells[spells.size - 1])
  }

  convergence.Times {
    first_measured,
    recoveries: lengths.size,
    recovery_ticks: lengths.sum(),
    longest_recovery: lengths.max() else 0,
    longest_open_recovery: cut_short.max() else 0,
  }
}

// The lines that `run` prints above its summary, the `converge` that it prints, and its figures.
fn emulated(network: Mesh, run: Run) -> (List<Text>, Tick?, Summary) {
  var printed = ""
  report.events(network, run, piece => printed.add(piece))
  lines = printed.lines()
  events = lines[..lines.find("") else 0].map(line => "{line}")
  (events, converge_in(printed), emulate(network, run, _ => {}))
}

fn converge_in(printed: Str) -> Tick? {
  cell = (printed.lines().last() else panic("there's a summary")).words().list()[5]
  if cell == "never" { return none }
  Tick(cell.to_int() else panic("it's a tick"))
}

fn printed_converge(network: Mesh, run: Run) -> Tick? {
  converge_in(report.comparison(network, run.seed, run.ticks, [run.policy]))
}

test "the line of every flap and every loop, and the summary, match the model" (
  wires: List<Wire>,
  seed: u64,
  margin: Small,
  hold_down: Small,
) {
  network = mesh_of(wires)
  policy = Policy {
    margin: mesh.Millis.units(margin * 500),
    hold_down,
    failover: each(false, true),
  }

  run = Run { seed, ticks: 35, policy }
  expect emulated(network, run) == modeled(network, run)
}

test "with no hold-down, failover changes no line and no figure" (
  wires: List<Wire>,
  seed: u64,
  margin: Small,
) {
  network = mesh_of(wires)
  policy = Policy { margin: mesh.Millis.units(margin * 500), hold_down: 0 }
  expect emulated(network, Run { seed, ticks: 35, policy: Policy { ..policy, failover: true } })
    == emulated(network, Run { seed, ticks: 35, policy })
}

fn stormy_mesh() -> Mesh {
  mesh_of([
    Wire { from: 0, to: 1, base: 6, drift: 6, outage: (2, 6) },
    Wire { from: 0, to: 7, base: 6, drift: 6, outage: (3, 6) },
    Wire { from: 1, to: 3, base: 1, drift: 0, outage: none },
    Wire { from: 1, to: 2, base: 0, drift: 0, outage: none },
    Wire { from: 2, to: 3, base: 0, drift: 0, outage: none },
  ])
}

test "a long, stormy run matches the model, and does have long loops and every cause" {
  run = Run { seed: 1, ticks: 1000, policy: Policy { margin: 0, hold_down: each(0, 1) } }
  (lines, converge, summary) = emulated(stormy_mesh(), run)
  expect (lines, converge, summary) == modeled(stormy_mesh(), run)
  expect summary.loop_ticks > summary.loops
  for cause in ["better path", "link down", "withdrawn", "poisoned", "too many hops", "restored"] {
    expect lines.any(line => line.contains(cause))
  }
}

test "a stormy run with failover matches the model, and does fail over for every cause" {
  run = Run { seed: 1, ticks: 1000, policy: Policy { margin: 0, hold_down: 1, failover: true } }
  (lines, converge, summary) = emulated(stormy_mesh(), run)
  expect (lines, converge, summary) == modeled(stormy_mesh(), run)
  for cause in ["link down", "withdrawn", "poisoned", "too many hops"] {
    expect lines.any(line => line.contains(cause) and line.contains("=> via"))
  }
}

test "a run matches the model at whatever tick it ends" {
  run = Run { seed: 1, ticks: each(0..25), policy: Policy { margin: 0, hold_down: 0 } }
  expect emulated(stormy_mesh(), run) == modeled(stormy_mesh(), run)
}

// With bases this far apart, a router often finds several better paths in turn.
fn slow_starting_mesh(wires: [Wire]) -> Mesh {
  mesh_of(wires.map(wire => Wire { ..wire, base: if wire.base > 2 { 6 } else { 0 } }))
}

test "recoveries match the model, however soon or late the setting converges" (
  wires: List<Wire>,
  seed: u64,
  hold_down: Small,
) {
  network = slow_starting_mesh(wires)
  run = Run { seed, ticks: 20, policy: Policy { margin: each(0, 20), hold_down: 5 * hold_down } }
  expect emulated(network, run) == modeled(network, run)
}

// The program skips the still mesh's idle ticks, and the model runs them all.
test "converge matches the model with long hold-downs, down to the last tick of the run" (
  wires: List<Wire>,
  hold_down: Small,
) {
  network = slow_starting_mesh(wires)
  policy = Policy { margin: 0, hold_down: 3 * hold_down }
  tick = modeled_converge(network, Run { seed: 1, ticks: 1000, policy }) else panic("it settles")
  for ticks in [tick, tick + 1] {
    converge = printed_converge(network, Run { seed: 1, ticks, policy })
    expect converge == if tick < ticks { some(tick) } else { none }
  }
}

// The next three don't depend on the model's figures.
test "the seed, the drift, the outages and failover don't change converge" (
  wires: List<Wire>,
  seeds: (u64, u64),
  margin: Small,
  hold_down: Small,
) {
  policy = Policy { margin: mesh.Millis.units(margin * 500), hold_down }
  steady = wires.map(wire => Wire { ..wire, drift: 0, outage: none })
  first = printed_converge(mesh_of(wires), Run { seed: seeds.0, ticks: 35, policy })
  second = printed_converge(mesh_of(steady), Run { seed: seeds.1, ticks: 35, policy })
  expect first == second

  failing_over = Run { seed: seeds.0, ticks: 35, policy: Policy { ..policy, failover: true } }
  expect printed_converge(mesh_of(wires), failing_over) == first
}

test "a mesh that flaps never looks calm: each measured tick with a flap is in a recovery" (
  wires: List<Wire>,
  seed: u64,
  hold_down: Small,
) {
  var flaps = Set<(Tick, Size)>()
  network = mesh_of(wires)
  run = Run {
    seed,
    ticks: 60,
    policy: Policy { margin: 0, hold_down, failover: each(false, true) },
  }

  summary = emulate(network, run, event => if event.kind is :flap(flap) {
    flaps.add((flap.tick, network.routers.position_of(event.destination)))
  })

  expect modeled_first_measured(network, run) is some(first)
    and summary.times.recovery_ticks >= flaps.count(((tick, _)) => tick >= first)
}

test "no setting is spared any probes: all are sent the same number" (
  wires: List<Wire>,
  seed: u64,
  margin: Small,
  hold_down: Small,
) {
  network = slow_starting_mesh(wires)
  policy = Policy { margin: mesh.Millis.units(margin * 500), hold_down: 10 * hold_down }
  ticks: Tick = each(4, 35)
  sent = [policy, Policy { margin: 0, hold_down: 0 }].map(tried => {
    summary = emulate(network, Run { seed, ticks, policy: tried }, _ => {}, network.routers.ids())
    summary.senders.map(sender => sender.sent())
  })

  expect sent[0] == sent[1]
}

const no_way = 1_000_000_000

// The latency in microseconds of the link between each two routers, if there's one that's up.
fn direct_costs(network: Mesh, states: [drift.LinkState]) -> List<List<Int>> {
  var costs = List.filled_by(names.size, from => {
    List.filled_by(names.size, to => if from == to { 0 } else { no_way })
  })

  for index, link in network.links.values {
    if not states[index].is_up { continue }
    a = network.routers.position_of(link.ends.0)
    b = network.routers.position_of(link.ends.1)
    costs[a][b] = states[index].latency.units
    costs[b][a] = states[index].latency.units
  }

  costs
}

// The cost in microseconds of the shortest path between each two routers, by Floyd and Warshall.
fn shortest_costs(network: Mesh, states: [drift.LinkState]) -> List<List<Int>> {
  var costs = direct_costs(network, states)
  for via in 0..names.size {
    for from in 0..names.size {
      for to in 0..names.size {
        costs[from][to] = min(costs[from][to], costs[from][via] + costs[via][to])
      }
    }
  }

  costs
}

// This doesn't depend on how the rules are worded, as the model does.
test "once the links are calm, every route settles on a shortest path and stays there" (
  wires: List<Wire>,
  hold_down: Small,
) {
  network = mesh_of(wires)
  policy = Policy { margin: 0, hold_down, failover: each(false, true) }
  noise = Drift.new(network, 1)
  calm = still_links(network)
  var table = Table.new(network, network.routers.id_at(0))
  for tick in 0..200 {
    links = if tick < 25 { noise.states_at(network, tick) } else { calm }
    table = table.after(Round { network, links, policy, tick })
    hops: List<Size?> = table.routes.map(route => {
      route.path.map(path => network.routers.position_of(path.port.neighbor))
    })

    if table.is_settled() { expect cycles.find(hops).is_empty() }
    if tick >= 150 { expect table.is_settled() }
  }

  expect table.routes[1..].map(route => route.path?.cost.units)
    == shortest_costs(network, calm)[0][1..].map(cost => some(cost))
}

// Sends each of a tick's probes to this destination, a hop at a time.
fn Model.probe(self, network: Mesh, states: [drift.LinkState], edit tallies: List<Tally>) {
  direct = direct_costs(network, states)
  for sender, least in shortest_costs(network, states)[@destination] {
    if sender == @destination or least == no_way { continue }
    var trip: List<Int> = [sender], router = sender, micros = 0
    while router != @destination and trip.count(each => each == router) == 1 {
      hop = (@known[router] else break).through[0]
      micros += direct[router][hop]
      router = hop
      trip.push(hop)
    }

    edit tally = tallies[sender]
    if router == @destination {
      expect micros >= least
      tally.delivered += 1
      tally.extra_micros += micros - least
    } else if @known[router] is none {
      tally.dropped += 1
    } else {
      tally.looped += 1
    }
  }
}

// Returns a tally for each sender.
fn modeled_probes(network: Mesh, run: Run, probed: [Int]) -> List<Tally> {
  var tallies = List.filled(names.size, Tally {})
  first = modeled_first_measured(network, run) else return tallies
  var models = cold_models().filter(model => probed.has(model.destination))
  for tick in 0..run.ticks {
    states = Drift.new(network, run.seed).states_at(network, tick)
    for edit model in models {
      _ = model.step(network, states, run.policy, tick)
      if tick >= first { model.probe(network, states, edit tallies) }
    }
  }

  tallies
}

test "probes match the model, and change nothing else" (
  wires: List<Wire>,
  seed: u64,
  margin: Small,
  hold_down: Small,
  only: Node?,
) {
  network = mesh_of(wires)
  run = Run {
    seed,
    ticks: 35,
    policy: Policy {
      margin: mesh.Millis.units(margin * 500),
      hold_down,
      failover: each(false, true),
    },
  }

  probed = List.filled_by(names.size, index => index).filter(index => index == (only else index))
  expect emulate(network, run, _ => {}, probed.map(index => network.routers.id_at(index)))
    == Summary { ..emulate(network, run, _ => {}), senders: modeled_probes(network, run, probed) }
}

test "a stormy run's probes match the model, and do meet every fate and a partition" {
  network = stormy_mesh()
  run = Run { seed: 1, ticks: 100, policy: Policy { margin: 0, hold_down: each(0, 1) } }
  senders = emulate(network, run, _ => {}, network.routers.ids()).senders
  expect senders == modeled_probes(network, run, List.filled_by(names.size, index => index))
  expect senders.any(sender => sender.looped > 0 and sender.dropped > 0 and sender.extra_micros > 0)

  // The router a is cut off from the other seven for ticks 9 to 18.
  expect modeled_first_measured(network, run) is some(first)
    and senders.sum(sender => sender.sent()) == (100 - first) * 8 * 7 - 10 * 2 * 7
}

test "a setting's worst loss and worst run are those of the router that suffers most" (
  wires: List<Wire>,
  first_seed: u32,
  hold_down: Small,
  only: Node?,
) {
  network = mesh_of(wires)
  policy = Policy { margin: 0, hold_down }
  probed = List.filled_by(names.size, index => index).filter(index => index == (only else index))

  // No router sends 1,000 probes, so 10^12 parts tell any two shares apart.
  shares = List.filled_by(3, offset => {
    run = Run { seed: u64(first_seed) + u64(offset), ticks: 25, policy }
    senders = modeled_probes(network, run, probed).filter(tally => tally != Tally {})
    senders
        .map(tally => {
          lost = tally.looped + tally.dropped
          lost * 1_000_000_000_000 / (lost + tally.delivered)
        })
        .max()
      else 0
  })

  worst = shares.max() else 0
  ids = probed.map(index => network.routers.id_at(index))
  plan = trials.Plan { first_seed, runs: 3, ticks: 25, probed: ids }
  outcome = trials.try_all(network, plan, [policy])[0]
  expect outcome.worst_lost.units == worst.ceil_div(10_000_000)
  expect shares.find(worst) == Int(outcome.worst_seed) - first_seed
}
