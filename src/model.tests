// A slow, plain model of a whole run, for the meshes in drawn.tests. It takes the links' states
// from the drift module, and calls nothing else of the program's.
import ./drawn { names }
import ./drift { Drift }
import ./emulation { Summary }
import ./engine { Run }
import ./mesh { Mesh, Tick }
import ./probes { Tally }
import ./recoveries
import ./routing { Policy }

// A route as a path vector: every router that it was last heard to pass, ending at the destination.
data Known { through: List<Int>, micros: Int }

// The model's state for one destination.
type Model {
  destination: Int,
  known: List<Known?>,
  flapped_at: List<Int?>,
  history: Text = "",  // an x for each unsettled tick, and a dot for each settled one
  costs: List<Int> = [],
  unrouted: Int = 0,
}

// One tick of a loop, as (tick, destination, members).
type LoopRow = (Int, Int, List<Int>)

fn Model.choices(self, network: Mesh, states: [drift.LinkState], router: Int) -> List<Known> {
  var choices = List<Known>()
  for index, link in network.links.values {
    ends = [link.ends.0, link.ends.1].map(id => Int(network.routers.position_of(id)))
    if not ends.has(router) or not states[index].is_up { continue }
    neighbor = ends.sum() - router
    onward = if neighbor == @destination {
      Known { through: [], micros: 0 }
    } else {
      @known[neighbor] else continue
    }

    if onward.through.first() == router or onward.through.size + 1 >= names.size { continue }
    micros = onward.micros + states[index].latency.units
    choices.push(Known { through: [neighbor] + onward.through, micros })
  }

  choices.sorted_by(choice => choice.micros)
}

// Why the router has no choice through this neighbor.
fn Model.loss(self, network: Mesh, states: [drift.LinkState], router: Int, neighbor: Int) -> Text {
  for index, link in network.links.values {
    ends = [link.ends.0, link.ends.1].map(id => Int(network.routers.position_of(id)))
    if ends.has(router) and ends.has(neighbor) and not states[index].is_up { return "link down" }
  }

  onward = @known[neighbor] else return "withdrawn"
  if onward.through[0] == router { return "poisoned reverse" }

  // The path passed some router twice as it was offered, though that loop may have broken since.
  expect Set.of([router, neighbor] + onward.through).size < 2 + onward.through.size
  "too many hops"
}

fn via(choice: Known?) -> Text {
  known = choice else return "no route"
  "via {names[known.through[0]]} ({known.micros / 1000}.{(known.micros % 1000).zero_pad(3)} ms)"
}

// Runs one tick, and returns a line for each flap.
fn Model.step(
  edit self,
  network: Mesh,
  states: [drift.LinkState],
  policy: Policy,
  tick: Int,
) -> List<Text> {
  var next = List<Known?>(), flaps = List<Text>(), is_settled = true
  for router in 0..names.size {
    choices = if router == @destination { List<Known>() } else { @choices(network, states, router) }
    old_hop = @known[router]?.through.first()
    current = choices.filter(choice => choice.through[0] == old_hop).first()
    is_lost = old_hop is not none and current is none
    was_free = (@flapped_at[router] else -1000) + policy.hold_down <= tick
    if is_lost { @flapped_at[router] = tick }

    var chosen = if is_lost and policy.failover and was_free { choices.first() } else { current }
    is_free = (@flapped_at[router] else -1000) + policy.hold_down <= tick
    if choices.first() is some(best)
        and best.micros + policy.margin.units < (current?.micros else 1_000_000_000) {
      is_settled = false
      if is_free { chosen = best }
    }

    new_hop = chosen?.through.first()
    if new_hop != old_hop and (old_hop is not none or @flapped_at[router] is not none) {
      change = if old_hop is some(hop) and current is none {
        "lost ({@loss(network, states, router, hop)}): via {names[hop]}"
      } else if old_hop is none {
        "restored: no route"
      } else {
        "better path: {via(current)}"
      }

      route = "{names[router]} to {names[@destination]}"
      flaps.push("tick {tick}  flap  {route}: {change} => {via(chosen)}")
      @flapped_at[router] = tick
    }

    if chosen?.through != @known[router]?.through { is_settled = false }
    if chosen is some(known) { @costs.push(known.micros) }
    if chosen is none and @flapped_at[router] is not none { @unrouted += 1 }
    next.push(chosen)
  }

  @known = next
  @history.add(if is_settled { "." } else { "x" })
  flaps
}

// Forwards a packet from each router, and keeps the trips that come back to their lowest member.
fn Model.loops(self, tick: Int) -> List<LoopRow> {
  var rows = List<LoopRow>()
  for start in 0..names.size {
    var trip: List<Int> = [start]
    while @known[trip[trip.size - 1]] is some(known) {
      hop = known.through[0]
      if hop == start and trip.min() == start { rows.push((tick, @destination, trip)) }
      if trip.has(hop) { break }
      trip.push(hop)
    }
  }

  rows
}

// Returns a line for each loop whose last tick this is. `rows` has every tick of every loop.
fn loop_lines(rows: [LoopRow], tick: Int, run: Run) -> List<Text> {
  var lines = List<Text>()
  for (at, to, members) in rows {
    if at != tick or rows.has((tick + 1, to, members)) { continue }
    var first = tick
    while rows.has((first - 1, to, members)) { first -= 1 }

    trip = (members + [members[0]]).map(member => names[member]).join(" > ")
    length = if first == tick { "1 tick" } else { "{tick - first + 1} ticks" }
    end = if tick == run.ticks - 1 { ", still open when the run ended" } else { "" }
    lines.push("tick {tick}  loop  to {names[to]}: {trip}: lasted {length} from tick {first}{end}")
  }

  lines
}

// Sends each of a tick's probes to this destination, a hop at a time.
fn Model.probe(self, network: Mesh, states: [drift.LinkState], edit tallies: List<Tally>) {
  direct = direct_costs(network, states)
  for sender, least in shortest_costs(network, states)[@destination] {
    if sender == @destination or least == no_way { continue }
    var trip: List<Int> = [sender], router = sender, micros = 0
    while router != @destination and trip.count(each => each == router) == 1 {
      hop = (@known[router] else break).through[0]
      micros += direct[router][hop]
      router = hop
      trip.push(hop)
    }

    edit tally = tallies[sender]
    if router == @destination {
      expect micros >= least
      tally.delivered += 1
      tally.extra_micros += micros - least
    } else if @known[router] is none {
      tally.dropped += 1
    } else {
      tally.looped += 1
    }
  }
}

const no_way = 1_000_000_000

// The latency in microseconds of the link between each two routers, if there's one that's up.
fn direct_costs(network: Mesh, states: [drift.LinkState]) -> List<List<Int>> {
  var costs = List.filled_by(names.size, from => {
    List.filled_by(names.size, to => if from == to { 0 } else { no_way })
  })

  for index, link in network.links.values {
    if not states[index].is_up { continue }
    a = network.routers.position_of(link.ends.0)
    b = network.routers.position_of(link.ends.1)
    costs[a][b] = states[index].latency.units
    costs[b][a] = states[index].latency.units
  }

  costs
}

// The cost in microseconds of the shortest path between each two routers, by Floyd and Warshall.
pub fn shortest_costs(network: Mesh, states: [drift.LinkState]) -> List<List<Int>> {
  var costs = direct_costs(network, states)
  for via in 0..names.size {
    for from in 0..names.size {
      for to in 0..names.size {
        costs[from][to] = min(costs[from][to], costs[from][via] + costs[via][to])
      }
    }
  }

  costs
}

fn cold_models() -> List<Model> {
  List.filled_by(names.size, destination => Model {
    destination,
    known: List.filled(names.size, none),
    flapped_at: List.filled(names.size, none),
  })
}

pub fn still_links(network: Mesh) -> List<drift.LinkState> {
  network.links.values.map(link => drift.LinkState { latency: link.profile.base, is_up: true })
}

// All that a run finds out.
pub data Findings {
  lines: List<Text>,  // the event lines, as `run` prints them
  converge: Tick?,
  first_measured: Tick?,
  summary: Summary,
}

// Probes go to the routers at the positions in `probed`.
pub fn modeled(network: Mesh, run: Run, probed: [Int] = []) -> Findings {
  first_measured = modeled_first_measured(network, run)
  var flaps_by_tick = List<List<Text>>(), loop_ticks = List<LoopRow>(), models = cold_models()
  var senders = List.filled(names.size, Tally {})
  for tick in 0..run.ticks {
    states = Drift.new(network, run.seed).states_at(network, tick)
    var flaps = List<Text>()
    for edit model in models {
      flaps.append(model.step(network, states, run.policy, tick))
      loop_ticks.append(model.loops(tick))
      if probed.has(model.destination) and first_measured is some(first) and tick >= first {
        model.probe(network, states, edit senders)
      }
    }

    flaps_by_tick.push(flaps)
  }

  var lines = List<Text>()
  for tick, flaps in flaps_by_tick { lines.append(flaps + loop_lines(loop_ticks, tick, run)) }

  costs = models.flat_map(model => model.costs)
  summary = Summary {
    flaps: flaps_by_tick.sum(flaps => flaps.size),
    loops: loop_ticks.count(((tick, to, members)) => not loop_ticks.has((tick - 1, to, members))),
    loop_ticks: loop_ticks.size,
    routed_ticks: costs.size,
    cost_micros: costs.sum(),
    unrouted_ticks: models.sum(model => model.unrouted),
    senders,
    times: modeled_times(models, first_measured),
  }

  Findings { lines, converge: modeled_converge(network, run), first_measured, summary }
}

// Runs every destination of the still mesh together, until all are settled at the same tick.
pub fn modeled_converge(network: Mesh, run: Run) -> Tick? {
  var models = cold_models()
  for tick in 0..run.ticks {
    for edit model in models {
      _ = model.step(network, still_links(network), run.policy, tick)
    }

    if models.all(model => model.history.ends_with(".")) { return tick }
  }

  none
}

pub fn modeled_first_measured(network: Mesh, run: Run) -> Tick? {
  modeled_converge(network, Run { ..run, policy: Policy { margin: 0, hold_down: 0 } })
}

fn modeled_times(models: [Model], first_measured: Tick?) -> recoveries.Times {
  var lengths = List<Int>(), cut_short = List<Int>()
  for model in models {
    first = first_measured else continue
    spells = model.history[first..].split('.').map(spell => Int(spell.size))
    lengths.append(spells.filter(spell => spell > 0))
    cut_short.push(spells[spells.size - 1])
  }

  recoveries.Times {
    recoveries: lengths.size,
    recovery_ticks: lengths.sum(),
    longest_recovery: lengths.max() else 0,
    longest_open_recovery: cut_short.max() else 0,
  }
}
