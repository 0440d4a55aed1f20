// Words what the commands print. It's given every figure, and runs nothing itself.
import unicode
import ./advice { Advice }
import ./drift { LinkState }
import ./emulation { Summary }
import ./engine { Event, Flap }
import ./loops { Loop }
import ./mesh { Mesh, Millis, Tick }
import ./recoveries { Times }
import ./routing { Loss, Path, Policy }
import ./trials { Outcome }

// The table of latencies has tabs between its cells, and a column for each link. This and each row
// end with a newline.
pub fn latency_headings(network: Mesh) -> Text {
  names = network.links.values.map(link => {
    "\t{network.name_of(link.ends.0)}--{network.name_of(link.ends.1)}"
  })

  "tick{names.join("")}\n"
}

pub fn latency_row(tick: Tick, links: [LinkState]) -> Text {
  cells = links.map(link => if link.is_up { "\t{link.latency}" } else { "\tdown" })
  "{tick}{cells.join("")}\n"
}

pub fn event_line(network: Mesh, event: Event) -> Text {
  destination = network.name_of(event.destination)
  match event.kind {
    :flap(flap) => flap_line(network, destination, flap)
    :ended_loop(ended) => loop_line(network, destination, ended)
    :open_loop(open) => "{loop_line(network, destination, open)}, still open when the run ended"
  }
}

fn flap_line(network: Mesh, destination: Str, flap: Flap) -> Text {
  (old_hop, cause) = match flap.cause {
    :beaten(path) => (hop_text(network, path), "better path")
    :lost(port, loss) => ("via {network.name_of(port.neighbor)}", "lost ({loss_text(loss)})")
    :restored => (hop_text(network, none), "restored")
  }

  route = "{network.name_of(flap.router)} to {destination}"
  "tick {flap.tick}  flap  {route}: {cause}: {old_hop} => {hop_text(network, flap.new_path)}"
}

fn hop_text(network: Mesh, path: Path?) -> Text {
  known = path else return "no route"
  "via {network.name_of(known.port.neighbor)} ({known.cost} ms)"
}

table loss_text(loss: Loss) -> Str {
  :link_down     => "link down"
  :withdrawn     => "withdrawn"
  :poisoned      => "poisoned reverse"
  :too_many_hops => "too many hops"
}

fn loop_line(network: Mesh, destination: Str, found: Loop) -> Text {
  names = found.members.map(member => network.routers.values[member].name)
  span = "lasted {found.duration().with_noun("tick", "ticks")} from tick {found.first_tick}"
  "tick {found.last_tick}  loop  to {destination}: {names.join(" > ")} > {names[0]}: {span}"
}

fn format_table(headings: [Text], rows: [List<Text>]) -> Text {
  unicode.format_table([copy headings] + rows, List.filled(headings.size, unicode.Align.right))
}

fn margin_text(policy: Policy) -> Text { policy.margin.text().without_trailing_zeros() }

const summary_headings: List<Text> = [
  "margin", "hold-down", "flaps", "loops", "loop-ticks", "converge", "recover-mean", "recover-max",
  "unrouted", "mean-ms",
]

pub fn summary_table(rows: [List<Text>]) -> Text { format_table(summary_headings, rows) }

pub fn summary_row(policy: Policy, converge: Tick?, summary: Summary) -> List<Text> {
  [
    margin_text(policy),
    "{policy.hold_down}",
    "{summary.flaps}",
    "{summary.loops}",
    "{summary.loop_ticks}",
    if converge is some(tick) { "{tick}" } else { "never" },
    mean_recovery_text(summary.times),
    longest_recovery_text(summary.times),
    "{summary.unrouted_ticks}",
    mean_cost_text(summary),
  ]
}

type Tenths = Decimal(1)

// Here and in the longest, a plus sign says that the end of the run cut a recovery short.
fn mean_recovery_text(times: Times) -> Text {
  if times.recoveries == 0 { return "-" }
  mean = Tenths.from_ratio(times.recovery_ticks, times.recoveries, :half_up)
    else panic("a mean is no longer than the run")
  if times.longest_open_recovery > 0 { "{mean}+" } else { "{mean}" }
}

fn longest_recovery_text(times: Times) -> Text {
  if times.recoveries == 0 { return "-" }
  longest = times.longest_recovery
  if times.longest_open_recovery == longest { "{longest}+" } else { "{longest}" }
}

// The total can be too large for an Int, which is all that `from_ratio` takes.
fn mean_cost_text(summary: Summary) -> Text {
  micros = summary.cost_micros.div_round(summary.routed_ticks, :half_up) else return "-"
  "{Millis.units(Int(micros))}"
}

const outcome_headings: List<Text> = [
  "margin", "hold-down", "mean-flaps", "mean-loops", "probes", "looped", "dropped", "worst-lost-%",
  "worst-extra-ms", "verdict",
]

pub fn outcome_table(found: Advice, runs: Int) -> Text {
  rows = List.filled_by(found.outcomes.size, index => {
    verdict = if found.chosen == index { "chosen" } else { found.verdicts[index].label }
    outcome_row(found.outcomes[index], runs, verdict)
  })

  format_table(outcome_headings, rows)
}

fn outcome_row(outcome: Outcome, runs: Int, verdict: Str) -> List<Text> {
  [
    margin_text(outcome.policy),
    "{outcome.policy.hold_down}",
    per_run_text(outcome.flaps, runs),
    per_run_text(outcome.loops, runs),
    "{outcome.probes}",
    "{outcome.looped}",
    "{outcome.dropped}",
    if outcome.probes > 0 { "{outcome.worst_lost}" } else { "-" },
    if outcome.probes > 0 { "{outcome.worst_extra}" } else { "-" },
    verdict,
  ]
}

fn per_run_text(total: Int, runs: Int) -> Text {
  mean = Tenths.from_ratio(total, runs, :half_up) else panic("no run has 10^17 events")
  "{mean}"
}

pub const no_advice_line = "no setting is within the limits"

pub fn advice_line(chosen: Outcome) -> Text {
  setting = "--margin {margin_text(chosen.policy)} --hold-down {chosen.policy.hold_down}"
  flag = if chosen.policy.failover { " --failover" } else { "" }
  "use {setting}{flag} (worst run: --seed {chosen.worst_seed})"
}
