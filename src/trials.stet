// Runs each setting with many seeds, and sums up what it cost.
import idmap { Id }
import parallel
import ./emulation { Summary }
import ./engine { Run }
import ./measured_ticks { MeasuredTicks }
import ./mesh { Mesh, Millis, Router, Tick }
import ./probes { Tally }
import ./routing { Policy }

part trials_rules

pub type RunCount = Int where 1 <= it <= 10_000, "must be from 1 to 10000"

pub type Thousandths = Decimal(3)
pub type Percent = Thousandths where 0 <= it <= 100, "must be from 0 to 100"

// The runs that each setting is given. Their seeds count up from the first.
pub data Plan { first_seed: u64, runs: RunCount, ticks: Tick, probed: List<Id<Router>> }
  where has_enough_seeds(first_seed, runs)

pub fn has_enough_seeds(first_seed: u64, runs: RunCount) -> Bool {
  first_seed <= u64.max_value() - u64(runs - 1)
}

// What one setting came to. The counts are totals over its runs.
pub data Outcome {
  policy: Policy,
  flaps: Int,
  loops: Int,
  probes: Int,
  looped: Int,
  dropped: Int,
  worst_lost: Percent,  // the highest share of its own probes that one sender lost in one run
  worst_extra: Millis,  // the highest mean extra delay of one run's delivered probes
  worst_seed: u64,      // the first with which a sender lost that share, before rounding
}

// Returns each policy's outcome. There may be few policies or few runs, so both share the cores.
pub fn try_all(network: Mesh, plan: Plan, policies: [Policy]) -> List<Outcome> uses nothing {
  // Each outcome sums up its own policy's runs, with one for each seed.
  claim result.size == policies.size
  claim every index, policy in policies {
    runs = range_list(0, plan.runs).map(offset => run_once(network, plan, policy, offset))
    result[index].policy == policy and result[index].sums_up(runs, plan.first_seed)
  }

  parallel.map(policies, policy => {
    summaries = parallel.filled_by(plan.runs, index => run_once(network, plan, policy, index))
    sum_up(policy, plan.first_seed, summaries)
  })
}

pub fn run_once(network: Mesh, plan: Plan, policy: Policy, index: Size) -> Summary {
  // It's the emulation that `run` would do for this seed and setting.
  claim before emulation.emulate(emulated, run, _, _, probed) {
    identical(emulated, network)
      and run.seed == plan.first_seed + index
      and (run.ticks, run.policy) == (plan.ticks, policy)
      and probed == plan.probed
  }

  claim last emulation.emulate returned summary and result == summary

  run = Run { seed: plan.first_seed + u64(index), ticks: plan.ticks, policy }
  emulation.emulate(network, run, MeasuredTicks.new(network, plan.ticks), _ => {}, plan.probed)
}

fn sum_up(policy: Policy, first_seed: u64, runs: [Summary]) -> Outcome {
  claim result.policy == policy and result.has_totals_of(runs)
  claim is_worst_share(runs, result.worst_lost.units)
  claim is_worst_delay(runs, result.worst_extra.units)
  claim is_worst_run(runs, result.worst_seed - first_seed)

  (worst_run, worst_sender) = find_worst(runs)
  worst_lost = lost_share(worst_sender)
  proof bounds_the_rest(worst_sender, worst_lost.units)

  totals = runs.map(run => all_probes(run))
  looped = totals.sum(total => total.looped)
  dropped = totals.sum(total => total.dropped)
  Outcome {
    policy,
    flaps: runs.sum(run => run.flaps),
    loops: runs.sum(run => run.loops),
    probes: totals.sum(total => total.delivered) + looped + dropped,
    looped,
    dropped,
    worst_lost,
    worst_extra: runs.map(run => mean_extra(run)).max() else 0,
    worst_seed: first_seed + u64(worst_run),
  }
}

// The probes of all of a run's senders, taken together.
fn all_probes(run: Summary) -> Tally {
  claim result.delivered == delivered_in(run) and result.extra_micros == extra_in(run)
  claim result.looped == looped_in(run) and result.dropped == dropped_in(run)

  Tally {
    delivered: run.senders.sum(sender => sender.delivered),
    looped: run.senders.sum(sender => sender.looped),
    dropped: run.senders.sum(sender => sender.dropped),
    extra_micros: run.senders.sum(sender => sender.extra_micros),
  }
}

// A share of 0 out of 1, which any loss is higher than. An empty tally wouldn't do, since no share
// is higher than 0 out of 0.
const no_loss = Tally { delivered: 1 }

// Returns the first run in which a sender lost the highest share, and that sender's tally. If
// nothing was lost, that's the first run, and `no_loss`.
fn find_worst(runs: [Summary]) -> (Size, Tally) {
  claim none_beats(runs, result.1) and is_first_with(runs, result.0, result.1)

  var worst_run: Size = 0, worst = no_loss
  for index, run in runs {
    // It's the answer for the runs so far.
    invariant none_beats(runs[..index], worst) and is_first_with(runs, worst_run, worst)

    for at, sender in run.senders {
      invariant none_beats(runs[..index], worst) and is_first_with(runs, worst_run, worst)
      invariant every other in run.senders[..at] { not loses_more(other, worst) }

      if lost_higher_share(sender, worst) {
        proof passes_the_rest(sender, worst)
        worst_run = index
        worst = sender
      }
    }
  }

  (worst_run, worst)
}

// Compares the fractions lost / sent by cross-multiplying, since dividing would round two close
// shares to the same. If either sender sent nothing, both products are 0, and this is false.
fn lost_higher_share(a: Tally, b: Tally) -> Bool {
  i128(a.lost()) * b.sent() > i128(b.lost()) * a.sent()
}

// Both of these round up, so that any loss shows, and no run that's over a limit seems within it.
fn lost_share(tally: Tally) -> Percent {
  claim loses_at_most(tally, result.units)
  claim result == 0 or not loses_at_most(tally, result.units - 1)

  Thousandths.units(divide_up(i128(tally.lost()) * 100_000, tally.sent()))
}

fn mean_extra(run: Summary) -> Millis {
  claim delays_at_most(run, result.units)
  claim result == 0 or not delays_at_most(run, result.units - 1)

  total = all_probes(run)
  Millis.units(divide_up(total.extra_micros, total.delivered))
}

// With no probes to share it, the answer is 0.
fn divide_up(total: i128, probe_count: Int) -> Int {
  Int(total.div_round(probe_count, :ceiling) else 0)
}
