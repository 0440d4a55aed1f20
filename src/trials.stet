// Runs each setting with many seeds, and sums up what it cost.
import idmap { Id }
import parallel
import ./emulation { Summary }
import ./engine { Run }
import ./mesh { Mesh, Millis, Router, Tick }
import ./probes { Tally }
import ./routing { Policy }

pub type RunCount = Int where 1 <= it <= 10_000, "must be from 1 to 10000"

pub type Thousandths = Decimal(3)
pub type Percent = Thousandths where 0 <= it <= 100, "must be from 0 to 100"

// The runs that each setting is given. Their seeds count up from the first.
pub data Plan { first_seed: u64, runs: RunCount, ticks: Tick, probed: List<Id<Router>> }
  where has_enough_seeds(first_seed, runs)

pub fn has_enough_seeds(first_seed: u64, runs: RunCount) -> Bool {
  first_seed <= u64.max_value() - u64(runs - 1)
}

// What one setting came to. The counts are totals over its runs.
pub data Outcome {
  policy: Policy,
  flaps: Int,
  loops: Int,
  probes: Int,
  looped: Int,
  dropped: Int,
  worst_lost: Percent,  // the highest share of one run's probes that were lost
  worst_extra: Millis,  // the highest mean extra delay of one run's delivered probes
  worst_seed: u64,      // the first with which most probes were lost
}

// Returns each policy's outcome. There may be few policies or few runs, so both share the cores.
pub fn try_all(network: Mesh, plan: Plan, policies: [Policy]) -> List<Outcome> uses nothing {
  // Each outcome sums up its own policy's runs, with one for each seed.
  claim result.size == policies.size
  claim every index, policy in policies {
    runs = range_list(0, plan.runs).map(offset => run_once(network, plan, policy, offset))
    result[index].policy == policy and result[index].sums_up(runs, plan.first_seed)
  }

  parallel.map(policies, policy => {
    summaries = parallel.filled_by(plan.runs, index => run_once(network, plan, policy, index))
    sum_up(policy, plan.first_seed, summaries)
  })
}

pub fn run_once(network: Mesh, plan: Plan, policy: Policy, index: Size) -> Summary {
  // It's the emulation that `run` would do for this seed and setting.
  claim before emulation.emulate(emulated, run, _, probed) {
    identical(emulated, network)
      and run.seed == plan.first_seed + index
      and (run.ticks, run.policy) == (plan.ticks, policy)
      and probed == plan.probed
  }

  claim last emulation.emulate returned summary and result == summary

  run = Run { seed: plan.first_seed + u64(index), ticks: plan.ticks, policy }
  emulation.emulate(network, run, _ => {}, plan.probed)
}

fn sum_up(policy: Policy, first_seed: u64, runs: [Summary]) -> Outcome {
  claim result.policy == policy and result.has_totals_of(runs)
  claim is_worst_share(runs, result.worst_lost.units)
  claim is_worst_delay(runs, result.worst_extra.units)
  claim is_worst_run(runs, result.worst_seed - first_seed)

  worst = runs.find_max_by(run => run.probes.lost()) else panic("there's at least one run")
  Outcome {
    policy,
    flaps: runs.sum(run => run.flaps),
    loops: runs.sum(run => run.loops),
    probes: runs.sum(run => run.probes.sent()),
    looped: runs.sum(run => run.probes.looped),
    dropped: runs.sum(run => run.probes.dropped),
    worst_lost: runs.map(run => lost_share(run.probes)).max() else 0,
    worst_extra: runs.map(run => mean_extra(run.probes)).max() else 0,
    worst_seed: first_seed + u64(worst),
  }
}

// Both of these round up, so that any loss shows, and no run that's over a limit seems within it.
fn lost_share(tally: Tally) -> Percent {
  claim loses_at_most(tally, result.units)
  claim result == 0 or not loses_at_most(tally, result.units - 1)

  Thousandths.units(divide_up(i128(tally.lost()) * 100_000, tally.sent()))
}

fn mean_extra(tally: Tally) -> Millis {
  claim delays_at_most(tally, result.units)
  claim result == 0 or not delays_at_most(tally, result.units - 1)

  Millis.units(divide_up(tally.extra_micros, tally.delivered))
}

// With no probes to share it, the answer is 0.
fn divide_up(total: i128, probe_count: Int) -> Int {
  Int(total.div_round(probe_count, :ceiling) else 0)
}

pub spec fn Outcome.sums_up(self, runs: [Summary], first_seed: u64) -> Bool {
  @has_totals_of(runs)
    and is_worst_share(runs, @worst_lost.units)
    and is_worst_delay(runs, @worst_extra.units)
    and is_worst_run(runs, @worst_seed - first_seed)
}

spec fn Outcome.has_totals_of(self, runs: [Summary]) -> Bool {
  @flaps == runs.sum(run => run.flaps)
    and @loops == runs.sum(run => run.loops)
    and @looped == runs.sum(run => run.probes.looped)
    and @dropped == runs.sum(run => run.probes.dropped)
    and @probes == runs.sum(run => run.probes.delivered + lost_in(run))
}

// Each worst figure is the lowest that no run is above.
spec fn is_worst_share(runs: [Summary], share: Int) -> Bool {
  (every run in runs { loses_at_most(run.probes, share) })
    and (share == 0 or any run in runs { not loses_at_most(run.probes, share - 1) })
}

spec fn is_worst_delay(runs: [Summary], micros: Int) -> Bool {
  (every run in runs { delays_at_most(run.probes, micros) })
    and (micros == 0 or any run in runs { not delays_at_most(run.probes, micros - 1) })
}

// No run lost more than this one, and each earlier one lost less.
spec fn is_worst_run(runs: [Summary], worst: Int) -> Bool {
  0 <= worst < runs.size
    and (every run in runs { lost_in(run) <= lost_in(runs[worst]) })
    and every run in runs[..worst] { lost_in(run) < lost_in(runs[worst]) }
}

spec fn lost_in(run: Summary) -> Int { run.probes.looped + run.probes.dropped }

// The share is in thousandths of a percent. Neither of these rounds anything.
pub spec fn loses_at_most(tally: Tally, share: Int) -> Bool {
  (tally.looped + tally.dropped) * 100_000
    <= share * (tally.delivered + tally.looped + tally.dropped)
}

pub spec fn delays_at_most(tally: Tally, mean_micros: Int) -> Bool {
  tally.delivered == 0 or tally.extra_micros <= mean_micros * tally.delivered
}
