// Runs each setting with many seeds, and sums up what it cost.
import idmap { Id }
import parallel
import ./emulation { Summary }
import ./engine { Run }
import ./mesh { Mesh, Millis, Router, Tick }
import ./probes { Tally }
import ./routing { Policy }

pub type RunCount = Int where 1 <= it <= 10_000, "must be from 1 to 10000"

pub type Thousandths = Decimal(3)
pub type Percent = Thousandths where 0 <= it <= 100, "must be from 0 to 100"

// The runs that each setting is given. Their seeds count up from the first.
pub data Plan { first_seed: u64, runs: RunCount, ticks: Tick, probed: List<Id<Router>> }
  where has_enough_seeds(first_seed, runs)

pub fn has_enough_seeds(first_seed: u64, runs: RunCount) -> Bool {
  first_seed <= u64.max_value() - u64(runs - 1)
}

// What one setting came to. The counts are totals over its runs.
pub data Outcome {
  policy: Policy,
  flaps: Int,
  loops: Int,
  probes: Int,
  looped: Int,
  dropped: Int,
  worst_lost: Percent,  // the highest share of one run's probes that were lost
  worst_extra: Millis,  // the highest mean extra delay of one run's delivered probes
  worst_seed: u64,      // the first with which most probes were lost
}

// Returns each policy's outcome. There may be few policies or few runs, so both share the cores.
pub fn try_all(network: Mesh, plan: Plan, policies: [Policy]) -> List<Outcome> uses nothing {
  parallel.map(policies, policy => {
    summaries = parallel.filled_by(plan.runs, index => run_once(network, plan, policy, index))
    sum_up(policy, plan.first_seed, summaries)
  })
}

fn run_once(network: Mesh, plan: Plan, policy: Policy, index: Size) -> Summary {
  run = Run { seed: plan.first_seed + u64(index), ticks: plan.ticks, policy }
  emulation.emulate(network, run, _ => {}, plan.probed)
}

fn sum_up(policy: Policy, first_seed: u64, runs: [Summary]) -> Outcome {
  worst = runs.find_max_by(run => run.probes.lost()) else panic("there's at least one run")
  Outcome {
    policy,
    flaps: runs.sum(run => run.flaps),
    loops: runs.sum(run => run.loops),
    probes: runs.sum(run => run.probes.sent()),
    looped: runs.sum(run => run.probes.looped),
    dropped: runs.sum(run => run.probes.dropped),
    worst_lost: runs.map(run => lost_share(run.probes)).max() else 0,
    worst_extra: runs.map(run => mean_extra(run.probes)).max() else 0,
    worst_seed: first_seed + u64(worst),
  }
}

// Both of these round up, so that any loss shows, and no run that's over a limit seems within it.
fn lost_share(tally: Tally) -> Percent {
  Thousandths.units(divide_up(i128(tally.lost()) * 100_000, tally.sent()))
}

fn mean_extra(tally: Tally) -> Millis {
  Millis.units(divide_up(tally.extra_micros, tally.delivered))
}

// With no probes to share it, the answer is 0.
fn divide_up(total: i128, probe_count: Int) -> Int {
  Int(total.div_round(probe_count, :ceiling) else 0)
}
