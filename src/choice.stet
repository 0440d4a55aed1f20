// Judges each setting by the limits, and chooses the calmest one that traffic can bear.
import ./mesh { Latency }
import ./trials { Outcome, Percent }

pub data Limits { max_lost: Percent, max_extra: Latency }

pub table Verdict | label: Str {
  ok              | "ok"
  lossy           | "lossy"
  slow            | "slow"
  lossy_and_slow  | "lossy,slow"
  unprobed        | "unprobed"
}

pub fn Limits.judge(self, outcome: Outcome) -> Verdict {
  claim (result == :ok) == is_ok(outcome, self)
  claim (result == :unprobed) == (outcome.probes == 0)
  claim if outcome.probes != 0 {
    (result is :lossy | :lossy_and_slow) == (outcome.worst_lost > @max_lost)
      and (result is :slow | :lossy_and_slow) == (outcome.worst_extra > @max_extra)
  }

  if outcome.probes == 0 { return :unprobed }
  match (outcome.worst_lost > @max_lost, outcome.worst_extra > @max_extra) {
    (false, false) => :ok
    (true, false) => :lossy
    (false, true) => :slow
    (true, true) => :lossy_and_slow
  }
}

// Returns the position of the chosen outcome, or none if no outcome is ok.
pub fn choose(outcomes: [Outcome], limits: Limits) -> Size? {
  claim (result is none) == every outcome in outcomes { not is_ok(outcome, limits) }

  // It's ok, and no other that's ok is better, or as good and earlier.
  claim if result is some(chosen) {
    chosen < outcomes.size and is_ok(outcomes[chosen], limits) and every index, other in outcomes {
      if is_ok(other, limits) {
        not is_better(other, outcomes[chosen])
          and (index >= chosen or is_better(outcomes[chosen], other))
      }
    }
  }

  var best: Size? = none
  for index, outcome in outcomes {
    if limits.judge(outcome) is not :ok { continue }
    if best is some(rival) and rank(outcomes[rival]) <= rank(outcome) { continue }
    best = index
  }

  best
}

// Lower is better.
fn rank(outcome: Outcome) -> (Int, Int, Int) {
  (outcome.flaps, outcome.worst_lost.units, outcome.worst_extra.units)
}

pub spec fn is_ok(outcome: Outcome, limits: Limits) -> Bool {
  outcome.probes != 0
    and outcome.worst_lost <= limits.max_lost
    and outcome.worst_extra <= limits.max_extra
}

spec fn is_better(a: Outcome, b: Outcome) -> Bool {
  if a.flaps != b.flaps { return a.flaps < b.flaps }
  if a.worst_lost != b.worst_lost { return a.worst_lost < b.worst_lost }
  a.worst_extra < b.worst_extra
}
