// Judges each setting by the limits, and chooses the calmest one that traffic can bear.
import ./mesh { Latency }
import ./trials { Outcome, Percent }

pub data Limits { max_lost: Percent, max_extra: Latency }

pub table Verdict | label: Str {
  ok              | "ok"
  lossy           | "lossy"
  slow            | "slow"
  lossy_and_slow  | "lossy,slow"
  unprobed        | "unprobed"
}

pub fn Limits.judge(self, outcome: Outcome) -> Verdict {
  if outcome.probes == 0 { return :unprobed }
  match (outcome.worst_lost > @max_lost, outcome.worst_extra > @max_extra) {
    (false, false) => :ok
    (true, false) => :lossy
    (false, true) => :slow
    (true, true) => :lossy_and_slow
  }
}

// Returns the position of the chosen outcome, or none if no outcome is ok.
pub fn choose(outcomes: [Outcome], limits: Limits) -> Size? {
  var best: Size? = none
  for index, outcome in outcomes {
    if limits.judge(outcome) is not :ok { continue }
    if best is some(rival) and rank(outcomes[rival]) <= rank(outcome) { continue }
    best = index
  }

  best
}

// Lower is better.
fn rank(outcome: Outcome) -> (Int, Int, Int) {
  (outcome.flaps, outcome.worst_lost.units, outcome.worst_extra.units)
}
