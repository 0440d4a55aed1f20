// Finds the setting to advise. It has trials.stet run each setting, and choice.stet judge them.
import ./choice { Limits, Verdict }
import ./mesh { Mesh }
import ./routing { Policy }
import ./trials { Outcome, Plan }

// There's an outcome and a verdict for each setting, in the order that they were given.
pub data Advice {
  outcomes: List<Outcome>,
  verdicts: List<Verdict>,
  chosen: Size?,  // the position of the setting to use, or none if none is within the limits
}

pub fn advise(network: Mesh, plan: Plan, policies: [Policy], limits: Limits) -> Advice
    uses nothing {
  claim result.outcomes == trials.try_all(network, plan, policies)
  claim result.chosen == choice.choose(result.outcomes, limits)
  claim result.verdicts.size == result.outcomes.size
  claim every index, outcome in result.outcomes { result.verdicts[index] == limits.judge(outcome) }

  // With the setting that's advised, no router loses more than the user allowed, in any run.
  claim if result.chosen is some(index) {
    advised = result.outcomes[index].policy
    policies.has(advised) and every offset in 0..plan.runs {
      every sender in trials.run_once(network, plan, advised, offset).senders {
        trials.loses_at_most(sender, limits.max_lost.units)
      }
    }
  }

  // Nor is any run's mean extra delay above its limit.
  claim if result.chosen is some(index) {
    every offset in 0..plan.runs {
      summary = trials.run_once(network, plan, result.outcomes[index].policy, offset)
      trials.delays_at_most(summary, limits.max_extra.units)
    }
  }

  // No other setting that's ok has fewer flaps, and if any is ok, one is advised.
  claim if result.chosen is some(index) {
    choice.is_ok(result.outcomes[index], limits) and every other in result.outcomes {
      if choice.is_ok(other, limits) { result.outcomes[index].flaps <= other.flaps }
    }
  }

  claim (result.chosen is not none)
    == any outcome in result.outcomes { choice.is_ok(outcome, limits) }

  outcomes = trials.try_all(network, plan, policies)
  chosen = choice.choose(outcomes, limits)
  if chosen is some(index) {
    proof trials.meets_looser_limits(outcomes[index], limits.max_lost.units, limits.max_extra.units)
  }

  Advice { verdicts: outcomes.map(outcome => limits.judge(outcome)), outcomes, chosen }
}
