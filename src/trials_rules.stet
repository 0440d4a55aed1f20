// What a setting's outcome has to say about its runs. None of this calls the code that it judges.
part of trials

pub spec fn Outcome.sums_up(self, runs: [Summary], first_seed: u64) -> Bool {
  @has_totals_of(runs)
    and is_worst_share(runs, @worst_lost.units)
    and is_worst_delay(runs, @worst_extra.units)
    and is_worst_run(runs, @worst_seed - first_seed)
}

spec fn Outcome.has_totals_of(self, runs: [Summary]) -> Bool {
  @flaps == runs.sum(run => run.flaps)
    and @loops == runs.sum(run => run.loops)
    and @looped == runs.sum(run => looped_in(run))
    and @dropped == runs.sum(run => dropped_in(run))
    and @probes == runs.sum(run => delivered_in(run)) + @looped + @dropped
}

spec fn delivered_in(run: Summary) -> Int {
  claim result >= 0

  run.senders.sum(sender => sender.delivered)
}

spec fn looped_in(run: Summary) -> Int { run.senders.sum(sender => sender.looped) }

spec fn dropped_in(run: Summary) -> Int { run.senders.sum(sender => sender.dropped) }

spec fn extra_in(run: Summary) -> Int { run.senders.sum(sender => sender.extra_micros) }

// This is the lowest share that no sender is above, in any run.
spec fn is_worst_share(runs: [Summary], share: Int) -> Bool {
  (every run in runs {
    every sender in run.senders { loses_at_most(sender, share) }
  })
    and (share == 0 or any run in runs {
      any sender in run.senders { not loses_at_most(sender, share - 1) }
    })
}

// This is the lowest mean that no run is above.
spec fn is_worst_delay(runs: [Summary], micros: Int) -> Bool {
  (every run in runs { delays_at_most(run, micros) })
    and (micros == 0 or any run in runs { not delays_at_most(run, micros - 1) })
}

spec fn is_worst_run(runs: [Summary], worst: Int) -> Bool {
  any top: Tally { none_beats(runs, top) and is_first_with(runs, worst, top) }
}

// No sender in any of these runs lost a higher share than `top`.
spec fn none_beats(runs: [Summary], top: Tally) -> Bool {
  sent_by(top) > 0 and every run in runs {
    every sender in run.senders { not loses_more(sender, top) }
  }
}

// This run has the sender `top`, and every sender of an earlier run lost a lower share. If `top`
// lost nothing, it has to be the first run.
spec fn is_first_with(runs: [Summary], index: Int, top: Tally) -> Bool {
  if lost_by(top) == 0 { return index == 0 }
  0 <= index < runs.size and runs[index].senders.has(top) and every run in runs[..index] {
    every sender in run.senders { sent_by(sender) == 0 or loses_more(top, sender) }
  }
}

spec fn lost_by(sender: Tally) -> Int { sender.looped + sender.dropped }

spec fn sent_by(sender: Tally) -> Int { sender.delivered + lost_by(sender) }

// This and the next two round nothing.
spec fn loses_more(a: Tally, b: Tally) -> Bool { lost_by(a) * sent_by(b) > lost_by(b) * sent_by(a) }

// The share is in thousandths of a percent.
pub spec fn loses_at_most(sender: Tally, share: Int) -> Bool {
  lost_by(sender) * 100_000 <= share * sent_by(sender)
}

pub spec fn delays_at_most(run: Summary, mean_micros: Int) -> Bool {
  delivered_in(run) == 0 or extra_in(run) <= mean_micros * delivered_in(run)
}

// A sender that lost more than the worst so far lost more than all that it was worse than.
proof fn passes_the_rest(sender: Tally, worst: Tally) {
  require loses_more(sender, worst)

  claim lost_by(sender) > 0
  claim every other: Tally {
    if not loses_more(other, worst) { sent_by(other) == 0 or loses_more(sender, other) }
  }
}

// A limit that the worst sender meets is met by all the others.
proof fn bounds_the_rest(worst: Tally, share: Int) {
  require sent_by(worst) > 0, loses_at_most(worst, share)

  claim every other: Tally {
    if not loses_more(other, worst) { loses_at_most(other, share) }
  }
}

// A run that's within a setting's worst figures is within any limits that those are.
pub proof fn meets_looser_limits(outcome: Outcome, share: Int, micros: Int) {
  require outcome.worst_lost.units <= share, outcome.worst_extra.units <= micros

  claim every sender: Tally {
    if loses_at_most(sender, outcome.worst_lost.units) { loses_at_most(sender, share) }
  }

  claim every run: Summary {
    if delays_at_most(run, outcome.worst_extra.units) { delays_at_most(run, micros) }
  }
}
