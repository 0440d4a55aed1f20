// Times the recoveries. Each is an unbroken stretch of ticks at which a destination isn't settled.

// One destination's recoveries. The figures include one that's under way, with its ticks so far.
pub type Timer {
  pub readonly recoveries: Int = 0,
  pub readonly recovery_ticks: Int = 0,
  pub readonly longest_recovery: Int = 0,
  pub readonly open_recovery: Int = 0,  // the length of the one that's under way, or 0
  pub readonly history: ProofOnly<List<Bool>> = proof_only([]),  // whether each tick was settled
}
  // Each unsettled tick counts once, and each unbroken stretch of them is one recovery.
  claim @recovery_ticks == @history.count(is_settled => not is_settled)
  claim @recoveries == stretch_count(@history)
  claim @open_recovery == last_stretch(@history)
  claim @longest_recovery == longest_stretch(@history)

// How many unsettled ticks come first, or right after a settled one.
spec fn stretch_count(history: [Bool]) -> Int {
  is_settled = history.last() else return 0
  earlier = history[..history.size - 1]
  stretch_count(earlier) + if not is_settled and earlier.last() != false { 1 } else { 0 }
}

// How many unsettled ticks the history ends with.
spec fn last_stretch(history: [Bool]) -> Int {
  claim result >= 0

  if history.last() == false { last_stretch(history[..history.size - 1]) + 1 } else { 0 }
}

spec fn longest_stretch(history: [Bool]) -> Int {
  claim result >= 0

  if history.size == 0 { return 0 }
  max(longest_stretch(history[..history.size - 1]), last_stretch(history))
}

pub fn Timer.new() -> Timer {
  claim result.history.size == 0

  Timer {}
}

// Call this once for each measured tick.
pub fn Timer.observe(edit self, is_settled: Bool) {
  claim @history == old @history + [is_settled]

  @history = proof_only(@history + [is_settled])
  if is_settled {
    @open_recovery = 0
    return
  }

  if @open_recovery == 0 { @recoveries += 1 }
  @open_recovery += 1
  @recovery_ticks += 1
  @longest_recovery = max(@longest_recovery, @open_recovery)
}

// The timers of all destinations, taken together.
pub data Times {
  recoveries: Int,
  recovery_ticks: Int,
  longest_recovery: Int,
  longest_open_recovery: Int,  // the longest that the end of the run cut short
}

pub fn combine(timers: [Timer]) -> Times {
  Times {
    recoveries: timers.sum(timer => timer.recoveries),
    recovery_ticks: timers.sum(timer => timer.recovery_ticks),
    longest_recovery: timers.map(timer => timer.longest_recovery).max() else 0,
    longest_open_recovery: timers.map(timer => timer.open_recovery).max() else 0,
  }
}
