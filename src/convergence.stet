// Times how long the routes to one destination take to settle.

// A spell is a run of unsettled ticks. The cold start is the one that the run begins with, and each
// later one is a recovery.
pub type Timer {
  pub readonly cold_start: Int? = none,  // This is none until the first settled tick.
  pub readonly recoveries: Int = 0,
  pub readonly recovery_ticks: Int = 0,
  pub readonly longest_recovery: Int = 0,
  pub readonly open_spell: Int = 0,  // It isn't in the figures above until it ends.
}

pub fn Timer.new() -> Timer { Timer {} }

// Call this once for each tick.
pub fn Timer.observe(edit self, is_settled: Bool) {
  if not is_settled {
    @open_spell += 1
    return
  }

  if @cold_start is none {
    @cold_start = @open_spell
  } else if @open_spell > 0 {
    @recoveries += 1
    @recovery_ticks += @open_spell
    @longest_recovery = max(@longest_recovery, @open_spell)
  }

  @open_spell = 0
}

// The timers of all destinations, taken together.
pub data Times {
  cold_start: Int?,  // the slowest, or none if some destination never settled
  recoveries: Int,
  recovery_ticks: Int,
  longest_recovery: Int,
  longest_open_recovery: Int,  // the longest that the end of the run cut short
}

pub fn combine(timers: [Timer]) -> Times {
  cold_starts = timers.filter_map(timer => timer.cold_start)
  started = timers.filter(timer => timer.cold_start is not none)
  Times {
    cold_start: if cold_starts.size < timers.size { none } else { cold_starts.max() else 0 },
    recoveries: timers.sum(timer => timer.recoveries),
    recovery_ticks: timers.sum(timer => timer.recovery_ticks),
    longest_recovery: timers.map(timer => timer.longest_recovery).max() else 0,
    longest_open_recovery: started.map(timer => timer.open_spell).max() else 0,
  }
}
