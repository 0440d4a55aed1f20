// Each history is one destination's, with an x for an unsettled tick and a dot for a settled one.
fn times_of(histories: [Str]) -> Times {
  combine(histories.map(history => {
    var timer = Timer.new()
    for mark in history.bytes { timer.observe(mark == '.') }
    timer
  }))
}

test "a destination that never settles has one long recovery, and a calm one has none" {
  expect times_of(["....", "xxxx"])
    is Times { recoveries: 1, recovery_ticks: 4, longest_recovery: 4, longest_open_recovery: 4, .. }
  expect times_of(["....", "...."])
    is Times { recoveries: 0, recovery_ticks: 0, longest_recovery: 0, longest_open_recovery: 0, .. }
}

test "every stretch is a recovery, including the first and one that's cut short" {
  expect times_of(["xxxxx.xxx..x.", "x.xx.xxx..xxx"])
    == Times { recoveries: 7, recovery_ticks: 18, longest_recovery: 5, longest_open_recovery: 3 }
}
