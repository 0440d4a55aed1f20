// Each history is one destination's, with an x for an unsettled tick and a dot for a settled one.
fn times_of(histories: [Str]) -> Times {
  combine(histories.map(history => {
    var timer = Timer.new()
    for mark in history.bytes { timer.observe(mark == '.') }
    timer
  }))
}

test "the cold start is the slowest destination's" {
  expect times_of(["xx..", "xxx.", "...."]) is Times { cold_start: some(3), recoveries: 0, .. }
  expect times_of(["xx..", "xxxx"]) is Times { cold_start: none, longest_open_recovery: 0, .. }
}

test "each later spell is a recovery, once it has ended" {
  expect times_of(["xxxxx.xxx..x.", "x.xx.xxxxxxxx"]) == Times {
    cold_start: 5,
    recoveries: 3,
    recovery_ticks: 6,
    longest_recovery: 3,
    longest_open_recovery: 8,
  }
}
