import ./routing { Policy }

const limits = Limits { max_lost: 1, max_extra: 2 }

fn outcome(flaps: Int, worst_lost: Percent, worst_extra: Latency) -> Outcome {
  Outcome {
    policy: Policy { margin: 0, hold_down: 0 },
    flaps,
    loops: 0,
    probes: 100,
    looped: 0,
    dropped: 0,
    worst_lost,
    worst_extra,
    worst_seed: 1,
  }
}

fn unprobed() -> Outcome { Outcome { ..outcome(0, 0, 0), probes: 0 } }

test "a figure may reach its limit, but not pass it" {
  expect limits.judge(outcome(0, 1, 2)) == :ok
  expect limits.judge(outcome(0, 1.001, 2)) == :lossy
  expect limits.judge(outcome(0, 1, 2.001)) == :slow
  expect limits.judge(outcome(0, 1.001, 2.001)) == :lossy_and_slow
}

test "a calm setting isn't chosen unless it's been probed and is within the limits" {
  refused = [unprobed(), outcome(0, 1.001, 0), outcome(0, 0, 2.001)]
  expect choose(refused, limits) is none
  expect choose(refused + [outcome(900, 1, 2)], limits) == 3
  expect choose([], limits) is none
}

test "flaps decide first, then loss, then delay, and then the order" {
  expect choose([outcome(8, 0, 0), outcome(7, 1, 2)], limits) == 1
  expect choose([outcome(7, 0.002, 0), outcome(7, 0.001, 2)], limits) == 1
  expect choose([outcome(7, 1, 0.002), outcome(7, 1, 0.001)], limits) == 1
  expect choose([outcome(8, 1, 1), outcome(7, 1, 1), outcome(7, 1, 1)], limits) == 1
}
