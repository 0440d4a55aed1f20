test "the mean cost is rounded to the nearest microsecond, with a half going up" {
  expect mean_cost_text(Summary { cost_micros: 5, routed_ticks: 2 }) == "0.003"
  expect mean_cost_text(Summary { cost_micros: 7, routed_ticks: 3 }) == "0.002"
  expect mean_cost_text(Summary { cost_micros: 8, routed_ticks: 3 }) == "0.003"
  expect mean_cost_text(Summary {}) == "-"
}

test "the costs may add up to more than an Int holds" {
  summary = Summary {
    cost_micros: i128(1_000_000_000) * 10_000_000_000,
    routed_ticks: 10_000_000_000,
  }

  expect mean_cost_text(summary) == "1000000.000"
}
