import ./downtime { Downtime }
import ./topology

// The states of the file's last link, at each of the first ticks.
fn history(links: Str, seed: u64, ticks: Size = 2000) -> List<LinkState> {
  network = topology.parse("router a b c\n{links}")
  drift = Drift.new(network, seed)
  List.filled_by(ticks, tick => drift.states_at(network, tick)[network.links.size() - 1])
}

fn latencies(links: Str, seed: u64, ticks: Size = 2000) -> List<Latency> {
  history(links, seed, ticks).map(state => state.latency)
}

test "the noise scales the drift, as far as the floor and the ceiling" {
  profile = Profile {
    base: 10,
    drift: 4,
    floor: 7,
    ceiling: 13.5,
    period: 100,
    downtime: Downtime.new([]),
  }

  expect [-1.0, -0.5, 0.0, 0.25, 1.0].map(noise => latency_for(profile, noise))
    == [7, 8, 10, 11, 13.5]
}

test "a latency wanders to both sides of its base, in small steps" {
  series = latencies("link a b base=20 drift=10 period=100", u64(each(0..10)))
  expect series.any(latency => latency < 15) and series.any(latency => latency > 25)
  for tick in 1..series.size { expect -1 < series[tick] - series[tick - 1] < 1 }
}

// These are README.md's figures, to one decimal place. The other link's period mustn't matter.
test "a latency rises through its base every 1.2 periods, and peaks every 0.6" {
  period = each(10, 30, 100)
  links = "link a c base=1 period=500\nlink a b base=1000 drift=1000 period={period}"
  series = latencies(links, 1, 1000 * period)

  var rises = 0, peaks = 0
  for tick in 1..series.size - 1 {
    if series[tick - 1] < 1000 <= series[tick] { rises += 1 }
    if series[tick - 1] < series[tick] and series[tick] >= series[tick + 1] { peaks += 1 }
  }

  expect [rises, peaks].map(count => (1000.0 / F64(count)).to_fixed(1)) == ["1.2", "0.6"]
}

test "a latency stays within its drift of the base, however wide the floor and ceiling are" (
  seed: u64,
) {
  series = latencies("link a b base=20 drift=3 floor=0 ceiling=1000 period=10", seed, 500)
  expect series.all(latency => 17 <= latency <= 23)
}

test "a strong drift rests on the floor and the ceiling" {
  series = latencies("link a b base=20 drift=100 floor=19 ceiling=22", 1)
  expect series.min() == 19 and series.max() == 22
}

test "each seed and each link has its own noise" {
  series = latencies("link a b base=20 drift=10", 1)
  expect series != latencies("link a b base=20 drift=10", 2)
  expect series != latencies("link a c base=20 drift=10", 1)
}

test "a link's noise doesn't depend on the other links, or on which end comes first" {
  expect latencies("link a b base=20 drift=10", 1)
    == latencies("link a c base=1 drift=1\nlink b a base=20 drift=10", 1)
}

// People keep files and seeds to repeat a run, so a change that breaks this spoils all of those.
test "a file and a seed give the latencies that they always have" {
  network = topology.parse("""
    router a b-c a-b c Z é
    link a b-c base=20 drift=10
    link c a-b base=20 drift=10
    link é Z base=500 drift=400 period=10
    """)

  recorded: List<(u64, Tick, List<Latency>)> = [
    (0, 0, [13.434, 19.248, 285.734]),
    (0, 999, [17.355, 27.384, 652.345]),
    (7, 37, [10.907, 14.062, 225.181]),
    (u64.max_value(), 37, [25.069, 22.804, 611.119]),
  ]

  for (seed, tick, expected) in recorded {
    expect Drift.new(network, seed).states_at(network, tick).map(state => state.latency) == expected
  }
}

test "an outage includes both of its ends" {
  expect history("link a b base=1 down=1..3 down=5", 1)[..7].map(state => state.is_up)
    == [true, false, false, false, true, false, true]
}

test "the last tick that's allowed has a latency, at the shortest period" {
  network = topology.parse("router a b\nlink a b base=1000000 drift=1000000 period=10")
  expect Drift.new(network, 1).states_at(network, mesh.max_ticks).size == 1
}
