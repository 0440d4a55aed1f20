import ./drawn { Node, Small, Wire, destinations_of, mesh_of }
import ./model { modeled }
import ./samples { valley }
import ./topology

const plain = Policy { margin: 0, hold_down: 0 }

// Each run is a list of its senders.
fn outcome_of(runs: [List<Tally>]) -> Outcome {
  sum_up(plain, 5, runs.map(senders => Summary { flaps: 3, loops: 1, senders }))
}

test "counts are added up, and each worst figure comes from its own run" {
  slow = Tally { delivered: 9, looped: 1, extra_micros: 18_000 }
  lossy = Tally { delivered: 5, looped: 2, dropped: 3, extra_micros: 5 }
  expect outcome_of([[slow], [lossy], [lossy]]) == Outcome {
    policy: plain,
    flaps: 9,
    loops: 3,
    probes: 30,
    looped: 5,
    dropped: 6,
    worst_lost: 50,
    worst_extra: 2,
    worst_seed: 6,
  }
}

test "the least loss or delay shows, and the worst run is found by exact shares" {
  many = 4_000_000_000_000_000
  outcome = outcome_of([
    [Tally { delivered: many - 1, dropped: 1, extra_micros: 1 }],
    [Tally { delivered: many - 2, dropped: 2 }],
  ])

  expect outcome.worst_lost == 0.001 and outcome.worst_extra == 0.001 and outcome.worst_seed == 6
}

test "a run that delivers nothing has no extra delay" {
  outcome = outcome_of([[Tally { looped: 200_000_000_000_000 }]])
  expect outcome.worst_lost == 100 and outcome.worst_extra == 0
}

test "loss is the worst sender's, and delay is a mean over all senders" {
  busy = Tally { delivered: 90, dropped: 10 }
  quiet = Tally { delivered: 2, looped: 1, extra_micros: 92_000 }
  outcome = outcome_of([[busy, busy], [Tally {}, busy, quiet]])
  expect outcome.worst_lost == 33.334 and outcome.worst_extra == 1 and outcome.worst_seed == 6
}

test "of runs with the same worst share, or with no loss, the first is the worst" {
  third = Tally { delivered: 2, dropped: 1 }
  expect outcome_of([[Tally {}], [third], [Tally { delivered: 200, looped: 100 }]]).worst_seed == 6

  calm = outcome_of([[Tally {}], [Tally { delivered: 7 }]])
  expect calm.worst_lost == 0 and calm.worst_seed == 5
}

test has_enough_seeds {
  18446744073709551615, 1     => true
  18446744073709551615, 2     => false
  18446744073709541616, 10000 => true
  18446744073709541617, 10000 => false
}

test "each setting is run with each seed, whatever else is tried or probed" {
  network = topology.parse(valley)
  policies = [plain, Policy { margin: 1, hold_down: 4 }]
  probed = network.routers.ids()[..each(0, 1, 6)]
  outcomes = try_all(network, Plan { first_seed: 7, runs: 3, ticks: 60, probed }, policies)
  for index, policy in policies {
    runs = [u64(7), 8, 9].map(seed => {
      emulation.emulate(
        network,
        Run { seed, ticks: 60, policy },
        MeasuredTicks.new(network, 60),
        _ => {},
      )
    })

    expect outcomes[index].policy == policy
    expect outcomes[index].flaps == runs.sum(run => run.flaps)
    expect outcomes[index].loops == runs.sum(run => run.loops)
  }
}

test "a setting's worst loss and worst run are those of the router that suffers most" (
  wires: List<Wire>,
  first_seed: u32,
  hold_down: Small,
  only: Node?,
) {
  network = mesh_of(wires)
  policy = Policy { margin: 0, hold_down }
  probed = destinations_of(only)

  // No router sends 1,000 probes, so 10^12 parts tell any two shares apart.
  shares = List.filled_by(3, offset => {
    run = Run { seed: u64(first_seed) + u64(offset), ticks: 25, policy }
    senders = modeled(network, run, probed).summary.senders.filter(tally => tally != Tally {})
    own_shares = senders.map(tally => {
      lost = tally.looped + tally.dropped
      lost * 1_000_000_000_000 / (lost + tally.delivered)
    })

    own_shares.max() else 0
  })

  worst = shares.max() else 0
  ids = probed.map(index => network.routers.id_at(index))
  plan = Plan { first_seed, runs: 3, ticks: 25, probed: ids }
  outcome = try_all(network, plan, [policy])[0]
  expect outcome.worst_lost.units == worst.ceil_div(10_000_000)
  expect shares.find(worst) == Int(outcome.worst_seed) - first_seed
}
