// What each command does, once its file and options have been read. It has report.stet word the
// results, and passes them to `write` a piece at a time.
import parallel
import ./advice
import ./choice { Limits }
import ./drift { Drift }
import ./emulation
import ./engine { Run }
import ./measured_ticks { MeasuredTicks }
import ./mesh { Mesh, Tick }
import ./report
import ./routing { Policy }
import ./trials { Plan }

// Writes a line for each flap and each loop, and then the summary.
pub fn run<E>(network: Mesh, wanted: Run, write: fn(Str) fails E) uses nothing {
  claim before emulation.emulate(emulated, given, _, _) {
    identical(emulated, network) and given == wanted
  }

  measured = MeasuredTicks.new(network, wanted.ticks)
  summary = emulation.emulate(network, wanted, measured, event => {
    write("{report.event_line(network, event)}\n")
  })

  if summary.flaps + summary.loops > 0 { write("\n") }
  converge = measured.converge_of(network, wanted.policy, wanted.ticks)
  write(report.summary_table([report.summary_row(wanted.policy, converge, summary)]))
}

// Returns a summary with a row for each policy. They all meet the same latencies.
pub fn compare(network: Mesh, seed: u64, ticks: Tick, policies: [Policy]) -> Text uses nothing {
  measured = MeasuredTicks.new(network, ticks)
  rows = parallel.map(policies, policy => {
    summary = emulation.emulate(network, Run { seed, ticks, policy }, measured, _ => {})
    report.summary_row(policy, measured.converge_of(network, policy, ticks), summary)
  })

  report.summary_table(rows)
}

// Writes a row for each policy, and says which to use. Returns false if none is within the limits.
pub fn choose<E>(
  network: Mesh,
  plan: Plan,
  policies: [Policy],
  limits: Limits,
  write: fn(Str) fails E,
) -> Bool uses nothing {
  // The setting that's printed is the one that `advise` chose, and one is printed if it chose any.
  claim before report.advice_line(printed) {
    found = advice.advise(network, plan, policies, limits)
    found.chosen is some(index) and found.outcomes.get(index) == printed
  }

  claim if succeeds {
    result == (report.advice_line called)
      and result == (advice.advise(network, plan, policies, limits).chosen is not none)
  }

  found = advice.advise(network, plan, policies, limits)
  write("{report.outcome_table(found, plan.runs)}\n")
  if found.chosen is some(index) {
    write("{report.advice_line(found.outcomes[index])}\n")
  } else {
    write("{report.no_advice_line}\n")
  }

  found.chosen is not none
}

// Writes a row for each tick, with each link's latency.
pub fn latencies<E>(network: Mesh, seed: u64, ticks: Tick, write: fn(Str) fails E) uses nothing {
  write(report.latency_headings(network))
  noise = Drift.new(network, seed)
  for tick in 0..ticks {
    write(report.latency_row(tick, noise.states_at(network, tick)))
  }
}
