// Words what the commands print. Each report is passed to `write` a piece at a time.
import ./drift { Drift }
import ./mesh { Mesh, Tick }

// Writes a tab-separated table, with a row for each tick and a column for each link.
pub fn latencies<E>(network: Mesh, seed: u64, ticks: Tick, write: fn(Str) fails E) uses nothing {
  names = network.links.values.map(link => {
    "\t{network.name_of(link.ends.0)}--{network.name_of(link.ends.1)}"
  })

  write("tick{names.join("")}\n")
  noise = Drift.new(network, seed)
  for tick in 0..ticks {
    cells = noise.states_at(network, tick).map(state => {
      if state.is_up { "\t{state.latency}" } else { "\tdown" }
    })

    write("{tick}{cells.join("")}\n")
  }
}
