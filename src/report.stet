// Words what the commands print. Each report is passed to `write` a piece at a time.
import ./drift { Drift }
import ./emulation { Event, Flap, Run }
import ./loops { Loop }
import ./mesh { Mesh, Tick }
import ./routing { Loss, Path }

// Writes a tab-separated table, with a row for each tick and a column for each link.
pub fn latencies<E>(network: Mesh, seed: u64, ticks: Tick, write: fn(Str) fails E) uses nothing {
  names = network.links.values.map(link => {
    "\t{network.name_of(link.ends.0)}--{network.name_of(link.ends.1)}"
  })

  write("tick{names.join("")}\n")
  noise = Drift.new(network, seed)
  for tick in 0..ticks {
    cells = noise.states_at(network, tick).map(state => {
      if state.is_up { "\t{state.latency}" } else { "\tdown" }
    })

    write("{tick}{cells.join("")}\n")
  }
}

// Writes a line for each flap and each loop.
pub fn events<E>(network: Mesh, run: Run, write: fn(Str) fails E) uses nothing {
  emulation.emulate(network, run, event => write("{event_line(network, event)}\n"))
}

fn event_line(network: Mesh, event: Event) -> Text {
  destination = network.name_of(event.destination)
  match event.kind {
    :flap(flap) => flap_line(network, destination, flap)
    :ended_loop(ended) => loop_line(network, destination, ended)
    :open_loop(open) => "{loop_line(network, destination, open)}, still open when the run ended"
  }
}

fn flap_line(network: Mesh, destination: Str, flap: Flap) -> Text {
  (old_hop, cause) = match flap.cause {
    :beaten(path) => (hop_text(network, path), "better path")
    :lost(port, loss) => ("via {network.name_of(port.neighbor)}", "lost ({loss_text(loss)})")
    :restored => (hop_text(network, none), "restored")
  }

  route = "{network.name_of(flap.router)} to {destination}"
  "tick {flap.tick}  flap  {route}: {cause}: {old_hop} => {hop_text(network, flap.new_path)}"
}

fn hop_text(network: Mesh, path: Path?) -> Text {
  known = path else return "no route"
  "via {network.name_of(known.port.neighbor)} ({known.cost} ms)"
}

table loss_text(loss: Loss) -> Str {
  :link_down     => "link down"
  :withdrawn     => "withdrawn"
  :poisoned      => "poisoned reverse"
  :too_many_hops => "too many hops"
}

fn loop_line(network: Mesh, destination: Str, found: Loop) -> Text {
  names = found.members.map(member => network.routers.values[member].name)
  span = "lasted {found.duration().with_noun("tick", "ticks")} from tick {found.first_tick}"
  "tick {found.last_tick}  loop  to {destination}: {names.join(" > ")} > {names[0]}: {span}"
}
