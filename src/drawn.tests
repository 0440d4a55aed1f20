// Builds meshes of eight routers, and settings for them, from the small values that a test draws.
import ./mesh { Mesh, Millis }
import ./routing { Margin }
import ./topology

// With fewer routers, the limit on hops would break nearly every loop after one tick.
pub const names = ["a", "b", "c", "d", "e", "f", "g", "h"]

pub type Node = Int where 0 <= it < 8
pub type Small = Int where 0 <= it <= 6

pub data Wire { from: Node, to: Node, base: Small, drift: Small, outage: (Small, Small)? }

// Whole milliseconds make ties common. The ring makes sure that there's something to route over.
pub fn mesh_of(wires: [Wire]) -> Mesh {
  var text = "router {names.join(" ")}\n", joined = Set<(Int, Int)>()
  ring =
    List.filled_by(8, from => Wire { from, to: (from + 1) % 8, base: 3, drift: 3, outage: none })
  for wire in wires + ring {
    pair = (min(wire.from, wire.to), max(wire.from, wire.to))
    if wire.from == wire.to or joined.has(pair) { continue }
    joined.add(pair)
    text.add(
      "link {names[wire.from]} {names[wire.to]} base={wire.base} drift={wire.drift} period=10"
    )
    if wire.outage is some((start, length)) {
      text.add(" down={start * 3}..{start * 3 + length * 2}")
    }

    text.add("\n")
  }

  topology.parse(text)
}

// With bases this far apart, a router often finds several better paths in turn.
pub fn slow_starting_mesh(wires: [Wire]) -> Mesh {
  mesh_of(wires.map(wire => Wire { ..wire, base: if wire.base > 2 { 6 } else { 0 } }))
}

pub fn stormy_mesh() -> Mesh {
  mesh_of([
    Wire { from: 0, to: 1, base: 6, drift: 6, outage: (2, 6) },
    Wire { from: 0, to: 7, base: 6, drift: 6, outage: (3, 6) },
    Wire { from: 1, to: 3, base: 1, drift: 0, outage: none },
    Wire { from: 1, to: 2, base: 0, drift: 0, outage: none },
    Wire { from: 2, to: 3, base: 0, drift: 0, outage: none },
  ])
}

// A margin in halves of a millisecond often ties with the gap between two paths.
pub fn margin_of(halves: Small) -> Margin { Millis.units(halves * 500) }

// The positions of the routers to probe, which are all of them unless one is given.
pub fn destinations_of(only: Node?) -> List<Int> {
  if only is some(node) { [node] } else { List.filled_by(names.size, index => index) }
}
