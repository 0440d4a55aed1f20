import ./cycles
import ./drawn { Small, Wire, mesh_of }
import ./drift { Drift }
import ./model { shortest_costs, still_links }
import ./topology

// Routes to the first router, with latencies that the test sets by hand.
type Bench { network: Mesh, links: List<LinkState>, policy: Policy, table: Table, tick: Tick = 0 }

fn Bench.new(text: Str, margin: Margin, hold_down: Tick, failover: Bool = false) -> Bench {
  network = topology.parse(text)
  Bench {
    links: network.links.values.map(link => LinkState { latency: link.profile.base, is_up: true }),
    policy: Policy { margin, hold_down, failover },
    table: Table.new(network, network.routers.id_at(0)),
    network,
  }
}

// Runs some rounds, and returns every router's next hop, with a dash for none.
fn Bench.run(edit self, rounds: Int) -> Text {
  for _ in 0..rounds {
    @table = @table.after(Round { network: @network, links: @links, policy: @policy, tick: @tick })
    @tick += 1
  }

  @table.routes
    .map(route => {
      if route.path is some(path) { @network.name_of(path.port.neighbor) } else { "-" }
    })
    .join("")
}

// The router c can reach a directly, or through b at the same cost.
const triangle = "router a b c\nlink a c base=10\nlink a b base=5\nlink b c base=5"

const chain = "router a b c d\nlink a b base=1\nlink b c base=2\nlink c d base=4"

test "a route spreads one hop at each tick, and learning it isn't a flap" {
  var bench = Bench(chain, 0, 0)
  expect bench.run(1) == "-a--"
  expect bench.run(1) == "-ab-"
  expect bench.run(1) == "-abc"
  expect bench.table.routes[3] is Route { path: some(Path { cost: 7, hops: 3, .. }), .. }
  expect bench.table.routes.map(route => route.step) == [:kept, :kept, :kept, :learned]
}

test "a path has to win by more than the margin" {
  margin: Margin = each(0, 0.3, 2)
  var bench = Bench(triangle, margin, 0)
  bench.links[0].latency = 10 + margin
  expect bench.run(5) == "-aa"

  bench.links[0].latency += 0.001
  expect bench.run(1) == "-ab"
  expect bench.table.routes[2].step is :flapped(:beaten(beaten)) and beaten.cost == 10.001 + margin
}

test "a lost path is replaced whatever the margin" {
  var bench = Bench(triangle, 1000, 0)
  expect bench.run(3) == "-aa"
  bench.links[0].is_up = false
  expect bench.run(1) == "-ab"
  expect bench.table.routes[2].step is :flapped(:lost(_, :link_down))
}

test "a link that goes down is the cause, even if the next hop has also lost its route" {
  var bench = Bench(chain, 0, 0)
  _ = bench.run(4)
  bench.links[0].is_up = false
  expect bench.run(1) == "--bc"
  bench.links[1].is_up = false
  expect bench.run(1) == "---c" and bench.table.routes[2].step is :flapped(:lost(_, :link_down))
}

test "of equal paths, the one whose link comes first wins" {
  square = "router a b c d\nlink a b base=1\nlink a c base=1\nlink d c base=1\nlink d b base=1"
  var bench = Bench(square, 0, 0)
  expect bench.run(3) == "-aac"
}

test "hold-down delays a second move" {
  var bench = Bench(triangle, 0, 3)
  _ = bench.run(3)
  bench.links[0].latency = 11
  expect bench.run(1) == "-ab"
  bench.links[0].latency = 9
  expect bench.run(2) == "-ab" and bench.table.routes[2].step == :held
  expect bench.run(1) == "-aa"
}

test "hold-down leaves a lost route empty" {
  var bench = Bench(triangle, 0, 3)
  _ = bench.run(3)
  bench.links[0].is_up = false
  expect bench.run(3) == "-a-" and bench.table.routes[2].step == :held
  expect bench.run(1) == "-ab" and bench.table.routes[2].step == :flapped(:restored)
}

test "a failover ignores the margin, and starts a hold-down" {
  var bench = Bench(triangle, each(0, 1000), 3, failover: true)
  _ = bench.run(3)
  bench.links[0].is_up = false
  expect bench.run(1) == "-ab" and bench.table.routes[2].step is :flapped(:lost(_, :link_down))

  bench.links[0].is_up = true
  bench.links[2].latency = 2000
  expect bench.run(2) == "-ab" and bench.table.routes[2].step == :held
  expect bench.run(1) == "-aa"
}

test "with nothing to fail over to, a route goes empty and waits" {
  var bench = Bench(chain, 0, 3, failover: true)
  _ = bench.run(4)
  bench.links[2].is_up = false
  expect bench.run(1) == "-ab-"
  bench.links[2].is_up = true
  expect bench.run(2) == "-ab-" and bench.table.routes[3].step == :held
  expect bench.run(1) == "-abc" and bench.table.routes[3].step == :flapped(:restored)
}

test "a route fails over only once the hold-down of its last flap has ended" {
  ticks_since_flap = each(1..=4)
  var bench = Bench(triangle, 0, 3, failover: true)
  _ = bench.run(3)
  bench.links[0].latency = 11
  expect bench.run(ticks_since_flap) == "-ab"

  bench.links[2].is_up = false
  expect bench.run(1) == if ticks_since_flap < 3 { "-a-" } else { "-aa" }
  expect bench.table.routes[2].step is :flapped(:lost(_, :link_down))
  if ticks_since_flap < 3 { expect bench.run(2) == "-a-" and bench.run(1) == "-aa" }
}

test "a withdrawal spreads, and nobody routes back through a router that relies on it" {
  var bench = Bench(chain, 0, 0)
  _ = bench.run(4)
  bench.links[0].is_up = false
  expect bench.run(1) == "--bc"
  expect bench.run(1) == "---c" and bench.table.routes[2].step is :flapped(:lost(_, :withdrawn))
  expect bench.run(1) == "----"
}

test "two routers that turn to each other both find the path poisoned" {
  var bench = Bench(triangle, 0, 0)
  _ = bench.run(3)
  bench.links[0].latency = 100
  bench.links[1].latency = 100
  expect bench.run(1) == "-cb"
  expect bench.run(1) == "-aa" and bench.table.routes[1].step is :flapped(:lost(_, :poisoned))
}

test "a count to infinity ends" {
  ring = "router a b c d\nlink a b base=1\nlink b c base=1\nlink c d base=1\nlink d b base=5"
  var bench = Bench(ring, 0, 0)
  expect bench.run(5) == "-abc"
  bench.links[0].is_up = false
  expect bench.run(10) == "----"
}

// Unlike a comparison with the model's routes, this doesn't depend on how the rules are worded.
test "once the links are calm, every route settles on a shortest path and stays there" (
  wires: List<Wire>,
  hold_down: Small,
) {
  network = mesh_of(wires)
  policy = Policy { margin: 0, hold_down, failover: each(false, true) }
  noise = Drift.new(network, 1)
  calm = still_links(network)
  var table = Table.new(network, network.routers.id_at(0))
  for tick in 0..200 {
    links = if tick < 25 { noise.states_at(network, tick) } else { calm }
    table = table.after(Round { network, links, policy, tick })
    hops: List<Size?> = table.routes.map(route => {
      route.path.map(path => network.routers.position_of(path.port.neighbor))
    })

    if table.is_settled() { expect cycles.find(hops).is_empty() }
    if tick >= 150 { expect table.is_settled() }
  }

  expect table.routes[1..].map(route => route.path?.cost.units)
    == shortest_costs(network, calm)[0][1..].map(cost => some(cost))
}
