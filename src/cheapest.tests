import ./drift { Drift }
import ./topology

fn costs_to_first(text: Str, tick: mesh.Tick) -> List<Int?> {
  network = topology.parse(text)
  LiveMesh.new(network, Drift.new(network, 1).states_at(network, tick)).costs_to(0)
}

test "the cheapest way uses only the links that are up, in either direction" {
  text = """
    router a b c alone
    link a b base=1 down=1..2
    link c b base=0.5
    link c a base=4 down=2
    """
  expect costs_to_first(text, 0) == [0, 1000, 1500, none]
  expect costs_to_first(text, 1) == [0, 4500, 4000, none]
  expect costs_to_first(text, 2) == [0, none, none, none]
}

test "links may cost nothing, even all the way round a ring" {
  text = "router a b c d\nlink a b base=2\nlink b c base=0\nlink c d base=0\nlink d b base=0"
  expect costs_to_first(text, 0) == [0, 2000, 2000, 2000]
}

test "a way over the slowest links that are allowed doesn't overflow" {
  var text = "router r0 r1 r2 r3 r4 r5\n"
  for index in 0..5 { text.add("link r{index} r{index + 1} base=1000000\n") }
  expect costs_to_first(text, 0)[5] == 5_000_000_000
}
