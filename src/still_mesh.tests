import ./topology

// The router a finds a better path to d at tick 1, and has to wait to take the best.
const steps = """
  router a b c e d
  link a d base=10
  link a b base=4
  link b d base=4
  link a c base=1
  link c e base=1
  link e d base=1
  """

test "a hold-down of any length is waited out at once, and has to end within the run" {
  hold_down: Tick = each(1, 5, mesh.max_ticks - 3)
  policy = Policy { margin: 0, hold_down }
  expect converge(topology.parse(steps), policy, hold_down + 3) == hold_down + 2
  expect converge(topology.parse(steps), policy, hold_down + 2) is none
}
