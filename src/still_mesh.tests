import ./samples { steps }
import ./topology

// In this mesh, the router a has to wait out a hold-down to take its best path.
test "a hold-down of any length is waited out at once, and has to end within the run" {
  hold_down: Tick = each(1, 5, mesh.max_ticks - 3)
  policy = Policy { margin: 0, hold_down }
  expect converge(topology.parse(steps), policy, hold_down + 3) == hold_down + 2
  expect converge(topology.parse(steps), policy, hold_down + 2) is none
}
