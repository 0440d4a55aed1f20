test "a loop lasts until its cycle is broken, and one that forms again is a new loop" {
  var tracker = Tracker.new()
  expect tracker.observe([none, 2, 1, 0], 5) == []
  expect tracker.observe([none, 2, 1, 2], 6) == []
  expect tracker.observe([none, 0, 1, 2], 7)
    == [Loop { members: [1, 2], first_tick: 5, last_tick: 6 }]
  expect tracker.observe([none, 2, 1, 2], 8) == []
  expect tracker.open == [Loop { members: [1, 2], first_tick: 8, last_tick: 8 }]
}

test "the same routers in the other direction are another loop" {
  var tracker = Tracker.new()
  _ = tracker.observe([1, 2, 0], 0)
  expect tracker.observe([2, 0, 1], 1) == [Loop { members: [0, 1, 2], first_tick: 0, last_tick: 0 }]
  expect tracker.open == [Loop { members: [0, 2, 1], first_tick: 1, last_tick: 1 }]
}

test "a loop carries on when it's entered at another member, or a second one forms" {
  var tracker = Tracker.new()
  _ = tracker.observe([3, none, none, 4, 3], 0)
  expect tracker.observe([4, 2, 1, 4, 3], 1) == []
  expect tracker.open.map(each => (each.members, each.duration())) == [([1, 2], 1), ([3, 4], 2)]
}
