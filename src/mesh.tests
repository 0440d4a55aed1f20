fn steady() -> Profile {
  Profile { base: 5, drift: 0, floor: 5, ceiling: 5, period: 100, downtime: Downtime.new([]) }
}

fn chain() -> Mesh {
  var mesh = Mesh.new()
  for name in ["a", "b", "c"] { mesh.add_router(name) }
  mesh.add_link("a", "b", steady())
  mesh.add_link("c", "b", steady())
  mesh
}

test "a link has a port at each end" {
  mesh = chain()
  neighbors = mesh.routers.values.map(router => {
    router.ports.map(port => mesh.name_of(port.neighbor)).join(" ")
  })

  expect neighbors == ["b", "a c", "b"]
}

test "a router is added once" {
  var mesh = chain()
  expect mesh.add_router("b") fails Refusal.repeated_router("b")
}

test "a link joins two different routers that exist and aren't joined yet" {
  var mesh = chain()
  expect mesh.add_link("a", "x", steady()) fails Refusal.unknown_router("x")
  expect mesh.add_link("x", "a", steady()) fails Refusal.unknown_router("x")
  expect mesh.add_link("a", "a", steady()) fails Refusal.link_to_itself("a")
  expect mesh.add_link("b", "a", steady()) fails Refusal.repeated_link("b", "a")
  expect mesh.links.size() == 2
}
