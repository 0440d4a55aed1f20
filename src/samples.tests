// Topologies that several tests use. One that a single test uses is written out in that test.

pub const valley: Str = embed "../examples/valley.mesh"

// When the link to `a` goes down, the other three chase each other's old routes.
pub const ring = """
  router a b c d
  link a b base=1 down=5..9
  link b c base=1
  link c d base=1
  link d b base=1.5
  """

// The router a finds a better path to d at tick 1, and a better one still at tick 2.
pub const steps = """
  router a b c e d
  link a d base=10
  link a b base=4
  link b d base=4
  link a c base=1
  link c e base=1
  link e d base=1
  """

// When the link from a to b goes down, a has another way to b, but b has none to a.
pub const spur = """
  router a b c
  link a b base=1 down=20
  link b c base=1
  link a c base=9
  """

// The link from a to b goes down four times in quick succession, and there's a sound way round it.
pub const flaky = """
  router a b c
  link a b base=1 down=20 down=22 down=24 down=26
  link b c base=2
  link a c base=2
  """
