// The `run` command: its event lines, then its summary, and then what `--failover` does to them.
import server/scenarios { run_command }
import ./main { printed, row_of, with_topology }
import ./samples { ring, spur, steps }

// The lines that a command prints about the routes to `a`.
fn lines_to_a(command: Str) -> Text {
  run_command(command).stdout.lines().filter(line => line.contains(" to a: ")).join("\n")
}

test "run reports each flap and each loop" with scenarios {
  with_topology(ring, () => {
    expect run_command("run net --ticks 20") == printed("""
      tick 5  flap  b to a: lost (link down): via a => no route
      tick 5  flap  a to b: lost (link down): via b => no route
      tick 5  flap  a to c: lost (link down): via b => no route
      tick 5  flap  a to d: lost (link down): via b => no route
      tick 6  flap  c to a: lost (withdrawn): via b => via d (3.500 ms)
      tick 6  flap  d to a: lost (withdrawn): via b => via c (3.000 ms)
      tick 6  loop  to a: c > d > c: lasted 1 tick from tick 6
      tick 7  flap  c to a: lost (poisoned reverse): via d => no route
      tick 7  flap  d to a: lost (poisoned reverse): via c => no route
      tick 10  flap  b to a: restored: no route => via a (1.000 ms)
      tick 10  flap  a to b: restored: no route => via b (1.000 ms)
      tick 10  flap  a to c: restored: no route => via b (2.000 ms)
      tick 10  flap  a to d: restored: no route => via b (2.500 ms)
      tick 11  flap  c to a: restored: no route => via b (2.000 ms)
      tick 11  flap  d to a: restored: no route => via b (2.500 ms)

      margin  hold-down  flaps  loops  loop-ticks  converge  recover-mean  recover-max  unrouted  mean-ms
           0          0     14      1           1         2           1.4            3        28    1.454
      """)
  })
}

test "a move shows what both paths cost, and needs more than the margin" with scenarios {
  with_topology("router a b c\nlink a c base=10\nlink a b base=4\nlink b c base=4.5", () => {
    expect run_command("run net --margin 1.499").stdout
      .starts_with("tick 1  flap  c to a: better path: via a (10.000 ms) => via b (8.500 ms)\n")
    expect not run_command("run net --margin 1.5").stdout.contains("better path")
  })
}

test "hold-down keeps the loop from forming" with scenarios {
  with_topology(ring, () => {
    output = run_command("run net --hold-down 8").stdout
    expect output.contains("tick 13  flap  b to a: restored") and not output.contains(" > ")
  })
}

test "a loop that's there at the last tick is reported too" with scenarios {
  with_topology(ring, () => {
    expect run_command("run net --ticks 7").stdout.contains(
      "tick 6  loop  to a: c > d > c: lasted 1 tick from tick 6, still open when the run ended\n"
    )
  })
}

test "all of a destination's loops that are there at the last tick are reported" with scenarios {
  two_pairs = """
    router a b c d e
    link a b base=1 down=3
    link a c base=1 down=3
    link a d base=1 down=3
    link a e base=1 down=3
    link b c base=1
    link d e base=1
    """
  with_topology(two_pairs, () => {
    expect lines_to_a("run net --ticks 4").ends_with("""
      tick 3  loop  to a: b > c > b: lasted 1 tick from tick 3, still open when the run ended
      tick 3  loop  to a: d > e > d: lasted 1 tick from tick 3, still open when the run ended
      """)
  })
}

// At tick 5, b takes d's stale route, which leads back to b by way of c. That makes 4 hops, which
// is 5 for c at the next tick, and then 6 for d. The routers e and f only raise the limit to 6.
test "a loop is shown in the order of its hops, and lasts until it has too many" with scenarios {
  triangle = """
    router a b c d e f
    link a b base=1 down=5..99
    link b c base=1
    link c d base=1
    link d b base=5
    """
  with_topology(triangle, () => {
    expect lines_to_a("run net --ticks 20") == """
      tick 2  flap  d to a: better path: via b (6.000 ms) => via c (3.000 ms)
      tick 5  flap  b to a: lost (link down): via a => via d (8.000 ms)
      tick 6  loop  to a: b > d > c > b: lasted 2 ticks from tick 5
      tick 7  flap  d to a: lost (too many hops): via c => no route
      tick 8  flap  b to a: lost (withdrawn): via d => no route
      tick 9  flap  c to a: lost (withdrawn): via b => no route
      """
  })
}

test "a long loop is counted in full, or as far as the run goes" with scenarios {
  triangle = """
    router gw b c d x y z
    link gw b base=1 down=6..99
    link b c base=1
    link c d base=1
    link d b base=4
    """
  with_topology(triangle, () => {
    expect run_command("run net --ticks 14") == printed("""
      tick 1  flap  d to b: better path: via b (4.000 ms) => via c (2.000 ms)
      tick 1  flap  b to d: better path: via d (4.000 ms) => via c (2.000 ms)
      tick 2  flap  d to gw: better path: via b (5.000 ms) => via c (3.000 ms)
      tick 6  flap  b to gw: lost (link down): via gw => via d (7.000 ms)
      tick 6  flap  gw to b: lost (link down): via b => no route
      tick 6  flap  gw to c: lost (link down): via b => no route
      tick 6  flap  gw to d: lost (link down): via b => no route
      tick 8  loop  to gw: b > d > c > b: lasted 3 ticks from tick 6
      tick 9  flap  b to gw: lost (too many hops): via d => no route
      tick 10  flap  c to gw: lost (withdrawn): via b => no route
      tick 11  flap  d to gw: lost (withdrawn): via c => no route

      margin  hold-down  flaps  loops  loop-ticks  converge  recover-mean  recover-max  unrouted  mean-ms
           0          0     10      1           3         3           2.3            6        36    2.047
      """)

    expect run_command("run net --ticks 8") == printed("""
      tick 1  flap  d to b: better path: via b (4.000 ms) => via c (2.000 ms)
      tick 1  flap  b to d: better path: via d (4.000 ms) => via c (2.000 ms)
      tick 2  flap  d to gw: better path: via b (5.000 ms) => via c (3.000 ms)
      tick 6  flap  b to gw: lost (link down): via gw => via d (7.000 ms)
      tick 6  flap  gw to b: lost (link down): via b => no route
      tick 6  flap  gw to c: lost (link down): via b => no route
      tick 6  flap  gw to d: lost (link down): via b => no route
      tick 7  loop  to gw: b > d > c > b: lasted 2 ticks from tick 6, still open when the run ended

      margin  hold-down  flaps  loops  loop-ticks  converge  recover-mean  recover-max  unrouted  mean-ms
           0          0      7      1           2         3          1.3+           2+         6    1.907
      """)
  })
}

test "a router with no links can change the flaps and drops, as README.md warns" with scenarios {
  leafy = """
    router gw a leaf b c
    link gw a base=1 down=23
    link gw b base=10
    link a leaf base=2
    link a b base=2
    link a c base=5
    link b c base=1
    """
  (spare, flaps, unrouted) = each(("", "22", "10"), ("router spare", "20", "0"))
  with_topology("{leafy}\n{spare}", () => {
    command = "run net --hold-down 10 --failover"
    row = row_of(command)
    expect row.cell("flaps") == flaps and row.cell("unrouted") == unrouted
    expect run_command(command).stdout.contains("tick 24  flap  leaf to gw: lost (too many hops)")
      == spare.is_empty()
  })
}

test "the summary says what a short run couldn't measure" with scenarios {
  with_topology(ring, () => {
    expect row_of("run net --ticks 0").text() == "0 0 0 0 0 never - - 0 -"
    expect row_of("run net --ticks 1").text() == "0 0 0 0 0 never - - 0 1.125"
    expect row_of("run net --ticks 7").text().starts_with("0 0 6 1 1 2 1.3+ 2+ 8 ")
  })
}

test "a router with no links is fine in a file that has some" with scenarios {
  with_topology("router a b alone\nlink a b base=1", () => {
    expect row_of("run net").text() == "0 0 0 0 0 1 - - 0 1.000"
  })
}

test "a link that's down from the start doesn't change converge" with scenarios {
  with_topology("router a b\nlink a b base=1 down=0..4", () => {
    expect run_command("run net --ticks 10 --margin 0 --hold-down 0") == printed("""
      margin  hold-down  flaps  loops  loop-ticks  converge  recover-mean  recover-max  unrouted  mean-ms
           0          0      0      0           0         1           1.0            1         0    1.000
      """)
  })
}

test "a cold start that drags past the first measured tick counts from there" with scenarios {
  with_topology(steps, () => {
    expect run_command("run net --ticks 20 --margin 0 --hold-down 5") == printed("""
      tick 1  flap  d to a: better path: via a (10.000 ms) => via b (8.000 ms)
      tick 1  flap  a to d: better path: via d (10.000 ms) => via b (8.000 ms)
      tick 6  flap  d to a: better path: via b (8.000 ms) => via e (3.000 ms)
      tick 6  flap  a to d: better path: via b (8.000 ms) => via c (3.000 ms)

      margin  hold-down  flaps  loops  loop-ticks  converge  recover-mean  recover-max  unrouted  mean-ms
           0          5      4      0           0         7           4.0            4         0    2.949
      """)
  })
}

test "a recovery that's cut short counts, and marks the times that it's in" with scenarios {
  with_topology("router a b\nlink a b base=1 down=3 down=16", () => {
    expect run_command("run net --ticks 20 --margin 0 --hold-down 4") == printed("""
      tick 3  flap  b to a: lost (link down): via a => no route
      tick 3  flap  a to b: lost (link down): via b => no route
      tick 7  flap  b to a: restored: no route => via a (1.000 ms)
      tick 7  flap  a to b: restored: no route => via b (1.000 ms)
      tick 16  flap  b to a: lost (link down): via a => no route
      tick 16  flap  a to b: lost (link down): via b => no route

      margin  hold-down  flaps  loops  loop-ticks  converge  recover-mean  recover-max  unrouted  mean-ms
           0          4      6      0           0         1          4.5+            5        16    1.000
      """)

    // One tick later it ties with the longest, and at the next it has ended.
    expect row_of("run net --ticks 21 --hold-down 4").text() == "0 4 8 0 0 1 5.0+ 5+ 16 1.000"
    expect row_of("run net --ticks 22 --hold-down 4").text() == "0 4 8 0 0 1 5.0 5 16 1.000"
  })
}

test "a failover is one flap, with the cause of the loss, and starts a hold-down" with scenarios {
  triangle = """
    router a b c
    link a b base=1 down=20..21
    link b c base=2
    link a c base=2
    """
  with_topology(triangle, () => {
    expect run_command("run net --ticks 30 --margin 0 --hold-down 5 --failover") == printed("""
      tick 20  flap  b to a: lost (link down): via a => via c (4.000 ms)
      tick 20  flap  a to b: lost (link down): via b => via c (4.000 ms)
      tick 25  flap  b to a: better path: via c (4.000 ms) => via a (1.000 ms)
      tick 25  flap  a to b: better path: via c (4.000 ms) => via b (1.000 ms)

      margin  hold-down  flaps  loops  loop-ticks  converge  recover-mean  recover-max  unrouted  mean-ms
           0          5      4      0           0         1           2.5            4         0    1.833
      """)
  })
}

test "a failover takes the first of the cheapest paths, whatever the margin" with scenarios {
  tie = """
    router a b c d e
    link a e base=1 down=20..99
    link a d base=3
    link a c base=2
    link a b base=2
    link b e base=2
    link c e base=2
    link d e base=2
    """
  with_topology(tie, () => {
    expect run_command("run net --ticks 30 --margin 50 --hold-down 5 --failover") == printed("""
      tick 20  flap  e to a: lost (link down): via a => via b (4.000 ms)
      tick 20  flap  a to e: lost (link down): via e => via c (4.000 ms)

      margin  hold-down  flaps  loops  loop-ticks  converge  recover-mean  recover-max  unrouted  mean-ms
          50          5      2      0           0         2           1.0            1         0    2.687
      """)
  })
}

test "a route with no path to fail over to goes empty and waits" with scenarios {
  with_topology(spur, () => {
    expect run_command("run net --ticks 32 --margin 0 --hold-down 4 --failover") == printed("""
      tick 1  flap  c to a: better path: via a (9.000 ms) => via b (2.000 ms)
      tick 1  flap  a to c: better path: via c (9.000 ms) => via b (2.000 ms)
      tick 20  flap  b to a: lost (link down): via a => no route
      tick 20  flap  a to b: lost (link down): via b => via c (10.000 ms)
      tick 20  flap  a to c: lost (link down): via b => via c (9.000 ms)
      tick 21  flap  c to a: lost (withdrawn): via b => via a (9.000 ms)
      tick 24  flap  b to a: restored: no route => via a (1.000 ms)
      tick 24  flap  a to b: better path: via c (10.000 ms) => via b (1.000 ms)
      tick 24  flap  a to c: better path: via c (9.000 ms) => via b (2.000 ms)
      tick 25  flap  c to a: better path: via a (9.000 ms) => via b (2.000 ms)

      margin  hold-down  flaps  loops  loop-ticks  converge  recover-mean  recover-max  unrouted  mean-ms
           0          4     10      0           0         2           5.3            6         4    1.904
      """)
  })
}

test "a failover to a stale offer makes a loop, which is reported" with scenarios {
  stale = """
    router gate b c
    link gate b base=1 down=20..99
    link gate c base=1 down=20..99
    link b c base=1
    """
  with_topology(stale, () => {
    expect run_command("run net --ticks 30 --margin 0 --hold-down 5 --failover") == printed("""
      tick 20  flap  b to gate: lost (link down): via gate => via c (2.000 ms)
      tick 20  flap  c to gate: lost (link down): via gate => via b (2.000 ms)
      tick 20  flap  gate to b: lost (link down): via b => no route
      tick 20  flap  gate to c: lost (link down): via c => no route
      tick 20  loop  to gate: b > c > b: lasted 1 tick from tick 20
      tick 21  flap  b to gate: lost (poisoned reverse): via c => no route
      tick 21  flap  c to gate: lost (poisoned reverse): via b => no route

      margin  hold-down  flaps  loops  loop-ticks  converge  recover-mean  recover-max  unrouted  mean-ms
           0          5      6      1           1         1           1.3            2        38    1.014
      """)
  })
}

// At tick 2, c is still in the hold-down of its move at tick 1, though a is a link away.
test "a route that's already in hold-down doesn't fail over" with scenarios {
  with_topology("router a b c\nlink a b base=1\nlink b c base=1 down=2\nlink a c base=9", () => {
    expect lines_to_a("run net --ticks 20 --hold-down 4 --failover") == """
      tick 1  flap  c to a: better path: via a (9.000 ms) => via b (2.000 ms)
      tick 2  flap  c to a: lost (link down): via b => no route
      tick 6  flap  c to a: restored: no route => via b (2.000 ms)
      """
  })
}

test "a second loss doesn't fail over in the first's hold-down" with scenarios {
  twice = """
    router a b c d
    link a d base=1 down=20..99
    link a b base=1 down=22..99
    link b d base=1
    link a c base=2
    link c d base=2
    """
  with_topology(twice, () => {
    expect run_command("run net --ticks 36 --hold-down 10 --failover --failover") == printed("""
      tick 20  flap  d to a: lost (link down): via a => via b (2.000 ms)
      tick 20  flap  a to d: lost (link down): via d => via b (2.000 ms)
      tick 22  flap  b to a: lost (link down): via a => no route
      tick 22  flap  a to b: lost (link down): via b => no route
      tick 22  flap  b to c: lost (link down): via a => via d (3.000 ms)
      tick 22  flap  a to d: lost (link down): via b => no route
      tick 23  flap  d to a: lost (withdrawn): via b => no route
      tick 23  flap  c to b: lost (withdrawn): via a => via d (3.000 ms)
      tick 32  flap  a to b: restored: no route => via c (5.000 ms)
      tick 32  flap  a to d: restored: no route => via c (4.000 ms)
      tick 33  flap  d to a: restored: no route => via c (4.000 ms)
      tick 34  flap  b to a: restored: no route => via d (5.000 ms)

      margin  hold-down  flaps  loops  loop-ticks  converge  recover-mean  recover-max  unrouted  mean-ms
           0         10     12      0           0         2           6.3           13        42    1.861
      """)
  })
}
