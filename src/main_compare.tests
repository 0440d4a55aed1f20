// The `compare` command.
import server/scenarios { run_command }
import ./main { printed, row_of, rows_of, with_topology }
import ./samples { ring, spur, steps, valley }

test "each row of compare is what run gives for that setting" with scenarios {
  with_topology(valley, () => {
    settings = ["0 --hold-down 4", "0 --hold-down 0", "1.5 --hold-down 4", "1.5 --hold-down 0"]
    expect rows_of("compare net --seed 7 --ticks 60 --margins 0,1.5 --hold-downs 4,0")
      == settings.map(setting => row_of("run net --seed 7 --ticks 60 --margin {setting}"))
  })
}

test "compare tries the margins and hold-downs that its help gives as the defaults" with scenarios {
  with_topology(ring, () => {
    help = run_command("compare --help").stdout
    expect help.contains("(0,1,2,5 by default)") and help.contains("(0 by default)")
    expect run_command("compare net --ticks 20")
      == run_command("compare net --ticks 20 --margins 0,1,2,5 --hold-downs 0")
  })
}

test "compare fails over with every setting" with scenarios {
  with_topology(spur, () => {
    command = "compare net --ticks 40 --margins 0,10 --hold-downs 0,4 --failover"
    expect run_command(command) == printed("""
      margin  hold-down  flaps  loops  loop-ticks  converge  recover-mean  recover-max  unrouted  mean-ms
           0          0     10      0           0         2           2.3            3         1    1.490
           0          4     10      0           0         2           5.3            6         4    1.788
          10          0      2      0           0         1           1.0            1         0    5.167
          10          4      2      0           0         1           1.0            1         0    5.167
      """)
  })
}

test "converge depends on the margin and the hold-down" with scenarios {
  with_topology(steps, () => {
    expect run_command("compare net --ticks 20 --margins 0,2 --hold-downs 0,5,30") == printed("""
      margin  hold-down  flaps  loops  loop-ticks  converge  recover-mean  recover-max  unrouted  mean-ms
           0          0      4      0           0         3             -            -         0    2.847
           0          5      4      0           0         7           4.0            4         0    2.949
           0         30      2      0           0     never         17.0+          17+         0    3.306
           2          0      2      0           0         3             -            -         0    2.857
           2          5      2      0           0         3             -            -         0    2.857
           2         30      2      0           0         3             -            -         0    2.857
      """)
  })
}

// The way through b beats the direct link by exactly 0.75 ms.
const edge = """
  router a b c
  link a c base=5
  link a b base=2
  link b c base=2.25
  """

test "compare tells apart margins that differ by a microsecond" with scenarios {
  with_topology(edge, () => {
    expect run_command("compare net --ticks 10 --margins 0.749,0.750") == printed("""
      margin  hold-down  flaps  loops  loop-ticks  converge  recover-mean  recover-max  unrouted  mean-ms
       0.749          0      2      0           0         2             -            -         0    2.858
        0.75          0      0      0           0         1             -            -         0    3.083
      """)
  })
}

test "compare prints a row even for a run of no ticks" with scenarios {
  with_topology(edge, () => {
    expect run_command("compare net --ticks 0 --margins 0.5") == printed("""
      margin  hold-down  flaps  loops  loop-ticks  converge  recover-mean  recover-max  unrouted  mean-ms
         0.5          0      0      0           0     never             -            -         0        -
      """)
  })
}

test "a mean recovery of 29 ticks over 20 is rounded up" with scenarios {
  half = """
    router a b c
    link a b base=1 down=3..4
    link b c base=1 down=10..13 down=17..21
    link a c base=1 down=3..7 down=10..12 down=17..18
    """
  with_topology(half, () => {
    expect row_of("compare net --ticks 50 --margins 0 --hold-downs 0").text()
      == "0 0 35 3 3 1 1.5 4 25 1.062"
  })
}

// A square of routers, row by row. Each is linked to the next in its row and the next in its
// column, with the options that `across` and `down` give for its position.
fn grid(names: [Text], across: fn(Int) -> Text, down: fn(Int) -> Text) -> Text {
  side = names.size.isqrt()
  var text = "router {names.join(" ")}\n"
  for index, name in names {
    if (index + 1) % side > 0 { text.add("link {name} {names[index + 1]} {across(index)}\n") }
    if index + side < names.size {
      text.add("link {name} {names[index + side]} {down(index)}\n")
    }
  }

  text
}

test "on a restless mesh, the settings that settle least have the longest times" with scenarios {
  names = "abcde".char_list().flat_map(row => List.filled_by(5, column => "{row}{column}"))
  restless = "base=10 drift=8 period=10"
  with_topology(grid(names, _ => restless, _ => restless), () => {
    command = "compare net --ticks 200 --margins 0,2,5,20 --hold-downs 0,10"
    expect run_command(command) == printed("""
      margin  hold-down  flaps  loops  loop-ticks  converge  recover-mean  recover-max  unrouted  mean-ms
           0          0  15637     33          33         8        171.3+         192+         0   29.213
           0         10   6647      2           2         8        192.0+         192+       120   31.924
           2          0  11540      8           8         8         82.1+         192+         0   29.336
           2         10   6035      1           1         8        165.4+         192+        30   31.637
           5          0   7693      0           0         8         22.4+         192+         0   29.868
           5         10   4835      0           0         8         47.1+         192+         0   31.482
          20          0    366      0           0         8          2.1+            9         0   33.138
          20         10    347      0           0         8          2.1+            9         0   33.170
      """)
  })
}

test "a longer hold-down that settles no sooner has no shorter recoveries" with scenarios {
  uneven = grid(
    List.filled_by(49, index => "r{index}"),
    index => "base={1 + index * 7 % 30} drift=8",
    index => "base={1 + index * 11 % 30} drift=8",
  )

  with_topology(uneven, () => {
    expect run_command("compare net --margins 0 --hold-downs 100,300,450") == printed("""
      margin  hold-down  flaps  loops  loop-ticks  converge  recover-mean  recover-max  unrouted  mean-ms
           0        100   9790      0           0       106        832.6+         987+         0   54.175
           0        300   4444      0           0       306        832.6+         987+         0   56.602
           0        450   3300      0           0       456        832.6+         987+         0   57.402
      """)
  })
}
