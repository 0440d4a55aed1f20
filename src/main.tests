// These tests run the real main on a simulated machine.
import server/scenarios { CommandResult, run_command, start_command }
import ./samples { flaky, ring, spur, steps, valley }
import ./tables { Row }

// Runs a test's commands on a machine that has this topology in the file `net`.
fn with_topology(text: Str, scene: fn()) {
  scenarios.run(main, autostart: false, files: [("net", text)], scene)
}

// What a command gives if it prints just these lines.
fn printed(lines: Str, exit_code: Int = 0) -> CommandResult {
  CommandResult { exit_code, stdout: "{lines}\n" }
}

fn refused(message: Str) -> CommandResult {
  CommandResult { exit_code: 2, stderr: "flapmesh: {message}\n" }
}

// The rows of the table that a command prints.
fn rows_of(command: Str) -> List<Row> { tables.rows_in(run_command(command).stdout) }

// The same, for a table that has just one row.
fn row_of(command: Str) -> Row { tables.only_row_in(run_command(command).stdout) }

test "latencies prints a row for each tick" with scenarios {
  with_topology("router a b c\nlink a b base=1.5\nlink c b base=20 down=1", () => {
    expect run_command("latencies net --ticks 3")
      == printed("tick\ta--b\tc--b\n0\t1.500\t20.000\n1\t1.500\tdown\n2\t1.500\t20.000")
  })
}

test "run reports each flap and each loop" with scenarios {
  with_topology(ring, () => {
    expect run_command("run net --ticks 20") == printed("""
      tick 5  flap  b to a: lost (link down): via a => no route
      tick 5  flap  a to b: lost (link down): via b => no route
      tick 5  flap  a to c: lost (link down): via b => no route
      tick 5  flap  a to d: lost (link down): via b => no route
      tick 6  flap  c to a: lost (withdrawn): via b => via d (3.500 ms)
      tick 6  flap  d to a: lost (withdrawn): via b => via c (3.000 ms)
      tick 6  loop  to a: c > d > c: lasted 1 tick from tick 6
      tick 7  flap  c to a: lost (poisoned reverse): via d => no route
      tick 7  flap  d to a: lost (poisoned reverse): via c => no route
      tick 10  flap  b to a: restored: no route => via a (1.000 ms)
      tick 10  flap  a to b: restored: no route => via b (1.000 ms)
      tick 10  flap  a to c: restored: no route => via b (2.000 ms)
      tick 10  flap  a to d: restored: no route => via b (2.500 ms)
      tick 11  flap  c to a: restored: no route => via b (2.000 ms)
      tick 11  flap  d to a: restored: no route => via b (2.500 ms)

      margin  hold-down  flaps  loops  loop-ticks  converge  recover-mean  recover-max  unrouted  mean-ms
           0          0     14      1           1         2           1.4            3        28    1.454
      """)
  })
}

test "a loop that's there at the last tick is reported too" with scenarios {
  with_topology(ring, () => {
    expect run_command("run net --ticks 7").stdout.contains(
      "tick 6  loop  to a: c > d > c: lasted 1 tick from tick 6, still open when the run ended\n"
    )
  })
}

// The lines that a command prints about the routes to `a`.
fn lines_to_a(command: Str) -> Text {
  run_command(command).stdout.lines().filter(line => line.contains(" to a: ")).join("\n")
}

test "all of a destination's loops that are there at the last tick are reported" with scenarios {
  two_pairs = """
    router a b c d e
    link a b base=1 down=3
    link a c base=1 down=3
    link a d base=1 down=3
    link a e base=1 down=3
    link b c base=1
    link d e base=1
    """
  with_topology(two_pairs, () => {
    expect lines_to_a("run net --ticks 4").ends_with("""
      tick 3  loop  to a: b > c > b: lasted 1 tick from tick 3, still open when the run ended
      tick 3  loop  to a: d > e > d: lasted 1 tick from tick 3, still open when the run ended
      """)
  })
}

// At tick 5, b takes d's stale route, which leads back to b by way of c. That makes 4 hops, which
// is 5 for c at the next tick, and then 6 for d. The routers e and f only raise the limit to 6.
test "a loop is shown in the order of its hops, and lasts until it has too many" with scenarios {
  triangle = """
    router a b c d e f
    link a b base=1 down=5..99
    link b c base=1
    link c d base=1
    link d b base=5
    """
  with_topology(triangle, () => {
    expect lines_to_a("run net --ticks 20") == """
      tick 2  flap  d to a: better path: via b (6.000 ms) => via c (3.000 ms)
      tick 5  flap  b to a: lost (link down): via a => via d (8.000 ms)
      tick 6  loop  to a: b > d > c > b: lasted 2 ticks from tick 5
      tick 7  flap  d to a: lost (too many hops): via c => no route
      tick 8  flap  b to a: lost (withdrawn): via d => no route
      tick 9  flap  c to a: lost (withdrawn): via b => no route
      """
  })
}

test "a move shows what both paths cost, and needs more than the margin" with scenarios {
  with_topology("router a b c\nlink a c base=10\nlink a b base=4\nlink b c base=4.5", () => {
    expect run_command("run net --margin 1.499").stdout
      .starts_with("tick 1  flap  c to a: better path: via a (10.000 ms) => via b (8.500 ms)\n")
    expect not run_command("run net --margin 1.5").stdout.contains("better path")
  })
}

test "hold-down keeps the loop from forming" with scenarios {
  with_topology(ring, () => {
    output = run_command("run net --hold-down 8").stdout
    expect output.contains("tick 13  flap  b to a: restored") and not output.contains(" > ")
  })
}

test "the summary says what a short run couldn't measure" with scenarios {
  with_topology(ring, () => {
    expect row_of("run net --ticks 0").text() == "0 0 0 0 0 never - - 0 -"
    expect row_of("run net --ticks 1").text() == "0 0 0 0 0 never - - 0 1.125"
    expect row_of("run net --ticks 7").text().starts_with("0 0 6 1 1 2 1.3+ 2+ 8 ")
  })
}

// A square of routers, row by row. Each is linked to the next in its row and the next in its
// column, with the options that `across` and `down` give for its position.
fn grid(names: [Text], across: fn(Int) -> Text, down: fn(Int) -> Text) -> Text {
  side = names.size.isqrt()
  var text = "router {names.join(" ")}\n"
  for index, name in names {
    if (index + 1) % side > 0 { text.add("link {name} {names[index + 1]} {across(index)}\n") }
    if index + side < names.size {
      text.add("link {name} {names[index + side]} {down(index)}\n")
    }
  }

  text
}

test "on a restless mesh, the settings that settle least have the longest times" with scenarios {
  names = "abcde".char_list().flat_map(row => List.filled_by(5, column => "{row}{column}"))
  restless = "base=10 drift=8 period=10"
  with_topology(grid(names, _ => restless, _ => restless), () => {
    command = "compare net --ticks 200 --margins 0,2,5,20 --hold-downs 0,10"
    expect run_command(command) == printed("""
      margin  hold-down  flaps  loops  loop-ticks  converge  recover-mean  recover-max  unrouted  mean-ms
           0          0  15637     33          33         8        171.3+         192+         0   29.213
           0         10   6647      2           2         8        192.0+         192+       120   31.924
           2          0  11540      8           8         8         82.1+         192+         0   29.336
           2         10   6035      1           1         8        165.4+         192+        30   31.637
           5          0   7693      0           0         8         22.4+         192+         0   29.868
           5         10   4835      0           0         8         47.1+         192+         0   31.482
          20          0    366      0           0         8          2.1+            9         0   33.138
          20         10    347      0           0         8          2.1+            9         0   33.170
      """)
  })
}

test "a longer hold-down that settles no sooner has no shorter recoveries" with scenarios {
  uneven = grid(
    List.filled_by(49, index => "r{index}"),
    index => "base={1 + index * 7 % 30} drift=8",
    index => "base={1 + index * 11 % 30} drift=8",
  )

  with_topology(uneven, () => {
    expect run_command("compare net --margins 0 --hold-downs 100,300,450") == printed("""
      margin  hold-down  flaps  loops  loop-ticks  converge  recover-mean  recover-max  unrouted  mean-ms
           0        100   9790      0           0       106        832.6+         987+         0   54.175
           0        300   4444      0           0       306        832.6+         987+         0   56.602
           0        450   3300      0           0       456        832.6+         987+         0   57.402
      """)
  })
}

test "converge depends on the margin and the hold-down" with scenarios {
  with_topology(steps, () => {
    expect run_command("compare net --ticks 20 --margins 0,2 --hold-downs 0,5,30") == printed("""
      margin  hold-down  flaps  loops  loop-ticks  converge  recover-mean  recover-max  unrouted  mean-ms
           0          0      4      0           0         3             -            -         0    2.847
           0          5      4      0           0         7           4.0            4         0    2.949
           0         30      2      0           0     never         17.0+          17+         0    3.306
           2          0      2      0           0         3             -            -         0    2.857
           2          5      2      0           0         3             -            -         0    2.857
           2         30      2      0           0         3             -            -         0    2.857
      """)
  })
}

test "a cold start that drags past the first measured tick counts from there" with scenarios {
  with_topology(steps, () => {
    expect run_command("run net --ticks 20 --margin 0 --hold-down 5") == printed("""
      tick 1  flap  d to a: better path: via a (10.000 ms) => via b (8.000 ms)
      tick 1  flap  a to d: better path: via d (10.000 ms) => via b (8.000 ms)
      tick 6  flap  d to a: better path: via b (8.000 ms) => via e (3.000 ms)
      tick 6  flap  a to d: better path: via b (8.000 ms) => via c (3.000 ms)

      margin  hold-down  flaps  loops  loop-ticks  converge  recover-mean  recover-max  unrouted  mean-ms
           0          5      4      0           0         7           4.0            4         0    2.949
      """)
  })
}

test "a run with no first measured tick is unprobed, even if the setting converges" with scenarios {
  with_topology(steps, () => {
    expect run_command("choose net --runs 1 --ticks 3 --margins 7") == printed(
      """
        margin  hold-down  mean-flaps  mean-loops  probes  looped  dropped  worst-lost-%  worst-extra-ms   verdict
             7          0         0.0         0.0       0       0        0             -               -  unprobed

        no setting is within the limits
        """,
      exit_code: 1,
    )
    expect row_of("run net --ticks 3 --margin 7").text().starts_with("7 0 0 0 0 2 - - ")
  })
}

test "a link that's down from the start doesn't change converge" with scenarios {
  with_topology("router a b\nlink a b base=1 down=0..4", () => {
    expect run_command("run net --ticks 10 --margin 0 --hold-down 0") == printed("""
      margin  hold-down  flaps  loops  loop-ticks  converge  recover-mean  recover-max  unrouted  mean-ms
           0          0      0      0           0         1           1.0            1         0    1.000
      """)
  })
}

test "a recovery that's cut short counts, and marks the times that it's in" with scenarios {
  with_topology("router a b\nlink a b base=1 down=3 down=16", () => {
    expect run_command("run net --ticks 20 --margin 0 --hold-down 4") == printed("""
      tick 3  flap  b to a: lost (link down): via a => no route
      tick 3  flap  a to b: lost (link down): via b => no route
      tick 7  flap  b to a: restored: no route => via a (1.000 ms)
      tick 7  flap  a to b: restored: no route => via b (1.000 ms)
      tick 16  flap  b to a: lost (link down): via a => no route
      tick 16  flap  a to b: lost (link down): via b => no route

      margin  hold-down  flaps  loops  loop-ticks  converge  recover-mean  recover-max  unrouted  mean-ms
           0          4      6      0           0         1          4.5+            5        16    1.000
      """)

    // One tick later it ties with the longest, and at the next it has ended.
    expect row_of("run net --ticks 21 --hold-down 4").text() == "0 4 8 0 0 1 5.0+ 5+ 16 1.000"
    expect row_of("run net --ticks 22 --hold-down 4").text() == "0 4 8 0 0 1 5.0 5 16 1.000"
  })
}

test "a mean recovery of 29 ticks over 20 is rounded up" with scenarios {
  half = """
    router a b c
    link a b base=1 down=3..4
    link b c base=1 down=10..13 down=17..21
    link a c base=1 down=3..7 down=10..12 down=17..18
    """
  with_topology(half, () => {
    expect row_of("compare net --ticks 50 --margins 0 --hold-downs 0").text()
      == "0 0 35 3 3 1 1.5 4 25 1.062"
  })
}

test "a file with no links is refused" with scenarios {
  with_topology(each("", "# links to follow\n", "router a", "router a b\n"), () => {
    command = each("run net", "compare net", "choose net", "latencies net --ticks 2")
    expect run_command(command) == refused("net: the file has no links")
  })
}

test "a mistake on a line is reported before a lack of links" with scenarios {
  with_topology("router a\nrouter a", () => {
    expect run_command("run net") == refused("net:2: there's already a router named a")
  })
}

test "a router with no links is fine in a file that has some" with scenarios {
  with_topology("router a b alone\nlink a b base=1", () => {
    expect row_of("run net").text() == "0 0 0 0 0 1 - - 0 1.000"
  })
}

test "each row of compare is what run gives for that setting" with scenarios {
  with_topology(valley, () => {
    settings = ["0 --hold-down 4", "0 --hold-down 0", "1.5 --hold-down 4", "1.5 --hold-down 0"]
    expect rows_of("compare net --seed 7 --ticks 60 --margins 0,1.5 --hold-downs 4,0")
      == settings.map(setting => row_of("run net --seed 7 --ticks 60 --margin {setting}"))
  })
}

// This also pins the default seed and run length, and that the noise is the same in every release.
test "the examples in README.md print what it shows" with scenarios {
  with_topology(valley, () => {
    expect run_command("run net --seed 1 --margin 1 --ticks 1000").stdout.contains("""
      tick 401  flap  farm to gateway: lost (withdrawn): via ridge => via school (16.602 ms)
      tick 401  loop  to gateway: school > farm > school: lasted 1 tick from tick 401
      """)

    expect run_command("compare net --margins 0,2 --hold-downs 0,10") == printed("""
      margin  hold-down  flaps  loops  loop-ticks  converge  recover-mean  recover-max  unrouted  mean-ms
           0          0    832     52          61         3           1.6           13        48    8.730
           0         10    628     13          20         3          3.9+           54       744    8.515
           2          0    366      2           2         3           1.2            7        12    8.811
           2         10    350      0           0         3           2.0           15       110    8.772
      """)
  })
}

test "choose finds the calmest setting that's within the limits" with scenarios {
  with_topology(valley, () => {
    expect run_command("choose net --margins 0,2,5,20 --hold-downs 0,10") == printed("""
      margin  hold-down  mean-flaps  mean-loops  probes  looped  dropped  worst-lost-%  worst-extra-ms  verdict
           0          0       758.3        35.0  299100    1717      670         1.846           0.025    lossy
           0         10       618.6        12.4  299100     887     6948         4.354           0.257    lossy
           2          0       379.5         3.8  299100     203      207         0.402           0.089       ok
           2         10       362.9         1.5  299100     139     1705         1.365           0.211    lossy
           5          0       247.8         1.4  299100      54      118         0.121           0.219       ok
           5         10       246.8         0.1  299100       3      916         1.004           0.277    lossy
          20          0        28.9         1.1  299100      40       99         0.121           0.899   chosen
          20         10        32.6         0.0  299100       0      967         1.004           0.899    lossy

      use --margin 20 --hold-down 0 (worst run: --seed 8)
      """)
  })
}

test "choose can probe one destination, and still counts the whole mesh's flaps" with scenarios {
  with_topology(valley, () => {
    command = "choose net --margins 0,2,5,20 --hold-downs 0,10 --to gateway"
    expect run_command(command) == printed("""
      margin  hold-down  mean-flaps  mean-loops  probes  looped  dropped  worst-lost-%  worst-extra-ms     verdict
           0          0       758.3        35.0   49850    1717      670         9.228           0.156       lossy
           0         10       618.6        12.4   49850     887     6538        21.766           1.340  lossy,slow
           2          0       379.5         3.8   49850     203      207         2.007           0.301       lossy
           2         10       362.9         1.5   49850     139     1305         6.821           0.843       lossy
           5          0       247.8         1.4   49850      54      118         0.602           0.655      chosen
           5         10       246.8         0.1   49850       3      526         2.608           0.895       lossy
          20          0        28.9         1.1   49850      40       99         0.602           2.594        slow
          20         10        32.6         0.0   49850       0      527         1.405           2.598  lossy,slow

      use --margin 5 --hold-down 0 (worst run: --seed 1)
      """)
  })
}

test "choose exits with 1 if no setting is within the limits" with scenarios {
  with_topology(valley, () => {
    command = "choose net --seed 7 --runs 4 --ticks 500 --max-lost 0.1 --max-extra 0.05"
    expect run_command(command) == printed(
      """
        margin  hold-down  mean-flaps  mean-loops  probes  looped  dropped  worst-lost-%  worst-extra-ms     verdict
             0          0       380.5        17.8   59640     331      156         1.811           0.026       lossy
             1          0       244.0         6.5   59640     142      116         0.846           0.051  lossy,slow
             2          0       202.0         3.5   59640      62       83         0.604           0.100  lossy,slow
             5          0       118.8         1.5   59640      30       38         0.242           0.236  lossy,slow

        no setting is within the limits
        """,
      exit_code: 1,
    )
  })
}

test "probes meet loops and dead ends, but aren't sent across a partition" with scenarios {
  tailed_ring = """
    router a b c d e
    link a b base=1 down=10..29
    link b c base=1
    link c d base=1
    link b d base=3
    link a d base=20
    link d e base=1 down=20..22
    """
  with_topology(tailed_ring, () => {
    runs = "--runs 2 --ticks 40 --margins 0,30 --hold-downs 0,3"
    expect run_command("choose net {runs} --to a --max-lost 100 --max-extra 2") == printed("""
      margin  hold-down  mean-flaps  mean-loops  probes  looped  dropped  worst-lost-%  worst-extra-ms  verdict
           0          0        41.0         2.0     282       8       10         8.334           0.432   chosen
           0          3        48.0         0.0     282       0       46        18.182           0.526       ok
          30          0        22.0         1.0     282       0        0         0.000           7.547     slow
          30          3        24.0         0.0     282       0       14        11.112           7.247     slow

      use --margin 0 --hold-down 0 (worst run: --seed 1)
      """)
  })
}

test "of equally calm settings, the earliest that loses least is chosen" with scenarios {
  with_topology("router a b\nlink a b base=1 down=4..5", () => {
    runs = "--runs 3 --ticks 13 --margins 2,0 --hold-downs 5,3,0"
    expect run_command("choose net {runs} --max-lost 10") == printed("""
      margin  hold-down  mean-flaps  mean-loops  probes  looped  dropped  worst-lost-%  worst-extra-ms  verdict
           2          5         4.0         0.0      60       0       18        30.000           0.000    lossy
           2          3         4.0         0.0      60       0        6        10.000           0.000       ok
           2          0         4.0         0.0      60       0        0         0.000           0.000   chosen
           0          5         4.0         0.0      60       0       18        30.000           0.000    lossy
           0          3         4.0         0.0      60       0        6        10.000           0.000       ok
           0          0         4.0         0.0      60       0        0         0.000           0.000       ok

      use --margin 2 --hold-down 0 (worst run: --seed 1)
      """)
  })
}

test "a setting that never converges is probed, and the largest seed can be run" with scenarios {
  with_topology(steps, () => {
    runs = "--seed 18446744073709551615 --runs 1 --ticks 20 --margins 0,2,7 --hold-downs 0,30"
    expect run_command("choose net {runs} --to d --max-lost 0 --max-extra 1.75") == printed("""
      margin  hold-down  mean-flaps  mean-loops  probes  looped  dropped  worst-lost-%  worst-extra-ms  verdict
           0          0         4.0         0.0      68       0        0         0.000           0.000       ok
           0         30         2.0         0.0      68       0        0         0.000           1.250       ok
           2          0         2.0         0.0      68       0        0         0.000           0.000       ok
           2         30         2.0         0.0      68       0        0         0.000           0.000       ok
           7          0         0.0         0.0      68       0        0         0.000           1.750   chosen
           7         30         0.0         0.0      68       0        0         0.000           1.750       ok

      use --margin 7 --hold-down 0 (worst run: --seed 18446744073709551615)
      """)
  })
}

test "choose refuses a router that isn't in the file, and seeds that don't exist" with scenarios {
  with_topology("router a b\nlink a b base=1", () => {
    expect run_command("choose net --to gateway")
      == refused("--to: the file has no router named gateway")
    expect run_command("choose net --seed 18446744073709551615 --runs 2")
      == refused("--seed and --runs would pass the largest seed, 18446744073709551615")
  })
}

test "a second --to is refused" with scenarios {
  with_topology(valley, () => {
    expect run_command("choose net --margins 0,2,5,20 --to gateway --to clinic")
      == refused("--to was given twice (see --help)")
  })
}

// The options come from the help, so one that's added later is tried too.
test "every option that takes a value is refused the second time" with scenarios {
  with_topology(ring, () => {
    command = each("run", "compare", "choose", "latencies")
    help = run_command("{command} --help").stdout
    usages =
      help.lines().filter_map(line => line.strip_prefix("  --")).map(line => line.cut_text("  ").0)
    expect usages.has("seed N") and usages.has("ticks N")
    for usage in usages {
      (name, some(_)) = usage.cut(' ') else continue
      for again in ["--{name} 1", "--{name}=2"] {
        expect run_command("{command} --{name} 1 net {again}")
          == refused("--{name} was given twice (see --help)")
      }
    }

    expect run_command("--seed 1 {command} net --seed 1")
      == refused("--seed was given twice (see --help)")
  })
}

test "a flag may be repeated, and the help says what may not" with scenarios {
  with_topology(spur, () => {
    once = "{each("run", "compare", "choose")} net --ticks 30 --failover"
    expect run_command("{once} --failover") == run_command(once)
    expect run_command("--help").stdout.contains("takes a value may be given only once")
  })
}

test "choose refuses a value that's out of range, or has too many places" with scenarios {
  with_topology(ring, () => {
    for (option, problem) in [
      ("--runs 0", "--runs: must be from 1 to 10000"),
      ("--runs 10001", "--runs: must be from 1 to 10000"),
      ("--max-lost -0.001", "--max-lost: must be from 0 to 100"),
      ("--max-lost 100.001", "--max-lost: must be from 0 to 100"),
      ("--max-lost 0.0001", "--max-lost has to be a number with at most 3 decimal places"),
      ("--max-extra -0.001", "--max-extra: must be from 0 to 1000000 ms"),
      ("--max-extra 1000000.001", "--max-extra: must be from 0 to 1000000 ms"),
      ("--max-extra 0.0001", "--max-extra has to be a number with at most 3 decimal places"),
    ] {
      expect run_command("choose net {option}") == refused("{problem} (see --help)")
    }
  })
}

test "a mean of flaps or loops that ends in an exact half is rounded up" with scenarios {
  with_topology(valley, () => {
    runs = [1, 2, 3, 4].map(seed => row_of("run net --ticks 90 --seed {seed}"))
    expect runs.map(row => row.cell("flaps")) == ["98", "72", "61", "74"]
    expect runs.map(row => row.cell("loops")) == ["7", "1", "2", "5"]

    means = row_of("choose net --ticks 90 --runs 4 --margins 0")
    expect means.cell("mean-flaps") == "76.3" and means.cell("mean-loops") == "3.8"
  })
}

test "a destination with no links is unprobed, and any router can be named" with scenarios {
  with_topology("router a -b alone\nlink a -b base=1", () => {
    expect rows_of("choose net --ticks 5 --to alone")[0].text() == "0 0 0.0 0.0 0 0 0 - - unprobed"
    expect rows_of("choose net --ticks 5 --to -b")[0].text()
      == "0 0 0.0 0.0 40 0 0 0.000 0.000 chosen"
  })
}

// The still mesh converges at tick 2. Here a comes within reach at tick 4, and c hears of it at 5.
test "a probe is dropped by a sender that hasn't learned its route yet" with scenarios {
  with_topology("router a b c\nlink a b base=1 down=0..3\nlink b c base=1", () => {
    expect rows_of("choose net --ticks 6 --runs 1 --to a")[0].text()
      == "0 0 0.0 0.0 4 0 1 50.000 0.000 lossy"
  })
}

// With a hold-down of 400, the cold start drags on until tick 403, and s is cut off from tick 10.
test "choose sees the harm that a setting does during its own cold start" with scenarios {
  stub = """
    router a b c e d s
    link a d base=9
    link a b base=3
    link b d base=3
    link a c base=1
    link c e base=1
    link e d base=1
    link s d base=1 down=10 down=100
    """
  with_topology(stub, () => {
    expect run_command("choose net --margins 0 --hold-downs 0,10,400 --to d") == printed("""
      margin  hold-down  mean-flaps  mean-loops  probes  looped  dropped  worst-lost-%  worst-extra-ms  verdict
           0          0        46.0         2.0   49780       0        0         0.000           0.000   chosen
           0         10        46.0         0.0   49780       0      180         1.811           0.005    lossy
           0        400        26.0         0.0   49780       0     3980        40.041           0.261    lossy

      use --margin 0 --hold-down 0 (worst run: --seed 1)
      """)
  })
}

test "a setting is lossy if one router loses too much, however well the rest do" with scenarios {
  spokes = List.filled_by(11, index => "r{index + 1}")
  hub = """
    router gw r0 {spokes.join(" ")}
    link gw r0 base=1 down=100..101
    {spokes.map(spoke => "link gw {spoke} base=1").join("\n")}
    link r0 r1 base=1
    """
  with_topology(hub, () => {
    expect run_command("choose net --runs 1 --margins 0 --hold-downs 100 --to gw") == printed(
      """
        margin  hold-down  mean-flaps  mean-loops  probes  looped  dropped  worst-lost-%  worst-extra-ms  verdict
             0        100        44.0         0.0   11976       0      100        10.021           0.000    lossy

        no setting is within the limits
        """,
      exit_code: 1,
    )
  })
}

// The hut sends only 50 probes in a run, so its share can be the highest with few of them lost.
test "the worst run is the one in which a sender lost the highest share" with scenarios {
  with_topology("{valley}router hut\nlink farm hut base=1 down=0..149", () => {
    runs = "--seed 1 --runs 3 --ticks 200 --margins 0"
    expect run_command("choose net {runs} --to gateway --max-lost 20") == printed("""
      margin  hold-down  mean-flaps  mean-loops  probes  looped  dropped  worst-lost-%  worst-extra-ms  verdict
           0          0       157.0         5.3    3105     113        8        18.000           0.144   chosen

      use --margin 0 --hold-down 0 (worst run: --seed 2)
      """)
  })
}

test "a failover is one flap, with the cause of the loss, and starts a hold-down" with scenarios {
  triangle = """
    router a b c
    link a b base=1 down=20..21
    link b c base=2
    link a c base=2
    """
  with_topology(triangle, () => {
    expect run_command("run net --ticks 30 --margin 0 --hold-down 5 --failover") == printed("""
      tick 20  flap  b to a: lost (link down): via a => via c (4.000 ms)
      tick 20  flap  a to b: lost (link down): via b => via c (4.000 ms)
      tick 25  flap  b to a: better path: via c (4.000 ms) => via a (1.000 ms)
      tick 25  flap  a to b: better path: via c (4.000 ms) => via b (1.000 ms)

      margin  hold-down  flaps  loops  loop-ticks  converge  recover-mean  recover-max  unrouted  mean-ms
           0          5      4      0           0         1           2.5            4         0    1.833
      """)
  })
}

test "a failover takes the first of the cheapest paths, whatever the margin" with scenarios {
  tie = """
    router a b c d e
    link a e base=1 down=20..99
    link a d base=3
    link a c base=2
    link a b base=2
    link b e base=2
    link c e base=2
    link d e base=2
    """
  with_topology(tie, () => {
    expect run_command("run net --ticks 30 --margin 50 --hold-down 5 --failover") == printed("""
      tick 20  flap  e to a: lost (link down): via a => via b (4.000 ms)
      tick 20  flap  a to e: lost (link down): via e => via c (4.000 ms)

      margin  hold-down  flaps  loops  loop-ticks  converge  recover-mean  recover-max  unrouted  mean-ms
          50          5      2      0           0         2           1.0            1         0    2.687
      """)
  })
}

test "a route with no path to fail over to goes empty and waits" with scenarios {
  with_topology(spur, () => {
    expect run_command("run net --ticks 32 --margin 0 --hold-down 4 --failover") == printed("""
      tick 1  flap  c to a: better path: via a (9.000 ms) => via b (2.000 ms)
      tick 1  flap  a to c: better path: via c (9.000 ms) => via b (2.000 ms)
      tick 20  flap  b to a: lost (link down): via a => no route
      tick 20  flap  a to b: lost (link down): via b => via c (10.000 ms)
      tick 20  flap  a to c: lost (link down): via b => via c (9.000 ms)
      tick 21  flap  c to a: lost (withdrawn): via b => via a (9.000 ms)
      tick 24  flap  b to a: restored: no route => via a (1.000 ms)
      tick 24  flap  a to b: better path: via c (10.000 ms) => via b (1.000 ms)
      tick 24  flap  a to c: better path: via c (9.000 ms) => via b (2.000 ms)
      tick 25  flap  c to a: better path: via a (9.000 ms) => via b (2.000 ms)

      margin  hold-down  flaps  loops  loop-ticks  converge  recover-mean  recover-max  unrouted  mean-ms
           0          4     10      0           0         2           5.3            6         4    1.904
      """)
  })
}

test "a failover to a stale offer makes a loop, which is reported" with scenarios {
  stale = """
    router gate b c
    link gate b base=1 down=20..99
    link gate c base=1 down=20..99
    link b c base=1
    """
  with_topology(stale, () => {
    expect run_command("run net --ticks 30 --margin 0 --hold-down 5 --failover") == printed("""
      tick 20  flap  b to gate: lost (link down): via gate => via c (2.000 ms)
      tick 20  flap  c to gate: lost (link down): via gate => via b (2.000 ms)
      tick 20  flap  gate to b: lost (link down): via b => no route
      tick 20  flap  gate to c: lost (link down): via c => no route
      tick 20  loop  to gate: b > c > b: lasted 1 tick from tick 20
      tick 21  flap  b to gate: lost (poisoned reverse): via c => no route
      tick 21  flap  c to gate: lost (poisoned reverse): via b => no route

      margin  hold-down  flaps  loops  loop-ticks  converge  recover-mean  recover-max  unrouted  mean-ms
           0          5      6      1           1         1           1.3            2        38    1.014
      """)
  })
}

// At tick 2, c is still in the hold-down of its move at tick 1, though a is a link away.
test "a route that's already in hold-down doesn't fail over" with scenarios {
  with_topology("router a b c\nlink a b base=1\nlink b c base=1 down=2\nlink a c base=9", () => {
    expect lines_to_a("run net --ticks 20 --hold-down 4 --failover") == """
      tick 1  flap  c to a: better path: via a (9.000 ms) => via b (2.000 ms)
      tick 2  flap  c to a: lost (link down): via b => no route
      tick 6  flap  c to a: restored: no route => via b (2.000 ms)
      """
  })
}

test "a router with no links can change the flaps and drops, as README.md warns" with scenarios {
  leafy = """
    router gw a leaf b c
    link gw a base=1 down=23
    link gw b base=10
    link a leaf base=2
    link a b base=2
    link a c base=5
    link b c base=1
    """
  (spare, flaps, unrouted) = each(("", "22", "10"), ("router spare", "20", "0"))
  with_topology("{leafy}\n{spare}", () => {
    command = "run net --hold-down 10 --failover"
    row = row_of(command)
    expect row.cell("flaps") == flaps and row.cell("unrouted") == unrouted
    expect run_command(command).stdout.contains("tick 24  flap  leaf to gw: lost (too many hops)")
      == spare.is_empty()
  })
}

test "compare fails over with every setting" with scenarios {
  with_topology(spur, () => {
    command = "compare net --ticks 40 --margins 0,10 --hold-downs 0,4 --failover"
    expect run_command(command) == printed("""
      margin  hold-down  flaps  loops  loop-ticks  converge  recover-mean  recover-max  unrouted  mean-ms
           0          0     10      0           0         2           2.3            3         1    1.490
           0          4     10      0           0         2           5.3            6         4    1.788
          10          0      2      0           0         1           1.0            1         0    5.167
          10          4      2      0           0         1           1.0            1         0    5.167
      """)
  })
}

test "choose fails over, and gives the flag in its last line" with scenarios {
  with_topology(flaky, () => {
    command = "choose net --runs 2 --ticks 40 --margins 0 --hold-downs 0,10 --failover"
    expect run_command(command) == printed("""
      margin  hold-down  mean-flaps  mean-loops  probes  looped  dropped  worst-lost-%  worst-extra-ms  verdict
           0          0        16.0         0.0     468       0        0         0.000           0.000       ok
           0         10         4.0         0.0     468       0        0         0.000           0.154   chosen

      use --margin 0 --hold-down 10 --failover (worst run: --seed 1)
      """)
  })
}

test "without the flag, choose counts the drops of a hold-down" with scenarios {
  with_topology(flaky, () => {
    runs = "--runs 2 --ticks 40 --margins 0 --hold-downs 0,10"
    expect run_command("choose net {runs} --max-lost 12.821") == printed("""
      margin  hold-down  mean-flaps  mean-loops  probes  looped  dropped  worst-lost-%  worst-extra-ms  verdict
           0          0        16.0         0.0     468       0        0         0.000           0.000       ok
           0         10         4.0         0.0     468       0       40        12.821           0.000   chosen

      use --margin 0 --hold-down 10 (worst run: --seed 1)
      """)

    expect run_command("choose net {runs} --max-lost {each("10", "12.82")}") == printed("""
      margin  hold-down  mean-flaps  mean-loops  probes  looped  dropped  worst-lost-%  worst-extra-ms  verdict
           0          0        16.0         0.0     468       0        0         0.000           0.000   chosen
           0         10         4.0         0.0     468       0       40        12.821           0.000    lossy

      use --margin 0 --hold-down 0 (worst run: --seed 1)
      """)
  })
}

test "choose gives the flag even if it chose no hold-down" with scenarios {
  with_topology(flaky, () => {
    expect run_command("choose net --ticks 40 --margins 0 --failover").stdout
      .ends_with("\nuse --margin 0 --hold-down 0 --failover (worst run: --seed 1)\n")
  })
}

test "with failover, run, compare and choose count the same flaps and loops" with scenarios {
  with_topology(valley, () => {
    common = "--seed 7 --ticks 450 --failover"
    row = row_of("run net {common} --hold-down 3")
    expect row != row_of("run net --seed 7 --ticks 450 --hold-down 3")
    expect row == row_of("compare net {common} --margins 0 --hold-downs 3")

    means = row_of("choose net {common} --margins 0 --hold-downs 3 --runs 1")
    expect means.cell("mean-flaps") == "{row.cell("flaps")}.0"
    expect means.cell("mean-loops") == "{row.cell("loops")}.0"
  })
}

test "the flag is in the help of each command that takes it, and takes no value" with scenarios {
  with_topology(spur, () => {
    command = each("run", "compare", "choose")
    expect run_command("{command} --help").stdout
      .lines()
      .any(line => line.starts_with("  --failover  ") and line.contains("replace a lost path"))
    expect run_command("{command} net --failover=yes")
      == refused("--failover doesn't take a value (see --help)")
  })
}

test "latencies refuses to fail over" with scenarios {
  with_topology(spur, () => {
    expect run_command("latencies net --failover")
      == refused("unknown option --failover (see --help)")
  })
}

test "latencies follows the seed" with scenarios {
  with_topology("router a b-c\nlink a b-c base=20 drift=10", () => {
    expect run_command("latencies net --ticks 1 --seed 7").stdout == "tick\ta--b-c\n0\t16.520\n"
  })
}

test "compare tries the margins and hold-downs that its help gives as the defaults" with scenarios {
  with_topology(ring, () => {
    help = run_command("compare --help").stdout
    expect help.contains("(0,1,2,5 by default)") and help.contains("(0 by default)")
    expect run_command("compare net --ticks 20")
      == run_command("compare net --ticks 20 --margins 0,1,2,5 --hold-downs 0")
  })
}

test "the help says whose loss and whose delay the limits are on" with scenarios {
  with_topology(ring, () => {
    help = run_command("choose --help").stdout
    expect help.contains("its own probes that any router may lose")
    expect help.contains("over all senders")
  })
}

test "a list with a wrong item is refused" with scenarios {
  with_topology(ring, () => {
    list = each("1,", "1,-1", "0.0001", "x")
    expect run_command("compare net --margins {list}") == refused(
      "--margins must be like 0,0.5,2, with no negative number and at most 3 decimal places (see --help)"
    )
    expect run_command("compare net --hold-downs {list}") == refused(
      "--hold-downs must be like 0,5,20, with whole numbers from 0 to 1000000000000 (see --help)"
    )
  })
}

test "a setting that's out of range is refused" with scenarios {
  with_topology(ring, () => {
    expect run_command("run net --margin -1") == refused("--margin: can't be negative (see --help)")
    expect run_command("run net --hold-down -1")
      == refused("--hold-down: must be from 0 to 1000000000000 (see --help)")
    expect run_command("run net --ticks 1000000000001")
      == refused("--ticks: must be from 0 to 1000000000000 (see --help)")
  })
}

test "a file that's missing or wrong is refused" with scenarios {
  with_topology("router a b\nlink a b base=5 floor=6", () => {
    expect run_command("latencies x") == refused("x: no such file or folder")
    expect run_command("latencies net") == refused("net:2: floor is above base")
  })
}

test "a reader that goes away ends the tool with 141" with scenarios {
  with_topology(ring, () => {
    process = start_command("latencies net")
    process.close_output()
    expect process.wait_for_exit(1m) == 141
  })
}
