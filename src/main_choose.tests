// The `choose` command: the choice, then the figures behind it, and then `--failover`.
import server/scenarios { run_command }
import ./main { printed, row_of, rows_of, with_topology }
import ./samples { flaky, steps, valley }

test "choose finds the calmest setting that's within the limits" with scenarios {
  with_topology(valley, () => {
    expect run_command("choose net --margins 0,2,5,20 --hold-downs 0,10") == printed("""
      margin  hold-down  mean-flaps  mean-loops  probes  looped  dropped  worst-lost-%  worst-extra-ms  verdict
           0          0       758.3        35.0  299100    1717      670         1.846           0.025    lossy
           0         10       618.6        12.4  299100     887     6948         4.354           0.257    lossy
           2          0       379.5         3.8  299100     203      207         0.402           0.089       ok
           2         10       362.9         1.5  299100     139     1705         1.365           0.211    lossy
           5          0       247.8         1.4  299100      54      118         0.121           0.219       ok
           5         10       246.8         0.1  299100       3      916         1.004           0.277    lossy
          20          0        28.9         1.1  299100      40       99         0.121           0.899   chosen
          20         10        32.6         0.0  299100       0      967         1.004           0.899    lossy

      use --margin 20 --hold-down 0 (worst run: --seed 8)
      """)
  })
}

test "choose can probe one destination, and still counts the whole mesh's flaps" with scenarios {
  with_topology(valley, () => {
    command = "choose net --margins 0,2,5,20 --hold-downs 0,10 --to gateway"
    expect run_command(command) == printed("""
      margin  hold-down  mean-flaps  mean-loops  probes  looped  dropped  worst-lost-%  worst-extra-ms     verdict
           0          0       758.3        35.0   49850    1717      670         9.228           0.156       lossy
           0         10       618.6        12.4   49850     887     6538        21.766           1.340  lossy,slow
           2          0       379.5         3.8   49850     203      207         2.007           0.301       lossy
           2         10       362.9         1.5   49850     139     1305         6.821           0.843       lossy
           5          0       247.8         1.4   49850      54      118         0.602           0.655      chosen
           5         10       246.8         0.1   49850       3      526         2.608           0.895       lossy
          20          0        28.9         1.1   49850      40       99         0.602           2.594        slow
          20         10        32.6         0.0   49850       0      527         1.405           2.598  lossy,slow

      use --margin 5 --hold-down 0 (worst run: --seed 1)
      """)
  })
}

test "choose exits with 1 if no setting is within the limits" with scenarios {
  with_topology(valley, () => {
    command = "choose net --seed 7 --runs 4 --ticks 500 --max-lost 0.1 --max-extra 0.05"
    expect run_command(command) == printed(
      """
        margin  hold-down  mean-flaps  mean-loops  probes  looped  dropped  worst-lost-%  worst-extra-ms     verdict
             0          0       380.5        17.8   59640     331      156         1.811           0.026       lossy
             1          0       244.0         6.5   59640     142      116         0.846           0.051  lossy,slow
             2          0       202.0         3.5   59640      62       83         0.604           0.100  lossy,slow
             5          0       118.8         1.5   59640      30       38         0.242           0.236  lossy,slow

        no setting is within the limits
        """,
      exit_code: 1,
    )
  })
}

test "of equally calm settings, the earliest that loses least is chosen" with scenarios {
  with_topology("router a b\nlink a b base=1 down=4..5", () => {
    runs = "--runs 3 --ticks 13 --margins 2,0 --hold-downs 5,3,0"
    expect run_command("choose net {runs} --max-lost 10") == printed("""
      margin  hold-down  mean-flaps  mean-loops  probes  looped  dropped  worst-lost-%  worst-extra-ms  verdict
           2          5         4.0         0.0      60       0       18        30.000           0.000    lossy
           2          3         4.0         0.0      60       0        6        10.000           0.000       ok
           2          0         4.0         0.0      60       0        0         0.000           0.000   chosen
           0          5         4.0         0.0      60       0       18        30.000           0.000    lossy
           0          3         4.0         0.0      60       0        6        10.000           0.000       ok
           0          0         4.0         0.0      60       0        0         0.000           0.000       ok

      use --margin 2 --hold-down 0 (worst run: --seed 1)
      """)
  })
}

test "a setting is lossy if one router loses too much, however well the rest do" with scenarios {
  spokes = List.filled_by(11, index => "r{index + 1}")
  hub = """
    router gw r0 {spokes.join(" ")}
    link gw r0 base=1 down=100..101
    {spokes.map(spoke => "link gw {spoke} base=1").join("\n")}
    link r0 r1 base=1
    """
  with_topology(hub, () => {
    expect run_command("choose net --runs 1 --margins 0 --hold-downs 100 --to gw") == printed(
      """
        margin  hold-down  mean-flaps  mean-loops  probes  looped  dropped  worst-lost-%  worst-extra-ms  verdict
             0        100        44.0         0.0   11976       0      100        10.021           0.000    lossy

        no setting is within the limits
        """,
      exit_code: 1,
    )
  })
}

// With a hold-down of 400, the cold start drags on until tick 403, and s is cut off from tick 10.
test "choose sees the harm that a setting does during its own cold start" with scenarios {
  stub = """
    router a b c e d s
    link a d base=9
    link a b base=3
    link b d base=3
    link a c base=1
    link c e base=1
    link e d base=1
    link s d base=1 down=10 down=100
    """
  with_topology(stub, () => {
    expect run_command("choose net --margins 0 --hold-downs 0,10,400 --to d") == printed("""
      margin  hold-down  mean-flaps  mean-loops  probes  looped  dropped  worst-lost-%  worst-extra-ms  verdict
           0          0        46.0         2.0   49780       0        0         0.000           0.000   chosen
           0         10        46.0         0.0   49780       0      180         1.811           0.005    lossy
           0        400        26.0         0.0   49780       0     3980        40.041           0.261    lossy

      use --margin 0 --hold-down 0 (worst run: --seed 1)
      """)
  })
}

// The hut sends only 50 probes in a run, so its share can be the highest with few of them lost.
test "the worst run is the one in which a sender lost the highest share" with scenarios {
  with_topology("{valley}router hut\nlink farm hut base=1 down=0..149", () => {
    runs = "--seed 1 --runs 3 --ticks 200 --margins 0"
    expect run_command("choose net {runs} --to gateway --max-lost 20") == printed("""
      margin  hold-down  mean-flaps  mean-loops  probes  looped  dropped  worst-lost-%  worst-extra-ms  verdict
           0          0       157.0         5.3    3105     113        8        18.000           0.144   chosen

      use --margin 0 --hold-down 0 (worst run: --seed 2)
      """)
  })
}

test "probes meet loops and dead ends, but aren't sent across a partition" with scenarios {
  tailed_ring = """
    router a b c d e
    link a b base=1 down=10..29
    link b c base=1
    link c d base=1
    link b d base=3
    link a d base=20
    link d e base=1 down=20..22
    """
  with_topology(tailed_ring, () => {
    runs = "--runs 2 --ticks 40 --margins 0,30 --hold-downs 0,3"
    expect run_command("choose net {runs} --to a --max-lost 100 --max-extra 2") == printed("""
      margin  hold-down  mean-flaps  mean-loops  probes  looped  dropped  worst-lost-%  worst-extra-ms  verdict
           0          0        41.0         2.0     282       8       10         8.334           0.432   chosen
           0          3        48.0         0.0     282       0       46        18.182           0.526       ok
          30          0        22.0         1.0     282       0        0         0.000           7.547     slow
          30          3        24.0         0.0     282       0       14        11.112           7.247     slow

      use --margin 0 --hold-down 0 (worst run: --seed 1)
      """)
  })
}

// The still mesh converges at tick 2. Here a comes within reach at tick 4, and c hears of it at 5.
test "a probe is dropped by a sender that hasn't learned its route yet" with scenarios {
  with_topology("router a b c\nlink a b base=1 down=0..3\nlink b c base=1", () => {
    expect rows_of("choose net --ticks 6 --runs 1 --to a")[0].text()
      == "0 0 0.0 0.0 4 0 1 50.000 0.000 lossy"
  })
}

test "a setting that loses exactly the limit can be chosen" with scenarios {
  late = """
    router gw a b c
    link gw a base=1 down=0..4
    link a b base=1
    link b c base=1
    """
  with_topology(late, () => {
    command = "choose net --runs 2 --ticks 10 --margins 0 --to gw --max-lost 40"
    expect run_command(command) == printed("""
      margin  hold-down  mean-flaps  mean-loops  probes  looped  dropped  worst-lost-%  worst-extra-ms  verdict
           0          0         0.0         0.0      30       0        6        40.000           0.000   chosen

      use --margin 0 --hold-down 0 (worst run: --seed 1)
      """)
  })
}

test "a setting that never converges is probed, and the largest seed can be run" with scenarios {
  with_topology(steps, () => {
    runs = "--seed 18446744073709551615 --runs 1 --ticks 20 --margins 0,2,7 --hold-downs 0,30"
    expect run_command("choose net {runs} --to d --max-lost 0 --max-extra 1.75") == printed("""
      margin  hold-down  mean-flaps  mean-loops  probes  looped  dropped  worst-lost-%  worst-extra-ms  verdict
           0          0         4.0         0.0      68       0        0         0.000           0.000       ok
           0         30         2.0         0.0      68       0        0         0.000           1.250       ok
           2          0         2.0         0.0      68       0        0         0.000           0.000       ok
           2         30         2.0         0.0      68       0        0         0.000           0.000       ok
           7          0         0.0         0.0      68       0        0         0.000           1.750   chosen
           7         30         0.0         0.0      68       0        0         0.000           1.750       ok

      use --margin 7 --hold-down 0 (worst run: --seed 18446744073709551615)
      """)
  })
}

test "a run with no first measured tick is unprobed, even if the setting converges" with scenarios {
  with_topology(steps, () => {
    expect run_command("choose net --runs 1 --ticks 3 --margins 7") == printed(
      """
        margin  hold-down  mean-flaps  mean-loops  probes  looped  dropped  worst-lost-%  worst-extra-ms   verdict
             7          0         0.0         0.0       0       0        0             -               -  unprobed

        no setting is within the limits
        """,
      exit_code: 1,
    )
    expect row_of("run net --ticks 3 --margin 7").text().starts_with("7 0 0 0 0 2 - - ")
  })
}

test "a destination with no links is unprobed, and any router can be named" with scenarios {
  with_topology("router a -b alone\nlink a -b base=1", () => {
    expect rows_of("choose net --ticks 5 --to alone")[0].text() == "0 0 0.0 0.0 0 0 0 - - unprobed"
    expect rows_of("choose net --ticks 5 --to -b")[0].text()
      == "0 0 0.0 0.0 40 0 0 0.000 0.000 chosen"
  })
}

test "a mean of flaps or loops that ends in an exact half is rounded up" with scenarios {
  with_topology(valley, () => {
    runs = [1, 2, 3, 4].map(seed => row_of("run net --ticks 90 --seed {seed}"))
    expect runs.map(row => row.cell("flaps")) == ["98", "72", "61", "74"]
    expect runs.map(row => row.cell("loops")) == ["7", "1", "2", "5"]

    means = row_of("choose net --ticks 90 --runs 4 --margins 0")
    expect means.cell("mean-flaps") == "76.3" and means.cell("mean-loops") == "3.8"
  })
}

test "choose fails over, and gives the flag in its last line" with scenarios {
  with_topology(flaky, () => {
    command = "choose net --runs 2 --ticks 40 --margins 0 --hold-downs 0,10 --failover"
    expect run_command(command) == printed("""
      margin  hold-down  mean-flaps  mean-loops  probes  looped  dropped  worst-lost-%  worst-extra-ms  verdict
           0          0        16.0         0.0     468       0        0         0.000           0.000       ok
           0         10         4.0         0.0     468       0        0         0.000           0.154   chosen

      use --margin 0 --hold-down 10 --failover (worst run: --seed 1)
      """)
  })
}

test "without the flag, choose counts the drops of a hold-down" with scenarios {
  with_topology(flaky, () => {
    runs = "--runs 2 --ticks 40 --margins 0 --hold-downs 0,10"
    expect run_command("choose net {runs} --max-lost 12.821") == printed("""
      margin  hold-down  mean-flaps  mean-loops  probes  looped  dropped  worst-lost-%  worst-extra-ms  verdict
           0          0        16.0         0.0     468       0        0         0.000           0.000       ok
           0         10         4.0         0.0     468       0       40        12.821           0.000   chosen

      use --margin 0 --hold-down 10 (worst run: --seed 1)
      """)

    expect run_command("choose net {runs} --max-lost {each("10", "12.82")}") == printed("""
      margin  hold-down  mean-flaps  mean-loops  probes  looped  dropped  worst-lost-%  worst-extra-ms  verdict
           0          0        16.0         0.0     468       0        0         0.000           0.000   chosen
           0         10         4.0         0.0     468       0       40        12.821           0.000    lossy

      use --margin 0 --hold-down 0 (worst run: --seed 1)
      """)
  })
}

test "choose gives the flag even if it chose no hold-down" with scenarios {
  with_topology(flaky, () => {
    expect run_command("choose net --ticks 40 --margins 0 --failover").stdout
      .ends_with("\nuse --margin 0 --hold-down 0 --failover (worst run: --seed 1)\n")
  })
}

test "with failover, run, compare and choose count the same flaps and loops" with scenarios {
  with_topology(valley, () => {
    common = "--seed 7 --ticks 450 --failover"
    row = row_of("run net {common} --hold-down 3")
    expect row != row_of("run net --seed 7 --ticks 450 --hold-down 3")
    expect row == row_of("compare net {common} --margins 0 --hold-downs 3")

    means = row_of("choose net {common} --margins 0 --hold-downs 3 --runs 1")
    expect means.cell("mean-flaps") == "{row.cell("flaps")}.0"
    expect means.cell("mean-loops") == "{row.cell("loops")}.0"
  })
}
