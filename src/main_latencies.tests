// The `latencies` command.
import server/scenarios { run_command }
import ./main { printed, with_topology }

test "latencies prints a row for each tick" with scenarios {
  with_topology("router a b c\nlink a b base=1.5\nlink c b base=20 down=1", () => {
    expect run_command("latencies net --ticks 3")
      == printed("tick\ta--b\tc--b\n0\t1.500\t20.000\n1\t1.500\tdown\n2\t1.500\t20.000")
  })
}

test "latencies follows the seed" with scenarios {
  with_topology("router a b-c\nlink a b-c base=20 drift=10", () => {
    expect run_command("latencies net --ticks 1 --seed 7").stdout == "tick\ta--b-c\n0\t16.520\n"
  })
}

test "latencies reads mixed line endings, overlapping outages and a pinned link" with scenarios {
  masts = [
    "# three masts\r\n",
    "router hill mill quay\r",
    "link mill hill base=2.5 down=2..3 down=1..2  # overlapping\r\n",
    "link hill quay base=7 drift=50 floor=7 ceiling=7\n",
  ]

  with_topology(masts.join(""), () => {
    expect run_command("latencies net --ticks 5") == printed("""
      tick\tmill--hill\thill--quay
      0\t2.500\t7.000
      1\tdown\t7.000
      2\tdown\t7.000
      3\tdown\t7.000
      4\t2.500\t7.000
      """)
  })
}
