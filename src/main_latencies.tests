// The `latencies` command.
import server/scenarios { run_command }
import ./main { printed, with_topology }

test "latencies prints a row for each tick" with scenarios {
  with_topology("router a b c\nlink a b base=1.5\nlink c b base=20 down=1", () => {
    expect run_command("latencies net --ticks 3")
      == printed("tick\ta--b\tc--b\n0\t1.500\t20.000\n1\t1.500\tdown\n2\t1.500\t20.000")
  })
}

test "latencies follows the seed" with scenarios {
  with_topology("router a b-c\nlink a b-c base=20 drift=10", () => {
    expect run_command("latencies net --ticks 1 --seed 7").stdout == "tick\ta--b-c\n0\t16.520\n"
  })
}
