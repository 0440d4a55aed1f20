// These tests run the real main on a simulated machine.
import server/scenarios { CommandResult, run_command, start_command }

// Runs a test's commands on a machine that has this topology in the file `net`.
fn with_topology(text: Str, scene: fn()) {
  scenarios.run(main, autostart: false, files: [("net", text)], scene)
}

fn refused(message: Str) -> CommandResult {
  CommandResult { exit_code: 2, stderr: "flapmesh: {message}\n" }
}

test "latencies prints a row for each tick" with scenarios {
  with_topology("router a b c\nlink a b base=1.5\nlink c b base=20 down=1", () => {
    expect run_command("latencies net --ticks 3") == CommandResult {
      stdout: "tick\ta--b\tc--b\n0\t1.500\t20.000\n1\t1.500\tdown\n2\t1.500\t20.000\n",
    }
  })
}

test "a file that's missing or wrong is refused" with scenarios {
  with_topology("router a b\nlink a b base=5 floor=6", () => {
    expect run_command("latencies x") == refused("x: no such file or folder")
    expect run_command("latencies net") == refused("net:2: floor is above base")
  })
}

test "a reader that goes away ends the tool with 141" with scenarios {
  with_topology("router a", () => {
    process = start_command("latencies net")
    process.close_output()
    expect process.wait_for_exit(1m) == 141
  })
}
