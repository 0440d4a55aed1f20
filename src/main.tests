// Runs the real main on a simulated machine. This file has the helpers for that, and the tests of
// README.md's examples, the help and lost output. Each command's tests are in main_COMMAND.tests,
// and the refusals are in main_refusals.tests.
import server/scenarios { CommandResult, run_command, start_command }
import ./samples { ring, spur, valley }
import ./tables { Row }

// Runs a test's commands on a machine that has this topology in the file `net`.
pub fn with_topology(text: Str, scene: fn()) {
  scenarios.run(main, autostart: false, files: [("net", text)], scene)
}

// What a command gives if it prints just these lines.
pub fn printed(lines: Str, exit_code: Int = 0) -> CommandResult {
  CommandResult { exit_code, stdout: "{lines}\n" }
}

pub fn refused(message: Str) -> CommandResult {
  CommandResult { exit_code: 2, stderr: "flapmesh: {message}\n" }
}

// The rows of the table that a command prints.
pub fn rows_of(command: Str) -> List<Row> { tables.rows_in(run_command(command).stdout) }

// The same, for a table that has just one row.
pub fn row_of(command: Str) -> Row { tables.only_row_in(run_command(command).stdout) }

// main_choose.tests has the whole table that comes before this advice.
test "README.md's example goes from the advice to a replay of its worst run" with scenarios {
  with_topology(valley, () => {
    expect run_command("choose net --margins 0,2,5,20 --hold-downs 0,10 --to gateway").stdout
      .ends_with("\nuse --margin 5 --hold-down 0 (worst run: --seed 1)\n")

    replay = run_command("run net --margin 5 --hold-down 0 --seed 1").stdout
    expect replay.contains("""
      tick 401  flap  school to gateway: lost (withdrawn): via ridge => via farm (17.480 ms)
      tick 401  flap  farm to gateway: lost (withdrawn): via ridge => via school (16.602 ms)
      tick 401  loop  to gateway: school > farm > school: lasted 1 tick from tick 401
      """)

    expect tables.only_row_in(replay).text() == "5 0 242 2 2 3 1.2 7 12 8.909"
  })
}

// README.md shows this table. It also pins the default seed and run length, and that the noise is
// the same in every release.
test "run and compare print what they always have for the valley" with scenarios {
  with_topology(valley, () => {
    expect run_command("run net --seed 1 --margin 1 --ticks 1000").stdout.contains("""
      tick 401  flap  farm to gateway: lost (withdrawn): via ridge => via school (16.602 ms)
      tick 401  loop  to gateway: school > farm > school: lasted 1 tick from tick 401
      """)

    expect run_command("compare net --margins 0,2 --hold-downs 0,10") == printed("""
      margin  hold-down  flaps  loops  loop-ticks  converge  recover-mean  recover-max  unrouted  mean-ms
           0          0    832     52          61         3           1.6           13        48    8.730
           0         10    628     13          20         3          3.9+           54       744    8.515
           2          0    366      2           2         3           1.2            7        12    8.811
           2         10    350      0           0         3           2.0           15       110    8.772
      """)
  })
}

test "the help says whose loss and whose delay the limits are on" with scenarios {
  with_topology(ring, () => {
    help = run_command("choose --help").stdout
    expect help.contains("its own probes that any router may lose")
    expect help.contains("over all senders")
  })
}

test "the flag is in the help of each command that takes it, and takes no value" with scenarios {
  with_topology(spur, () => {
    command = each("run", "compare", "choose")
    expect run_command("{command} --help").stdout
      .lines()
      .any(line => line.starts_with("  --failover  ") and line.contains("replace a lost path"))
    expect run_command("{command} net --failover=yes")
      == refused("--failover doesn't take a value (see --help)")
  })
}

test "a flag may be repeated, and the help says what may not" with scenarios {
  with_topology(spur, () => {
    once = "{each("run", "compare", "choose")} net --ticks 30 --failover"
    expect run_command("{once} --failover") == run_command(once)
    expect run_command("--help").stdout.contains("takes a value may be given only once")
  })
}

test "a reader that goes away ends the tool with 141" with scenarios {
  with_topology(ring, () => {
    process = start_command("latencies net")
    process.close_output()
    expect process.wait_for_exit(1m) == 141
  })
}
