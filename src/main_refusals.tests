// What the commands refuse: wrong files, and then wrong options.
import server/scenarios { run_command }
import ./main { refused, with_topology }
import ./samples { ring, spur, valley }

test "a file that's missing or wrong is refused" with scenarios {
  with_topology("router a b\nlink a b base=5 floor=6", () => {
    expect run_command("latencies x") == refused("x: no such file or folder")
    expect run_command("latencies net") == refused("net:2: floor is above base")
  })
}

test "a second link between two routers is refused, and a blank line is counted" with scenarios {
  with_topology("router a b\r\n\r\nlink a b base=1\r\nlink b a base=2\r\n", () => {
    expect run_command("run net") == refused("net:4: b and a already have a link")
  })
}

test "a file with no links is refused" with scenarios {
  with_topology(each("", "# links to follow\n", "router a", "router a b\n"), () => {
    command = each("run net", "compare net", "choose net", "latencies net --ticks 2")
    expect run_command(command) == refused("net: the file has no links")
  })
}

test "a mistake on a line is reported before a lack of links" with scenarios {
  with_topology("router a\nrouter a", () => {
    expect run_command("run net") == refused("net:2: there's already a router named a")
  })
}

test "a setting that's out of range is refused" with scenarios {
  with_topology(ring, () => {
    expect run_command("run net --margin -1") == refused("--margin: can't be negative (see --help)")
    expect run_command("run net --hold-down -1")
      == refused("--hold-down: must be from 0 to 1000000000000 (see --help)")
    expect run_command("run net --ticks 1000000000001")
      == refused("--ticks: must be from 0 to 1000000000000 (see --help)")
  })
}

test "a list with a wrong item is refused" with scenarios {
  with_topology(ring, () => {
    list = each("1,", "1,-1", "0.0001", "x")
    expect run_command("compare net --margins {list}") == refused(
      "--margins must be like 0,0.5,2, with no negative number and at most 3 decimal places (see --help)"
    )
    expect run_command("compare net --hold-downs {list}") == refused(
      "--hold-downs must be like 0,5,20, with whole numbers from 0 to 1000000000000 (see --help)"
    )
  })
}

test "choose refuses a value that's out of range, or has too many places" with scenarios {
  with_topology(ring, () => {
    for (option, problem) in [
      ("--runs 0", "--runs: must be from 1 to 10000"),
      ("--runs 10001", "--runs: must be from 1 to 10000"),
      ("--max-lost -0.001", "--max-lost: must be from 0 to 100"),
      ("--max-lost 100.001", "--max-lost: must be from 0 to 100"),
      ("--max-lost 0.0001", "--max-lost has to be a number with at most 3 decimal places"),
      ("--max-extra -0.001", "--max-extra: must be from 0 to 1000000 ms"),
      ("--max-extra 1000000.001", "--max-extra: must be from 0 to 1000000 ms"),
      ("--max-extra 0.0001", "--max-extra has to be a number with at most 3 decimal places"),
    ] {
      expect run_command("choose net {option}") == refused("{problem} (see --help)")
    }
  })
}

test "choose refuses a router that isn't in the file, and seeds that don't exist" with scenarios {
  with_topology("router a b\nlink a b base=1", () => {
    expect run_command("choose net --to gateway")
      == refused("--to: the file has no router named gateway")
    expect run_command("choose net --seed 18446744073709551615 --runs 2")
      == refused("--seed and --runs would pass the largest seed, 18446744073709551615")
  })
}

test "latencies refuses to fail over" with scenarios {
  with_topology(spur, () => {
    expect run_command("latencies net --failover")
      == refused("unknown option --failover (see --help)")
  })
}

test "a second --to is refused" with scenarios {
  with_topology(valley, () => {
    expect run_command("choose net --margins 0,2,5,20 --to gateway --to clinic")
      == refused("--to was given twice (see --help)")
  })
}

// The options come from the help, so one that's added later is tried too.
test "every option that takes a value is refused the second time" with scenarios {
  with_topology(ring, () => {
    command = each("run", "compare", "choose", "latencies")
    help = run_command("{command} --help").stdout
    usages =
      help.lines().filter_map(line => line.strip_prefix("  --")).map(line => line.cut_text("  ").0)
    expect usages.has("seed N") and usages.has("ticks N")
    for usage in usages {
      (name, some(_)) = usage.cut(' ') else continue
      for again in ["--{name} 1", "--{name}=2"] {
        expect run_command("{command} --{name} 1 net {again}")
          == refused("--{name} was given twice (see --help)")
      }
    }

    expect run_command("--seed 1 {command} net --seed 1")
      == refused("--seed was given twice (see --help)")
  })
}
