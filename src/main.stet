// The command line, and all of the program's input and output.
import cli
import io
import system
import ./choice { Limits }
import ./commands
import ./engine { Run }
import ./mesh { Latency, Mesh, Tick }
import ./routing { Margin, Policy }
import ./sweep { HoldDowns, Margins }
import ./topology
import ./trials { Percent, Plan, RunCount }

// Emulates distance-vector routing on a mesh whose link latencies drift.
// An option that takes a value may be given only once.
data Options {
  seed: u64 = 1,       // chooses the noise
  ticks: Tick = 1000,  // how many routing rounds to run
  command: Command,
}

type Command =
  // report each flap and each loop, and sum them up
  | run(file: cli.File, Setting, Failover)
  // sum up each margin with each hold-down
  | compare(file: cli.File, Sweep, Failover)
  // find the calmest setting that traffic can bear
  | choose(file: cli.File, Sweep, Failover, Search)
  // print each link's latency at each tick
  | latencies(file: cli.File)

data Setting {
  margin: Margin = 0,   // how much faster a new path has to be
  hold_down: Tick = 0,  // how long a route takes no new next hop after a flap
}

data Sweep {
  margins: Margins = Margins { values: [0, 1, 2, 5] },  // the margins to try
  hold_downs: HoldDowns = HoldDowns { values: [0] },    // the hold-downs to try
}

data Failover {
  is_on: Bool,  // replace a lost path at once, unless the route is already in hold-down
}

data Search {
  runs: RunCount = 10,     // how many seeds to try, counting up from --seed
  max_lost: Percent = 1,   // the share of its own probes that any router may lose in a run
  max_extra: Latency = 1,  // the mean extra delay that a run's probes may have, over all senders
  to: cli.AnyText?,        // probe only this destination
}

Options is cli.Cli { command as "COMMAND" }
Setting is cli.Cli { margin as "--margin MS", hold_down as "--hold-down TICKS" }
Failover is cli.Cli { is_on as "--failover" }

Sweep is cli.Cli {
  margins as "--margins MS,...", hold_downs as "--hold-downs TICKS,..."
}

Search is cli.Cli {
  max_lost as "--max-lost PERCENT", max_extra as "--max-extra MS", to as "--to ROUTER"
}

// Each case holds the message for the user.
type Failure = bad_input(Text) | write_failed(Text)

// Nothing is reported on a mesh that has no links, since it would look perfect.
claim before commands.run(network, _, _) { network.links.values.size > 0 }
claim before commands.compare(network, _, _, _) { network.links.values.size > 0 }
claim before commands.choose(network, _, _, _, _) { network.links.values.size > 0 }
claim before commands.latencies(network, _, _, _) { network.links.values.size > 0 }

fn load(file: cli.File) -> Mesh {
  text = io.read_text(file.path()) catch e { fail Failure.bad_input("{e.unquoted()}") }
  network = topology.parse(text) catch e {
    fail Failure.bad_input("{file.text()}:{e.line_number}: {e.message}")
  }

  if network.links.size() == 0 {
    fail Failure.bad_input("{file.text()}: the file has no links")
  }

  network
}

fn plan_for(network: Mesh, options: Options, search: Search) -> Plan {
  if not trials.has_enough_seeds(options.seed, search.runs) {
    fail Failure.bad_input("--seed and --runs would pass the largest seed, {u64.max_value()}")
  }

  probed = if search.to is some(name) {
    [
      network.router_named(name.text())
        else fail Failure.bad_input("--to: the file has no router named {name.text()}"),
    ]
  } else {
    network.routers.ids()
  }

  Plan { first_seed: options.seed, runs: search.runs, ticks: options.ticks, probed }
}

// Returns the exit code.
fn write_report(options: Options, write: fn(Str) fails io.Error) -> u8 {
  // `run` goes by the settings on the command line.
  claim before commands.run(_, given, _) {
    options.command is :run(_, setting, failover)
      and (given.seed, given.ticks) == (options.seed, options.ticks)
      and (given.policy.margin, given.policy.hold_down) == (setting.margin, setting.hold_down)
      and given.policy.failover == failover.is_on
  }

  // So does `choose`.
  claim before commands.choose(network, plan, _, limits, _) {
    options.command is :choose(_, _, _, search)
      and (plan.first_seed, plan.runs, plan.ticks) == (options.seed, search.runs, options.ticks)
      and (limits.max_lost, limits.max_extra) == (search.max_lost, search.max_extra)
      and (search.to is not none or plan.probed == network.routers.ids())
  }

  // Every setting that `compare` or `choose` tries fails over if the flag was given, and only then.
  claim before commands.compare(_, _, _, tried) {
    options.command is :compare(_, _, failover)
      and every policy in tried { policy.failover == failover.is_on }
  }

  claim before commands.choose(_, _, tried, _, _) {
    options.command is :choose(_, _, failover, _)
      and every policy in tried { policy.failover == failover.is_on }
  }

  Options { seed, ticks, .. } = options
  match options.command {
    :run(file, setting, failover) => {
      policy = Policy {
        margin: setting.margin,
        hold_down: setting.hold_down,
        failover: failover.is_on,
      }

      commands.run(load(file), Run { seed, ticks, policy }, write)
    }
    :compare(file, choices, failover) => {
      policies = sweep.policies(choices.margins, choices.hold_downs, failover.is_on)
      write(commands.compare(load(file), seed, ticks, policies))
    }
    :choose(file, choices, failover, search) => {
      network = load(file)
      plan = plan_for(network, options, search)
      policies = sweep.policies(choices.margins, choices.hold_downs, failover.is_on)
      limits = Limits { max_lost: search.max_lost, max_extra: search.max_extra }
      if not commands.choose(network, plan, policies, limits, write) { return 1 }
    }
    :latencies(file) => commands.latencies(load(file), seed, ticks, write)
  }

  0
}

fn run(options: Options) -> u8 {
  var exit_code: u8 = 0
  io.with_stdout(add => {
    exit_code = write_report(options, text => add(text))
  }) catch io.Error(e) {
    fail Failure.write_failed("the output is incomplete: {e.text()}")
  }

  exit_code
}

fn report_error(exit_code: u8, message: Str) -> u8 {
  io.report(exit_code, "flapmesh: {system.unquoted_line(message)}")
}

// With no clock, random numbers or variables, the options and the file decide the report.
fn main() -> u8 uses Console, Env.args, Exit.quit, Log, Stdout, files.read {
  options = cli.read<Options>("flapmesh", reject_repeats: true) catch e { return cli.report(e) }
  run(options) catch failure {
    match failure {
      :bad_input(message) => report_error(2, message)
      :write_failed(message) => report_error(3, message)
    }
  }
}
