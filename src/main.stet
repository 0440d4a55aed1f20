// The command line, and all of the program's input and output.
import cli
import io
import system
import ./mesh { Mesh, Tick }
import ./report
import ./topology

// Emulates distance-vector routing on a mesh whose link latencies drift.
data Options {
  seed: u64 = 1,       // chooses the noise
  ticks: Tick = 1000,  // how many routing rounds to run
  command: Command,
}

type Command =
  | latencies(file: cli.File)  // print each link's latency at each tick

Options is cli.Cli { command as "COMMAND" }

// Each case holds the message for the user.
type Failure = bad_input(Text) | write_failed(Text)

fn load(file: cli.File) -> Mesh {
  text = io.read_text(file.path()) catch e { fail Failure.bad_input("{e.unquoted()}") }
  topology.parse(text) catch e {
    fail Failure.bad_input("{file.text()}:{e.line_number}: {e.message}")
  }
}

fn run(options: Options) {
  io.with_stdout(add => match options.command {
    :latencies(file) => report.latencies(load(file), options.seed, options.ticks, text => add(text))
  }) catch io.Error(e) {
    fail Failure.write_failed("the output is incomplete: {e.text()}")
  }
}

fn report_error(exit_code: u8, message: Str) -> u8 {
  io.report(exit_code, "flapmesh: {system.unquoted_line(message)}")
}

fn main() -> u8 {
  options = cli.read<Options>("flapmesh") catch e { return cli.report(e) }
  run(options) catch failure {
    return match failure {
      :bad_input(message) => report_error(2, message)
      :write_failed(message) => report_error(3, message)
    }
  }

  0
}
