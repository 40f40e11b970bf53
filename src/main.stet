// The command `hull`. Only this module reads or writes anything.
import cli
import io
import system
import ./fairing { Tolerance }
import ./metric
import ./reader
import ./report
import ./suspects

// Finds likely copying mistakes in a hull's table of offsets.
data Options {
  tolerance: Tolerance = fairing.default_tolerance,  // how far off a good value may be
  command: Command,
}

type Command =
  | check(offsets: cli.File)  // print the metric table and the suspects

Options is cli.Cli { tolerance as "--tolerance LENGTH", command as "COMMAND" }

const exit_suspects: u8 = 1
const exit_failed: u8 = 2

fn check(offsets: Path, tolerance: Tolerance) -> u8 {
  hull = reader.read_hull(io.read_text(offsets))
  findings = suspects.find(hull, tolerance)
  io.write_stdout("{metric.aligned(hull)}\n{report.describe(hull, findings)}")
  if findings.suspects.is_empty() { 0 } else { exit_suspects }
}

fn run(options: Options) -> u8 {
  match options.command {
    :check(offsets) => check(offsets.path(), options.tolerance)
  }
}

fn main() -> u8 {
  options = cli.read<Options>("hull") catch e { return cli.report(e) }
  run(options) catch e {
    io.report(exit_failed, "hull: {system.unquoted_line("{e}")}")
  }
}
