// The command `hull`. Only this module reads or writes anything.
import cli
import io
import system
import ./accepting { Request }
import ./fairing { Tolerance }
import ./lengths { Length }
import ./metric
import ./reader
import ./report
import ./suspects

// Finds likely copying mistakes in a hull's table of offsets.
data Options {
  tolerance: Tolerance = fairing.default_tolerance,  // how far off a good value may be
  command: Command,
}

type Command =
  | check(offsets: cli.File, Outputs)  // print the metric table and the suspects
  | accept(offsets: cli.File, station: Text, height: Length, value: Length)  // accept a suggestion

data Outputs {
  csv: cli.File?,  // also save the metric table as CSV
}

Outputs is cli.Cli { csv as "--csv FILE" }
Options is cli.Cli { tolerance as "--tolerance LENGTH", command as "COMMAND" }

const exit_suspects: u8 = 1
const exit_failed: u8 = 2

fn check(offsets: Path, csv: Path?, tolerance: Tolerance) -> u8 {
  // Checking writes to no file but the CSV, and first makes sure that that isn't the table.
  claim never uses files except [files.read, io.save_or_print]
  claim before io.save_or_print(saved, _) {
    saved is some(path) and io.is_same_file(offsets, path) returned false
  }

  hull = reader.read_hull(io.read_text(offsets))
  if csv is some(path) {
    if io.is_same_file(offsets, path) {
      return io.report(exit_failed, "hull: --csv would overwrite the table")
    }

    io.save_or_print(path, add => add(metric.as_csv(hull)))
  }

  findings = suspects.find(hull, tolerance)
  io.write_stdout("{metric.aligned(hull)}\n{report.describe(hull, findings)}")
  if findings.suspects.is_empty() { 0 } else { exit_suspects }
}

// `update` replaces the file all at once, and makes other runs wait their turn.
fn accept(offsets: Path, request: Request, tolerance: Tolerance) -> u8 {
  io.update(offsets, contents => {
    bytes = contents else fail io.error(offsets, :missing)
    text = bytes.utf8() else fail io.error(offsets, :not_utf8)
    accepting.accept(text, request, tolerance).into_bytes()
  })

  0
}

fn run(options: Options) -> u8 {
  match options.command {
    :check(offsets, outputs) => check(offsets.path(), outputs.csv?.path(), options.tolerance)
    :accept(offsets, station, height, half_width) =>
      accept(offsets.path(), Request { station, height, half_width }, options.tolerance)
  }
}

fn main() -> u8 {
  options = cli.read<Options>("hull") catch e { return cli.report(e) }
  run(options) catch e {
    io.report(exit_failed, "hull: {system.unquoted_line("{e}")}")
  }
}
