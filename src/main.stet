// The command `hull`. Only this module and csv_file read or write anything.
import cli
import io
import system
import ./accepting { Request }
import ./csv_file { save_csv }
import ./fairing { Tolerance }
import ./hulls { LevelName }
import ./lengths { Length }
import ./metric
import ./reader
import ./report
import ./suspects

// Finds likely copying mistakes in a hull's table of offsets.
data Options {
  tolerance: Tolerance = fairing.default_tolerance,  // how far off a good value may be
  command: Command,
}

type Command =
  | check(offsets: cli.File, Outputs)  // print the metric table and the suspects
  // accept a suggestion; HEIGHT may be a line's row, such as chine.height
  | accept(offsets: cli.File, station: Text, height: LevelName, value: Length)

data Outputs {
  csv: cli.File?,  // also save the metric table as CSV
}

Outputs is cli.Cli { csv as "--csv FILE" }
Options is cli.Cli { tolerance as "--tolerance LENGTH", command as "COMMAND" }

const exit_suspects: u8 = 1
const exit_failed: u8 = 2

// No command, now or later, has any other way to write a file.
claim never uses files except [files.read, save_csv, accept]
claim never uses save_csv except [check]
claim never uses accept except [run]

fn check(offsets: Path, csv: Path?, tolerance: Tolerance) -> u8 {
  // Checking writes to no file but the CSV, and first makes sure that that isn't the table.
  claim never uses files except [files.read, save_csv]
  claim before save_csv(path, _) { io.is_same_file(offsets, path) returned false }

  // What it saves and prints is made from the table that it read, and it leaves nothing out.
  claim before save_csv(_, saved) {
    any io.read_text(from, _) returned text {
      from == offsets and saved == metric.as_csv(reader.read_hull(text))
    }
  }

  claim never uses Stdout except [io.write_stdout, save_csv]
  claim io.write_stdout.calls.size <= 1
  claim if succeeds and result != exit_failed {
    any io.read_text(from, _) returned text {
      from == offsets
        and reader.read_hull(text) returns read_back
        and any io.write_stdout(printed) returned _ {
          printed
            == "{metric.aligned(read_back)}\n{report.describe(read_back, suspects.find(read_back, tolerance))}"
        }
    }
  }

  hull = reader.read_hull(io.read_text(offsets))
  if csv is some(path) {
    if io.is_same_file(offsets, path) {
      return io.report(exit_failed, "hull: --csv would overwrite the table")
    }

    save_csv(path, metric.as_csv(hull))
  }

  findings = suspects.find(hull, tolerance)
  io.write_stdout("{metric.aligned(hull)}\n{report.describe(hull, findings)}")
  if findings.suspects.is_empty() { 0 } else { exit_suspects }
}

// `update` replaces the file all at once, and makes other runs wait their turn.
fn accept(offsets: Path, request: Request, tolerance: Tolerance) -> u8 {
  claim never uses files except [io.update]
  claim before io.update(path: updated) { updated == offsets and not io.update called }

  io.update(offsets, contents => {
    claim if succeeds {
      contents is some(had)
        and had.utf8() is some(before)
        and result == accepting.accept(before, request, tolerance)
        and result.starts_with(had)
    }

    bytes = contents else fail io.error(offsets, :missing)
    text = bytes.utf8() else fail io.error(offsets, :not_utf8)
    accepting.accept(text, request, tolerance).into_bytes()
  })

  0
}

fn run(options: Options) -> u8 {
  // A value is accepted only when the designer asks, and just as it was asked for.
  claim before accept(_, request, _) {
    options.command is :accept(_, station, level_name, value)
      and request == Request { station, level_name, value }
  }

  match options.command {
    :check(offsets, outputs) => check(offsets.path(), outputs.csv?.path(), options.tolerance)
    :accept(offsets, station, level_name, value) =>
      accept(offsets.path(), Request { station, level_name, value }, options.tolerance)
  }
}

fn main() -> u8 {
  options = cli.read<Options>("hull") catch e { return cli.report(e) }
  run(options) catch e {
    io.report(exit_failed, "hull: {system.unquoted_line("{e}")}")
  }
}
