// The command `hull`. Only this module reads or writes anything.
import cli
import io
import system
import ./metric
import ./reader

// Finds likely copying mistakes in a hull's table of offsets.
type Command =
  | check(table_file: cli.File)  // print the metric table

Command is cli.Cli

const exit_failed: u8 = 2

fn check(table_file: Path) -> u8 {
  hull = reader.read_hull(io.read_text(table_file))
  io.write_stdout(metric.aligned(hull))
  0
}

fn run(command: Command) -> u8 {
  match command {
    :check(table_file) => check(table_file.path())
  }
}

fn main() -> u8 {
  command = cli.read<Command>("hull") catch e { return cli.report(e) }
  run(command) catch e {
    io.report(exit_failed, "hull: {system.unquoted_line("{e}")}")
  }
}
