// Runs the real main on a simulated machine. The tests here are of tables that can't be read, and
// command_tests/ has a file for each other subject.
import server/scenarios { CommandResult, read_file, run_command }
import ./command_tests/tables { flat, launch, waterline }

// Runs a test's commands on a machine that has this table in the file `boat`.
pub fn with_table(text: Str, scene: fn()) {
  scenarios.run(main, autostart: false, files: [("boat", text)], scene)
}

pub fn refused(message: Str) -> CommandResult {
  CommandResult { exit_code: 2, stderr: "hull: {message}\n" }
}

// Runs `check`, and keeps only the report. A blank line follows the main metric table, and another
// follows the lines' table if the hull has one.
pub fn checked(arguments: Str = "") -> CommandResult {
  outcome = run_command("check boat {arguments}")
  var rest = outcome.stdout.cut_text("\n\n").1 else ""
  if rest.starts_with("Lines in millimeters:") { rest = rest.cut_text("\n\n").1 else "" }
  CommandResult { ..outcome, stdout: rest }
}

// What `checked` gives for one waterline with no suspects, if just these stations are loose.
pub fn loose_at(stations: Str) -> CommandResult {
  entries = stations.words().map(station => "station {station}, height 1-0-0\n")
  count = if entries.size == 1 { "1 value" } else { "{entries.size} values" }
  CommandResult {
    stdout: "No suspects.\n\n{count} with curves too loose to check:\n{entries.join("")}",
  }
}

test "a table that can't be read is refused" with scenarios {
  with_table("heights 1-0-0\nstation 0 0-0-0 1-6", () => {
    expect run_command("check boat")
      == refused("line 2: 1-6 isn't a dash, or feet-inches-eighths such as 2-3-4")
    expect run_command("check raft") == refused("\"raft\": no such file or folder")
    expect run_command("check").exit_code == 2
  })
}

test "an edge isn't lost in the comment above it" with scenarios {
  with_table(launch.replace("each station.\n", "each station.\r"), () => {
    expect run_command("check boat")
      == refused("line 14: the comment has a line break that isn't LF or CR LF")
  })
}

test "a lone CR in the last comment stops the run" with scenarios {
  with_table(waterline(flat(4)) + "# the step\redge across 3-0-0\n", () => {
    expect run_command("check boat")
      == refused("line 6: the comment has a line break that isn't LF or CR LF")
  })
}

test "half-widths without heights stop the run" with scenarios {
  records = "line sheer.height 4-0-0 4-0-0 4-0-0\nline chine.half-width 1-0-0 1-0-0 1-0-0"
  with_table(waterline(flat(3), height: "3-0-0") + records, () => {
    expect run_command("check boat --csv metric")
      == refused("line 6: chine.half-width needs a height row")
    expect read_file("metric") is none
  })
}

test "a stale accept record for an edge's height stops the run" with scenarios {
  records =
    "line chine.height 1-0-0 1-0-0 1-0-0\nedge along chine\naccept 1 chine.height 7-0-0 1-0-0"
  with_table(waterline(flat(3), height: "3-0-0") + records, () => {
    expect run_command("check boat")
      == refused("line 7: station 1 doesn't have 7-0-0 at row chine.height")
  })
}
