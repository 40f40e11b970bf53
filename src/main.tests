// These tests run the real main on a simulated machine.
import server/scenarios { CommandResult, run_command }

// Runs a test's commands on a machine that has this table in the file `boat`.
fn with_table(text: Str, scene: fn()) {
  scenarios.run(main, autostart: false, files: [("boat", text)], scene)
}

fn refused(message: Str) -> CommandResult {
  CommandResult { exit_code: 2, stderr: "hull: {message}\n" }
}

const tiny: Str = """
  heights             -0-6-0  1-0-0
  station bow  0-0-0  -       0-0-0
  station 1    2-0-0  0-1-0+  2-3-8
  """

test "the metric table is exact, and tells a dash from a zero and from impossible figures"
    with scenarios {
  with_table(tiny, () => {
    expect run_command("check boat").stdout.starts_with("""
      Half-widths in millimeters, with a column for each height:
      station  position  -152.4000  304.8000
      bow        0.0000          -    0.0000
      1        609.6000    26.9875         ?

      """)
  })
}

test "a table that can't be read is refused" with scenarios {
  with_table("heights 1-0-0\nstation 0 0-0-0 1-6", () => {
    expect run_command("check boat")
      == refused("line 2: 1-6 isn't a dash, or feet-inches-eighths such as 2-3-4")
    expect run_command("check raft") == refused("\"raft\": no such file or folder")
    expect run_command("check").exit_code == 2
  })
}
