// What keeping a value changes, and what it doesn't.
import server/scenarios { CommandResult, read_file, run_command, write_file }
import ../main { checked, refused, with_table }
import ./tables { fair_launch, flat, retyped, two_slips, waterline }

test "a kept suspect drops out of the report, and changes neither the metric table nor the CSV"
    with scenarios {
  copied = retyped(fair_launch(), ["3 2-0-0 2-4-4"])
  with_table(copied, () => {
    before = run_command("check boat --csv before")
    expect before.exit_code == 1
    (metric_table, _) = before.stdout.cut_text("\n\n")

    write_file("boat", "{copied}keep 3 2-0-0 2-4-4  # so in the original\n")
    expect run_command("check boat --csv after") == CommandResult {
      stdout: metric_table + "\n\n" + """
        No suspects.

        1 value with too few neighbors to check:
        station 0, height 1-8-0

        6 values with curves too loose to check:
        station 0, height 1-0-0
        station 0, height 1-4-0
        station 0, height 2-0-0
        station 0, height 2-4-0
        station 0, height 2-8-0
        station 1, height 0-8-0

        """,
    }

    expect read_file("after") == read_file("before")
  })
}

test "a kept suspect still serves in no curve" with scenarios {
  with_table(waterline("{flat(4)} 2-3-0 2-0-0 7-0-0 {flat(4)}") + "keep 4 1-0-0 2-3-0\n", () => {
    expect checked() == CommandResult {
      exit_code: 1,
      stdout: """
        1 suspect:
        station 6, height 1-0-0: 7-0-0 makes a bump
          the waterline gives 2-0-0, and the section has no curve
          perhaps 2-0-0, with 2 copied as 7 in the feet

        """,
    }
  })
}

test "a kept value is still named if it's over six inches from its curves" with scenarios {
  far = "\n1 value kept, though over six inches from the curves:\nstation 5, height 1-0-0\n"
  (value, named) = each(("2-6-0", ""), ("1-6-0", ""), ("2-6-0+", far), ("1-6-0-", far))
  with_table(waterline("{flat(5)} {value} {flat(5)}") + "keep 5 1-0-0 {value}\n", () => {
    expect checked() == CommandResult { stdout: "No suspects.\n{named}" }
  })
}

test "of two kept values, only the one that's over six inches out is named" with scenarios {
  text = waterline("{flat(4)} 2-6-0 {flat(4)} 2-6-0+ {flat(4)}")
  with_table("{text}keep 4 1-0-0 2-6-0\nkeep 9 1-0-0 2-6-0+\n", () => {
    expect checked() == CommandResult {
      stdout: """
        No suspects.

        1 value kept, though over six inches from the curves:
        station 9, height 1-0-0

        """,
    }
  })
}

test "a kept value that has no curve isn't passed off as checked" with scenarios {
  with_table("{two_slips}\nkeep c 2-0-0 2-9-4\nkeep c 3-0-0 2-4-4\n", () => {
    expect checked() == CommandResult {
      stdout: "No suspects.\n\n1 value with too few neighbors to check:\nstation c, height 2-0-0\n",
    }
  })
}

test "keeping a value that isn't a suspect changes nothing" with scenarios {
  var text = "heights 1-0-0 2-0-0\nstation 0 0-0-0 2-0-0 2-1-0\n"
  for number in 1..=10 {
    text.add("station {number} {2 * number}-0-0 {if number == 5 { "2-3-0" } else { "2-0-0" }} -\n")
  }

  with_table(text, () => {
    before = run_command("check boat")
    write_file("boat", "{text}keep 0 2-0-0 2-1-0\nkeep 4 1-0-0 2-0-0\n")
    expect run_command("check boat") == before
    expect checked() == CommandResult {
      exit_code: 1,
      stdout: """
        1 suspect:
        station 5, height 1-0-0: 2-3-0 makes a bump
          the waterline gives 2-0-0, and the section has no curve
          perhaps 2-0-0, with 0 copied as 3 in the inches

        1 value with too few neighbors to check:
        station 0, height 2-0-0

        """,
    }
  })
}

test "a kept height of an edge no longer stops its station from being checked" with scenarios {
  fair = "1-2-0 ".repeat(5)
  records = "line chine.height {fair} 1-5-0 {fair}\nedge along chine\nkeep 5 chine.height 1-5-0\n"
  with_table(waterline("{flat(5)} 2-5-0 {flat(5)}", height: "3-0-0") + records, () => {
    expect checked() == CommandResult {
      exit_code: 1,
      stdout: """
        1 suspect:
        station 5, height 3-0-0: 2-5-0 makes a bump
          the waterline gives 2-0-0, and the section has no curve
          perhaps 2-0-0, with 0 copied as 5 in the inches

        """,
    }
  })
}

test "keeping one edge's height leaves its station unchecked while another's is a suspect"
    with scenarios {
  fair = "1-2-0 ".repeat(5)
  rows = "line a.height {fair} 1-5-0 {fair}\nline b.height {fair} 1-5-0 {fair}\n"
  records = "{rows}edge along a\nedge along b\nkeep 5 a.height 1-5-0\n"
  with_table(waterline(flat(11), height: "3-0-0") + records, () => {
    expect checked().stdout.starts_with("1 suspect:\nstation 5, b.height: 1-5-0 makes a bump\n")
    expect checked().stdout.contains("too few neighbors to check:\nstation 5, height 3-0-0\n")
  })
}

test "an accepted value may be kept, by a record that comes first or is repeated" with scenarios {
  fair = "-0-6-0 ".repeat(5)
  accepted = waterline(flat(11), height: "3-0-0")
    + "line keel.height {fair} -0-9-0+ {fair}\naccept 5 keel.height -0-9-0+ -0-8-0+\n"
  with_table(accepted, () => {
    (metric_tables, _) = run_command("check boat").stdout.cut_text("1 suspect:")
    write_file("boat", "keep 5 keel.height -0-08-0+\n{accepted}keep 5 keel.height -0-8-0+\n")
    expect run_command("check boat") == CommandResult { stdout: "{metric_tables}No suspects.\n" }
  })
}

test "a kept value can't be changed by accepting a suggestion" with scenarios {
  text = waterline("{flat(5)} 2-3-0 {flat(5)}") + "keep 5 1-0-0 2-3-0\n"
  with_table(text, () => {
    expect run_command("accept boat 5 1-0-0 2-0-0")
      == refused("station 5, height 1-0-0 isn't a suspect")
    expect run_command("accept boat 5 1-0-0 2-3-0") == CommandResult {}
    expect read_file("boat") == text
  })
}

test "a keep record stops the run if its value was retyped or accepted away, or is impossible"
    with scenarios {
  stale = "station 5 doesn't have 2-3-0 at height 1-0-0"
  (middle, records, problem) = each(
    ("2-4-0", "keep 5 1-0-0 2-3-0\n", stale),
    ("2-3-0", "keep 5 1-0-0 2-3-0\naccept 5 1-0-0 2-3-0 2-4-0\n", stale),
    ("2-0-8", "keep 5 1-0-0 2-0-8\n", "2-0-8 is impossible"),
  )
  with_table(waterline("{flat(5)} {middle} {flat(5)}") + records, () => {
    expect run_command("check boat --csv metric") == refused("line 13: {problem}")
    expect read_file("metric") is none
  })
}
