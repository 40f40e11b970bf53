// Which values take the blame for a slip: good values go back in, and stand-ins are named or
// blamed.
import server/scenarios { CommandResult, read_file, run_command, write_file }
import ../main { checked, loose_at, refused, with_table }
import ./tables { fair_lined_launch, flat, retyped, waterline }

test "a good value between two slips still serves in its neighbors' curves" with scenarios {
  text = retyped(fair_lined_launch(), ["5 chine.half-width 1-7-7", "7 chine.half-width 1-6-5"])
  with_table(text, () => {
    expect checked() == CommandResult {
      exit_code: 1,
      stdout: """
        2 suspects:
        station 5, chine.half-width: 1-7-7 makes a bump
          the line gives 2-7-6
          perhaps 2-7-7, with 2 copied as 1 in the feet
        station 7, chine.half-width: 1-6-5 makes a bump
          the line gives 2-6-5+
          perhaps 2-6-5, with 2 copied as 1 in the feet

        2 values with too few neighbors to check:
        station 0, height 1-8-0
        station 9, chine.half-width

        7 values with curves too loose to check:
        station 0, height 1-0-0
        station 0, height 1-4-0
        station 0, height 2-0-0
        station 0, height 2-4-0
        station 0, height 2-8-0
        station 1, height 0-8-0
        station 0, chine.half-width

        """,
    }
  })
}

test "a suspect's section goes through the neighbors that are no suspects" with scenarios {
  with_table(retyped(fair_lined_launch(), ["3 1-0-0 1-8-6", "3 1-4-0 2-9-6"]), () => {
    expect checked() == CommandResult {
      exit_code: 1,
      stdout: """
        1 suspect:
        station 3, height 1-0-0: 1-8-6 makes a bump
          the waterline gives 1-7-5+, and the section gives 1-10-3+
          perhaps 1-7-6, with 7 copied as 8 in the inches
          perhaps 1-8-0, with 0 copied as 6 in the eighths
          perhaps 1-8-1, with 1 copied as 6 in the eighths
          perhaps 1-8-2, with 2 copied as 6 in the eighths
          perhaps 1-8-3, with 3 copied as 6 in the eighths
          perhaps 1-8-4, with 4 copied as 6 in the eighths
          perhaps 1-8-5, with 5 copied as 6 in the eighths
          perhaps 1-6-6, with 6 copied as 8 in the inches
          perhaps 1-8-7, with 7 copied as 6 in the eighths

        1 value with too few neighbors to check:
        station 0, height 1-8-0

        9 values with curves too loose to check:
        station 0, height 1-0-0
        station 0, height 1-4-0
        station 0, height 2-0-0
        station 0, height 2-4-0
        station 0, height 2-8-0
        station 1, height 0-8-0
        station 1, height 1-4-0
        station 3, height 1-4-0
        station 0, chine.half-width

        """,
    }
  })
}

// Station 4 is an inch out, and has over six inches of room, but it would make a bump of others.
test "a suspect that's within its own room is reported, accepted and kept like any other"
    with scenarios {
  text = waterline("2-2-0 2-0-0 2-0-0 2-4-0 2-1-0 2-0-0 2-0-0 2-0-0")
  with_table(text, () => {
    expect checked() == CommandResult {
      exit_code: 1,
      stdout: """
        1 suspect:
        station 4, height 1-0-0: 2-1-0 makes a bump
          the waterline gives 2-2-5+, and the section has no curve
          perhaps 2-3-0, with 3 copied as 1 in the inches
          perhaps 2-2-0, with 2 copied as 1 in the inches
          perhaps 2-1-7, with 7 copied as 0 in the eighths
          perhaps 2-1-6, with 6 copied as 0 in the eighths
          perhaps 2-1-5, with 5 copied as 0 in the eighths
          perhaps 2-1-4, with 4 copied as 0 in the eighths
          perhaps 2-1-3, with 3 copied as 0 in the eighths
          perhaps 2-4-0, with 4 copied as 1 in the inches
          perhaps 2-1-2, with 2 copied as 0 in the eighths
          perhaps 2-1-1, with 1 copied as 0 in the eighths
          perhaps 2-5-0, with 5 copied as 1 in the inches
          perhaps 2-0-0, with 0 copied as 1 in the inches
          perhaps 2-6-0, with 6 copied as 1 in the inches
          perhaps 2-7-0, with 7 copied as 1 in the inches
          perhaps 2-8-0, with 8 copied as 1 in the inches
          perhaps 2-9-0, with 9 copied as 1 in the inches

        5 values with curves too loose to check:
        station 0, height 1-0-0
        station 1, height 1-0-0
        station 5, height 1-0-0
        station 6, height 1-0-0
        station 7, height 1-0-0

        """,
    }

    expect run_command("accept boat 4 1-0-0 2-0-0") == CommandResult {}
    expect read_file("boat") == "{text}accept 4 1-0-0 2-1-0 2-0-0\n"

    write_file("boat", "{text}keep 4 1-0-0 2-1-0\n")
    expect checked() == loose_at("0 1 5 6 7")
  })
}

// Station 2 should be 8-10-1.
const barge_half_widths: Str =
  "0-0-6 5-6-5 9-10-1 9-11-3 9-11-3 9-11-3 9-11-3 9-11-3 9-2-4 7-0-0 3-3-6"

fn barge() -> Text { waterline(barge_half_widths, spacing: 72) }

test "suspects that were blamed together name the one value that could explain them"
    with scenarios {
  with_table(barge(), () => {
    expect checked() == CommandResult {
      exit_code: 1,
      stdout: """
        2 suspects:
        station 0, height 1-0-0: 0-0-6 makes a bump
          the waterline gives 9-3-7, and the section has no curve
          perhaps 9-0-6, with 9 copied as 0 in the feet
          perhaps 10-0-6, with 10 copied as 0 in the feet
          perhaps 8-0-6, with 8 copied as 0 in the feet
          perhaps 7-0-6, with 7 copied as 0 in the feet
          or the mistake may be at station 2, height 1-0-0
        station 1, height 1-0-0: 5-6-5 makes a bump
          the waterline gives 9-7-5, and the section has no curve
          perhaps 9-6-5, with 9 copied as 5 in the feet
          or the mistake may be at station 2, height 1-0-0

        5 values with curves too loose to check:
        station 6, height 1-0-0
        station 7, height 1-0-0
        station 8, height 1-0-0
        station 9, height 1-0-0
        station 10, height 1-0-0

        """,
    }
  })
}

test "a stand-in is no suspect, and is still named once a suspect or the stand-in is kept"
    with scenarios {
  with_table(barge(), () => {
    expect run_command("accept boat 2 1-0-0 8-10-1")
      == refused("station 2, height 1-0-0 isn't a suspect")

    write_file("boat", barge() + "keep 0 1-0-0 0-0-6\nkeep 2 1-0-0 9-10-1\n")
    expect checked().stdout.starts_with("""
      1 suspect:
      station 1, height 1-0-0: 5-6-5 makes a bump
        the waterline gives 9-7-5, and the section has no curve
        perhaps 9-6-5, with 9 copied as 5 in the feet
        or the mistake may be at station 2, height 1-0-0

      """)
  })
}

test "a stand-in in a line is named by its row" with scenarios {
  records = "line keel.height 2-0-0 2-4-0 2-4-0 2-0-0 2-0-0"
  with_table(waterline(flat(5), height: "3-0-0") + records, () => {
    expect checked().stdout.count("\n  or the mistake may be at station 4, keel.height\n") == 2
  })
}

test "a stand-in is named until the last of its suspects is kept" with scenarios {
  text = waterline("- ".repeat(11), spacing: 72) + """
    line sheer.height {"6-0-0 ".repeat(11)}
    line sheer.half-width {barge_half_widths}
    keep 0 sheer.half-width 0-0-6

    """
  with_table(text, () => {
    expect checked() == CommandResult {
      exit_code: 1,
      stdout: """
        1 suspect:
        station 1, sheer.half-width: 5-6-5 makes a bump
          the line gives 9-7-5
          perhaps 9-6-5, with 9 copied as 5 in the feet
          or the mistake may be at station 2, sheer.half-width

        5 values with curves too loose to check:
        station 6, sheer.half-width
        station 7, sheer.half-width
        station 8, sheer.half-width
        station 9, sheer.half-width
        station 10, sheer.half-width

        1 value kept, though over six inches from the curves:
        station 0, sheer.half-width

        """,
    }

    write_file("boat", "{text}keep 1 sheer.half-width 5-6-5\n")
    expect checked() == CommandResult {
      stdout: """
        No suspects.

        5 values with curves too loose to check:
        station 6, sheer.half-width
        station 7, sheer.half-width
        station 8, sheer.half-width
        station 9, sheer.half-width
        station 10, sheer.half-width

        2 values kept, though over six inches from the curves:
        station 0, sheer.half-width
        station 1, sheer.half-width

        """,
    }
  })
}

test "one slip in a row of six is the only suspect" with scenarios {
  with_table(waterline("0-0-6 0-11-1 0-4-7 1-6-1 1-4-0 0-11-0", spacing: 30), () => {
    expect checked() == CommandResult {
      exit_code: 1,
      stdout: """
        1 suspect:
        station 2, height 1-0-0: 0-4-7 makes a bump
          the waterline gives 1-4-5+, and the section has no curve
          perhaps 1-4-7, with 1 copied as 0 in the feet

        3 values with curves too loose to check:
        station 0, height 1-0-0
        station 1, height 1-0-0
        station 5, height 1-0-0

        """,
    }
  })
}

test "one slip in a keel of six stations is the only suspect, and can be accepted" with scenarios {
  text = waterline("- ".repeat(6), spacing: 36)
    + "line keel.height 0-3-6 0-5-5 0-0-5 0-0-5 0-5-5 1-3-6\n"
  with_table(text, () => {
    expect checked() == CommandResult {
      exit_code: 1,
      stdout: """
        1 suspect:
        station 0, keel.height: 0-3-6 makes a bump
          the line gives 1-3-5
          perhaps 1-3-6, with 1 copied as 0 in the feet
          perhaps 0-9-6, with 9 copied as 3 in the inches
          perhaps 0-8-6, with 8 copied as 3 in the inches
          perhaps 0-7-6, with 7 copied as 3 in the inches
          perhaps 0-6-6, with 6 copied as 3 in the inches
          perhaps 0-5-6, with 5 copied as 3 in the inches
          perhaps 0-4-6, with 4 copied as 3 in the inches
          perhaps 0-3-7, with 7 copied as 6 in the eighths
          perhaps 0-3-5, with 5 copied as 6 in the eighths
          perhaps 2-3-6, with 2 copied as 0 in the feet
          perhaps 0-3-4, with 4 copied as 6 in the eighths
          perhaps 0-3-3, with 3 copied as 6 in the eighths
          perhaps 0-3-2, with 2 copied as 6 in the eighths
          perhaps 0-3-1, with 1 copied as 6 in the eighths
          perhaps 0-3-0, with 0 copied as 6 in the eighths

        2 values with curves too loose to check:
        station 1, keel.height
        station 5, keel.height

        """,
    }

    expect run_command("accept boat 0 keel.height 1-3-6") == CommandResult {}
    expect read_file("boat") == "{text}accept 0 keel.height 0-3-6 1-3-6\n"
  })
}

test "a stand-in that's blamed can be kept, and while it's not, casts doubt on its edge"
    with scenarios {
  text = waterline(flat(6), height: "3-0-0", spacing: 36)
    + "line chine.height 0-3-6 0-5-5 0-0-5 0-0-5 0-5-5 1-3-6\nedge along chine\n"
  with_table(text, () => {
    expect checked().stdout.contains("1 value with too few neighbors to check:\nstation 0, height")

    write_file("boat", "{text}keep 0 chine.height 0-3-6\n")
    expect checked() == CommandResult {
      stdout: """
        No suspects.

        2 values with curves too loose to check:
        station 1, chine.height
        station 5, chine.height

        1 value kept, though over six inches from the curves:
        station 0, chine.height

        """,
    }
  })
}
