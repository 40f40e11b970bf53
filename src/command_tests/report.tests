// The suspects that `check` reports in the main table, and the values that it lists after them.
import server/scenarios { CommandResult, read_file, run_command }
import ../main { checked, loose_at, refused, with_table }
import ./tables {
  fair_launch, fair_slope, flat, launch, retyped, slipped_slope, tiny, two_slips, waterline,
}

test "a fair table has no suspects" with scenarios {
  with_table(waterline(fair_slope), () => {
    expect checked() == CommandResult { stdout: "No suspects.\n" }
  })
}

test "a suspect is listed with its slip, and keeps its value in the metric table" with scenarios {
  with_table(waterline(slipped_slope), () => {
    expect checked() == CommandResult {
      exit_code: 1,
      stdout: """
        1 suspect:
        station 2, height 1-0-0: 2-8-4 makes a bump
          the waterline gives 2-3-4, and the section has no curve
          perhaps 2-3-4, with 3 copied as 8 in the inches

        """,
    }

    expect run_command("check boat").stdout.contains("1219.2000  825.5000\n")
    expect read_file("boat") == waterline(slipped_slope)
  })
}

test "a bump may have no slip to explain it" with scenarios {
  with_table(waterline("2-1-4 2-2-4 3-8-4 2-4-4 2-5-4"), () => {
    expect checked().stdout.ends_with("\n  no single-digit slip explains it\n")
  })
}

test "a dropped digit is suggested, but a value with two slips can't be accepted" with scenarios {
  text = waterline("2-3-0 2-4-0 2-5-0 6-2-0 2-7-0 2-8-0 2-9-0 2-10-0 2-1-0 3-0-0 3-1-0 3-2-0")
  with_table(text, () => {
    expect checked() == CommandResult {
      exit_code: 1,
      stdout: """
        2 suspects:
        station 3, height 1-0-0: 6-2-0 makes a bump
          the waterline gives 2-6-0, and the section has no curve
          no single-digit slip explains it
        station 8, height 1-0-0: 2-1-0 makes a bump
          the waterline gives 2-11-0, and the section has no curve
          perhaps 2-11-0, with 11 copied as 1 in the inches

        """,
    }

    expect run_command("accept boat 3 1-0-0 2-6-0")
      == refused("2-6-0 isn't a suggestion for station 3, height 1-0-0")
    expect read_file("boat") == text
  })
}

test "a curve that runs far beyond any length is called off the scale" with scenarios {
  with_table(
    "heights 0-0-0 0-0-1 0-0-2 {each("900-0-0", "4000000000-0-0")}\nstation a 0-0-0 0-0-0 4000000000-0-0 0-0-0 0-0-8",
    () => {
      expect checked().stdout
        .contains("the waterline has no curve, and the section is off the scale\n")
    },
  )
}

test "the tolerance can be set, but not to zero" with scenarios {
  with_table(waterline(slipped_slope), () => {
    expect checked("--tolerance 0-2-0") == loose_at("0 1 2 3 4")
    expect checked("--tolerance 0-0-0")
      == refused("--tolerance: must be more than 0-0-0 (see --help)")
  })
}

test "the example's three mistakes are found, and nothing else" with scenarios {
  with_table(launch, () => {
    report = checked().stdout
    expect report.lines().filter(entry => entry.starts_with("station")) == [
      "station 3, height 2-0-0: 2-1-4 makes a bump",
      "station 6, height 0-8-0: 7-5-2 makes a bump",
      "station 7, height 2-4-0: 2-11-8 is impossible",
      "station 0, height 1-8-0",  // The chine leaves this one with too few neighbors.
      "station 0, height 1-0-0",  // The rest have curves that are too loose.
      "station 0, height 1-4-0",
      "station 0, height 2-0-0",
      "station 0, height 2-4-0",
      "station 0, height 2-8-0",
      "station 1, height 0-8-0",
      "station 9, height 0-8-0",
    ]
  })
}

test "the same slip at two stations in a row is found at both" with scenarios {
  with_table(retyped(launch, ["5 0-8-0 7-5-2"]), () => {
    findings = checked().stdout
    expect findings.contains("station {each(5, 6)}, height 0-8-0: 7-5-2 makes a bump\n")
    expect findings.starts_with("4 suspects:\n")
    expect findings.count("perhaps 1-5-2, with 1 copied as 7 in the feet") == 2
  })
}

test "no suggestion comes from a curve through another suspect" with scenarios {
  with_table(two_slips, () => {
    expect checked().stdout.starts_with("""
      2 suspects:
      station c, height 2-0-0: 2-9-4 makes a bump
        it has too few neighbors to suggest a value
      station c, height 3-0-0: 2-4-4 makes a bump
      """)
    expect run_command("accept boat c 2-0-0 2-4-4")
      == refused("2-4-4 isn't a suggestion for station c, height 2-0-0")

    expect run_command("accept boat c 3-0-0 2-3-4") == CommandResult {}
    expect checked().stdout.contains("the section gives 2-3-4\n  perhaps 2-3-4, with 3 copied as 9")
  })
}

test "values that no curve reaches aren't passed off as checked" with scenarios {
  with_table(tiny, () => {
    expect checked() == CommandResult {
      exit_code: 1,
      stdout: """
        1 suspect:
        station 1, height 1-0-0: 2-3-8 is impossible
          it has too few neighbors to suggest a value

        2 values with too few neighbors to check:
        station bow, height 1-0-0
        station 1, height -0-6-0

        """,
    }
  })
}

test "a block of values that are six feet out is named" with scenarios {
  block: List<Str> = ["4 2-0-0 8-9-6", "4 2-4-0 8-11-1", "5 2-0-0 8-11-4", "5 2-4-0 9-0-7"]
  with_table(retyped(fair_launch(), block), () => {
    expect checked() == CommandResult {
      stdout: """
        No suspects.

        1 value with too few neighbors to check:
        station 0, height 1-8-0

        11 values with curves too loose to check:
        station 0, height 1-0-0
        station 0, height 1-4-0
        station 0, height 2-0-0
        station 0, height 2-4-0
        station 0, height 2-8-0
        station 1, height 0-8-0
        station 4, height 1-4-0
        station 4, height 2-0-0
        station 4, height 2-4-0
        station 5, height 2-0-0
        station 5, height 2-4-0

        """,
    }
  })
}

test "three values that are six feet out at the end of a lone waterline are named" with scenarios {
  with_table(waterline(flat(6) + "8-0-0 ".repeat(3)), () => {
    expect checked() == loose_at("4 5 6 7 8")
  })
}

// On a flat waterline, the room is 14 tolerances at each end, and 6 at the station next to it.
test "exactly six inches of room is fine, at any tolerance" with scenarios {
  with_table(waterline("{each("2-0-0", "2-0-6+")} ".repeat(7)), () => {
    expect checked() == CommandResult { stdout: "No suspects.\n" }
    expect checked("--tolerance 0-1-0") == loose_at("0 6")
    expect checked("--tolerance 0-1-0+") == loose_at("0 1 5 6")
  })
}

test "a fair value is loose where the hull bends hard" with scenarios {
  with_table(waterline("1-0-0 1-6-0 1-10-0 2-0-0 2-1-0 2-1-4 2-1-6"), () => {
    expect checked() == loose_at("0")
  })
}
