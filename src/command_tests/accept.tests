// What `accept` changes in the table's file, and what it leaves alone.
import server/scenarios {
  CommandResult, check_all_or_nothing, check_concurrent, read_file, run_command, write_file,
}
import ../main { checked, refused, with_table }
import ./tables { flat, keel_rows, launch, lined_launch, slipped_slope, waterline }

test "an accepted suggestion reaches the metric table, and the others don't" with scenarios {
  with_table(launch, () => {
    (before, _) = run_command("check boat").stdout.cut_text("\n\n")
    expect run_command("accept boat 3 2-0-0 2-5-4") == CommandResult {}
    expect read_file("boat") == "{launch}accept 3 2-0-0 2-1-4 2-5-4\n"
    expect run_command("check boat").stdout
      .starts_with("{before.replace("647.7000", "749.3000")}\n\n2 suspects:\n")

    expect run_command("accept boat 6 0-8-0 1-5-2") == CommandResult {}
    expect run_command("accept boat 7 2-4-0 2-11-5") == CommandResult {}
    expect checked().exit_code == 0
  })
}

test "a station and a height may be negative" with scenarios {
  with_table(waterline(slipped_slope, height: "-1-0-0", first_station: -3), () => {
    expect run_command("accept boat -1 -1-0-0 2-3-4") == CommandResult {}
    expect checked().exit_code == 0
  })
}

test "a negative height can be accepted" with scenarios {
  text = waterline(flat(9), height: "3-0-0") + keel_rows
  with_table(text, () => {
    expect run_command("accept boat 4 keel.height 1-2-0")
      == refused("1-2-0 isn't a suggestion for station 4, keel.height")
    expect run_command("accept boat 4 keel.height -1-2-0") == CommandResult {}
    expect read_file("boat") == "{text}\naccept 4 keel.height -7-2-0 -1-2-0\n"
    expect checked().stdout.starts_with("1 suspect:\nstation 6, keel.half-width:")
  })
}

test "a refused accept changes nothing" with scenarios {
  with_table(launch, () => {
    expect run_command("accept boat 3 2-0-0 2-6-4")
      == refused("2-6-4 isn't a suggestion for station 3, height 2-0-0")
    expect run_command("accept boat 3 2-0-0 2-5-4 --tolerance 1-0-0")
      == refused("station 3, height 2-0-0 isn't a suspect")
    expect read_file("boat") == launch

    expect run_command("accept raft 3 2-0-0 2-5-4") == refused("\"raft\": no such file or folder")
    expect read_file("raft") is none

    write_file("raft", [0xff])
    expect run_command("accept raft 3 2-0-0 2-5-4") == run_command("check raft")
  })
}

test "whatever fails during an accept, the table is the old one or the new one" with scenarios {
  with_table(waterline(slipped_slope), () => check_all_or_nothing("accept boat 2 1-0-0 2-3-4"))
}

test "an edge's height and a half-width may be accepted at once" with scenarios {
  with_table(
    lined_launch,
    () => check_concurrent("accept boat 4 chine.height 1-3-6", "accept boat 3 2-0-0 2-5-4"),
  )
}

table Concurrent   | arguments: Str {
  check            | "check boat"
  accept           | "accept boat 7 2-4-0 2-11-5"
  accept_rival     | "accept boat 7 2-4-0 2-11-6"
  accept_elsewhere | "accept boat 3 2-0-0 2-5-4"
}

test "two commands at once act as if one ran after the other" (
  first: Concurrent,
  second: Concurrent,
) with scenarios {
  with_table(launch, () => check_concurrent(first.arguments, second.arguments))
}
