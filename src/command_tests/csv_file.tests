// Which files `--csv` may replace, and that it never leaves one half written.
import file_details
import server/scenarios { CommandResult, check_all_or_nothing, read_file, run_command, write_file }
import ../main { checked, refused, with_table }
import ./tables { fair_slope, flat, tiny, waterline }

const not_metric: Str = "--csv would overwrite a file that isn't a metric table"

test "the CSV never overwrites the table" with scenarios {
  with_table(tiny, () => {
    expect run_command("check boat --csv {each("boat", "./boat")}")
      == refused("--csv would overwrite the table")
    expect read_file("boat") == tiny
  })
}

test "the CSV never overwrites another table, even one that's half typed" with scenarios {
  with_table(tiny, () => {
    other = each(waterline(fair_slope), "# It can't be read yet.\nstation 0 0-0-0 1-2\n")
    write_file("raft", other)
    expect run_command("check boat --csv raft") == refused(not_metric)
    expect read_file("raft") == other
  })
}

test "the CSV never overwrites a spreadsheet in feet, inches and eighths" with scenarios {
  with_table(waterline(flat(7)), () => {
    mine = "station,position,0-4-0,0-8-0\r\n0,0-0-0,-,0-0-6\r\n1,2-0-0,0-3-2,0-6-5\r\n"
    write_file("mine.csv", mine)
    expect run_command("check boat --csv mine.csv") == refused(not_metric)
    expect read_file("mine.csv") == mine
  })
}

test "the CSV never overwrites a file that can be written but not read" with scenarios {
  with_table(tiny, () => {
    write_file("metric", "station,position,0.0000")
    set_mode("metric", 0o200)
    expect run_command("check boat --csv metric") == refused(not_metric)
    expect read_file("metric") == "station,position,0.0000"
  })
}

test "the CSV replaces another hull's metric table" with scenarios {
  with_table(waterline(flat(7)), () => {
    write_file("metric.csv", "station,position,-152.4000,304.8000\r\nbow,0.0000,-,19.0500\r\n")
    expect checked("--csv metric.csv") == CommandResult { stdout: "No suspects.\n" }
    expect (read_file("metric.csv") else "").starts_with("station,position,304.8000\r\n0,0.0000,")
  })
}

// Some of the CSV's start comes first, since chance would never spell it.
test "the CSV replaces a file just if it's empty or headed as the CSV is, whatever it holds" (
  rest: List<u8>,
) with scenarios {
  start = "station,position,-1.0000,".first_bytes(each(0, 7, 16, 17, 20, 24, 25))
  expect_replaced_just_if_metric(concat([start, rest]))
}

test "each part of a file's heading counts toward whether the CSV replaces it" with scenarios {
  number = each("", "-", "+1", "--1", " 1", "1-0-0", "0", "-152")
  fraction = each("", ".000", ".4000", ".40000", ",4000", ".4e00")
  ending = each("", ",", "\n", "\r\n", "\r", "\r0", " mm")
  expect_replaced_just_if_metric("station,position,{number}{fraction}{ending}")
}

test "a file's heading is read to its end, however long, before the CSV replaces it"
    with scenarios {
  number = "1".repeat(each(1..120))
  expect_replaced_just_if_metric("station,position,{number}.0000{each("\r\n", "0")}")
}

test "whatever fails while the CSV is saved, no file is left half written" with scenarios {
  with_table(waterline(fair_slope), () => {
    write_file("metric", "station,position,0.0000,an earlier one")
    check_all_or_nothing("check boat --csv metric")
  })
}

fn expect_replaced_just_if_metric(held: [u8]) {
  with_table(tiny, () => {
    write_file("metric", held)
    outcome = run_command("check boat --csv metric")
    if held.is_empty() or is_metric_csv(held) {
      expect outcome == run_command("check boat --csv fresh")
      expect read_file("metric") == read_file("fresh")
    } else {
      expect outcome == refused(not_metric)
      expect scenarios.read_file_bytes("metric") == held
    }
  })
}

// A slow model of the heading that lets `--csv` replace a file, as README.md gives it.
fn is_metric_csv(held: [u8]) -> Bool {
  (first_row, after) = held.cut('\n')
  header = if after is none { first_row } else { first_row.strip_suffix("\r") else first_row }
  fields = header.strip_prefix("station,position,") else return false
  heading = fields.cut(',').0
  (whole, some(fraction)) = (heading.strip_prefix("-") else heading).cut('.') else return false
  whole.size > 0 and fraction.size == 4 and concat([whole, fraction]).all(byte => byte.is_digit())
}

fn set_mode(path: Path, mode: Int) {
  scenarios.main_host().edit_disk(disk => {
    with Fs, Disk, FileInfo, FileControl = edit disk {
      file_details.chmod(path, mode) catch _ { panic("the file is there") }
    }
  })
}
