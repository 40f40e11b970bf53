// The metric tables that `check` prints, and the text of the CSV.
import csv
import server/scenarios { CommandResult, read_file, run_command, write_file }
import ../main { with_table }
import ./tables { tiny }

test "the metric table is exact, and tells a dash from a zero and from impossible figures"
    with scenarios {
  with_table(tiny, () => {
    expect run_command("check boat").stdout.starts_with("""
      Half-widths in millimeters, with a column for each height:
      station  position  -152.4000  304.8000
      bow        0.0000          -    0.0000
      1        609.6000    26.9875         ?

      """)
  })
}

test "the metric table can be saved as CSV" with scenarios {
  with_table(tiny, () => {
    expect run_command("check boat --csv metric") == run_command("check boat")
    expect read_file("metric")
      == "station,position,-152.4000,304.8000\r\nbow,0.0000,-,0.0000\r\n1,609.6000,26.9875,?\r\n"
  })
}

test "lines get a metric table of their own, and columns on the right of the CSV" with scenarios {
  with_table("{tiny}\nline keel.half-width - 0-12-0\nline keel.height -0-6-0+ -0-0-0", () => {
    expect run_command("check boat --csv metric").stdout.contains("""
      1        609.6000    26.9875         ?

      Lines in millimeters:
      station  position  keel.half-width  keel.height
      bow        0.0000                -    -153.9875
      1        609.6000                ?       0.0000


      """)
    expect (read_file("metric") else "").lines() == [
      "station,position,-152.4000,304.8000,keel.half-width,keel.height",
      "bow,0.0000,-,0.0000,-,-153.9875",
      "1,609.6000,26.9875,?,?,0.0000",
    ]
  })
}

test "a table in unusual notation is converted, and its CSV comes first on standard output"
    with scenarios {
  text = """
    \u{feff}heights 2-0-0 1-0-0 -0-6-0+
    station =FP -1-0-0 0-6-0+ – —
    station 1/2 0-0-0 0-8-0 0-4-0- ---
    station 1 2-0-0 1-0-0 0-8-0 0-0-0
    station 2 5-0-0 1-6-0 1-2-0 0-2-8

    """
  saved = """
    station,position,609.6000,304.8000,-153.9875
    '=FP,-304.8000,153.9875,-,-
    1/2,0.0000,203.2000,100.0125,-
    1,609.6000,304.8000,203.2000,0.0000
    2,1524.0000,457.2000,355.6000,?

    """
  with_table(text.replace("\n", "\r\n"), () => {
    expect run_command("check boat --csv /dev/stdout") == CommandResult {
      exit_code: 1,
      stdout: saved.replace("\n", "\r\n") + """
        Half-widths in millimeters, with a column for each height:
        station   position  609.6000  304.8000  -153.9875
        =FP      -304.8000  153.9875         -          -
        1/2         0.0000  203.2000  100.0125          -
        1         609.6000  304.8000  203.2000     0.0000
        2        1524.0000  457.2000  355.6000          ?

        1 suspect:
        station 2, height -0-6-0+: 0-2-8 is impossible
          it has too few neighbors to suggest a value

        4 values with too few neighbors to check:
        station 1/2, height 1-0-0
        station 1, height 1-0-0
        station 1, height -0-6-0+
        station 2, height 1-0-0

        1 value with curves too loose to check:
        station 2, height 2-0-0

        """,
    }
  })
}

test "any table is printed and saved cell for cell" (
  first: DrawnStation,
  others: List<DrawnStation>,
  has_returns: Bool,
) with scenarios {
  ending = if has_returns { "\r\n" } else { "\n" }
  heights = "-0-0-0+ 0-0-0 100-11-7-"
  var text = "heights {heights}"
  var printed: List<List<Text>> = [["station", "position", "-1.5875", "0.0000", "30780.0375"]]
  var saved = copy printed
  var keep_records = ""
  for number, station in [first] + others {
    position = Figures { feet: u32(number), inches: 1, eighths: 7, mark: 1 }
    text.add("{ending}station {station.name.written}{number}\t{position.written()}")
    var numbers: List<Text> = [position.converted()]
    for level, cell in station.cells {
      text.add(" {cell?.written() else "—"}")
      numbers.push(cell?.converted() else "-")
      if cell is some(figures) and figures.converted() != "?" {
        height = heights.words().list()[level]
        keep_records.add("keep {station.name.written}{number} {height} {figures.written()}{ending}")
      }
    }

    printed.push(["{station.name.written}{number}"] + numbers)
    saved.push(["{station.name.in_csv}{number}"] + numbers)
  }

  with_table(text, () => {
    (metric_table, _) = run_command("check boat --csv metric").stdout.cut_text("\n\n")
    expect metric_table.lines()[1..].map(row => row.words().map(word => "{word}")) == printed
    expect csv.rows(read_file("metric") else "", ',') == saved
    expect read_file("boat") == text

    // Whatever CSV was saved can be saved over.
    expect run_command("check boat --csv metric").stderr == ""

    // Keeping every value that can be kept changes neither by a byte.
    write_file("boat", keep_records + text)
    expect run_command("check boat --csv kept").stdout.starts_with("{metric_table}\n\n")
    expect read_file("kept") == read_file("metric")
  })
}

// A table for the drawn test. It's written out and converted here, with no help from the program.
data Figures { feet: u32, inches: Inches, eighths: Eighths, mark: Mark }
type Inches = Int where 0 <= it <= 12
type Eighths = Int where 0 <= it <= 8
type Mark = Int where -1 <= it <= 1
data DrawnStation { name: Name, cells: [Figures?; 3] }

table Name | written: Str | in_csv: Str {
  plain    | "st"         | "st"
  wide     | "船首"       | "船首"
  quoted   | "\"a,b\""    | "\"a,b\""
  formula  | "=A"         | "'=A"
  keyword  | "accept"     | "accept"
}

fn Figures.written(self) -> Text { "{@feet}-{@inches}-{@eighths}{["-", "", "+"][@mark + 1]}" }

// Works in ten-thousandths of a millimeter.
fn Figures.converted(self) -> Text {
  units = Int(@feet) * 3_048_000 + @inches * 254_000 + @eighths * 31_750 + @mark * 15_875
  if @inches == 12 or @eighths == 8 or units < 0 { return "?" }
  "{units / 10_000}.{(units % 10_000).zero_pad(4)}"
}
