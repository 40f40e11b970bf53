// The tables that the tests of the commands share.

// A table with one waterline. Its stations are numbered, and are `spacing` inches apart.
pub fn waterline(
  half_widths: Str,
  height: Str = "1-0-0",
  spacing: Int = 24,
  first_station: Int = 0,
) -> Text {
  var text = "heights {height}\n"
  for index, half_width in half_widths.words().list() {
    position = spacing * index
    text.add("station {first_station + index} {position / 12}-{position % 12}-0 {half_width}\n")
  }

  text
}

// These three are half-widths for `waterline`.
pub fn flat(station_count: Int) -> Text { "2-0-0 ".repeat(station_count) }

pub const fair_slope: Str = "2-1-4 2-2-4 2-3-4 2-4-4 2-5-4"
pub const slipped_slope: Str = "2-1-4 2-2-4 2-8-4 2-4-4 2-5-4"

// It has a dash, a zero and impossible figures, and is too small for any curve.
pub const tiny: Str = """
  heights             -0-6-0  1-0-0
  station bow  0-0-0  -       0-0-0
  station 1    2-0-0  0-1-0+  2-3-8
  """

// Station c has two slips. The only curve that reaches the lower one goes through the upper.
pub const two_slips: Str = """
  heights         1-0-0 2-0-0 3-0-0 4-0-0
  station a 0-0-0 2-3-4 -     2-3-4 2-3-4
  station b 2-0-0 2-3-4 -     2-3-4 2-3-4
  station c 4-0-0 2-3-4 2-9-4 2-4-4 2-3-4
  station d 6-0-0 2-3-4 -     2-3-4 2-3-4
  station e 8-0-0 2-3-4 -     2-3-4 2-3-4
  """

// A keel for nine stations, with impossible figures in one row and a slip in the other.
pub const keel_rows: Str = """
  line keel.half-width  0-2-0 0-2-0 - 0-2-0 0-2-0 0-2-0 0-12-0 0-2-0 0-2-0+
  line keel.height      -0-6-0 -0-8-0 -0-10-0 -1-0-0 -7-2-0 -1-4-0 -1-6-0 -1-8-0 -
  """

pub const launch: Str = embed "../../examples/launch.txt"
pub const lined_launch: Str = embed "../../examples/lines.txt"

// The two examples, without their mistakes.
pub fn fair_launch() -> Text {
  retyped(launch, ["3 2-0-0 2-5-4", "6 0-8-0 1-5-2", "7 2-4-0 2-11-5"])
}

pub fn fair_lined_launch() -> Text {
  retyped(lined_launch, ["3 2-0-0 2-5-4", "4 chine.height 1-3-6"])
}

// Types new values into a table whose stations are numbered from 0. Each change is written as it is
// for `hull accept`: the station, the height or row, and the value.
pub fn retyped(text: Str, changes: [Str]) -> Text {
  var records: List<List<Str>> = text.lines().map(record => record.words().list())
  for change in changes {
    [station, level, value] = change.words().list() else panic("a change has three words")
    if records.find_where(words => words is ["line", name, ..] and name == level) is some(at) {
      records[at][2 + (station.to_int() else panic("it's a number"))] = value
    } else {
      heights = records.first_where(words => words is ["heights", ..]) else panic("it has heights")
      column = heights[1..].find(level) else panic("it has that height")
      at = records.find_where(words => words is ["station", name, ..] and name == station)
        else panic("it has that station")
      records[at][3 + column] = value
    }
  }

  records.map(words => "{words.join(" ")}\n").join("")
}
