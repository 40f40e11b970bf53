// The tables that the tests of the commands share.

// A table with one waterline. Its stations are numbered, and are `spacing` inches apart.
pub fn waterline(
  half_widths: Str,
  height: Str = "1-0-0",
  spacing: Int = 24,
  first_station: Int = 0,
) -> Text {
  var text = "heights {height}\n"
  for index, half_width in half_widths.words().list() {
    position = spacing * index
    text.add("station {first_station + index} {position / 12}-{position % 12}-0 {half_width}\n")
  }

  text
}

// These three are half-widths for `waterline`.
pub fn flat(station_count: Int) -> Text { "2-0-0 ".repeat(station_count) }

pub const fair_slope: Str = "2-1-4 2-2-4 2-3-4 2-4-4 2-5-4"
pub const slipped_slope: Str = "2-1-4 2-2-4 2-8-4 2-4-4 2-5-4"

pub const launch: Str = embed "../../examples/launch.txt"
pub const lined_launch: Str = embed "../../examples/lines.txt"

// The two examples, without their mistakes.
pub fn fair_launch() -> Text {
  retyped(launch, ["3 2-0-0 2-5-4", "6 0-8-0 1-5-2", "7 2-4-0 2-11-5"])
}

pub fn fair_lined_launch() -> Text {
  retyped(lined_launch, ["3 2-0-0 2-5-4", "4 chine.height 1-3-6"])
}

// Types new values into a table whose stations are numbered from 0. Each change is written as it is
// for `hull accept`: the station, the height or row, and the value.
pub fn retyped(text: Str, changes: [Str]) -> Text {
  var records: List<List<Str>> = text.lines().map(record => record.words().list())
  for change in changes {
    [station, level, value] = change.words().list() else panic("a change has three words")
    if records.find_where(words => words is ["line", name, ..] and name == level) is some(at) {
      records[at][2 + (station.to_int() else panic("it's a number"))] = value
    } else {
      heights = records.first_where(words => words is ["heights", ..]) else panic("it has heights")
      column = heights[1..].find(level) else panic("it has that height")
      at = records.find_where(words => words is ["station", name, ..] and name == station)
        else panic("it has that station")
      records[at][3 + column] = value
    }
  }

  records.map(words => "{words.join(" ")}\n").join("")
}
