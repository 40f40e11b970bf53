// The tables that the tests of the commands share.

// A table with one waterline. Its stations are numbered, and are `spacing` inches apart.
pub fn waterline(
  half_widths: Str,
  height: Str = "1-0-0",
  spacing: Int = 24,
  first_station: Int = 0,
) -> Text {
  var text = "heights {height}\n"
  for index, half_width in half_widths.words().list() {
    position = spacing * index
    text.add("station {first_station + index} {position / 12}-{position % 12}-0 {half_width}\n")
  }

  text
}

// These three are half-widths for `waterline`.
pub fn flat(station_count: Int) -> Text { "2-0-0 ".repeat(station_count) }

pub const fair_slope: Str = "2-1-4 2-2-4 2-3-4 2-4-4 2-5-4"
pub const slipped_slope: Str = "2-1-4 2-2-4 2-8-4 2-4-4 2-5-4"
