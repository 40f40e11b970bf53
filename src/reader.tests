fn problem(text: Str) -> Text {
  _ = read_hull(text) catch e { return "{e}" }
  "none"
}

test "a table has its heights, and a record for each station" {
  hull = read_hull(
    "\u{feff}# A skiff\r\nheights 1-0-0 -0-6-0\r\n\r\nstation bow\t0-0-0  0-0-0 -  # stem\r\nstation 1/2 1-6-0  2-3-4+ 2-3-8"
  )
  expect hull.heights == [Length { sixteenths: 192 }, Length { sixteenths: -96 }]
  expect hull.stations.map(station => station.name) == ["bow", "1/2"]
  expect hull.stations.map(station => station.position.sixteenths) == [0, 288]
  expect hull.stations[0].cells == [:written(Reading { feet: 0, inches: 0, eighths: 0 }), :dash]
  expect hull.stations[1].cells[0].value() == Length { sixteenths: 441 }
  expect hull.stations[1].cells[1] == :written(Reading { feet: 2, inches: 3, eighths: 8 })
}

test "any kind of dash is a dash" {
  hull = read_hull("heights 1-0-0\nstation 0 0-0-0 {each("-", "---", "–", "—")}")
  expect hull.stations[0].cells == [:dash]
}

test "bad heights are refused" {
  expect problem("heights") == "line 1: expected heights HEIGHT..."
  expect problem("heights 1-0-0\nheights 2-0-0") == "line 2: the heights were already given"
  expect problem("heights 1-0-0 1-0-0") == "line 1: the height 1-0-0 is repeated or out of order"
  expect problem("heights 1-0-0 3-0-0 2-0-0")
    == "line 1: the height 2-0-0 is repeated or out of order"
  expect problem("heights 1-0-8")
    == "line 1: 1-0-8 isn't a length in feet-inches-eighths, such as 2-3-4"
  expect problem("station 0 0-0-0 1-0-0") == "line 1: the heights have to come first"
}

fn station_problem(record: Str) -> Text {
  problem("heights 1-0-0\nstation a 4-0-0 -\nstation b 2-0-0 -\n{record}")
}

test "bad stations are refused" {
  expect station_problem("station c 0-0-0 -") == "none"
  expect station_problem("station c") == "line 4: expected station NAME POSITION HALF-WIDTH..."
  expect station_problem("station a 0-0-0 -") == "line 4: there's already a station a"
  expect station_problem("station \u{1b} 0-0-0 -")
    == "line 4: the station's name has a control character"
  expect station_problem("station c 0-0-0")
    == "line 4: expected 1 half-width after the position, but found 0"
  expect station_problem("station c 0-0-0 - -")
    == "line 4: expected 1 half-width after the position, but found 2"
  expect station_problem("station c 2-0-0 -")
    == "line 4: the position 2-0-0 is repeated or out of order"
  expect station_problem("station c 3-0-0 -")
    == "line 4: the position 3-0-0 is repeated or out of order"
  expect station_problem("station c 0-0-0 -1-0-0")
    == "line 4: -1-0-0 isn't a dash, or feet-inches-eighths such as 2-3-4"
}

test "a table needs a station, and has no other records" {
  expect problem(each("", "heights 1-0-0")) == "there are no stations"
  expect problem("sheer 1-0-0")
    == "line 1: expected heights, station, line, edge, accept or keep, but found sheer"
}

const three_stations: Str =
  "heights 1-0-0\nstation a 0-0-0 -\nstation b 2-0-0 -\nstation c 4-0-0 -\n"

test "an edge is level, or has a height at each station, or runs across the hull" {
  foot = Length { sixteenths: 192 }
  inch = Length { sixteenths: 16 }
  hull = read_hull("{three_stations}edge along 1-0-0\nedge along - 0-1-0 1-0-0\nedge across 1-0-0")
  expect hull.edges == [:along([foot, foot, foot]), :along([none, inch, foot]), :across(foot)]
}

test "bad edges are refused" {
  expect problem("{three_stations}edge along 1-0-0 1-0-0")
    == "line 5: expected one height, or one for each station, but found 2"
  expect problem(
    three_stations + each("edge", "edge 1-0-0", "edge across", "edge across 1-0-0 2-0-0")
  ) == "line 5: expected edge along HEIGHT..., or edge across POSITION"
  expect problem("{three_stations}edge across -")
    == "line 5: - isn't a length in feet-inches-eighths, such as 2-3-4"
  expect problem("{three_stations}edge along 1-0-0\nstation d 6-0-0 -")
    == "line 6: the stations have to come before any edge"
  expect problem("heights 1-0-0\nedge along 1-0-0")
    == "line 2: the stations have to come before any edge"
}

test "a line's rows are kept as they're written, with its heights before or after" {
  hull = read_hull(
    "{three_stations}line Keel-2.half-width 0-2-0 — 0-2-8\nedge across 1-0-0\nline Keel-2.height -0-6-0+ 0-0-0 -"
  )
  expect hull.rows.map(row => row.name) == ["Keel-2.half-width", "Keel-2.height"]
  expect hull.height_rows == [1, 1]
  expect hull.rows[0].cells[1..] == [:dash, :written(Reading { feet: 0, inches: 2, eighths: 8 })]
  expect hull.rows[1].cells.map(cell => cell.value()?.sixteenths) == [-97, 0, none]
}

fn row_problem(words: Str) -> Text { problem("{three_stations}line {words}") }

test "bad rows are refused" {
  expect row_problem("") == "line 5: expected line NAME.height or NAME.half-width, and values"
  for name in ["keel", "keel.", "keel.width", "keel.Height", "a.b.height"] {
    expect row_problem("{name} - - -")
      == "line 5: expected NAME.height or NAME.half-width, but found {name}"
  }

  expect row_problem("{each("", "1a", "-a", "a_b", "kjøl")}.height - - -")
    == "line 5: a line's name has to be ASCII letters, digits and hyphens, and begin with a letter"
  expect row_problem("a.height 1-0-0") == "line 5: expected 3 values after a.height, but found 1"
  expect row_problem("a.height - - - -") == "line 5: expected 3 values after a.height, but found 4"
  expect row_problem("a.height - - -\nline a.height - - -")
    == "line 6: there's already a row a.height"
  expect row_problem("a.height - - -\nline a.half-width - - -0-0-0")
    == "line 6: -0-0-0 isn't a dash, or feet-inches-eighths such as 2-3-4"
  expect row_problem("A.height - - -\nline a.half-width - - -\nline b.height - - -")
    == "line 6: a.half-width needs a height row"
  expect row_problem("a.height - - -\nstation d 6-0-0 -")
    == "line 6: the stations have to come before any line"
  expect problem("heights 1-0-0\nline a.height")
    == "line 2: the stations have to come before any line"
}

test "an edge may take its heights from an earlier row" {
  rows = "line a.half-width - - -\nline a.height - - -\n"
  expect read_hull("{three_stations}{rows}").edges == []
  expect read_hull("{three_stations}{rows}edge along a").edges == [:along_line("a", 1)]
  expect problem("{three_stations}edge along a\n{rows}")
    == "line 5: there's no earlier row a.height"
  expect problem("{three_stations}{rows}edge along b") == "line 7: there's no earlier row b.height"
}

const two_stations: Str =
  "heights 1-0-0 2-0-0\nstation a 0-0-0 - 2-8-4\nstation b 2-0-0 2-8-4 2-8-4\n"

test "an accept record replaces one value, and a later one builds on it" {
  expect read_hull("{two_stations}accept b 1-0-0 2-8-4 2-3-4")
    == read_hull(two_stations.replace("2-8-4 2-8-4", "2-3-4 2-8-4"))
  expect read_hull("{two_stations}accept b 2-0-0 2-8-4 2-3-4\naccept b 2-0-0 2-3-4 2-3-5")
    == read_hull(two_stations.replace("2-8-4 2-8-4", "2-8-4 2-3-5"))
}

fn accept_problem(words: Str) -> Text { problem("{two_stations}accept {words}") }

test "bad accept records are refused" {
  expect accept_problem("b 1-0-0 2-3-4") == "line 4: expected accept STATION HEIGHT OLD NEW"
  expect accept_problem("c 1-0-0 2-8-4 2-3-4")
    == "line 4: the table has no station c with a height 1-0-0"
  expect accept_problem("b 3-0-0 2-8-4 2-3-4")
    == "line 4: the table has no station b with a height 3-0-0"
  expect accept_problem("b 03-0-0 2-8-4 2-3-4")
    == "line 4: the table has no station b with a height 03-0-0"
  expect accept_problem("b 1-0-0 2-8-5 2-3-4")
    == "line 4: station b doesn't have 2-8-5 at height 1-0-0"
  expect accept_problem("b 1-0-0 2-8-4 2-3-8") == "line 4: 2-3-8 is impossible"
  expect accept_problem(each("b 1-0-0 2-8-4 -2-8-4", "b 1-0-0 -2-8-4 2-3-4"))
    == "line 4: -2-8-4 isn't feet-inches-eighths, such as 2-3-4"
}

test "a dash can't be corrected to a number, or a number to a dash" {
  expect accept_problem("a 1-0-0 0-0-0 2-3-4")
    == "line 4: station a doesn't have 0-0-0 at height 1-0-0"
  expect accept_problem(each("a 1-0-0 - 0-0-0", "b 1-0-0 2-8-4 -"))
    == "line 4: - isn't feet-inches-eighths, such as 2-3-4"
}

const keel: Str = "line keel.height -0-6-0 0-6-0\nline keel.half-width - 0-6-0\n"

test "an accept record may change one value of a row, and the sign of a height" {
  expect read_hull("{two_stations}{keel}accept b keel.height 0-6-0 -0-7-0")
    == read_hull(two_stations + keel.replace("-0-6-0 0-6-0", "-0-6-0 -0-7-0"))
  expect read_hull("{two_stations}accept b keel.half-width 0-6-0 0-7-0\n{keel}")
    == read_hull(two_stations + keel.replace("- 0-6-0", "- 0-7-0"))
}

test "bad accept records for a row are refused" {
  (words, reason) = each(
    ("a sheer.height -0-6-0 0-6-0", "the table has no station a with a row sheer.height"),
    ("a keel.height 0-6-0 0-7-0", "station a doesn't have 0-6-0 at row keel.height"),
    ("a keel.height -0-6-0 -0-6-8", "-0-6-8 is impossible"),
    ("a keel.half-width 0-0-0 0-6-0", "station a doesn't have 0-0-0 at row keel.half-width"),
    ("b keel.half-width 0-6-0 -0-6-0", "-0-6-0 isn't feet-inches-eighths, such as 2-3-4"),
  )
  expect accept_problem("{words}\n{keel}") == "line 4: {reason}"
}

test "a keep record marks its one cell, wherever it is and however often it's given" {
  (words, place) = each(
    ("b 1-0-0 2-8-4", Place { station: 1, level: 0 }),
    ("a 02-0-0 2-08-4", Place { station: 0, level: 1 }),
    ("a keel.height -0-6-0", Place { station: 0, level: 2 }),
    ("b keel.half-width 0-6-0", Place { station: 1, level: 3 }),
  )
  plain = two_stations + keel
  var records: List<Text> = plain.lines().map(record => "{record}\n")
  records.insert(each(0..6), "keep {words}\n".repeat(each(1, 2)))
  expect read_hull(records.join("")) == Hull { ..read_hull(plain), kept: Set.of([place]) }
}

test "a keep record has to give the value that the last accept record leaves" {
  value = each("2-8-4", "2-3-4", "2-3-5")
  at = each(0..3)
  var records: List<Text> = ["accept b 1-0-0 2-8-4 2-3-4", "accept b 1-0-0 2-3-4 2-3-5"]
  records.insert(at, "keep b 1-0-0 {value}")
  stale = "line {4 + at}: station b doesn't have {value} at height 1-0-0"
  expect problem(two_stations + records.join("\n")) == if value == "2-3-5" { "none" } else { stale }
}

test "bad keep records are refused" {
  (words, reason) = each(
    ("", "expected keep STATION HEIGHT VALUE"),
    ("b 1-0-0", "expected keep STATION HEIGHT VALUE"),
    ("b 1-0-0 2-8-4 2-8-4", "expected keep STATION HEIGHT VALUE"),
    ("c 1-0-0 2-8-4", "the table has no station c with a height 1-0-0"),
    ("b 3-0-0 2-8-4", "the table has no station b with a height 3-0-0"),
    ("b keel 0-6-0", "the table has no station b with a row keel"),
    ("b 1-0 2-8-4", "1-0 isn't a length in feet-inches-eighths, such as 2-3-4"),
    ("b 1-0-0 2-8-4+", "station b doesn't have 2-8-4+ at height 1-0-0"),
    ("a keel.height 0-6-0", "station a doesn't have 0-6-0 at row keel.height"),
    ("a 1-0-0 0-0-0", "station a doesn't have 0-0-0 at height 1-0-0"),
    ("a 1-0-0 -", "- isn't feet-inches-eighths, such as 2-3-4"),
    ("b keel.half-width -0-6-0", "-0-6-0 isn't feet-inches-eighths, such as 2-3-4"),
  )
  expect problem("{two_stations}keep {words}\n{keel}") == "line 4: {reason}"
}

test "impossible figures can't be kept, and nor can the same length in other figures" {
  start = "heights 1-0-0 2-0-0\nstation a 0-0-0 2-3-8 2-3-4-\n"
  expect problem("{start}keep a 1-0-0 2-3-8") == "line 3: 2-3-8 is impossible"
  expect problem("{start}keep a 2-0-0 2-3-3+")
    == "line 3: station a doesn't have 2-3-3+ at height 2-0-0"
}

// Unicode's line breaks, all of which some editor shows as a new line.
table Break           | text: Str {
  lf                  | "\n"
  cr_lf               | "\r\n"
  cr_cr_lf            | "\r\r\n"
  cr                  | "\r"
  vertical_tab        | "\u{b}"
  form_feed           | "\u{c}"
  next_line           | "\u{85}"
  line_separator      | "\u{2028}"
  paragraph_separator | "\u{2029}"
}

data Ending { has_comment: Bool, line_break: Break }

test "a table is read as an editor shows it, or else refused" (endings: [Ending; 6]) {
  records = "{two_stations}edge along 1-6-0\naccept b 1-0-0 2-8-4 2-3-4\nedge across 1-0-0".lines()
  var text = ""
  for index, ending in endings {
    text.add(
      "{records[index]}{if ending.has_comment { " # a note" } else { "" }}{ending.line_break.text}"
    )
  }

  hull = read_hull(text) catch _ {
    expect not endings.all(ending => ending.line_break.text.ends_with("\n"))
    return
  }

  expect hull == read_hull(records.join("\n"))
}
