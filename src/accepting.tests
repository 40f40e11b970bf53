import ./fairing

const plank: Str = """
  heights 1-0-0 2-0-0
  station a 0-0-0 2-1-4 -
  station b 2-0-0 2-2-4 -
  station c 4-0-0 2-8-4- -
  station d 6-0-0 2-4-4 -
  station e 8-0-0 2-5-4 -  # transom
  """

// Returns the table's new text, or the reason for refusing.
fn outcome(text: Str, station: Str, height: Str, value: Str) -> Text {
  request = Request {
    station,
    height: Length.read(height) else panic("it's a length"),
    value: Length.read(value) else panic("it's a length"),
  }

  accept(text, request, fairing.default_tolerance) catch e { "{e}" }
}

test "accepting adds one line, with the table's own line ending" {
  ending = each("\n", "\r\n")
  text = plank.replace("\n", ending)
  expect outcome(text + each("", ending), "c", "1-0-0", each("2-3-4-", "2-3-3+"))
    == "{text}{ending}accept c 1-0-0 2-8-4- 2-3-4-{ending}"
}

test "accepting twice is the same as accepting once" {
  once = outcome(plank, "c", "1-0-0", "2-3-4-")
  expect outcome(once, "c", "1-0-0", "2-3-4-") == once
}

test "only a suggestion can be accepted" {
  expect outcome(plank, "c", "1-0-0", "2-3-4")
    == "2-3-4 isn't a suggestion for station c, height 1-0-0"
  expect outcome(plank, "b", "1-0-0", "2-3-4-") == "station b, height 1-0-0 isn't a suspect"
  expect outcome(plank, "c", "2-0-0", "0-0-0") == "station c, height 2-0-0 isn't a suspect"
  expect outcome(plank, "f", "1-0-0", "2-3-4-") == "the table has no station f with a height 1-0-0"
}
