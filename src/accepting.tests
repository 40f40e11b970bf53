import ./fairing

const plank: Str = """
  heights 1-0-0 2-0-0
  station a 0-0-0 2-1-4 -
  station b 2-0-0 2-2-4 -
  station c 4-0-0 2-8-4- -
  station d 6-0-0 2-4-4 -
  station e 8-0-0 2-5-4 -  # transom
  """

// Returns the table's new text, or the reason for refusing.
fn outcome(text: Str, station: Str, level_name: Str, value: Str) -> Text {
  request = Request {
    station,
    level_name: LevelName.read(level_name) else panic("it's a height or a row"),
    value: Length.read(value) else panic("it's a length"),
  }

  accept(text, request, fairing.default_tolerance) catch e { "{e}" }
}

test "accepting adds one record, with the table's own line ending" {
  ending = each("\n", "\r\n")
  text = plank.replace("\n", ending)
  expect outcome(text + each("", ending), "c", "1-0-0", each("2-3-4-", "2-3-3+"))
    == "{text}{ending}accept c 1-0-0 2-8-4- 2-3-4-{ending}"
}

test "accepting twice is the same as accepting once" {
  once = outcome(plank, "c", "1-0-0", "2-3-4-")
  expect outcome(once, "c", "1-0-0", "2-3-4-") == once
}

test "only a suggestion can be accepted" {
  expect outcome(plank, "c", "1-0-0", "2-3-4")
    == "2-3-4 isn't a suggestion for station c, height 1-0-0"
  expect outcome(plank, "b", "1-0-0", "2-3-4-") == "station b, height 1-0-0 isn't a suspect"
  expect outcome(plank, "c", "2-0-0", "0-0-0") == "station c, height 2-0-0 isn't a suspect"
  expect outcome(plank, "f", "1-0-0", "2-3-4-") == "the table has no station f with a height 1-0-0"
  expect outcome(plank, "c", "03-0-0", "2-3-4-") == "the table has no station c with a height 3-0-0"
}

const keel: Str =
  "line keel.height -0-2-0 -0-1-0 -7-0-0 0-1-0 0-2-0\nline keel.half-width - - - - -"

test "a row's suggestion is accepted once, and its minus is kept even on a zero" {
  once = outcome("{plank}\n{keel}", "c", "keel.height", each("-0-0-0", "0-0-0"))
  expect once == "{plank}\n{keel}\naccept c keel.height -7-0-0 -0-0-0\n"
  expect outcome(once, "c", "keel.height", "0-0-0") == once
}

test "only a suggestion can be accepted for a line's row" {
  text = "{plank}\n{keel}"
  expect outcome(text, "c", "keel.height", "-1-0-0")
    == "-1-0-0 isn't a suggestion for station c, keel.height"
  expect outcome(text, "b", "keel.height", "0-1-0") == "station b, keel.height isn't a suspect"
  expect outcome(text, "c", "keel.half-width", "0-0-0")
    == "station c, keel.half-width isn't a suspect"
  name = each("keel", "Keel.height", "sheer.height")
  expect outcome(text, "c", name, "0-0-0") == "the table has no station c with a row {name}"
}
