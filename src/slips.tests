import ./lengths { Mark }
import ./samples { reading }

// The suggestions for a value, when the curves give `center` to within `room` sixteenths.
fn suggested(written: Str, center: Str, room: F64) -> List<Text> {
  length = Length.read(center) else panic("it's a length")
  fair = Estimate { center: F64(length.sixteenths), room }
  suggest(reading(written), fair).map(suggestion => "{suggestion.reading}")
}

test "a digit may have been changed in any figure" {
  expect suggested("7-3-4", "1-3-4", 4.0) == ["1-3-4"]
  expect suggested("2-8-4+", "2-3-5", 4.0) == ["2-3-4+"]
  expect suggested("2-3-7", "2-3-1", 1.0) == ["2-3-1"]
}

test "a digit may have been dropped or added" {
  expect suggested("2-1-4", "2-11-4", 4.0) == ["2-11-4"]
  expect suggested("2-0-4", "2-10-4", 4.0) == ["2-10-4"]
  expect suggested("22-3-4", "2-3-4", 4.0) == ["2-3-4"]
}

test "the closest suggestion comes first" {
  expect suggested("2-4-5", "2-3-6", 15.0) == ["2-3-5", "2-4-0", "2-4-1", "2-4-2", "2-4-3", "2-4-4"]
}

test "impossible figures are mended, and never suggested" {
  expect suggested("2-3-8", "2-3-3", 1.0) == ["2-3-3"]
  expect suggested("2-17-0", "2-11-0", 40.0) == ["2-11-0", "2-10-0"]
}

test "two slips aren't suggested" {
  expect suggested("2-3-4", "3-4-4", 4.0) == []
  expect suggested("2-9-4", "2-10-4", 4.0) == []
  expect suggested("2-13-9", "2-3-4", 4.0) == []
}

// Whether one character was changed, dropped or added.
fn is_one_edit(a: Str, b: Str) -> Bool {
  if a.size > b.size { return is_one_edit(b, a) }
  for at in 0..b.size {
    shortened = without(b, at)
    if shortened == a or (a.size == b.size and a != b and shortened == without(a, at)) {
      return true
    }
  }

  false
}

fn without(text: Str, at: Int) -> Text { "{text[..at]}{text[at + 1..]}" }

type Small = u32 where it < 20

test "the suggestions are just the fair values that are one edit away" (
  feet: Small,
  inches: Small,
  eighths: Small,
  mark: Mark,
  center: u8,
  room: u8,
) {
  written = Reading { feet, inches, eighths, mark }
  fair = Estimate { center: 8.0 * F64(center), room: 4.0 * F64(room) + 1.0 }
  var expected = Set<Text>()
  for all_eighths in 0..16 * 96 {
    text = "{all_eighths / 96}-{all_eighths / 8 % 12}-{all_eighths % 8}{mark.sign}"
    sixteenths = 2 * all_eighths + mark.sixteenths
    is_fair = sixteenths >= 0 and (F64(sixteenths) - fair.center).abs() <= fair.room
    if is_fair and is_one_edit(text, "{written}") { expected.add(text) }
  }

  found = suggest(written, fair).map(suggestion => "{suggestion.reading}")
  expect Set.of(found) == expected and found.size == expected.size
}

test "the zeros behind a first digit don't vanish with it" {
  expect suggested(each("102-3-4", "1002-3-4", "2-103-4", "2-3-104"), "2-3-4", 4.0) == []
  expect suggested("100-3-4", "0-3-4", 4.0) == []
  expect suggested("10-3-4", "0-3-4", 4.0) == ["0-3-4"]
  expect suggested("102-3-4", "12-3-4", 4.0) == ["12-3-4"]
}

// Returns every text that's made by changing, dropping or adding one digit anywhere in this one.
fn digit_edits(text: Str) -> Set<Text> {
  var edits = Set<Text>()
  for at in 0..=text.size {
    for digit in 0..=9 { edits.add("{text[..at]}{digit}{text[at..]}") }
    if text.get(at) is some('0'..='9') {
      edits.add(without(text, at))
      for digit in 0..=9 { edits.add("{text[..at]}{digit}{text[at + 1..]}") }
    }
  }

  edits
}

// Its digits are often zeros, as those of a drawn number seldom are.
type Digits = List<Digit> where it.size <= 10
type Digit = zero | other(u8)

test "where every value is fair, a figure of any size gets just the values one edit away" (
  figure: Figure,
  digits: Digits,
  mark: Mark,
) {
  var number = 0
  for digit in digits {
    number = 10 * number + if digit is :other(n) { Int(n) % 10 } else { 0 }
  }

  plain = Reading { feet: 2, inches: 3, eighths: 4, mark }
  written = with_figure(plain, figure, u32.of(number) else u32.max_value())

  // Printing a value again shows whether it was spelled with a leading zero.
  expected = digit_edits("{written}").keys().filter(text => {
    meant = Reading.read(text) else return false
    "{meant}" == text and meant != written and meant.length() is not none
  })

  found = suggest(written, Estimate { center: 0.0, room: 1e15 })
  expect found.map(suggestion => "{suggestion.reading}").sorted() == expected.sorted()
}
