import ./lengths { Mark }
import ./samples { reading }

// The suggestions for a value, when the curves give `center` to within `allowance` sixteenths.
fn suggested(written: Str, center: Str, allowance: F64) -> List<Text> {
  length = Length.read(center) else panic("it's a length")
  fair = Estimate { center: F64(length.sixteenths), allowance }
  suggest(reading(written), fair).map(suggestion => "{suggestion.reading}")
}

test "a digit may have been changed in any figure" {
  expect suggested("7-3-4", "1-3-4", 4.0) == ["1-3-4"]
  expect suggested("2-8-4+", "2-3-5", 4.0) == ["2-3-4+"]
  expect suggested("2-3-7", "2-3-1", 1.0) == ["2-3-1"]
}

test "a digit may have been dropped or added" {
  expect suggested("2-1-4", "2-11-4", 4.0) == ["2-11-4"]
  expect suggested("2-0-4", "2-10-4", 4.0) == ["2-10-4"]
  expect suggested("22-3-4", "2-3-4", 4.0) == ["2-3-4"]
}

test "the closest suggestion comes first" {
  expect suggested("2-4-5", "2-3-6", 15.0) == ["2-3-5", "2-4-0", "2-4-1", "2-4-2", "2-4-3", "2-4-4"]
}

test "impossible figures are mended, and never suggested" {
  expect suggested("2-3-8", "2-3-3", 1.0) == ["2-3-3"]
  expect suggested("2-17-0", "2-11-0", 40.0) == ["2-11-0", "2-10-0"]
}

test "two slips aren't suggested" {
  expect suggested("2-3-4", "3-4-4", 4.0) == []
  expect suggested("2-9-4", "2-10-4", 4.0) == []
  expect suggested("2-13-9", "2-3-4", 4.0) == []
}

// Whether one character was changed, dropped or added.
fn is_one_edit(a: Str, b: Str) -> Bool {
  if a.size > b.size { return is_one_edit(b, a) }
  for at in 0..b.size {
    shortened = without(b, at)
    if shortened == a or (a.size == b.size and a != b and shortened == without(a, at)) {
      return true
    }
  }

  false
}

fn without(text: Str, at: Int) -> Text { "{text[..at]}{text[at + 1..]}" }

type Small = u32 where it < 20

test "the suggestions are just the fair values that are one edit away" (
  feet: Small,
  inches: Small,
  eighths: Small,
  mark: Mark,
  center: u8,
  allowance: u8,
) {
  written = Reading { feet, inches, eighths, mark }
  fair = Estimate { center: 8.0 * F64(center), allowance: 4.0 * F64(allowance) + 1.0 }
  var expected = Set<Text>()
  for all_eighths in 0..16 * 96 {
    text = "{all_eighths / 96}-{all_eighths / 8 % 12}-{all_eighths % 8}{mark.sign}"
    sixteenths = 2 * all_eighths + mark.sixteenths
    is_fair = sixteenths >= 0 and (F64(sixteenths) - fair.center).abs() <= fair.allowance
    if is_fair and is_one_edit(text, "{written}") { expected.add(text) }
  }

  found = suggest(written, fair).map(suggestion => "{suggestion.reading}")
  expect Set.of(found) == expected and found.size == expected.size
}
