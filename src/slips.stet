// Suggests what a suspect value said before one digit was miscopied.
import ./fairing { Estimate }
import ./lengths { Length, Reading }

pub type Figure = feet | inches | eighths

// `reading` is what would have been meant, if the slip was in this figure.
pub data Suggestion { figure: Figure, reading: Reading, value: Length }

pub fn figure_of(reading: Reading, figure: Figure) -> u32 {
  match figure {
    :feet => reading.feet
    :inches => reading.inches
    :eighths => reading.eighths
  }
}

fn with_figure(reading: Reading, figure: Figure, number: u32) -> Reading {
  match figure {
    :feet => Reading { ..reading, feet: number }
    :inches => Reading { ..reading, inches: number }
    :eighths => Reading { ..reading, eighths: number }
  }
}

spec fn drops_one(longer: [u8], shorter: [u8]) -> Bool {
  any at in 0..longer.size { shorter == longer[..at] + longer[at + 1..] }
}

spec fn changes_one(a: [u8], b: [u8]) -> Bool {
  a.size == b.size and a != b and any at in 0..a.size { b == a[..at] + [b[at]] + a[at + 1..] }
}

// Whether two numbers, as they're printed, differ by one changed, dropped or added digit.
spec fn differ_by_a_digit(a: Int, b: Int) -> Bool {
  changes_one(decimal(a), decimal(b))
    or drops_one(decimal(a), decimal(b))
    or drops_one(decimal(b), decimal(a))
}

// The figure that the suggestion names is one digit away, and all the rest is as it was written.
pub spec fn is_one_slip(written: Reading, suggestion: Suggestion) -> Bool {
  meant = suggestion.reading
  match suggestion.figure {
    :feet => differ_by_a_digit(written.feet, meant.feet)
      and meant == Reading { ..written, feet: meant.feet }
    :inches => differ_by_a_digit(written.inches, meant.inches)
      and meant == Reading { ..written, inches: meant.inches }
    :eighths => differ_by_a_digit(written.eighths, meant.eighths)
      and meant == Reading { ..written, eighths: meant.eighths }
  }
}

// Returns the other numbers that are one changed, dropped or added digit away, in rising order.
fn one_digit_away(number: u32) -> List<u32> {
  claim every other in result { differ_by_a_digit(number, other) }

  var numbers = respellings("{number}").filter_map(spelling => number_spelled(spelling)).sorted()
  numbers.dedup()
  numbers.filter(other => other != number)
}

spec fn is_respelling(digits: [u8], spelling: [u8]) -> Bool {
  spelling == digits
    or changes_one(digits, spelling)
    or drops_one(digits, spelling)
    or drops_one(spelling, digits)
}

fn respellings(digits: Str) -> List<Text> {
  claim every spelling in result { is_respelling(digits, spelling) }

  var spellings = List<Text>()
  for at in 0..=digits.size {
    for digit in 0..=9 { spellings.push("{digits[..at]}{digit}{digits[at..]}") }
    if at == digits.size { break }
    for digit in 0..=9 { spellings.push("{digits[..at]}{digit}{digits[at + 1..]}") }
    spellings.push("{digits[..at]}{digits[at + 1..]}")
  }

  spellings
}

fn number_spelled(spelling: Str) -> u32? {
  claim if result is some(number) { decimal(number) == spelling }

  // Without the 1, 102 is 02. That's two digits away from the 2 that would be suggested.
  if spelling.size > 1 and spelling.starts_with("0") { return none }
  proof one_decimal(spelling)
  u32.of(try spelling.parse_digits(10))
}

// Returns every single-digit slip that would make the value fair, with the closest first.
pub fn suggest(written: Reading, fair: Estimate) -> List<Suggestion> {
  claim every suggestion in result { is_one_slip(written, suggestion) }
  claim every suggestion in result {
    suggestion.reading.length() == suggestion.value and fair.admits(suggestion.value)
  }

  var suggestions = List<Suggestion>()
  for figure in Figure.all {
    for number in one_digit_away(figure_of(written, figure)) {
      reading = with_figure(written, figure, number)
      value = reading.length() else continue
      if fair.admits(value) { suggestions.push(Suggestion { figure, reading, value }) }
    }
  }

  suggestions.sorted_by(suggestion => fair.strain(suggestion.value))
}
