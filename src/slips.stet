// Suggests what a suspect value said before one digit was miscopied.
import ./fairing { Estimate }
import ./lengths { Length, Reading }

pub type Figure = feet | inches | eighths

// `reading` is what would have been meant, if the slip was in this figure.
pub data Suggestion { figure: Figure, reading: Reading, half_width: Length }

pub fn figure_of(reading: Reading, figure: Figure) -> u32 {
  match figure {
    :feet => reading.feet
    :inches => reading.inches
    :eighths => reading.eighths
  }
}

fn with_figure(reading: Reading, figure: Figure, number: u32) -> Reading {
  match figure {
    :feet => Reading { ..reading, feet: number }
    :inches => Reading { ..reading, inches: number }
    :eighths => Reading { ..reading, eighths: number }
  }
}

// Returns the other numbers that are one changed, dropped or added digit away, in rising order.
fn one_digit_away(number: u32) -> List<u32> {
  digits = "{number}"
  var spellings = List<Text>()
  for at in 0..=digits.size {
    for digit in 0..=9 { spellings.push("{digits[..at]}{digit}{digits[at..]}") }
    if at == digits.size { break }
    for digit in 0..=9 { spellings.push("{digits[..at]}{digit}{digits[at + 1..]}") }
    spellings.push("{digits[..at]}{digits[at + 1..]}")
  }

  // Without the 1, 102 is 02. That's two digits away from the 2 that would be suggested.
  spellings.retain(spelling => spelling.size == 1 or not spelling.starts_with("0"))
  var numbers = spellings.filter_map(spelling => u32.of(try spelling.parse_digits(10))).sorted()
  numbers.dedup()
  numbers.filter(other => other != number)
}

// Returns every single-digit slip that would make the value fair, with the closest first.
pub fn suggest(written: Reading, fair: Estimate) -> List<Suggestion> {
  claim every suggestion in result {
    suggestion.reading.length() == suggestion.half_width and fair.admits(suggestion.half_width)
  }

  var suggestions = List<Suggestion>()
  for figure in Figure.all {
    for number in one_digit_away(figure_of(written, figure)) {
      reading = with_figure(written, figure, number)
      half_width = reading.length() else continue
      if fair.admits(half_width) { suggestions.push(Suggestion { figure, reading, half_width }) }
    }
  }

  suggestions.sorted_by(suggestion => fair.strain(suggestion.half_width))
}
