// Accepts a suggestion, by adding a line to the table's text.
import ./fairing { Tolerance }
import ./lengths { Length }
import ./reader
import ./report
import ./suspects

pub data Request { station: Text, height: Length, half_width: Length }

pub data Refused { reason: Text }

pub Refused is Shown {
  fn text(self) -> Text { @reason }
}

// Returns the table's new text. It's unchanged if the cell already has that value, so that a
// command that was interrupted can be run again.
pub fn accept(text: Str, request: Request, tolerance: Tolerance) -> Text {
  // All that the designer wrote is still there, the miscopied value included.
  claim if succeeds { result.starts_with(text) }

  hull = reader.read_hull(text)
  place = hull.find_place(request.station, request.height) else fail Refused {
    reason: "the table has no station {request.station} with a height {request.height}",
  }

  if hull.cell(place).half_width() == request.half_width { return text }

  label = report.label(hull, place)
  findings = suspects.find(hull, tolerance)
  suspect = findings.suspects.first_where(each => each.place == place)
    else fail Refused { reason: "{label} isn't a suspect" }
  suggestions = suspect.suggestions()
  suggestion = suggestions.first_where(each => each.half_width == request.half_width)
    else fail Refused { reason: "{request.half_width} isn't a suggestion for {label}" }

  with_line(
    text,
    "accept {request.station} {request.height} {suspect.reading} {suggestion.reading}",
  )
}

// Adds a line, and ends it as the text's other lines end.
fn with_line(text: Str, line: Str) -> Text {
  ending = if text.contains("\r\n") { "\r\n" } else { "\n" }
  gap = if text.ends_with("\n") { "" } else { ending }
  text + gap + line + ending
}
