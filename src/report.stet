// Words the list of suspects.
import ./fairing { Estimate, Fit }
import ./hulls { Hull, Place }
import ./lengths { Length, Reading, Sixteenths }
import ./slips { Suggestion }
import ./suspects { Findings, Suspect }

pub fn describe(hull: Hull, findings: Findings) -> Text {
  count = findings.suspects.size
  var text = if count == 0 {
    "No suspects.\n"
  } else {
    "{count.with_noun("suspect", "suspects")}:\n"
  }

  for suspect in findings.suspects { text.add(describe_suspect(hull, suspect)) }

  if not findings.unchecked.is_empty() {
    values = findings.unchecked.size.with_noun("value", "values")
    text.add("\n{values} with too few neighbors to check:\n")
    for place in findings.unchecked { text.add("{label(hull, place)}\n") }
  }

  text
}

pub fn label(hull: Hull, place: Place) -> Text {
  "station {hull.stations[place.station].name}, height {hull.heights[place.level]}"
}

fn describe_suspect(hull: Hull, suspect: Suspect) -> Text {
  fault = if suspect.reading.length() is none { "is impossible" } else { "makes a bump" }
  var text = "{label(hull, suspect.place)}: {suspect.reading} {fault}\n"
  fit = suspect.fit else return text + "  it has too few neighbors to suggest a value\n"

  text.add("  {curve_says("waterline", fit.waterline)}, and {curve_says("section", fit.section)}\n")
  suggestions = suspect.suggestions()
  if suggestions.is_empty() { text.add("  no single-digit slip explains it\n") }
  for suggestion in suggestions {
    text.add("  {describe_suggestion(suspect.reading, suggestion)}\n")
  }

  text
}

fn curve_says(direction: Str, estimate: Estimate?) -> Text {
  found = estimate else return "the {direction} has no curve"
  nearest = found.center.round().to_int() else return "the {direction} is off the scale"
  sixteenths = Sixteenths.of(nearest) else return "the {direction} is off the scale"
  "the {direction} gives {Length { sixteenths }}"
}

fn describe_suggestion(written: Reading, suggestion: Suggestion) -> Text {
  meant = slips.figure_of(suggestion.reading, suggestion.figure)
  copied = slips.figure_of(written, suggestion.figure)
  "perhaps {suggestion.reading}, with {meant} copied as {copied} in the {suggestion.figure.name}"
}
