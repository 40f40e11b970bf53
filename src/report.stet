// Words the list of suspects.
import ./fairing { Estimate, Fit }
import ./hulls { Hull, Place }
import ./lengths { Length, Reading, Sixteenths }
import ./slips { Suggestion }
import ./verdicts { Findings, Suspect }

pub fn describe(hull: Hull, findings: Findings) -> Text {
  claim every suspect in findings.suspects { result.contains(opening(hull, suspect)) }
  claim every place in findings.unchecked { result.contains("{label(hull, place)}\n") }
  claim every place in findings.loose { result.contains("{label(hull, place)}\n") }
  claim every place in findings.kept_far { result.contains("{label(hull, place)}\n") }

  describe_suspects(hull, findings.suspects)
    + describe_places(hull, findings.unchecked, "with too few neighbors to check")
    + describe_places(hull, findings.loose, "with curves too loose to check")
    + describe_places(hull, findings.kept_far, "kept, though over six inches from the curves")
}

fn describe_suspects(hull: Hull, found: [Suspect]) -> Text {
  claim every suspect in found { result.contains(opening(hull, suspect)) }

  if found.is_empty() { return "No suspects.\n" }
  var text = "{found.size.with_noun("suspect", "suspects")}:\n"
  for suspect in found {
    text.add(opening(hull, suspect))
    text.add(advice(hull, suspect))
    if suspect.stand_in is some(place) {
      text.add("  or the mistake may be at {label(hull, place)}\n")
    }
  }

  text
}

fn describe_places(hull: Hull, places: [Place], reason: Str) -> Text {
  claim every place in places { result.contains("{label(hull, place)}\n") }

  if places.is_empty() { return "" }
  var text = "\n{places.size.with_noun("value", "values")} {reason}:\n"
  for place in places { text.add("{label(hull, place)}\n") }
  text
}

pub fn label(hull: Hull, place: Place) -> Text {
  station = hull.stations[place.station].name
  if hull.row_at(place.level) is some(row) { return "station {station}, {hull.rows[row].name}" }
  "station {station}, height {hull.heights[place.level]}"
}

fn opening(hull: Hull, suspect: Suspect) -> Text {
  fault = if suspect.reading.length() is none { "is impossible" } else { "makes a bump" }
  "{label(hull, suspect.place)}: {suspect.reading} {fault}\n"
}

fn advice(hull: Hull, suspect: Suspect) -> Text {
  fit = suspect.fit else return "  it has too few neighbors to suggest a value\n"
  var text = match hull.part_of(suspect.place) {
    :main_table =>
      "  {curve_says("waterline", fit.waterline)}, and {curve_says("section", fit.section)}\n"
    :lines => "  {curve_says("line", fit.waterline)}\n"
  }

  suggestions = suspect.suggestions()
  if suggestions.is_empty() { text.add("  no single-digit slip explains it\n") }
  for suggestion in suggestions {
    text.add("  {describe_suggestion(suspect.reading, suggestion)}\n")
  }

  text
}

fn curve_says(direction: Str, estimate: Estimate?) -> Text {
  found = estimate else return "the {direction} has no curve"
  nearest = found.center.round().to_int() else return "the {direction} is off the scale"
  sixteenths = Sixteenths.of(nearest) else return "the {direction} is off the scale"
  "the {direction} gives {Length { sixteenths }}"
}

fn describe_suggestion(written: Reading, suggestion: Suggestion) -> Text {
  meant = slips.figure_of(suggestion.reading, suggestion.figure)
  copied = slips.figure_of(written, suggestion.figure)
  "perhaps {suggestion.reading}, with {meant} copied as {copied} in the {suggestion.figure.name}"
}
