// Accepts a suggestion, by adding a record to the table's text.
part proofs/accepting

import ./fairing { Tolerance }
import ./format
import ./hulls { LevelName, Correction, Hull, Place }
import ./lengths { Length, Reading, is_word }
import ./reader
import ./report
import ./suspects
import ./verdicts { Findings }

pub data Request { station: Text, level_name: LevelName, value: Length }

pub data Refused { reason: Text }

pub Refused is Shown {
  fn text(self) -> Text { @reason }
}

// The cell that the request names has the value that it asks for, and nothing else has changed.
spec fn grants(request: Request, before: Hull, after: Hull) -> Bool {
  before.find_place(request.station, request.level_name) is some(place)
    and format.differs_only_at(after, before, place)
    and after.cell(place).value() == request.value
}

spec fn is_suggested(request: Request, hull: Hull, findings: Findings) -> Bool {
  any suspect in findings.suspects {
    hull.find_place(request.station, request.level_name) == suspect.place
      and any suggestion in suspect.suggestions() { suggestion.value == request.value }
  }
}

// Returns the table's new text. It's unchanged if the cell already has that value, so that a
// command that was interrupted can be run again.
pub fn accept(text: Str, request: Request, tolerance: Tolerance) -> Text {
  // All that the designer wrote is still there, the miscopied value included.
  claim if succeeds { result.starts_with(text) }

  // The new text can be read, and differs from the old in that one cell alone.
  claim if succeeds { reader.read_hull(result) never fails }
  claim if succeeds and reader.read_hull(result) returns after {
    grants(request, reader.read_hull(text), after)
  }

  claim if succeeds and result != text {
    is_suggested(request, reader.read_hull(text), suspects.find(reader.read_hull(text), tolerance))
  }

  // A kept value is never changed.
  claim if succeeds
      and reader.read_hull(text) returns before
      and before.find_place(request.station, request.level_name) is some(named)
      and before.kept.has(named) {
    result == text
  }

  hull = reader.read_hull(text)
  place = hull.find_place(request.station, request.level_name) else fail Refused {
    reason: hulls.no_such_place(request.station, request.level_name, "{request.level_name}"),
  }

  if hull.cell(place).value() == request.value { return text }

  label = report.label(hull, place)
  findings = suspects.find(hull, tolerance)
  suspect = findings.suspects.first_where(each => each.place == place)
    else fail Refused { reason: "{label} isn't a suspect" }
  suggestions = suspect.suggestions()
  suggestion = suggestions.first_where(each => each.value == request.value)
    else fail Refused { reason: "{request.value} isn't a suggestion for {label}" }

  text_line =
    accept_record(request.station, request.level_name, suspect.reading, suggestion.reading)
  longer = with_record(text, text_line)
  spec correction = Correction { place, copied: suspect.reading, meant: suggestion.reading }
  proof reader.names_are_words(text, hull, place)
  proof record_reads_back(hull, request, correction, text_line)
  proof reader.one_more_accept(text, longer, format.words_in(text_line), hull, correction)
  longer
}

fn accept_record(station: Str, level_name: LevelName, copied: Reading, meant: Reading) -> Text {
  "accept {station} {level_name} {copied} {meant}"
}

// Adds a line of text, and ends it as the others end.
fn with_record(text: Str, text_line: Str) -> Text {
  claim result.starts_with(text)
  claim if not text_line.has('\n') and format.records_in(text).size > 0 {
    format.records_in(result) == format.records_in(text) + [format.words_in(text_line)]
      and if not text_line.has('#') {
        format.has_hidden_record(result) == format.has_hidden_record(text)
      }
  }

  ending = if text.contains("\r\n") { "\r\n" } else { "\n" }
  gap = if text.ends_with("\n") { "" } else { ending }
  longer = text + gap + text_line + ending
  prove if not text_line.has('\n') and format.records_in(text).size > 0 {
    format.records_in(longer) == format.records_in(text) + [format.words_in(text_line)]
      and if not text_line.has('#') {
        format.has_hidden_record(longer) == format.has_hidden_record(text)
      }
  } by {
    format.one_more_record(text, gap, text_line, ending, longer)
  }

  longer
}
