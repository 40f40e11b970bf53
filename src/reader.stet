// Reads the text of a table of offsets. README.md describes the format.
part proofs/reader

import ./hulls { Cell, LevelName, Correction, Edge, Hull, Place, Row, Station }
import ./lengths { Length, Reading, length_in }
import ./format {
  are_heights, are_kept, can_be_corrected, can_be_kept, kept_by, correction_in, have_same_dashes,
  have_same_frame, is_corrected, is_edge, is_row, is_station, is_transcript, records_in, spells,
  spells_edge_height, transcribes,
}

pub data Unreadable { line_number: Int?, problem: Text }

pub Unreadable is Shown {
  fn text(self) -> Text {
    if @line_number is some(number) { "line {number}: {@problem}" } else { @problem }
  }
}

// What's wrong with a record, before its line number is added.
data BadRecord { problem: Text }

// Each line of text is a record, even a blank one, so a record's index gives its line number.
fn BadRecord.at(self, index: Int) -> Unreadable {
  Unreadable { line_number: index + 1, problem: @problem }
}

// A row of half-widths whose line has no heights.
data NoHeights { row: Text }

// The records that have been read so far.
type Draft {
  heights: List<Length> = [],
  stations: List<Station> = [],
  station_names: Set<Text> = Set(),
  edges: List<Edge> = [],
  rows: List<Row> = [],
  row_names: Set<Text> = Set(),
  height_row_by_line: Map<Text, Size> = Map(),
}

// Returns the hull with its accepted corrections in place, and its kept values marked.
pub fn read_hull(text: Str) -> Hull {
  spec records = records_in(text)

  // The whole meaning of a table, in format's terms alone.
  claim if succeeds {
    any written: Hull {
      is_transcript(written, records) and is_corrected(result, written, records)
    }
  }

  // The next three follow from that one only so long as `is_corrected` is defined rightly. They
  // don't use it, so they'd catch a slip there that let an `accept` record do harm: move an edge or
  // fill a dash, make a half-width negative, or change a value when nothing was accepted.
  claim if succeeds {
    format.has_edges(result.edges, records) and format.has_dashes(result, records)
  }

  claim if succeeds { format.only_heights_are_negative(result) }
  claim if succeeds and not records.any(words => format.is_accept(words)) {
    is_transcript(result, records)
  }

  // A cell is kept just if a `keep` record gives the value that it ends up with, and none is stale.
  // No other claim covers `kept`.
  claim if succeeds {
    are_kept(result.kept, result, records) and can_be_kept(result, records)
  }

  // Once the other records have been read, only a faulty `accept` or `keep` record is refused. This
  // is the only claim about failure, and the proof of `accept` needs it. It can't replace the
  // first, since it doesn't say what `as_written` gives.
  claim if records_of(text) returns split and as_written(split) returns written {
    if succeeds {
      can_be_corrected(written, records) and is_corrected(result, written, records)
    } else {
      not can_be_corrected(written, records) or any corrected: Hull {
        is_corrected(corrected, written, records) and not can_be_kept(corrected, records)
      }
    }
  }

  parsed = records_of(text)
  var hull = as_written(parsed)
  apply_corrections(edit hull, parsed)
  hull.kept = kept_places(hull, parsed)
  hull
}

// Returns the words of each line of text.
fn records_of(text: Str) -> List<List<Str>> {
  claim fails == format.has_hidden_record(text)
  claim if succeeds { result == records_in(text) }

  text_lines = text.trim_prefix("\u{feff}").lines()
  if text_lines.find_where(hides_a_record) is some(index) {
    fail BadRecord { problem: "the comment has a line break that isn't LF or CR LF" }.at(index)
  }

  text_lines.map(text_line => text_line.cut('#').0.words().list())
}

// An editor may show each of these as a new line, though a record only ends at LF or CR LF.
const other_breaks: List<Text> = ["\r", "\u{b}", "\u{c}", "\u{85}", "\u{2028}", "\u{2029}"]

// What follows such a break would look like a record, but be skipped as part of the comment.
fn hides_a_record(text_line: Str) -> Bool {
  claim result == format.hides_a_record(text_line)

  comment = text_line.trim_end().cut('#').1 else return false
  other_breaks.any(other => comment.contains(other))
}

// Returns the hull as it was copied, before any correction.
fn as_written(records: [List<Str>]) -> Hull {
  claim if succeeds { is_transcript(result, records) }
  claim if succeeds {
    records.size > 0 and every words in records { format.is_known(words) }
  }

  draft = drafted(records)
  height_rows = draft.height_rows() catch e {
    index = records.find_where(words => words is ["line", name, ..] and name == e.row)
    fail Unreadable { line_number: index.map(at => at + 1), problem: "{e.row} needs a height row" }
  }

  Hull {
    heights: draft.heights,
    stations: draft.stations,
    edges: draft.edges,
    rows: draft.rows,
    height_rows,
  }
}

fn drafted(records: [List<Str>]) -> Draft {
  claim if succeeds {
    transcribes(result.heights, result.stations, result.edges, result.rows, records)
  }

  var draft = Draft {}
  for index, words in records {
    invariant transcribes(draft.heights, draft.stations, draft.edges, draft.rows, records[..index])

    draft.add(words) catch e { fail e.at(index) }
  }

  if draft.stations.is_empty() {
    fail Unreadable { line_number: none, problem: "there are no stations" }
  }

  draft
}

fn Draft.height_rows(self) -> List<Size> {
  claim succeeds == every row in @rows { @height_row_by_line.has(row.line_name()) }
  claim if succeeds {
    result.size == @rows.size
      and every at, row in @rows { @height_row_by_line.get(row.line_name()) == result[at] }
  }

  @rows.map(row => @height_row_by_line.get(row.line_name()) else fail NoHeights { row: row.name })
}

fn apply_corrections(edit hull: Hull, records: [List<Str>]) {
  claim succeeds == can_be_corrected(old hull, records)
  claim if succeeds { is_corrected(hull, old hull, records) }
  claim have_same_dashes(hull, old hull)
  claim if succeeds and format.only_heights_are_negative(old hull) {
    format.only_heights_are_negative(hull)
  }

  for index, words in records {
    invariant have_same_dashes(hull, old hull)
    invariant if format.only_heights_are_negative(old hull) {
      format.only_heights_are_negative(hull)
    }

    invariant is_corrected(hull, old hull, records[..index])

    if words is not ["accept", ..] { continue }
    proof same_frame_same_correction(hull, old hull, words)
    apply_correction(edit hull, words) catch e { fail e.at(index) }
  }
}

fn kept_places(hull: Hull, records: [List<Str>]) -> Set<Place> {
  claim succeeds == can_be_kept(hull, records)
  claim if succeeds { are_kept(result, hull, records) }

  var kept = Set<Place>()
  for index, words in records {
    if words is not ["keep", ..] { continue }
    place = kept_place(hull, words) catch e { fail e.at(index) }
    kept.add(place)
  }

  kept
}

fn Draft.add(edit self, words: [Str]) {
  claim if succeeds { format.is_known(words) }
  claim if succeeds {
    if words is ["heights", ..] {
      (old @heights).is_empty() and are_heights(@heights, words[1..])
    } else {
      @heights == old @heights
    }
  }

  claim if succeeds {
    if words is ["station", ..] {
      (old @edges).is_empty()
        and @stations.last() is some(added)
        and @stations == old @stations + [added]
        and is_station(added, words[1..])
    } else {
      @stations == old @stations
    }
  }

  claim if succeeds {
    if words is ["edge", ..] {
      @edges.last() is some(added) and @edges == old @edges + [added] and is_edge(added, words[1..])
    } else {
      @edges == old @edges
    }
  }

  claim if succeeds {
    if words is ["line", ..] {
      @rows.last() is some(added) and @rows == old @rows + [added] and is_row(added, words[1..])
    } else {
      @rows == old @rows
    }
  }

  match words {
    [] | ["accept", ..] | ["keep", ..] => {}  // These wait until the whole hull has been read.
    ["heights", ..] => @add_heights(words[1..])
    ["station", name, position, ..] => @add_station(name, position, words[3..])
    ["station", ..] => fail BadRecord { problem: "expected station NAME POSITION HALF-WIDTH..." }
    ["line", name, ..] => @add_row(name, words[2..])
    ["line"] => fail BadRecord {
      problem: "expected line NAME.height or NAME.half-width, and values",
    }
    ["edge", ..] => @add_edge(words[1..])
    [word, ..] => fail BadRecord {
      problem: "expected heights, station, line, edge, accept or keep, but found {word}",
    }
  }
}

fn Draft.add_heights(edit self, words: [Str]) {
  claim if succeeds { (old @heights).is_empty() and are_heights(@heights, words) }

  if not @heights.is_empty() { fail BadRecord { problem: "the heights were already given" } }
  if words.is_empty() { fail BadRecord { problem: "expected heights HEIGHT..." } }

  for word in words {
    height = read_length(word)
    if not continues(@heights.last_items(2), height) {
      fail BadRecord { problem: "the height {word} is repeated or out of order" }
    }

    @heights.push(height)
  }
}

fn Draft.add_station(edit self, name: Str, position_word: Str, words: [Str]) {
  if @heights.is_empty() { fail BadRecord { problem: "the heights have to come first" } }
  if not @edges.is_empty() {
    fail BadRecord { problem: "the stations have to come before any edge" }
  }

  if not @rows.is_empty() {
    fail BadRecord { problem: "the stations have to come before any line" }
  }

  if name.char_list().any(c => c.is_unsafe_to_print()) {
    fail BadRecord { problem: "the station's name has a control character" }
  }

  if @station_names.has(name) {
    fail BadRecord { problem: "there's already a station {name}" }
  }

  if words.size != @heights.size {
    expected = @heights.size.with_noun("half-width", "half-widths")
    fail BadRecord { problem: "expected {expected} after the position, but found {words.size}" }
  }

  position = read_length(position_word)
  if not continues(@stations.last_items(2).map(station => station.position), position) {
    fail BadRecord { problem: "the position {position_word} is repeated or out of order" }
  }

  @station_names.add(name)
  cells = words.map(word => read_cell(word, is_height: false))
  @stations.push(Station { name, position, cells })
}

fn Draft.add_row(edit self, name: Str, words: [Str]) {
  if @stations.is_empty() {
    fail BadRecord { problem: "the stations have to come before any line" }
  }

  (line, some("height" | "half-width")) = name.cut('.')
    else fail BadRecord { problem: "expected NAME.height or NAME.half-width, but found {name}" }
  if not is_line_name(line) {
    fail BadRecord {
      problem: "a line's name has to be ASCII letters, digits and hyphens, and begin with a letter",
    }
  }

  if @row_names.has(name) { fail BadRecord { problem: "there's already a row {name}" } }
  if words.size != @stations.size {
    expected = @stations.size.with_noun("value", "values")
    fail BadRecord { problem: "expected {expected} after {name}, but found {words.size}" }
  }

  is_height = name.ends_with(".height")
  if is_height { @height_row_by_line[line] = @rows.size }
  @row_names.add(name)
  @rows.push(Row { name, cells: words.map(word => read_cell(word, is_height)) })
}

fn is_line_name(word: Str) -> Bool {
  hulls.begins_with_letter(word) and word.bytes.all(c => c.is_letter() or c.is_digit() or c == '-')
}

fn Draft.add_edge(edit self, words: [Str]) {
  count = @stations.size
  if count == 0 {
    fail BadRecord { problem: "the stations have to come before any edge" }
  }

  edge: Edge = match words {
    ["across", position] => :across(read_length(position))
    ["along", name] if is_line_name(name) => {
      row = @height_row_by_line.get(name)
        else fail BadRecord { problem: "there's no earlier row {name}.height" }
      :along_line(name, row)
    }
    ["along", height] => :along(List.filled(count, read_edge_height(height)))
    ["along", ..] if words.size - 1 == count => :along(words[1..].map(read_edge_height))
    ["along", ..] => fail BadRecord {
      problem: "expected one height, or one for each station, but found {words.size - 1}",
    }
    else => fail BadRecord { problem: "expected edge along HEIGHT..., or edge across POSITION" }
  }

  @edges.push(edge)
}

fn read_edge_height(word: Str) -> Length? {
  claim if succeeds { spells_edge_height(word, result) }

  if is_dash(word) { none } else { read_length(word) }
}

// Heights and positions may rise or fall, but can't stop or turn back.
fn continues(earlier: [Length], next: Length) -> Bool {
  last = earlier.last() else return true
  step = next.sixteenths - last.sixteenths
  step != 0
    and (earlier.size == 1 or step.sign() == (last.sixteenths - earlier[0].sixteenths).sign())
}

fn read_length(word: Str) -> Length { Length.read(word) else fail not_a_length(word) }

fn not_a_length(word: Str) -> BadRecord {
  BadRecord { problem: "{word} isn't a length in feet-inches-eighths, such as 2-3-4" }
}

// A hyphen, an en dash or an em dash, or a run of them.
fn is_dash(word: Str) -> Bool {
  claim result == format.is_dash(word)

  word.char_list().all(c => c is '-' | '–' | '—')
}

fn read_cell(word: Str, is_height: Bool) -> Cell {
  claim if is_dash(word) { succeeds and result is :dash }
  claim if word == "-" { succeeds and result is :dash }  // This one doesn't rest on `is_dash`.
  claim if succeeds { spells(word, result, is_height) }

  if is_dash(word) { return :dash }
  :written(figures_in(word, is_height)
    else fail BadRecord { problem: "{word} isn't a dash, or feet-inches-eighths such as 2-3-4" })
}

// The record repeats the value that it replaces, so that it can't undo a later edit to the table.
fn apply_correction(edit hull: Hull, words: [Str]) {
  require words is ["accept", ..]
  claim succeeds
    == (correction_in(old hull, words) is some(asked)
      and (old hull).cell(asked.place) == :written(asked.copied))
  claim have_same_frame(hull, old hull) and have_same_dashes(hull, old hull)
  claim if succeeds and correction_in(old hull, words) is some(asked) {
    every place: Place {
      if hull.has(place) {
        hull.cell(place)
          == if place == asked.place { :written(asked.meant) } else { (old hull).cell(place) }
      }
    }
  }

  [_, name, level_word, copied, meant] = words
    else fail BadRecord { problem: "expected accept STATION HEIGHT OLD NEW" }
  (place, level_name) = read_place(hull, name, level_word)
  is_height = hull.holds_height(place)
  correction = Correction {
    place,
    copied: read_figures(copied, is_height),
    meant: read_figures(meant, is_height),
  }

  if correction.meant.length() is none { fail BadRecord { problem: "{meant} is impossible" } }
  if not hull.correct(correction) { fail not_in_cell(copied, name, level_name, level_word) }
}

// The record repeats the cell's value, so that it can't let off another that's typed there later.
fn kept_place(hull: Hull, words: [Str]) -> Place {
  require words is ["keep", ..]
  claim if succeeds { kept_by(hull, words) == result } else { kept_by(hull, words) is none }

  [_, name, level_word, value] = words
    else fail BadRecord { problem: "expected keep STATION HEIGHT VALUE" }
  (place, level_name) = read_place(hull, name, level_word)
  reading = read_figures(value, hull.holds_height(place))
  if reading.length() is none { fail BadRecord { problem: "{value} is impossible" } }
  if hull.cell(place) != :written(reading) { fail not_in_cell(value, name, level_name, level_word) }
  place
}

fn read_place(hull: Hull, name: Str, level_word: Str) -> (Place, LevelName) {
  spec named = format.place_in(hull, name, level_word)
  claim if succeeds { named == result.0 } else { named is none }

  level_name = LevelName.read(level_word) else fail not_a_length(level_word)
  place = hull.find_place(name, level_name)
    else fail BadRecord { problem: hulls.no_such_place(name, level_name, level_word) }
  (place, level_name)
}

fn not_in_cell(value: Str, name: Str, level_name: LevelName, level_word: Str) -> BadRecord {
  BadRecord { problem: "station {name} doesn't have {value} at {level_name.kind()} {level_word}" }
}

fn read_figures(word: Str, is_height: Bool) -> Reading {
  figures_in(word, is_height)
    else fail BadRecord { problem: "{word} isn't feet-inches-eighths, such as 2-3-4" }
}

// Only a height may be negative.
fn figures_in(word: Str, is_height: Bool) -> Reading? {
  reading = try Reading.read(word)
  if reading.is_negative and not is_height { none } else { reading }
}
