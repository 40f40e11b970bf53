// What the text of a table means, for claims. None of this runs: the reader is proved against it.
part proofs/format

import ./hulls { Cell, Correction, Edge, Hull, Place, Row, Station }
import ./lengths { Length, is_word, length_in, reading_in }

// A record is the words of a line of text, before any comment.
pub spec fn records_in(text: Str) -> [[[u8]]] {
  text.trim_prefix("\u{feff}").lines().map(text_line => words_in(text_line))
}

pub spec fn words_in(text_line: [u8]) -> [[u8]] { text_line.cut('#').0.word_list() }

// Whether a comment runs on past something that an editor may show as a new line.
pub spec fn hides_a_record(text_line: [u8]) -> Bool {
  text_line.trim_end_chars(ascii_set(" \t\n\r\u{c}")).cut('#').1 is some(comment)
    and any other in ["\r", "\u{b}", "\u{c}", "\u{85}", "\u{2028}", "\u{2029}"] {
      comment.contains(other)
    }
}

pub spec fn has_hidden_record(text: Str) -> Bool {
  text.trim_prefix("\u{feff}").lines().any(text_line => hides_a_record(text_line))
}

spec fn of_kind(records: [[[u8]]], kind: [u8]) -> [[[u8]]] {
  records.filter(words => words.size > 0 and words[0] == kind)
}

// Hyphens, en dashes and em dashes.
pub spec fn is_dash(word: [u8]) -> Bool {
  every code in utf8_chars(word) { code is 0x2d | 0x2013 | 0x2014 }
}

pub spec fn spells(word: [u8], cell: Cell, is_height: Bool) -> Bool {
  match cell {
    :dash => is_dash(word)
    :written(reading) =>
      not is_dash(word) and reading_in(word) == reading and (is_height or not reading.is_negative)
  }
}

pub spec fn spells_edge_height(word: [u8], height: Length?) -> Bool {
  if is_dash(word) { height is none } else { height is not none and length_in(word) == height }
}

// These four take the words that follow the record's first.
pub spec fn are_heights(heights: [Length], words: [[u8]]) -> Bool {
  words.size > 0
    and words.size == heights.size
    and every level, height in heights { length_in(words[level]) == height }
}

pub spec fn is_station(station: Station, words: [[u8]]) -> Bool {
  words.size == 2 + station.cells.size
    and not station.is_in_doubt
    and words[0] == station.name
    and length_in(words[1]) == station.position
    and every level, cell in station.cells { spells(words[2 + level], cell, is_height: false) }
}

pub spec fn is_row(row: Row, words: [[u8]]) -> Bool {
  words.size == 1 + row.cells.size
    and words[0] == row.name
    and every station, cell in row.cells { spells(words[1 + station], cell, row.is_height()) }
}

pub spec fn is_edge(edge: Edge, words: [[u8]]) -> Bool {
  match edge {
    :across(position) =>
      words.size == 2 and words[0] == "across" and length_in(words[1]) == position
    :along_line(name, _) => words.size == 2 and words[0] == "along" and words[1] == name
    :along(heights) => (words.size == 2 or words.size == 1 + heights.size)
      and words[0] == "along"
      and every station, height in heights {
        spells_edge_height(words[if words.size == 2 { 1 } else { 1 + station }], height)
      }
  }
}

pub spec fn has_heights(heights: [Length], records: [[[u8]]]) -> Bool {
  found = of_kind(records, "heights")
  if heights.size == 0 {
    found.size == 0
  } else {
    found.size == 1 and are_heights(heights, found[0][1..])
  }
}

pub spec fn has_stations(stations: [Station], records: [[[u8]]]) -> Bool {
  found = of_kind(records, "station")
  found.size == stations.size
    and every at, station in stations { is_station(station, found[at][1..]) }
}

pub spec fn has_edges(edges: [Edge], records: [[[u8]]]) -> Bool {
  found = of_kind(records, "edge")
  found.size == edges.size and every at, edge in edges { is_edge(edge, found[at][1..]) }
}

pub spec fn has_rows(rows: [Row], records: [[[u8]]]) -> Bool {
  found = of_kind(records, "line")
  found.size == rows.size and every at, row in rows { is_row(row, found[at][1..]) }
}

pub spec fn transcribes(
  heights: [Length],
  stations: [Station],
  edges: [Edge],
  rows: [Row],
  records: [[[u8]]],
) -> Bool {
  has_heights(heights, records)
    and has_stations(stations, records)
    and has_edges(edges, records)
    and has_rows(rows, records)
}

// The hull has just what the records say, in their order, leaving `accept` and `keep` records
// aside.
pub spec fn is_transcript(hull: Hull, records: [[[u8]]]) -> Bool {
  transcribes(hull.heights, hull.stations, hull.edges, hull.rows, records)
}

// The two have the same heights, stations, edges and rows, and may differ only in their cells.
pub spec fn have_same_frame(a: Hull, b: Hull) -> Bool {
  a.heights == b.heights
    and a.edges == b.edges
    and a.stations.size == b.stations.size
    and every at, station in a.stations {
      station.name == b.stations[at].name
        and station.position == b.stations[at].position
        and station.is_in_doubt == b.stations[at].is_in_doubt
    }
    and a.height_rows == b.height_rows
    and a.rows.size == b.rows.size
    and every at, row in a.rows { row.name == b.rows[at].name }
}

pub spec fn have_same_dashes(a: Hull, b: Hull) -> Bool {
  every place: Place {
    if a.has(place) and b.has(place) { (a.cell(place) is :dash) == (b.cell(place) is :dash) }
  }
}

pub spec fn only_heights_are_negative(hull: Hull) -> Bool {
  every place: Place {
    if hull.has(place) and hull.cell(place) is :written(reading) and reading.is_negative {
      hull.holds_height(place)
    }
  }
}

// The hull has a dash just where the record of its station or its row has one.
pub spec fn has_dashes(hull: Hull, records: [[[u8]]]) -> Bool {
  stations = of_kind(records, "station")
  rows = of_kind(records, "line")
  every place: Place {
    if hull.has(place) {
      if hull.row_at(place.level) is some(row) {
        agrees_on_dash(hull.cell(place), rows, row, 2 + place.station)
      } else {
        agrees_on_dash(hull.cell(place), stations, place.station, 3 + place.level)
      }
    }
  }
}

spec fn agrees_on_dash(cell: Cell, records: [[[u8]]], record: Int, at: Int) -> Bool {
  records.get(record) is some(words)
    and words.get(at) is some(word)
    and (cell is :dash) == is_dash(word)
}

// The record is blank, or of one of the six kinds.
pub spec fn is_known(words: [[u8]]) -> Bool {
  words.size == 0
    or words[0] == "heights"
    or words[0] == "station"
    or words[0] == "line"
    or words[0] == "edge"
    or words[0] == "accept"
    or words[0] == "keep"
}

pub spec fn is_accept(words: [[u8]]) -> Bool { words.size > 0 and words[0] == "accept" }

pub spec fn is_keep(words: [[u8]]) -> Bool { words.size > 0 and words[0] == "keep" }

// The cell that a station's name and a height or a row's name pick out.
pub spec fn place_in(hull: Hull, name: [u8], level_word: [u8]) -> Place? {
  claim if result is some(place) { hull.has(place) }

  station = try hull.stations.find_where(each => each.name == name)
  level = if level_word.first() is some('a'..='z' | 'A'..='Z') {
    hull.heights.size + (try hull.rows.find_where(each => each.name == level_word))
  } else {
    try hull.heights.find(try length_in(level_word))
  }

  Place { station, level }
}

// What an `accept` record asks for, or none if it's any other record, or a faulty one.
pub spec fn correction_in(hull: Hull, words: [[u8]]) -> Correction? {
  claim if result is some(correction) { hull.has(correction.place) }

  if not is_accept(words) or words.size != 5 { return none }
  place = try place_in(hull, words[1], words[2])
  copied = try reading_in(words[3])
  meant = try reading_in(words[4])
  if meant.length() is none { return none }
  if (copied.is_negative or meant.is_negative) and not hull.holds_height(place) { return none }
  Correction { place, copied, meant }
}

// A cell has the value of the last `accept` record that names it, or else the one that was written.
pub spec fn latest_cell(written: Hull, records: [[[u8]]], place: Place) -> Cell {
  require written.has(place)

  words = records.last() else return written.cell(place)
  if correction_in(written, words) is some(correction) and correction.place == place {
    return :written(correction.meant)
  }

  latest_cell(written, records[..records.size - 1], place)
}

// Each `accept` record is well formed, and repeats the value that its cell had until then.
pub spec fn can_be_corrected(written: Hull, records: [[[u8]]]) -> Bool {
  every at, words in records {
    if is_accept(words) {
      correction_in(written, words) is some(correction)
        and latest_cell(written, records[..at], correction.place) == :written(correction.copied)
    }
  }
}

pub spec fn is_corrected(hull: Hull, written: Hull, records: [[[u8]]]) -> Bool {
  have_same_frame(hull, written) and every place: Place {
    if hull.has(place) { hull.cell(place) == latest_cell(written, records, place) }
  }
}

// The cell that a `keep` record covers. That's none if it's any other record, or a faulty one, or
// if the cell doesn't have just the figures that it gives.
pub spec fn kept_by(hull: Hull, words: [[u8]]) -> Place? {
  claim if result is some(place) { hull.has(place) and hull.cell(place).value() is not none }

  if not is_keep(words) or words.size != 4 { return none }
  place = try place_in(hull, words[1], words[2])
  reading = try reading_in(words[3])
  if reading.length() is none or hull.cell(place) != :written(reading) { return none }
  if reading.is_negative and not hull.holds_height(place) { return none }
  place
}

pub spec fn can_be_kept(hull: Hull, records: [[[u8]]]) -> Bool {
  every words in records {
    if is_keep(words) { kept_by(hull, words) is not none }
  }
}

// The places are just those that the `keep` records cover.
pub spec fn are_kept(kept: Set<Place>, hull: Hull, records: [[[u8]]]) -> Bool {
  every place: Place {
    kept.has(place) == any words in records { kept_by(hull, words) == place }
  }
}

pub spec fn differs_only_at(a: Hull, b: Hull, changed: Place) -> Bool {
  have_same_frame(a, b) and every place: Place {
    if a.has(place) and place != changed { a.cell(place) == b.cell(place) }
  }
}
