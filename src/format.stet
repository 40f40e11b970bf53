// What the text of a table means, for claims. None of this runs: the reader is proved against it.
import ./hulls { Cell, Edge, Hull, Station }
import ./lengths { Length, length_in, reading_in }

// A record is the words of a line, before any comment.
pub spec fn records_in(text: Str) -> [[[u8]]] {
  text.trim_prefix("\u{feff}").lines().map(line => line.cut('#').0.word_list())
}

spec fn of_kind(records: [[[u8]]], kind: [u8]) -> [[[u8]]] {
  records.filter(words => words.size > 0 and words[0] == kind)
}

// Hyphens, en dashes and em dashes.
pub spec fn is_dash(word: [u8]) -> Bool {
  every code in utf8_chars(word) { code is 0x2d | 0x2013 | 0x2014 }
}

pub spec fn spells(word: [u8], cell: Cell) -> Bool {
  match cell {
    :dash => is_dash(word)
    :written(reading) => not is_dash(word) and reading_in(word) == reading
  }
}

pub spec fn spells_edge_height(word: [u8], height: Length?) -> Bool {
  if is_dash(word) { height is none } else { height is not none and length_in(word) == height }
}

// These three take the words that follow the record's first.
pub spec fn are_heights(heights: [Length], words: [[u8]]) -> Bool {
  words.size > 0
    and words.size == heights.size
    and every level, height in heights { length_in(words[level]) == height }
}

pub spec fn is_station(station: Station, words: [[u8]]) -> Bool {
  words.size == 2 + station.cells.size
    and words[0] == station.name
    and length_in(words[1]) == station.position
    and every level, cell in station.cells { spells(words[2 + level], cell) }
}

pub spec fn is_edge(edge: Edge, words: [[u8]]) -> Bool {
  match edge {
    :across(position) =>
      words.size == 2 and words[0] == "across" and length_in(words[1]) == position
    :along(heights) => (words.size == 2 or words.size == 1 + heights.size)
      and words[0] == "along"
      and every station, height in heights {
        spells_edge_height(words[if words.size == 2 { 1 } else { 1 + station }], height)
      }
  }
}

pub spec fn has_heights(heights: [Length], records: [[[u8]]]) -> Bool {
  lines = of_kind(records, "heights")
  if heights.size == 0 {
    lines.size == 0
  } else {
    lines.size == 1 and are_heights(heights, lines[0][1..])
  }
}

pub spec fn has_stations(stations: [Station], records: [[[u8]]]) -> Bool {
  lines = of_kind(records, "station")
  lines.size == stations.size
    and every at, station in stations { is_station(station, lines[at][1..]) }
}

pub spec fn has_edges(edges: [Edge], records: [[[u8]]]) -> Bool {
  lines = of_kind(records, "edge")
  lines.size == edges.size and every at, edge in edges { is_edge(edge, lines[at][1..]) }
}

pub spec fn transcribes(
  heights: [Length],
  stations: [Station],
  edges: [Edge],
  records: [[[u8]]],
) -> Bool {
  has_heights(heights, records) and has_stations(stations, records) and has_edges(edges, records)
}

// The hull has just what the records say, in their order, leaving the `accept` lines aside.
pub spec fn is_transcript(hull: Hull, records: [[[u8]]]) -> Bool {
  transcribes(hull.heights, hull.stations, hull.edges, records)
}
