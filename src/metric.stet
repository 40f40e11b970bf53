// The metric table. It's made from the hull alone, so no curve or suggestion can get into it.
import csv
import unicode
import ./hulls { Cell, Hull, Place }
import ./lengths { Length }

// An inch is 25.4 mm, so a sixteenth is a whole number of ten-thousandths, and nothing is rounded.
spec fn in_millimeters(length: Length) -> [u8] {
  fixed_point_text(length.sixteenths * 254_000 / 16, 4)
}

spec fn shows_cell(text: [u8], cell: Cell) -> Bool {
  match cell {
    :dash => text == "-"
    :written(reading) => if reading.length() is some(length) {
      text == in_millimeters(length)
    } else {
      text == "?"
    }
  }
}

spec fn shows_title(text: [u8], hull: Hull, level: Int) -> Bool {
  if level < hull.heights.size {
    text == in_millimeters(hull.heights[level])
  } else {
    text == hull.rows[level - hull.heights.size].name
  }
}

// The CSV may have a ' in front of a name.
spec fn shows_station(texts: [[u8]], hull: Hull, station: Size, first: Size, count: Size) -> Bool {
  name = hull.stations[station].name
  texts.size == 2 + count
    and (texts[0] == name or texts[0] == "'".bytes + name)
    and texts[1] == in_millimeters(hull.stations[station].position)
    and every at in 0..count {
      shows_cell(texts[2 + at], hull.cell(Place { station, level: first + at }))
    }
}

// The table has `count` levels, from `first` on. Every height, row's name, position and value is in
// its own place, and there's nothing else.
spec fn shows_levels(table: [[[u8]]], hull: Hull, first: Size, count: Size) -> Bool {
  table.size == 1 + hull.stations.size
    and table[0].size == 2 + count
    and (every at in 0..count { shows_title(table[0][2 + at], hull, first + at) })
    and every station in 0..hull.stations.size {
      shows_station(table[1 + station], hull, station, first, count)
    }
}

fn entry(cell: Cell) -> Text {
  claim if cell is :dash { result == "-" }
  claim if cell is :written(reading) {
    result == if reading.length() is some(length) { length.millimeters().text() } else { "?" }
  }

  if cell is :dash { return "-" }
  value = cell.value() else return "?"
  value.millimeters().text()
}

fn title(hull: Hull, level: Size) -> Text {
  require level < hull.level_count()
  claim shows_title(result, hull, level)

  if hull.row_at(level) is some(at) { return hull.rows[at].name }
  hull.heights[level].millimeters().text()
}

fn row(hull: Hull, station: Size, first: Size, count: Size) -> List<Text> {
  require station < hull.stations.size, first + count <= hull.level_count()
  claim shows_station(result, hull, station, first, count)
  claim result[0] == hull.stations[station].name

  labels: List<Text> = [
    hull.stations[station].name,
    hull.stations[station].position.millimeters().text(),
  ]
  labels + List.filled_by(count, at => entry(hull.cell(Place { station, level: first + at })))
}

// The first row is the header.
fn rows(hull: Hull, first: Size, count: Size) -> List<List<Text>> {
  require first + count <= hull.level_count()
  claim result.size == 1 + hull.stations.size
  claim every number, station in hull.stations { result[1 + number].first() == station.name }
  claim shows_levels(result, hull, first, count)

  labels: List<Text> = ["station", "position"]
  header = labels + List.filled_by(count, at => title(hull, first + at))
  [header] + List.filled_by(hull.stations.size, station => row(hull, station, first, count))
}

const main_heading = "Half-widths in millimeters, with a column for each height:\n"
const lines_heading = "\nLines in millimeters:\n"

pub fn aligned(hull: Hull) -> Text {
  spec main_part = main_heading.bytes + lined_up(hull, 0, hull.heights.size)
  claim result
    == if hull.rows.is_empty() {
      main_part
    } else {
      main_part + lines_heading + lined_up(hull, hull.heights.size, hull.rows.size)
    }

  main_table = main_heading + lined_up(hull, 0, hull.heights.size)
  if hull.rows.is_empty() { return main_table }
  main_table + lines_heading + lined_up(hull, hull.heights.size, hull.rows.size)
}

fn lined_up(hull: Hull, first: Size, count: Size) -> Text {
  require first + count <= hull.level_count()

  // `format_table` has no claims, so it's only tested that it does no more than pad the cells.
  claim any table: List<List<Text>> {
    shows_levels(table, hull, first, count)
      and result == unicode.format_table(table, alignments(count))
  }

  unicode.format_table(rows(hull, first, count), alignments(count))
}

fn alignments(count: Size) -> List<unicode.Align> {
  List.filled_by(2 + count, column => if column == 0 { unicode.Align.left } else { :right })
}

// A dash stays a dash here too, since a spreadsheet takes an empty cell for zero.
pub fn as_csv(hull: Hull) -> Text {
  claim shows_levels(csv.table_of(result, ','), hull, 0, hull.level_count())

  var table = rows(hull, 0, hull.level_count())
  for edit cells in table { cells[0] = without_formula(cells[0]) }
  written_as_csv(table)
}

fn written_as_csv(table: [List<Text>]) -> Text {
  require every cells in table { cells.size > 0 }
  claim csv.table_of(result, ',') == table

  var writer = csv.Writer.for_programs(',')
  for done, cells in table {
    // What's been written so far reads back as the rows that are done.
    invariant csv.is_written_table(writer.pending_text(), table[..done], ',', false)

    spec before = writer.pending_text()
    writer.write_row(cells)
    proof csv.written_table_grows(writer.pending_text(), before, table, done, writer)
  }

  proof csv.written_table_reads_back(writer.pending_text(), table, ',', false)
  writer.take_text()
}

// Keeps a spreadsheet from running a station's name. `csv.Writer.for_people` would do that too, but
// it also marks every dash.
fn without_formula(name: Str) -> Text {
  is_formula = name.get(0) is some('=' | '+' | '-' | '@') and name.to_float() is none
  if is_formula { "'{name}" } else { name }
}

expect ["=A1", "-1+A1", "@x", "+x", "-1", "1/2"].map(without_formula)
  == ["'=A1", "'-1+A1", "'@x", "'+x", "-1", "1/2"]
