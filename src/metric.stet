// The metric table. It's made from the hull alone, so no curve or suggestion can get into it.
import csv
import unicode
import ./hulls { Cell, Hull, Station }
import ./lengths { Length }

// An inch is 25.4 mm, so a sixteenth is a whole number of ten-thousandths, and nothing is rounded.
spec fn in_millimeters(length: Length) -> [u8] {
  fixed_point_text(length.sixteenths * 254_000 / 16, 4)
}

spec fn shows_cell(text: [u8], cell: Cell) -> Bool {
  match cell {
    :dash => text == "-"
    :written(reading) => if reading.length() is some(length) {
      text == in_millimeters(length)
    } else {
      text == "?"
    }
  }
}

// The CSV may have a ' in front of a name.
spec fn shows_station(texts: [[u8]], station: Station) -> Bool {
  texts.size == 2 + station.cells.size
    and (texts[0] == station.name or texts[0] == "'".bytes + station.name)
    and texts[1] == in_millimeters(station.position)
    and every level, cell in station.cells { shows_cell(texts[2 + level], cell) }
}

// Every height, position and half-width is in its own place, and there's nothing else.
pub spec fn shows_hull(table: [[[u8]]], hull: Hull) -> Bool {
  table.size == 1 + hull.stations.size
    and table[0].size == 2 + hull.heights.size
    and (every level, height in hull.heights { table[0][2 + level] == in_millimeters(height) })
    and every number, station in hull.stations { shows_station(table[1 + number], station) }
}

fn entry(cell: Cell) -> Text {
  claim if cell is :dash { result == "-" }
  claim if cell is :written(reading) {
    result == if reading.length() is some(length) { length.millimeters().text() } else { "?" }
  }

  if cell is :dash { return "-" }
  value = cell.value() else return "?"
  value.millimeters().text()
}

fn row(station: Station) -> List<Text> {
  claim result.size == 2 + station.cells.size
  claim every level, cell in station.cells { result[2 + level] == entry(cell) }
  claim shows_station(result, station) and result[0] == station.name

  labels: List<Text> = [station.name, station.position.millimeters().text()]
  labels + station.cells.map(entry)
}

// The first row is the header.
fn rows(hull: Hull) -> List<List<Text>> {
  claim result.size == 1 + hull.stations.size
  claim every number, station in hull.stations { result[1 + number] == row(station) }
  claim shows_hull(result, hull)

  labels: List<Text> = ["station", "position"]
  header = labels + hull.heights.map(height => height.millimeters().text())
  [header] + hull.stations.map(row)
}

const heading = "Half-widths in millimeters, with a column for each height:\n"

pub fn aligned(hull: Hull) -> Text {
  // `format_table` has no claims, so it's only tested that it does no more than pad the cells.
  claim any table: List<List<Text>> {
    shows_hull(table, hull) and result == heading + unicode.format_table(table, alignments(hull))
  }

  heading + unicode.format_table(rows(hull), alignments(hull))
}

fn alignments(hull: Hull) -> List<unicode.Align> {
  List.filled_by(2 + hull.heights.size, column => if column == 0 {
    unicode.Align.left
  } else {
    :right
  })
}

// Every CSV begins with this, and no table of offsets can.
pub const csv_start: Str = "station,position,"

// A dash stays a dash here too, since a spreadsheet takes an empty cell for zero.
pub fn as_csv(hull: Hull) -> Text {
  claim shows_hull(csv.table_of(result, ','), hull)

  var table = rows(hull)
  for edit cells in table { cells[0] = without_formula(cells[0]) }
  written_as_csv(table)
}

fn written_as_csv(table: [List<Text>]) -> Text {
  require every cells in table { cells.size > 0 }
  claim csv.table_of(result, ',') == table

  var writer = csv.Writer.for_programs(',')
  for done, cells in table {
    // What's been written so far reads back as the rows that are done.
    invariant csv.is_written_table(writer.pending_text(), table[..done], ',', false)

    spec before = writer.pending_text()
    writer.write_row(cells)
    proof csv.written_table_grows(writer.pending_text(), before, table, done, writer)
  }

  proof csv.written_table_reads_back(writer.pending_text(), table, ',', false)
  writer.take_text()
}

// Keeps a spreadsheet from running a station's name. `csv.Writer.for_people` would do that too, but
// it also marks every dash.
fn without_formula(name: Str) -> Text {
  is_formula = name.get(0) is some('=' | '+' | '-' | '@') and name.to_float() is none
  if is_formula { "'{name}" } else { name }
}

expect ["=A1", "-1+A1", "@x", "+x", "-1", "1/2"].map(without_formula)
  == ["'=A1", "'-1+A1", "'@x", "'+x", "-1", "1/2"]
