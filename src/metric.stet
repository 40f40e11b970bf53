// The metric table. It's made from the hull alone, so no curve or suggestion can get into it.
import csv
import unicode
import ./hulls { Cell, Hull, Station }

fn entry(cell: Cell) -> Text {
  claim if cell is :dash { result == "-" }
  claim if cell is :written(reading) {
    result == if reading.length() is some(length) { length.millimeters().text() } else { "?" }
  }

  if cell is :dash { return "-" }
  half_width = cell.half_width() else return "?"
  half_width.millimeters().text()
}

fn row(station: Station) -> List<Text> {
  claim result.size == 2 + station.cells.size
  claim every level, cell in station.cells { result[2 + level] == entry(cell) }

  labels: List<Text> = [station.name, station.position.millimeters().text()]
  labels + station.cells.map(entry)
}

// The first row is the header.
fn rows(hull: Hull) -> List<List<Text>> {
  claim result.size == 1 + hull.stations.size
  claim every number, station in hull.stations { result[1 + number] == row(station) }

  labels: List<Text> = ["station", "position"]
  header = labels + hull.heights.map(height => height.millimeters().text())
  [header] + hull.stations.map(row)
}

pub fn aligned(hull: Hull) -> Text {
  var alignments = List.filled(2 + hull.heights.size, unicode.Align.right)
  alignments[0] = :left
  "Half-widths in millimeters, with a column for each height:\n{unicode.format_table(rows(hull), alignments)}"
}

// A dash stays a dash here too, since a spreadsheet takes an empty cell for zero.
pub fn as_csv(hull: Hull) -> Text {
  var writer = csv.Writer.for_programs(','), all_rows = rows(hull)
  for edit cells in all_rows {
    cells[0] = without_formula(cells[0])
    writer.write_row(cells)
  }

  writer.take_text()
}

// Keeps a spreadsheet from running a station's name. `csv.Writer.for_people` would do that too, but
// it also marks every dash.
fn without_formula(name: Str) -> Text {
  is_formula = name.get(0) is some('=' | '+' | '-' | '@') and name.to_float() is none
  if is_formula { "'{name}" } else { name }
}

expect ["=A1", "-1+A1", "@x", "+x", "-1", "1/2"].map(without_formula)
  == ["'=A1", "'-1+A1", "'@x", "'+x", "-1", "1/2"]
