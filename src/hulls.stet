// A hull, as its table of offsets describes it. The main table has a half-width for each station
// and height. A line is the sheer, the chine, the keel or the like, and has one or two rows.
import ./lengths { Length, Reading }

// A dash means that there's no hull at that height, which isn't the same as a half-width of zero.
pub type Cell = dash | written(Reading)

// Returns none for a dash, and for impossible figures.
pub fn Cell.value(self) -> Length? {
  claim if self is :dash { result is none }
  claim if self is :written(reading) { result == reading.length() }

  :written(reading) = self else return none
  reading.length()
}

// A station is in doubt once an edge's height there has been found to be a suspect.
pub data Station { name: Text, position: Length, cells: List<Cell>, is_in_doubt: Bool = false }

// A sharp edge. One that runs along the hull, such as a chine, has a height at each station that
// it reaches, which it may take from a line's row. One that runs across it, such as a step, has a
// position.
pub type Edge = along(List<Length?>) | along_line(name: Text, row: Size) | across(Length)

// A line's heights or half-widths, with a cell for each station. Its name is like `chine.height`.
pub data Row { name: Text, cells: List<Cell> }

pub fn Row.line_name(self) -> Str { @name.cut('.').0 }

pub fn Row.is_height(self) -> Bool { @name.ends_with(".height") }

// This tells the name of a line or a row from a length or a dash.
pub fn begins_with_letter(word: Str) -> Bool { word.get(0) is some('a'..='z' | 'A'..='Z') }

pub type RowName = Text where begins_with_letter(it)

// For each row, `height_rows` has the index of the row with its line's heights. `kept` has the
// places whose values the designer says were copied correctly.
pub data Hull {
  heights: List<Length>,
  stations: List<Station>,
  edges: List<Edge>,
  rows: List<Row> = [],
  height_rows: List<Size> = [],
  kept: Set<Place> = Set(),
}
  where every station in stations { station.cells.size == heights.size },
    every edge in edges {
      if edge is :along(edge_heights) { edge_heights.size == stations.size }
    },
    every edge in edges {
      if edge is :along_line(name, row) { is_height_row(rows, row, name) }
    },
    every row in rows { row.cells.size == stations.size },
    height_rows.size == rows.size,
    every at, row in rows { is_height_row(rows, height_rows[at], row.line_name()) }

fn is_height_row(rows: [Row], at: Size, line_name: Str) -> Bool {
  at < rows.size and rows[at].is_height() and rows[at].line_name() == line_name
}

// Where a cell is: the indexes of its station and of its height. The lines' rows have the levels
// that follow the last height, like the columns of the CSV.
pub data Place { station: Size, level: Size }

pub type Part = main_table | lines

pub fn Hull.level_count(self) -> Size {
  claim result == @heights.size + @rows.size  // So a claim about every place leaves out no row.

  @heights.size + @rows.size
}

pub fn Hull.has(self, place: Place) -> Bool {
  place.station < @stations.size and place.level < @level_count()
}

pub fn Hull.part_of(self, place: Place) -> Part {
  if place.level < @heights.size { :main_table } else { :lines }
}

pub fn Hull.has_in(self, within: Part, place: Place) -> Bool {
  @has(place) and @part_of(place) == within
}

// Returns the index of the level's row, or none in the main table.
pub fn Hull.row_at(self, level: Size) -> Size? {
  if level < @heights.size { none } else { level - @heights.size }
}

pub fn Hull.cell(self, place: Place) -> Cell {
  if @row_at(place.level) is some(row) { return @rows[row].cells[place.station] }
  @stations[place.station].cells[place.level]
}

// Returns -1 or 1 for the two sides of an edge. Returns 0 on the edge, which belongs to both sides,
// and at a station that it doesn't reach.
pub inline fn Hull.side(self, edge: Edge, place: Place) -> Int {
  station = place.station
  if edge is :across(position) { return side_of(@stations[station].position, position) }
  if @row_at(place.level) is some(row) {
    return @line_side(edge, @rows[@height_rows[row]].cells, station)
  }

  side_of(@heights[place.level], @edge_height(edge, station))
}

// A height that's alone on its side is likelier a slip than a crossing, so it counts as on the
// edge.
fn Hull.line_side(self, edge: Edge, heights: [Cell], station: Size) -> Int {
  side = @height_side(edge, heights, station)
  is_lone = 0 < station < heights.size - 1
    and @height_side(edge, heights, station - 1) == -side
    and @height_side(edge, heights, station + 1) == -side
  if is_lone { 0 } else { side }
}

fn Hull.height_side(self, edge: Edge, heights: [Cell], station: Size) -> Int {
  side_of(heights[station].value(), @edge_height(edge, station))
}

inline fn Hull.edge_height(self, edge: Edge, station: Size) -> Length? {
  match edge {
    :along(heights) => heights[station]
    :along_line(_, row) => @rows[row].cells[station].value()
    :across(_) => none
  }
}

fn side_of(length: Length?, edge: Length?) -> Int {
  if length is some(a) and edge is some(b) { (a.sixteenths - b.sixteenths).sign() } else { 0 }
}

// The main table's places go station by station, and the lines' go row by row.
pub fn Hull.places(self, within: Part) -> List<Place> {
  claim every place: Place { result.has(place) == @has_in(within, place) }

  var places = List<Place>()
  match within {
    :main_table => for station in 0..@stations.size {
      for level in 0..@heights.size { places.push(Place { station, level }) }
    }
    :lines => for level in @heights.size..@level_count() {
      for station in 0..@stations.size { places.push(Place { station, level }) }
    }
  }

  places
}

// A value that the designer has accepted in place of the one that was copied.
pub data Correction { place: Place, copied: Reading, meant: Reading }

// Returns false, and changes nothing, unless the cell holds the value that's being corrected.
pub fn Hull.correct(edit self, correction: Correction) -> Bool {
  require @has(correction.place)
  claim result == ((old self).cell(correction.place) == :written(correction.copied))
  claim if result {
    @cell(correction.place) == :written(correction.meant)
  } else {
    self == old self
  }

  claim @heights == old @heights and @edges == old @edges and @stations.size == old @stations.size
  claim every place: Place {
    if @has(place) and place != correction.place { @cell(place) == (old self).cell(place) }
  }

  place = correction.place
  if @cell(place) != :written(correction.copied) { return false }
  if @row_at(place.level) is some(row) {
    @rows[row].cells[place.station] = :written(correction.meant)
  } else {
    @stations[place.station].cells[place.level] = :written(correction.meant)
  }

  true
}

// Whether the place's value is a line's height, and so may be negative.
pub fn Hull.holds_height(self, place: Place) -> Bool {
  claim result
    == (place.level >= @heights.size
      and @rows[place.level - @heights.size].name.ends_with(".height"))

  @row_at(place.level) is some(row) and @rows[row].is_height()
}

// How the designer names a level: by its height in the main table, or by the name of a line's row.
pub type LevelName = height(Length) | row(RowName)

pub LevelName is Shown {
  fn text(self) -> Text {
    match self {
      :height(height) => "{height}"
      :row(name) => name
    }
  }
}

pub LevelName is FromText {
  misfit = "must be feet-inches-eighths, such as 2-3-4, or a line's row, such as chine.height"

  fn read(text: Str) -> LevelName? {
    if begins_with_letter(text) {
      LevelName.row(text)
    } else {
      LevelName.height(try Length.read(text))
    }
  }
}

pub fn LevelName.kind(self) -> Str {
  if self is :height(_) { "height" } else { "row" }
}

pub fn Hull.find_place(self, station_name: Str, level_name: LevelName) -> Place? {
  claim if result is some(place) {
    @has(place) and @stations[place.station].name == station_name and match level_name {
      :height(height) => @heights.get(place.level) == height
      :row(name) => @row_at(place.level) is some(row) and @rows[row].name == name
    }
  }

  Place {
    station: try @stations.find_where(station => station.name == station_name),
    level: match level_name {
      :height(height) => try @heights.find(height)
      :row(name) => @heights.size + (try @rows.find_where(row => row.name == name))
    },
  }
}

// What to say when `find_place` finds nothing. `spelling` is how the message writes the level.
pub fn no_such_place(station_name: Str, level_name: LevelName, spelling: Str) -> Text {
  "the table has no station {station_name} with a {level_name.kind()} {spelling}"
}
