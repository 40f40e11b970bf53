// The types that tests draw at random, and the hulls that are made from them.
import ./curves { Direction }
import ./hulls { Cell, Edge, Hull, Place, Row }
import ./samples { at, inches, measure, reading, shifted, with_cell }

// What a drawn test can do to the hull that `damaged` starts from. An edge is placed in half steps,
// so that it falls on cells as often as between them.
pub type Damage =
  | dash(Index, Index)
  | impossible(Index, Index)
  | shift(Index, Index, i8)
  | step(HalfSteps)
  | chine([HalfSteps?; 7])

pub type Index = Size where it < 7
pub type HalfSteps = Int where 0 <= it <= 12

// Starts from flat sides, with seven stations and `level_count` heights that are 2 inches apart.
pub fn damaged(level_count: Int, damages: [Damage]) -> Hull {
  spacing = [0, 2, 4, 6, 8, 10, 12]
  var hull = measure(spacing, spacing[..level_count], (x, z) => 130.0 + x + z)
  for damage in damages {
    hull = match damage {
      :dash(station, level) => with_cell(hull, Place { station, level: level % level_count }, :dash)
      :impossible(station, level) =>
        with_cell(hull, Place { station, level: level % level_count }, :written(reading("11-3-8")))
      :shift(station, level, count) =>
        shifted(hull, Place { station, level: level % level_count }, count) else continue
      :step(position) => with_edge(hull, :across(inches(position)))
      :chine(heights) => with_edge(hull, :along(heights.map(height => height.map(inches))))
    }
  }

  hull
}

fn with_edge(hull: Hull, edge: Edge) -> Hull {
  var edges = hull.edges
  edges.push(edge)
  Hull { ..hull, edges }
}

// Inches between stations.
pub type Spacing = Int where 1 <= it <= 1200

// The indexes of a cell in `round_bilge`.
pub type StationIndex = Size where it < 11
pub type LevelIndex = Size where it < 7

// A mistake of two feet or more, in a hull that has up to 12 cells in each of up to 7 strips.
pub data Blunder { along: Along, strip: Index, feet: Feet }
pub type Along = Size where it < 12
pub type Feet = Int where 2 <= it.abs() <= 100

// A side that curves in toward both ends, with a few slips in it. With under four strips, values
// are blamed in twos and threes.
pub data Side {
  direction: Direction,
  size: SideSize,
  strip_count: StripCount,
  bulge: u8,
  has_middle_body: Bool,
  slips: [SideSlip?; 3],
}

pub data SideSlip { along: Along, strip: Index, count: i8 }
pub type SideSize = Int where 5 <= it <= 12
pub type StripCount = Int where 1 <= it <= 4

pub fn Side.hull(self) -> Hull {
  long = List.filled_by(@size, index => 24 * index)
  short = long[..@strip_count]
  var hull = if @direction is :waterline {
    measure(long, short, (x, _) => @half_width(x))
  } else {
    measure(short, long, (_, z) => @half_width(z))
  }

  for drawn in @slips {
    slip = drawn else continue
    (along, strip) = (slip.along % @size, slip.strip % @strip_count)
    place = if @direction is :waterline { at(along, strip) } else { at(strip, along) }
    hull = shifted(hull, place, slip.count) else continue
  }

  hull
}

fn Side.half_width(self, distance: F64) -> F64 {
  from_middle = (distance / F64(12 * (@size - 1)) - 1.0).abs()
  taper = if @has_middle_body { max(0.0, 1.5 * from_middle - 0.5) } else { from_middle }
  200.0 - F64(@bulge) / 4.0 * taper * taper
}

// What a drawn test has at one station of a row, which would be level at 6 inches.
pub type Entry = level | nudged(Nudge) | odd(Oddity)
pub type Nudge = Int where -2 <= it <= 2
pub type Oddity = dash | impossible | far(i8)

fn row_of(name: Str, entries: [Entry]) -> Row {
  cells: List<Cell> = entries.map(entry => match entry {
    :odd(:dash) => Cell.dash
    :odd(:impossible) => samples.impossible()
    :nudged(count) => samples.written(inches(6 + count))
    :odd(:far(count)) => samples.written(inches(count))
    :level => samples.written(inches(6))
  })

  Row { name, cells }
}

pub fn with_lines(hull: Hull, entries: [[Entry; 7]; 3]) -> Hull {
  rows: List<Row> = [
    row_of("rail.half-width", entries[0]),
    row_of("chine.height", entries[1]),
    row_of("rail.height", entries[2]),
  ]

  Hull { ..hull, rows, height_rows: [2, 1, 2] }
}

// Whether to keep each value, by its station and its level.
pub type Keeps = [[Bool; 10]; 7]

pub fn with_keeps(hull: Hull, keeps: Keeps) -> Hull {
  places = (hull.places(:main_table) + hull.places(:lines)).filter(
    place => keeps[place.station][place.level] and hull.cell(place).value() is not none
  )
  Hull { ..hull, kept: Set.of(places) }
}
