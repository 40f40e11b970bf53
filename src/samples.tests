// Made-up hulls for the tests.
import ./hulls { Cell, Hull, Place, Station }
import ./lengths { Length, Reading }

pub fn at(station: Size, level: Size) -> Place { Place { station, level } }

pub fn inches(count: Int) -> Length { Length { sixteenths: 16 * count } }

pub fn reading(text: Str) -> Reading { Reading.read(text) else panic("it's well formed") }

pub fn written(length: Length) -> Cell { :written(reading("{length}")) }

pub fn impossible() -> Cell { :written(reading("0-0-8")) }

// Measures a shape, which gives the half-width at a position and a height, or none where there's no
// hull. All are in inches, and half-widths are rounded to eighths. Stations are named from 0.
pub fn measure(positions: [Int], heights: [Int], shape: fn(F64, F64) -> F64?) -> Hull {
  var stations = List<Station>()
  for number, position in positions {
    cells: List<Cell> = heights.map(height => {
      half_width = shape(F64(position), F64(height)) else return Cell.dash
      eighths = (half_width * 8.0).round().to_int() else panic("it's finite")
      written(Length { sixteenths: 2 * eighths })
    })

    stations.push(Station { name: "{number}", position: inches(position), cells })
  }

  Hull { heights: heights.map(inches), stations, edges: [] }
}

// A round-bilged boat, 20 feet long, with a transom and with a keel that rises toward both ends.
pub fn round_bilge() -> Hull {
  measure(
    [0, 24, 48, 72, 96, 120, 144, 168, 192, 216, 240],
    [5, 10, 15, 20, 25, 30, 35],
    (x, z) => {
      keel = 12.0 * (x / 120.0 - 1.0).powi(2)
      if z < keel { return none }
      fullness = if x < 132.0 { 1.0 } else { 0.55 }
      beam = 36.0 * (1.0 - fullness * (x / 132.0 - 1.0).powi(2))
      0.75 + beam * (1.0 - (1.0 - (z - keel) / (36.0 - keel)).pow(2.5)).pow(0.7)
    },
  )
}

// Returns the hull with one value off by a number of inches, or none if it can't be.
pub fn shifted(hull: Hull, place: Place, count: Int) -> Hull? {
  sixteenths = (try hull.cell(place).value()).sixteenths + 16 * count
  if sixteenths < 0 { return none }
  with_cell(hull, place, written(Length { sixteenths }))
}

pub fn with_shifts(take hull: Hull, shifts: [(Place, Int)]) -> Hull {
  for (place, count) in shifts {
    hull = shifted(hull, place, count) else panic("it has a value")
  }

  hull
}

// Curves pass over impossible figures, so this takes the values out of their neighbors' curves.
pub fn with_impossible(take hull: Hull, places: [Place]) -> Hull {
  for place in places { hull = with_cell(hull, place, impossible()) }
  hull
}

pub fn with_cell(hull: Hull, place: Place, cell: Cell) -> Hull {
  var stations = hull.stations
  stations[place.station].cells[place.level] = cell
  Hull { ..hull, stations }
}
