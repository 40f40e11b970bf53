// Made-up hulls for the tests.
import ./hulls { Cell, Hull, Station }
import ./lengths { Length, Reading }

pub fn inches(count: Int) -> Length { Length { sixteenths: 16 * count } }

pub fn reading(text: Str) -> Reading { Reading.read(text) else panic("it's well formed") }

pub fn written(length: Length) -> Cell { :written(reading("{length}")) }

// Measures a shape, which gives the half-width at a position and a height, or none where there's no
// hull. All are in inches, and half-widths are rounded to eighths. Stations are named from 0.
pub fn measure(positions: [Int], heights: [Int], shape: fn(F64, F64) -> F64?) -> Hull {
  var stations = List<Station>()
  for number, position in positions {
    cells: List<Cell> = heights.map(height => {
      half_width = shape(F64(position), F64(height)) else return Cell.dash
      eighths = (half_width * 8.0).round().to_int() else panic("it's finite")
      written(Length { sixteenths: 2 * eighths })
    })

    stations.push(Station { name: "{number}", position: inches(position), cells })
  }

  Hull { heights: heights.map(inches), stations, edges: [] }
}
