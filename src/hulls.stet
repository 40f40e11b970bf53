// A hull, as its table of offsets describes it.
import ./lengths { Length, Reading }

// A dash means that there's no hull at that height, which isn't the same as a half-width of zero.
pub type Cell = dash | written(Reading)

// Returns none for a dash, and for impossible figures.
pub fn Cell.half_width(self) -> Length? {
  claim if self is :dash { result is none }
  claim if self is :written(reading) { result == reading.length() }

  :written(reading) = self else return none
  reading.length()
}

pub data Station { name: Text, position: Length, cells: List<Cell> }

pub data Hull { heights: List<Length>, stations: List<Station> }
  where every station in stations { station.cells.size == heights.size }

// Where a cell is: the indexes of its station and of its height.
pub data Place { station: Size, level: Size }

pub fn Hull.cell(self, place: Place) -> Cell { @stations[place.station].cells[place.level] }
