// Works out what a half-width would be on a fair hull, from the curves through its neighbors.
// These are estimates in sixteenths of an inch, so they're floats. No measurement is made from one.
import ./curves { Curve, Direction, Strip }
import ./hulls { Hull, Place }
import ./lengths { Length }

// How far a correctly copied value may be from the true shape, through rounding and lofting.
pub type Tolerance = Length where it.sixteenths > 0, "must be more than 0-0-0"
pub const default_tolerance: Tolerance = Length { sixteenths: 3 }

// A value is fair if it's within `room` of `center`.
pub data Estimate { center: F64, room: F64 }

// Returns the distance from the center, as a multiple of the room.
pub fn Estimate.strain(self, value: Length) -> F64 {
  (F64(value.sixteenths) - @center).abs() / @room
}

pub fn Estimate.admits(self, value: Length) -> Bool { @strain(value) <= 1.0 }

// Six inches, at any tolerance.
const max_room = 96.0

// Rounding can leave a room of exactly six inches a hair over.
const rounding = 1e-6

// Whether the room is small enough for a value that it admits to count as checked. What's
// forgiven for rounding is never granted to the value itself.
pub fn Estimate.holds_close(self, value: Length) -> Bool {
  @room <= max_room + rounding and @is_near(value)
}

pub fn Estimate.is_near(self, value: Length) -> Bool {
  (F64(value.sixteenths) - @center).abs() <= max_room
}

// What each direction gives for one cell, and the two together.
pub data Fit { waterline: Estimate?, section: Estimate?, combined: Estimate }

// Returns none if there's a curve in both directions.
pub fn Fit.only_direction(self) -> Direction? {
  if @section is none { return :waterline }
  if @waterline is none { :section } else { none }
}

// Returns none if there's no curve in either direction. The cell's own value plays no part.
pub fn fit(hull: Hull, place: Place, set_aside: Set<Place>, tolerance: Tolerance) -> Fit? {
  require hull.has(place)
  claim (result?.waterline is not none)
    == (curve_at(hull, place, :waterline, set_aside) is not none)
  claim (result?.section is not none) == (curve_at(hull, place, :section, set_aside) is not none)
  claim if result is some(found) { found.waterline is not none or found.section is not none }

  waterline = estimate(hull, Strip { through: place, direction: :waterline }, set_aside, tolerance)
  section = estimate(hull, Strip { through: place, direction: :section }, set_aside, tolerance)
  combined = if waterline is some(first) and section is some(second) {
    combine(first, second)
  } else {
    (try (waterline else section)).unconfirmed()
  }

  Fit { waterline, section, combined }
}

pub spec fn curve_at(
  hull: Hull,
  place: Place,
  direction: Direction,
  set_aside: Set<Place>,
) -> Curve? {
  require hull.has(place)

  curves.curve(hull, Strip { through: place, direction }, set_aside)
}

// A fit rests on its curves' neighbors alone. Two hulls on one grid that give a place the same
// curves give it the same fit, whatever their other cells hold.
pub proof fn only_neighbors_count(
  a: Hull,
  b: Hull,
  place: Place,
  set_aside: Set<Place>,
  tolerance: Tolerance,
) {
  require a.has(place), a.heights == b.heights, a.stations.size == b.stations.size
  require every number, station in a.stations { station.position == b.stations[number].position }
  require curve_at(a, place, :waterline, set_aside) == curve_at(b, place, :waterline, set_aside)
  require curve_at(a, place, :section, set_aside) == curve_at(b, place, :section, set_aside)
  claim if fit(a, place, set_aside, tolerance) returns fit_a {
    if fit(b, place, set_aside, tolerance) returns fit_b { identical(fit_a, fit_b) }
  }

  estimates_agree(a, b, Strip { through: place, direction: :waterline }, set_aside, tolerance)
  estimates_agree(a, b, Strip { through: place, direction: :section }, set_aside, tolerance)
}

proof fn estimates_agree(
  a: Hull,
  b: Hull,
  strip: Strip,
  set_aside: Set<Place>,
  tolerance: Tolerance,
) {
  require a.has(strip.through), a.heights == b.heights, a.stations.size == b.stations.size
  require every number, station in a.stations { station.position == b.stations[number].position }
  require curves.curve(a, strip, set_aside) == curves.curve(b, strip, set_aside)
  claim if estimate(a, strip, set_aside, tolerance) returns estimate_a {
    if estimate(b, strip, set_aside, tolerance) returns estimate_b {
      identical(estimate_a, estimate_b)
    }
  }
}

// Takes a weighted mean, which leans toward the surer curve. A copying mistake leaves both curves
// pointing to one value, so if they disagree, that's likelier to be the hull's own shape, and the
// room grows to match.
fn combine(a: Estimate, b: Estimate) -> Estimate {
  spread = a.room.hypot(b.room)
  share_of_b = (a.room / spread).powi(2)
  disagreement = 3.0 * (a.center - b.center).abs() / spread
  Estimate {
    center: a.center + share_of_b * (b.center - a.center),
    room: a.room * b.room / spread * max(1.0, disagreement),
  }
}

// A neighbor's half-width, and its distance from the cell that's being checked.
data Point { distance: F64, value: F64 }

fn estimate(hull: Hull, strip: Strip, set_aside: Set<Place>, tolerance: Tolerance) -> Estimate? {
  curve = try curves.curve(hull, strip, set_aside)
  is_at_end = curve.first == strip.origin() or curve.last == strip.origin()
  estimate_from(points_of(hull, strip, curve), is_at_end, tolerance)
}

// A curve is trusted less where the hull bends hard. The steps from a straight line to a parabola,
// and from that to a cubic, show how hard. The factors here and in `combine` come from trials on
// made-up hulls, and suspects.tests holds them to what they catch.
fn estimate_from(points: [Point], is_at_end: Bool, tolerance: Tolerance) -> Estimate {
  slack = F64(tolerance.sixteenths)
  parabola = interpolate(points[..3], slack)
  bend = (parabola.center - interpolate(points[..2], slack).center).abs()
  if points.size == 3 { return parabola.widened(bend).unconfirmed() }

  // A cubic swings wildly beyond its last point, so there it only says how far to trust the
  // parabola.
  cubic = interpolate(points, slack)
  twist = (cubic.center - parabola.center).abs()
  if is_at_end {
    parabola.widened(bend + 2.0 * twist)
  } else {
    cubic.widened(0.2 * bend + 2.0 * twist)
  }
}

fn Estimate.widened(self, more: F64) -> Estimate { Estimate { ..self, room: @room + more } }

// An estimate gets twice the room if there's no fourth neighbor, or no second curve, to confirm it.
fn Estimate.unconfirmed(self) -> Estimate { @widened(@room) }

fn points_of(hull: Hull, strip: Strip, curve: Curve) -> List<Point> {
  origin = strip.coordinate(hull, strip.origin())
  curve.neighbors.map(neighbor => Point {
    distance: F64(strip.coordinate(hull, neighbor.at).sixteenths - origin.sixteenths),
    value: F64(neighbor.value.sixteenths),
  })
}

// Returns the value at distance 0 of the polynomial through the points, by Lagrange's formula. The
// room is how far that could move if each point were off by `slack`.
fn interpolate(points: [Point], slack: F64) -> Estimate {
  var center = 0.0, room = 0.0
  for index, point in points {
    var weight = 1.0
    for other_index, other in points {
      if other_index != index { weight *= other.distance / (other.distance - point.distance) }
    }

    center += weight * point.value
    room += weight.abs() * slack
  }

  Estimate { center, room }
}
