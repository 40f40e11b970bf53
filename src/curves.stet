// Chooses the neighbors that a smooth curve may be drawn through.
import ./hulls { Edge, Hull, Place }
import ./lengths { Length }

// Four neighbors make a cubic. With only two, a bend in the hull can't be told from a mistake.
const min_neighbors = 3
const max_neighbors = 4

// How many cells away a neighbor may be.
pub const reach = 4

// A waterline runs along the hull at one height, and a section runs up one station. A row of the
// sheer, the keel or another such line is taken as a waterline that has no sections.
pub type Direction = waterline | section

// A strip is the row or column of the table that passes through the cell that's being checked.
pub data Strip { through: Place, direction: Direction }

// The index in the strip of the cell that's being checked.
pub fn Strip.origin(self) -> Size {
  match @direction {
    :waterline => @through.station
    :section => @through.level
  }
}

pub fn Strip.size(self, hull: Hull) -> Size {
  match @direction {
    :waterline => hull.stations.size
    :section => hull.heights.size
  }
}

pub fn Strip.place(self, at: Size) -> Place {
  // The claims about curves rest on this: a strip keeps to its own row or column.
  claim if at == @origin() { result == @through }
  claim if @direction is :waterline { result.level == @through.level and result.station == at }
  claim if @direction is :section { result.station == @through.station and result.level == at }

  match @direction {
    :waterline => Place { station: at, level: @through.level }
    :section => Place { station: @through.station, level: at }
  }
}

// The position or the height of a cell in the strip.
pub fn Strip.coordinate(self, hull: Hull, at: Size) -> Length {
  match @direction {
    :waterline => hull.stations[at].position
    :section => hull.heights[at]
  }
}

pub data Neighbor { at: Size, value: Length }

// A curve covers the cells from `first` to `last` of its strip. Its nearest neighbors come first.
pub data Curve { first: Size, last: Size, neighbors: List<Neighbor> }

// Whether `a` is below or ahead of the edge, and `b` is above or behind it.
spec fn separates(hull: Hull, edge: Edge, a: Place, b: Place) -> Bool {
  match edge {
    :across(position) => hull.stations[a.station].position.sixteenths < position.sixteenths
      and hull.stations[b.station].position.sixteenths > position.sixteenths
    else => rise(hull, edge, a.level, a.station) < 0
      and rise(hull, edge, b.level, b.station) > 0
      and not is_lone(hull, edge, a)
      and not is_lone(hull, edge, b)
  }
}

// How far a waterline or a row's line is above an edge, or 0 if either has no height at the
// station.
spec fn rise(hull: Hull, edge: Edge, level: Size, station: Int) -> Int {
  if station < 0 or station >= hull.stations.size { return 0 }
  own = if level < hull.heights.size {
    some(hull.heights[level])
  } else {
    hull.rows[hull.height_rows[level - hull.heights.size]].cells[station].value()
  }

  of_edge = match edge {
    :along(heights) => heights[station]
    :along_line(_, row) => hull.rows[row].cells[station].value()
    :across(_) => none
  }

  if own is some(a) and of_edge is some(b) { a.sixteenths - b.sixteenths } else { 0 }
}

// The place is in a row whose line is on the edge's other side at both of the adjacent stations.
spec fn is_lone(hull: Hull, edge: Edge, place: Place) -> Bool {
  before = rise(hull, edge, place.level, place.station - 1)
  here = rise(hull, edge, place.level, place.station)
  after = rise(hull, edge, place.level, place.station + 1)
  place.level >= hull.heights.size
    and ((here < 0 and before > 0 and after > 0) or (here > 0 and before < 0 and after < 0))
}

// The curve covers the cell that's being checked, and goes through other cells' true values. It
// uses none of them twice, and none that's set aside.
spec fn is_anchored(hull: Hull, strip: Strip, set_aside: Set<Place>, curve: Curve) -> Bool {
  curve.first <= strip.origin() <= curve.last < strip.size(hull)
    and strip.origin() - 4 <= curve.first
    and curve.last <= strip.origin() + 4
    and every index, neighbor in curve.neighbors {
      curve.first <= neighbor.at <= curve.last
        and neighbor.at != strip.origin()
        and (every earlier in 0..index { curve.neighbors[earlier].at != neighbor.at })
        and not set_aside.has(strip.place(neighbor.at))
        and hull.cell(strip.place(neighbor.at)).value() == neighbor.value
    }
}

// There's no dash from `first` to `last`, and no edge between any two of those cells. In the main
// table, none of them is at a station that's in doubt.
spec fn is_unbroken(hull: Hull, strip: Strip, first: Size, last: Size) -> Bool {
  (every at in first..last + 1 { hull.cell(strip.place(at)) is not :dash })
    and (strip.through.level >= hull.heights.size
      or every at in first..last + 1 { not hull.stations[strip.place(at).station].is_in_doubt })
    and every edge in hull.edges {
      every a in first..last + 1 {
        every b in first..last + 1 { not separates(hull, edge, strip.place(a), strip.place(b)) }
      }
    }
}

// All that a curve has to be, before a value is compared with it.
pub spec fn is_sound(hull: Hull, strip: Strip, set_aside: Set<Place>, curve: Curve) -> Bool {
  3 <= curve.neighbors.size <= 4
    and is_anchored(hull, strip, set_aside, curve)
    and is_unbroken(hull, strip, curve.first, curve.last)
}

// Returns true if one curve may cover the cells from `first` to `last`.
fn is_smooth(hull: Hull, strip: Strip, first: Size, last: Size) -> Bool {
  require hull.has(strip.through), last < strip.size(hull)
  claim result == is_unbroken(hull, strip, first, last)

  is_in_main_table = hull.part_of(strip.through) is :main_table
  for at in first..last + 1 {
    place = strip.place(at)
    if hull.cell(place) is :dash { return false }
    if is_in_main_table and hull.stations[place.station].is_in_doubt { return false }
  }

  not hull.edges.any(edge => crosses(hull, edge, strip, first, last))
}

// Looks at every cell and not just the ends, since an edge may dip through a waterline and back.
fn crosses(hull: Hull, edge: Edge, strip: Strip, first: Size, last: Size) -> Bool {
  require hull.has(strip.through), last < strip.size(hull)
  claim result
    == ((any a in first..last + 1 { hull.side(edge, strip.place(a)) < 0 })
      and any b in first..last + 1 { hull.side(edge, strip.place(b)) > 0 })

  // A section is all at one position.
  if edge is :across(_) and strip.direction is :section { return false }

  var has_one_side = false, has_other_side = false
  for at in first..last + 1 {
    invariant has_one_side == any a in first..at { hull.side(edge, strip.place(a)) < 0 }
    invariant has_other_side == any b in first..at { hull.side(edge, strip.place(b)) > 0 }

    side = hull.side(edge, strip.place(at))
    if side < 0 { has_one_side = true }
    if side > 0 { has_other_side = true }
  }

  has_one_side and has_other_side
}

// Returns the curve that the strip's cell is compared with, or none if it has too few neighbors.
// The curve passes over values that are set aside or impossible, without using them.
pub fn curve(hull: Hull, strip: Strip, set_aside: Set<Place>) -> Curve? {
  require hull.has(strip.through)
  claim if result is some(found) { is_sound(hull, strip, set_aside, found) }

  // A line's value serves in no curve outside its own row, and has no neighbor outside it.
  claim if result is some(found) {
    every neighbor in found.neighbors {
      strip.place(neighbor.at).level == strip.through.level
        or max(strip.place(neighbor.at).level, strip.through.level) < hull.heights.size
    }
  }

  if strip.direction is :section and hull.part_of(strip.through) is :lines { return none }

  origin = strip.origin()
  lowest = max(origin - reach, 0)
  highest = min(origin + reach, strip.size(hull) - 1)
  var best = gather(hull, strip, set_aside, lowest, highest)

  // A cell that's right on an edge can have a curve on either side of it, but not on both. Its
  // nearest neighbor may have been on the poorer side, so this tries each stretch by itself.
  var last = origin
  for first in lowest..=origin {
    if best.neighbors.size == max_neighbors or hull.edges.is_empty() { break }
    while last < highest and is_smooth(hull, strip, first, last + 1) { last += 1 }
    other = gather(hull, strip, set_aside, first, last)
    if other.neighbors.size > best.neighbors.size { best = other }
  }

  if best.neighbors.size >= min_neighbors { best } else { none }
}

// Takes the nearest neighbors that it can, from among the cells `lowest` to `highest`.
fn gather(hull: Hull, strip: Strip, set_aside: Set<Place>, lowest: Size, highest: Size) -> Curve {
  require hull.has(strip.through), strip.origin() <= highest < strip.size(hull)
  claim is_anchored(hull, strip, set_aside, result) and result.neighbors.size <= 4
  claim result.neighbors.is_empty() or is_unbroken(hull, strip, result.first, result.last)

  origin = strip.origin()
  var found = Curve { first: origin, last: origin, neighbors: [] }
  for distance in 1..=reach {
    for side, at in [origin - distance, origin + distance] {
      // The curve hasn't reached `at` yet, so no neighbor is taken twice.
      invariant origin - distance < found.first or (side > 0 and origin - distance == found.first)
      invariant found.last < origin + distance or (side > 1 and found.last == origin + distance)

      if lowest <= at <= highest and not set_aside.has(strip.place(at)) {
        found.offer(hull, strip, at)
      }
    }
  }

  found
}

// Extends the curve through the cell `at`, if it needs another neighbor and may use that one.
fn Curve.offer(edit self, hull: Hull, strip: Strip, at: Size) {
  if @neighbors.size >= max_neighbors { return }
  value = hull.cell(strip.place(at)).value() else return
  first = min(@first, at)
  last = max(@last, at)
  if not is_smooth(hull, strip, first, last) { return }

  @first = first
  @last = last
  @neighbors.push(Neighbor { at, value })
}
