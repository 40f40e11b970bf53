// Slow, plain models of the rules in README.md, for the tests to compare the program with. They
// share `fairing.fit` with it, but none of its search, so that one slip can't change both.
import ./fairing { default_tolerance }
import ./hulls { Edge, Hull, Place, Row }
import ./samples { at, inches }

// A slow model of how many neighbors a curve could have, in the better direction. It tries every
// stretch of the place's row and column.
pub fn most_neighbors(hull: Hull, place: Place, set_aside: Set<Place>) -> Int {
  row = List.filled_by(hull.stations.size, station => Place { ..place, station })
  column = List.filled_by(hull.heights.size, level => Place { ..place, level })
  max(
    most_neighbors_in(hull, row, place.station, set_aside),
    most_neighbors_in(hull, column, place.level, set_aside),
  )
}

pub fn most_neighbors_in(hull: Hull, strip: [Place], origin: Int, set_aside: Set<Place>) -> Int {
  var most = 0
  for first in max(0, origin - 4)..=origin {
    for last in origin..=min(strip.size - 1, origin + 4) {
      stretch = strip[first..last + 1]
      if stretch.any(place => hull.cell(place) is :dash) { continue }
      if hull.edges.any(edge => straddles(hull, edge, stretch)) { continue }
      most = max(
        most,
        stretch.count(
          place => place != strip[origin]
            and not set_aside.has(place)
            and hull.cell(place).value() is not none
        ),
      )
    }
  }

  most
}

pub fn straddles(hull: Hull, edge: Edge, stretch: [Place]) -> Bool {
  offsets = stretch.filter_map(place => match edge {
    :along(heights) =>
      some(hull.heights[place.level].sixteenths - (try heights[place.station]).sixteenths)
    :along_line(_, row) => some(
      hull.heights[place.level].sixteenths
        - (try hull.rows[row].cells[place.station].value()).sixteenths
    )
    :across(position) =>
      some(hull.stations[place.station].position.sixteenths - position.sixteenths)
  })

  offsets.any(offset => offset < 0) and offsets.any(offset => offset > 0)
}

// Counts the cells in a row, on both sides of a place, before a dash or the table's end.
pub fn run_length(hull: Hull, place: Place, station_step: Int, level_step: Int) -> Int {
  var count = 0
  for sign in [-1, 1] {
    for distance in 1..11 {
      station = Size.of(place.station + sign * distance * station_step) else break
      level = Size.of(place.level + sign * distance * level_step) else break
      if not hull.has(at(station, level)) or hull.cell(at(station, level)) is :dash { break }
      count += 1
    }
  }

  count
}

// Returns each place alone, then each pair and each three that are within four cells of a strip.
pub fn candidates(hull: Hull) -> List<List<Place>> {
  var groups: List<List<Place>> = hull.places(:main_table).map(place => [place])
  for size in 2..=3 {
    for group in groups.filter(group => group.size == size - 1) {
      for next in hull.places(:main_table) {
        if group.all(earlier => follows(next, earlier)) { groups.push(group + [next]) }
      }
    }
  }

  groups
}

fn follows(place: Place, earlier: Place) -> Bool {
  (place.level == earlier.level and 1 <= place.station - earlier.station <= 3)
    or (place.station == earlier.station and 1 <= place.level - earlier.level <= 3)
}

// Returns none unless the group is a bump.
fn strain_of(hull: Hull, group: [Place], set_aside: Set<Place>) -> F64? {
  if set_aside.has_any(Set.of(group)) { return none }
  var strains = List<F64>()
  for place in group {
    fit = try fairing.fit(hull, place, set_aside.union(Set.of(group)), default_tolerance)
    strain = fit.combined.strain(try hull.cell(place).value())
    crossing = if group.all(other => other.level == place.level) {
      fit.section
    } else {
      fit.waterline
    }

    if strain <= 1.0 or (group.size > 1 and (strain <= 2.0 or crossing is not none)) { return none }
    strains.push(strain)
  }

  strains.min_by(strain => strain)
}

// Looks at the whole table again after each bump, with no heap.
pub fn bumps_found_slowly(hull: Hull) -> List<List<Place>> {
  groups = candidates(hull)
  var set_aside = Set<Place>(), bumps = List<List<Place>>()
  loop {
    var worst = List<Place>(), worst_strain = 0.0
    for group in groups {
      if strain_of(hull, group, set_aside) is some(strain) and strain > worst_strain {
        worst = group
        worst_strain = strain
      }
    }

    if worst.is_empty() { return bumps }
    set_aside.extend(worst)
    bumps.push(worst)
  }
}

pub fn places_in(bumps: [List<Place>]) -> Set<Place> { Set.of(bumps.flat_map(bump => bump)) }

pub fn has_no_bump(hull: Hull, groups: [List<Place>], set_aside: Set<Place>) -> Bool {
  groups.all(group => strain_of(hull, group, set_aside) is none)
}

// Puts back each value that has a curve, if the whole table then has no bump, until no more can be.
fn put_back_slowly(hull: Hull, take set_aside: Set<Place>) -> Set<Place> {
  groups = candidates(hull)
  var has_changed = true
  while has_changed {
    has_changed = false
    for place in hull.places(:main_table) {
      if not set_aside.has(place) { continue }
      others = set_aside.difference(Set.of([place]))
      has_curve = fairing.fit(hull, place, others, default_tolerance) is not none
      if has_curve and has_no_bump(hull, groups, others) {
        set_aside = others
        has_changed = true
      }
    }
  }

  set_aside
}

fn shares_strip(group: [Place], place: Place) -> Bool {
  group.all(other => other.level == place.level)
    or group.all(other => other.station == place.station)
}

fn cells_apart(a: Place, b: Place) -> Int {
  (a.station - b.station).abs() + (a.level - b.level).abs()
}

// Tries each value near the group in its place, and looks for bumps in the whole table.
fn stand_in_slowly(hull: Hull, group: [Place], set_aside: Set<Place>) -> Place? {
  groups = candidates(hull)
  others = set_aside.difference(Set.of(group))
  var strains = List<(Place, F64)>()
  for place in hull.places(:main_table) {
    if set_aside.has(place) or not shares_strip(group, place) { continue }
    if group.all(member => cells_apart(member, place) > 4) { continue }
    value = hull.cell(place).value() else continue
    fit = fairing.fit(hull, place, others, default_tolerance) else continue
    if has_no_bump(hull, groups, others.union(Set.of([place]))) {
      strains.push((place, fit.combined.strain(value)))
    }
  }

  furthest = (try strains.max_by(entry => entry.1)).1
  (try strains.first_where(entry => furthest - entry.1 < 1e-9)).0
}

fn leaves_no_curve_slowly(hull: Hull, group: [Place], set_aside: Set<Place>) -> Bool {
  others =
    hull.places(:main_table).filter(place => shares_strip(group, place) and not group.has(place))
  others.all(
    place => hull.cell(place).value() is none or most_neighbors(hull, place, set_aside) < 3
  )
}

// Returns each place that's blamed in the end, with the stand-in that it names.
pub fn blamed_slowly(hull: Hull) -> Map<Place, Place?> {
  var bumps = bumps_found_slowly(hull), has_changed = true
  while has_changed {
    has_changed = false
    left = put_back_slowly(hull, places_in(bumps))
    bumps = bumps.map(bump => bump.filter(place => left.has(place)))
    for index in 0..bumps.size {
      (group, set_aside) = (bumps[index], places_in(bumps))
      if group.size != 3 or not leaves_no_curve_slowly(hull, group, set_aside) { continue }
      bumps[index] = [stand_in_slowly(hull, group, set_aside) else continue]
      has_changed = true
    }
  }

  var blamed = Map<Place, Place?>()
  for group in bumps {
    stand_in = if group.size > 1 { stand_in_slowly(hull, group, places_in(bumps)) } else { none }
    for place in group { blamed[place] = stand_in }
  }

  blamed
}

// A slow model of how a row is judged. It makes a hull whose one waterline has the row's values,
// and moves each edge so that the waterline is on the side that the row's line is on.
pub fn as_waterline(hull: Hull, row: Row) -> Hull {
  heights = hull.rows.first_where(other => other.name == row.name.replace("half-width", "height"))
    else panic("each line has heights")
  edges = hull.edges.map(edge => {
    :along(edge_heights) = edge else return copy edge
    gaps = List.filled_by(hull.stations.size, station => {
      own = heights.cells[station].value() else return 0
      (edge_heights[station] else own).sixteenths - own.sixteenths
    })

    Edge.along(List.filled_by(gaps.size, station => {
      is_lone = [station - 1, station + 1].all(next => (gaps.get(next) else 0) * gaps[station] < 0)
      some(inches(if is_lone { 0 } else { gaps[station] }))
    }))
  })

  var stations = hull.stations
  for number, edit station in stations { station.cells = [row.cells[number]] }
  Hull { heights: [inches(0)], stations, edges }
}
