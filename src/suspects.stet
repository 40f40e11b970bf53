// Decides which values are suspect.
import ./curves { reach }
import ./fairing { Fit, Tolerance }
import ./hulls { Hull, Place }
import ./lengths { Reading }
import ./slips { Suggestion }

// There's no fit if no curve reaches the place. Impossible figures are suspect even then, and so is
// a bump whose neighbors turned out to be bumps too.
pub data Suspect { place: Place, reading: Reading, fit: Fit? }

pub fn Suspect.suggestions(self) -> List<Suggestion> {
  fit = @fit else return []
  slips.suggest(@reading, fit.combined)
}

// `unchecked` has the values that no curve reaches. Both lists are in the table's order.
pub data Findings { suspects: List<Suspect>, unchecked: List<Place> }

type Verdict = no_hull | fair | unchecked | suspect(Suspect)

data Bump { place: Place, strain: F64 }

// The bumps that have been found, which later curves leave out.
type Search { tolerance: Tolerance, set_aside: Set<Place> = Set() }

pub fn find(hull: Hull, tolerance: Tolerance) -> Findings {
  var search = Search { tolerance }
  search.set_bumps_aside(hull)

  var findings = Findings { suspects: [], unchecked: [] }
  for place in hull.places() {
    match search.verdict(hull, place) {
      :no_hull | :fair => {}
      :unchecked => findings.unchecked.push(place)
      :suspect(suspect) => findings.suspects.push(suspect)
    }
  }

  findings
}

// One bad value pulls its neighbors' curves out of true as well. So this sets the worst bump aside,
// and looks at its neighbors again before it blames any of them.
fn Search.set_bumps_aside(edit self, hull: Hull) {
  var bumps = Heap.of(hull.places().filter_map(place => @bump(hull, place)), is_worse)
  while bumps.pop(is_worse) is some(worst) {
    // An entry is stale if a neighbor has been set aside since, and then it has a newer one.
    if @bump(hull, worst.place) != worst { continue }

    @set_aside.add(worst.place)
    for place in within_reach(hull, worst.place) {
      if @bump(hull, place) is some(bump) { bumps.push(bump, is_worse) }
    }
  }
}

// A tie goes to the one that comes first in the table.
fn is_worse(a: Bump, b: Bump) -> Bool {
  if a.strain != b.strain { return a.strain > b.strain }
  (a.place.station, a.place.level) < (b.place.station, b.place.level)
}

// Returns none unless the place has a value that doesn't fit, and that isn't yet set aside.
fn Search.bump(self, hull: Hull, place: Place) -> Bump? {
  if @set_aside.has(place) { return none }
  half_width = try hull.cell(place).half_width()
  fit = try fairing.fit(hull, place, @set_aside, @tolerance)
  if fit.combined.admits(half_width) { return none }
  Bump { place, strain: fit.combined.strain(half_width) }
}

// Returns every place whose curves could pass through this one.
fn within_reach(hull: Hull, place: Place) -> List<Place> {
  var places = List<Place>()
  for step in -reach..=reach {
    if Size.of(place.station + step) is some(station) { places.push(Place { ..place, station }) }
    if Size.of(place.level + step) is some(level) { places.push(Place { ..place, level }) }
  }

  places.filter(other => other != place and hull.has(other))
}

// A value that was set aside early is cleared here, if it fits now that all the bumps are out.
fn Search.verdict(self, hull: Hull, place: Place) -> Verdict {
  :written(reading) = hull.cell(place) else return :no_hull
  fit = fairing.fit(hull, place, @set_aside, @tolerance)
  half_width = reading.length() else return :suspect(Suspect { place, reading, fit })
  found = fit else {
    return if @set_aside.has(place) {
      :suspect(Suspect { place, reading, fit })
    } else {
      :unchecked
    }
  }

  if found.combined.admits(half_width) { :fair } else { :suspect(Suspect { place, reading, fit }) }
}
