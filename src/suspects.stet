// Decides which values are suspect.
import ./curves { Curve, Direction, Line, reach }
import ./fairing { Fit, Tolerance }
import ./hulls { Hull, Place }
import ./lengths { Reading }
import ./slips { Suggestion }

// There's no fit if no curve reaches the place. Impossible figures are suspect even then, and so is
// a bump whose neighbors turned out to be bumps too.
pub data Suspect { place: Place, reading: Reading, fit: Fit? }

pub fn Suspect.suggestions(self) -> List<Suggestion> {
  claim every suggestion in result {
    slips.is_one_slip(@reading, suggestion)
      and suggestion.reading.length() == suggestion.half_width
      and @fit is some(fit)
      and fit.combined.admits(suggestion.half_width)
  }

  fit = @fit else return []
  slips.suggest(@reading, fit.combined)
}

// `unchecked` has the values that no curve reaches. Both lists are in the table's order.
pub data Findings { suspects: List<Suspect>, unchecked: List<Place> }

type Verdict = no_hull | fair | unchecked | suspect(Suspect)

data Bump { place: Place, strain: F64 }

// The bumps that have been found, which later curves leave out.
type Search { tolerance: Tolerance, set_aside: Set<Place> = Set() }

// Whether the value is within the allowance of the curves that leave out `set_aside`.
spec fn fits_a_curve(
  hull: Hull,
  place: Place,
  set_aside: Set<Place>,
  tolerance: Tolerance,
) -> Bool {
  require hull.has(place)

  hull.cell(place).half_width() is some(half_width)
    and fairing.fit(hull, place, set_aside, tolerance) is some(fit)
    and fit.combined.admits(half_width)
}

// The suspect has the table's own figures, and the fit of the curves that leave out `set_aside`,
// which it doesn't meet. None of those curves goes through it, as it's set aside or impossible.
spec fn is_justified(
  hull: Hull,
  suspect: Suspect,
  set_aside: Set<Place>,
  tolerance: Tolerance,
) -> Bool {
  hull.has(suspect.place)
    and hull.cell(suspect.place) == :written(suspect.reading)
    and identical(suspect.fit, fairing.fit(hull, suspect.place, set_aside, tolerance))
    and not fits_a_curve(hull, suspect.place, set_aside, tolerance)
    and (set_aside.has(suspect.place) or suspect.reading.length() is none)
}

spec fn Findings.lists(self, place: Place) -> Bool {
  @unchecked.has(place) or any suspect in @suspects { suspect.place == place }
}

// Every value fits a curve, or else is listed, and for a true reason.
spec fn accounts_for_all(
  hull: Hull,
  findings: Findings,
  set_aside: Set<Place>,
  tolerance: Tolerance,
) -> Bool {
  (every suspect in findings.suspects { is_justified(hull, suspect, set_aside, tolerance) })
    and (every place in findings.unchecked {
      hull.has(place)
        and hull.cell(place) is not :dash
        and fairing.fit(hull, place, set_aside, tolerance) is none
    })
    and every place: Place {
      if hull.has(place) and hull.cell(place) is not :dash and not findings.lists(place) {
        fits_a_curve(hull, place, set_aside, tolerance)
      }
    }
}

pub fn find(hull: Hull, tolerance: Tolerance) -> Findings {
  spec set_aside = searched(hull, tolerance).set_aside
  claim accounts_for_all(hull, result, set_aside, tolerance)

  // No value passes in silence unless its row or its column has a sound curve.
  claim every place: Place {
    if hull.has(place) and hull.cell(place) is not :dash and not result.lists(place) {
      any direction: Direction {
        any curve: Curve {
          curves.is_sound(hull, Line { through: place, direction }, set_aside, curve)
        }
      }
    }
  }

  searched(hull, tolerance).findings(hull)
}

fn searched(hull: Hull, tolerance: Tolerance) -> Search {
  claim result.tolerance == tolerance

  var search = Search { tolerance }
  search.set_bumps_aside(hull)
  search
}

fn Search.findings(self, hull: Hull) -> Findings {
  claim accounts_for_all(hull, result, @set_aside, @tolerance)

  places = hull.places()
  var findings = Findings { suspects: [], unchecked: [] }
  for done, place in places {
    invariant every earlier in places[..done] {
      hull.cell(earlier) is :dash
        or findings.lists(earlier)
        or fits_a_curve(hull, earlier, @set_aside, @tolerance)
    }

    match @verdict(hull, place) {
      :no_hull | :fair => {}
      :unchecked => findings.unchecked.push(place)
      :suspect(suspect) => findings.suspects.push(suspect)
    }
  }

  findings
}

// One bad value pulls its neighbors' curves out of true as well. So this sets the worst bump aside,
// and looks at its neighbors again before it blames any of them.
fn Search.set_bumps_aside(edit self, hull: Hull) {
  var bumps = Heap.of(hull.places().filter_map(place => @bump(hull, place)), is_worse)
  while bumps.pop(is_worse) is some(worst) {
    // An entry is stale if a neighbor has been set aside since, and then it has a newer one.
    if @bump(hull, worst.place) != worst { continue }

    @set_aside.add(worst.place)
    for place in within_reach(hull, worst.place) {
      if @bump(hull, place) is some(bump) { bumps.push(bump, is_worse) }
    }
  }
}

// A tie goes to the one that comes first in the table.
fn is_worse(a: Bump, b: Bump) -> Bool {
  if a.strain != b.strain { return a.strain > b.strain }
  (a.place.station, a.place.level) < (b.place.station, b.place.level)
}

// Returns none unless the place has a value that doesn't fit, and that isn't yet set aside.
fn Search.bump(self, hull: Hull, place: Place) -> Bump? {
  if @set_aside.has(place) { return none }
  half_width = try hull.cell(place).half_width()
  fit = try fairing.fit(hull, place, @set_aside, @tolerance)
  if fit.combined.admits(half_width) { return none }
  Bump { place, strain: fit.combined.strain(half_width) }
}

// Returns every place whose curves could pass through this one.
fn within_reach(hull: Hull, place: Place) -> List<Place> {
  var places = List<Place>()
  for step in -reach..=reach {
    if Size.of(place.station + step) is some(station) { places.push(Place { ..place, station }) }
    if Size.of(place.level + step) is some(level) { places.push(Place { ..place, level }) }
  }

  places.filter(other => other != place and hull.has(other))
}

// A value that was set aside early is cleared here, if it fits now that all the bumps are out.
fn Search.verdict(self, hull: Hull, place: Place) -> Verdict {
  require hull.has(place)
  claim match result {
    :no_hull => hull.cell(place) is :dash
    :fair => fits_a_curve(hull, place, @set_aside, @tolerance)
    :unchecked =>
      hull.cell(place) is not :dash and fairing.fit(hull, place, @set_aside, @tolerance) is none
    :suspect(suspect) =>
      suspect.place == place and is_justified(hull, suspect, @set_aside, @tolerance)
  }

  :written(reading) = hull.cell(place) else return :no_hull
  fit = fairing.fit(hull, place, @set_aside, @tolerance)
  half_width = reading.length() else return :suspect(Suspect { place, reading, fit })
  if fit is some(found) and found.combined.admits(half_width) { return :fair }
  if @set_aside.has(place) { return :suspect(Suspect { place, reading, fit }) }
  if fit is not none { panic("the search sets every bump aside") }
  :unchecked
}
