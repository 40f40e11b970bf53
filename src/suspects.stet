// Decides which values are suspect.
import ./curves { Curve, Direction, Strip, reach }
import ./fairing { Fit, Tolerance }
import ./hulls { Hull, Part, Place }
import ./lengths { Reading }
import ./slips { Suggestion }

// There's no fit if no curve reaches the place. Impossible figures are suspect even then, and so is
// a bump whose neighbors turned out to be bumps too. A suspect may be within its own room, if it
// would make a bump elsewhere. If it was blamed together with others, `stand_in` is the one value
// that could be the mistake in their place.
pub data Suspect { place: Place, reading: Reading, fit: Fit?, stand_in: Place? = none }

pub fn Suspect.suggestions(self) -> List<Suggestion> {
  claim every suggestion in result {
    slips.is_one_slip(@reading, suggestion)
      and suggestion.reading.length() == suggestion.value
      and @fit is some(fit)
      and fit.combined.admits(suggestion.value)
  }

  fit = @fit else return []
  slips.suggest(@reading, fit.combined)
}

// `unchecked` has the values that no curve reaches, and `loose` has those that fit their curves but
// have over six inches of room. `kept_far` has the suspects that the designer kept, if they're over
// six inches from their curves. Each list is in the table's order, with the lines last.
pub data Findings {
  suspects: List<Suspect>,
  unchecked: List<Place>,
  loose: List<Place>,
  kept_far: List<Place> = [],
}

type Verdict = no_hull | fair | loose | unchecked | kept_close | kept_far | suspect(Suspect)

// One value or a few that don't fit. The strain is the least of theirs.
data Bump { places: List<Place>, strain: F64 }

// The ways that two or three values can lie within four cells of a strip, as steps from the first.
const group_shapes: List<List<Int>> = [[0, 1], [0, 2], [0, 3], [0, 1, 2], [0, 1, 3], [0, 2, 3]]

// Leaving out a few good values can take a true bend out of their curves, so a group gets twice the
// room.
const max_group_strain = 2.0

// Strains that are this close are a tie, since the curves' arithmetic rounds.
const strain_rounding = 1e-9

// `set_aside` has the values that are blamed so far, which curves leave out. `groups` has the twos
// and threes among them that were blamed together, each in the table's order.
type Search {
  tolerance: Tolerance,
  set_aside: Set<Place> = Set(),
  groups: List<List<Place>> = [],
  stand_ins: Map<Place, Place> = Map(),
}

// Whether the value is within the room of the curves that leave out `set_aside`.
spec fn fits_a_curve(
  hull: Hull,
  place: Place,
  set_aside: Set<Place>,
  tolerance: Tolerance,
) -> Bool {
  require hull.has(place)

  hull.cell(place).value() is some(value)
    and fairing.fit(hull, place, set_aside, tolerance) is some(fit)
    and fit.combined.admits(value)
}

// Whether the value is within six inches of what those curves give, and has no more room than that.
// The room is in sixteenths, and may be a millionth over through rounding.
spec fn is_held_close(
  hull: Hull,
  place: Place,
  set_aside: Set<Place>,
  tolerance: Tolerance,
) -> Bool {
  require hull.has(place)

  hull.cell(place).value() is some(value)
    and fairing.fit(hull, place, set_aside, tolerance) is some(fit)
    and (F64(value.sixteenths) - fit.combined.center).abs() <= 96.0
    and fit.combined.room <= 96.000001
}

// How many sixteenths a kept suspect is from its curves. Any other value has none, and so does one
// with no curve.
spec fn kept_distance(
  hull: Hull,
  place: Place,
  set_aside: Set<Place>,
  tolerance: Tolerance,
) -> F64? {
  require hull.has(place)

  if not hull.kept.has(place) or not set_aside.has(place) { return none }
  value = try hull.cell(place).value()
  fit = try fairing.fit(hull, place, set_aside, tolerance)
  (F64(value.sixteenths) - fit.combined.center).abs()
}

// The suspect has the table's own figures, and the fit of the curves that leave out `set_aside`.
// None of those curves goes through it, as it's set aside or impossible. It isn't a kept value.
spec fn is_justified(
  hull: Hull,
  suspect: Suspect,
  set_aside: Set<Place>,
  tolerance: Tolerance,
) -> Bool {
  hull.has(suspect.place)
    and hull.cell(suspect.place) == :written(suspect.reading)
    and identical(suspect.fit, fairing.fit(hull, suspect.place, set_aside, tolerance))
    and ((set_aside.has(suspect.place) and not hull.kept.has(suspect.place))
      or suspect.reading.length() is none)
}

spec fn Findings.blames(self, place: Place) -> Bool {
  any suspect in @suspects { suspect.place == place }
}

spec fn Findings.lists(self, place: Place) -> Bool {
  @unchecked.has(place) or @loose.has(place) or @kept_far.has(place) or @blames(place)
}

// A value that goes unlisted fits its curves and is held close by them, or else it's a kept suspect
// that's within six inches of them.
spec fn may_pass(hull: Hull, place: Place, set_aside: Set<Place>, tolerance: Tolerance) -> Bool {
  require hull.has(place)

  if set_aside.has(place) {
    kept_distance(hull, place, set_aside, tolerance) is some(distance) and distance <= 96.0
  } else {
    fits_a_curve(hull, place, set_aside, tolerance)
      and is_held_close(hull, place, set_aside, tolerance)
  }
}

// Every value in one part of the table may pass, or else is listed, and for a true reason. The
// curves leave out no value but those that are suspect or kept.
spec fn accounts_for_all(
  hull: Hull,
  within: Part,
  findings: Findings,
  set_aside: Set<Place>,
  tolerance: Tolerance,
) -> Bool {
  (every suspect in findings.suspects {
    hull.has_in(within, suspect.place) and is_justified(hull, suspect, set_aside, tolerance)
  })
    and (every place in findings.unchecked {
      hull.has_in(within, place)
        and hull.cell(place) is not :dash
        and fairing.fit(hull, place, set_aside, tolerance) is none
    })
    and (every place in findings.loose {
      hull.has_in(within, place)
        and not set_aside.has(place)
        and fits_a_curve(hull, place, set_aside, tolerance)
        and not is_held_close(hull, place, set_aside, tolerance)
    })
    and (every place in findings.kept_far {
      hull.has_in(within, place)
        and kept_distance(hull, place, set_aside, tolerance) is some(distance)
        and not distance <= 96.0
    })
    and (every place: Place {
      if hull.has_in(within, place) and hull.cell(place) is not :dash and set_aside.has(place) {
        hull.kept.has(place) or findings.blames(place)
      }
    })
    and every place: Place {
      if hull.has_in(within, place)
          and hull.cell(place) is not :dash
          and not findings.lists(place) {
        may_pass(hull, place, set_aside, tolerance)
      }
    }
}

pub fn find(hull: Hull, tolerance: Tolerance) -> Findings {
  // Both parts are judged, and nothing that's found in either is lost.
  spec second = judge(hull, :lines, tolerance)
  spec first = judge(with_doubts(hull, second.suspects), :main_table, tolerance)
  claim identical(result.suspects, first.suspects + second.suspects)
  claim result.unchecked == first.unchecked + second.unchecked
  claim result.loose == first.loose + second.loose
  claim result.kept_far == first.kept_far + second.kept_far

  claim every suspect in result.suspects {
    hull.has(suspect.place) and hull.cell(suspect.place) == :written(suspect.reading)
  }

  // A kept value is never a suspect. The reader keeps none that's impossible.
  claim every suspect in result.suspects {
    not hull.kept.has(suspect.place) or suspect.reading.length() is none
  }

  in_lines = judge(hull, :lines, tolerance)
  in_table = judge(with_doubts(hull, in_lines.suspects), :main_table, tolerance)
  Findings {
    suspects: in_table.suspects + in_lines.suspects,
    unchecked: in_table.unchecked + in_lines.unchecked,
    loose: in_table.loose + in_lines.loose,
    kept_far: in_table.kept_far + in_lines.kept_far,
  }
}

// One of the suspects is an edge's height at this station.
spec fn casts_doubt(hull: Hull, found: [Suspect], station: Int) -> Bool {
  any suspect in found {
    suspect.place.station == station and any edge in hull.edges {
      edge is :along_line(_, row) and suspect.place.level == hull.heights.size + row
    }
  }
}

// Marks the stations where nobody can tell where an edge is, and changes nothing else.
fn with_doubts(hull: Hull, found: [Suspect]) -> Hull {
  claim result.heights == hull.heights and result.edges == hull.edges
  claim result.rows == hull.rows and result.height_rows == hull.height_rows
  claim result.kept == hull.kept
  claim are_marked(result.stations, hull, found)

  var stations = hull.stations
  for suspect in found {
    if hull.edges.any(
      edge => edge is :along_line(_, row) and hull.row_at(suspect.place.level) == row
    ) {
      stations[suspect.place.station].is_in_doubt = true
    }
  }

  Hull { ..hull, stations }
}

spec fn are_marked(stations: [hulls.Station], hull: Hull, found: [Suspect]) -> Bool {
  stations.size == hull.stations.size and every at, before in hull.stations {
    stations[at].name == before.name
      and stations[at].position == before.position
      and stations[at].cells == before.cells
      and stations[at].is_in_doubt == (before.is_in_doubt or casts_doubt(hull, found, at))
  }
}

fn judge(hull: Hull, within: Part, tolerance: Tolerance) -> Findings {
  spec set_aside = searched(hull, within, tolerance).set_aside
  claim accounts_for_all(hull, within, result, set_aside, tolerance)

  // No value passes in silence unless its row or its column has a sound curve.
  claim every place: Place {
    if hull.has_in(within, place) and hull.cell(place) is not :dash and not result.lists(place) {
      any direction: Direction {
        any curve: Curve {
          curves.is_sound(hull, Strip { through: place, direction }, set_aside, curve)
        }
      }
    }
  }

  searched(hull, within, tolerance).findings(hull, within)
}

fn searched(hull: Hull, within: Part, tolerance: Tolerance) -> Search {
  claim result.tolerance == tolerance

  var search = Search { tolerance }
  search.set_bumps_aside(hull, within)
  search.put_good_values_back(hull, within)
  while search.blame_stand_ins(hull) { search.put_good_values_back(hull, within) }
  search.name_stand_ins(hull)
  search
}

fn Search.findings(self, hull: Hull, within: Part) -> Findings {
  claim accounts_for_all(hull, within, result, @set_aside, @tolerance)

  places = hull.places(within)
  var findings = Findings { suspects: [], unchecked: [], loose: [] }
  for done, place in places {
    invariant every earlier in places[..done] {
      hull.cell(earlier) is :dash
        or findings.lists(earlier)
        or may_pass(hull, earlier, @set_aside, @tolerance)
    }

    invariant every earlier in places[..done] {
      hull.cell(earlier) is :dash
        or not @set_aside.has(earlier)
        or hull.kept.has(earlier)
        or findings.blames(earlier)
    }

    match @verdict(hull, place) {
      :no_hull | :fair | :kept_close => {}
      :loose => findings.loose.push(place)
      :unchecked => findings.unchecked.push(place)
      :kept_far => findings.kept_far.push(place)
      :suspect(suspect) => findings.suspects.push(suspect)
    }
  }

  findings
}

// One bad value pulls its neighbors' curves out of true as well. So this sets the worst bump aside,
// and looks at its neighbors again before it blames any of them.
fn Search.set_bumps_aside(edit self, hull: Hull, within: Part) {
  var bumps = Heap.of(hull.places(within).flat_map(place => @bumps_at(hull, place)), is_worse)
  while bumps.pop(is_worse) is some(worst) {
    // An entry is stale if a neighbor has been set aside since, and then it has a newer one.
    if not @bumps_at(hull, worst.places[0]).has(worst) { continue }

    @set_aside.extend(worst.places)
    if worst.places.size > 1 { @groups.push(worst.places) }
    for place in worst.places.flat_map(place => within_reach(hull, place)) {
      for bump in @bumps_at(hull, place) { bumps.push(bump, is_worse) }
    }
  }
}

// A tie goes to the one with fewer values, and then to the one that comes first in the table.
fn is_worse(a: Bump, b: Bump) -> Bool {
  if a.strain != b.strain { return a.strain > b.strain }
  if a.places.size != b.places.size { return a.places.size < b.places.size }
  a.places.map(place => (place.station, place.level))
    < b.places.map(place => (place.station, place.level))
}

// Returns the bumps that the place's value is part of, unless it's already set aside.
fn Search.bumps_at(self, hull: Hull, place: Place) -> List<Bump> {
  if @set_aside.has(place) { return [] }
  value = hull.cell(place).value() else return []
  fit = fairing.fit(hull, place, @set_aside, @tolerance) else return []

  var bumps = List<Bump>()
  if not fit.combined.admits(value) {
    bumps.push(Bump { places: [place], strain: fit.combined.strain(value) })
  }

  // A bad neighbor looks like a hard bend, and so earns a value more room the worse it is. With no
  // second curve to give them away, mistakes could hide each other, so they're also tried together.
  if fit.only_direction() is some(direction) {
    groups = groups_on(hull, Strip { through: place, direction })
    bumps.append(groups.filter_map(group => @group_bump(hull, group, direction)))
  }

  bumps
}

// Returns every group of nearby places in the strip that includes its own place.
fn groups_on(hull: Hull, strip: Strip) -> List<List<Place>> {
  var groups = List<List<Place>>()
  for shape in group_shapes {
    for own_step in shape {
      indexes = shape.map(step => strip.origin() - own_step + step)
      if indexes.all(at => 0 <= at < strip.size(hull)) {
        groups.push(indexes.map(at => strip.place(at)))
      }
    }
  }

  groups
}

// Returns none unless each value is far off its only curve, once the others are left out.
fn Search.group_bump(self, hull: Hull, places: [Place], direction: Direction) -> Bump? {
  if places.any(place => @set_aside.has(place)) { return none }

  var least = F64.infinity()
  for place in places {
    value = try hull.cell(place).value()
    left_out = within_reach(hull, place).filter(other => places.has(other) or @set_aside.has(other))
    fit = try fairing.fit(hull, place, Set.of(left_out), @tolerance)
    least = min(least, fit.combined.strain(value))
    if fit.only_direction() != direction or least <= max_group_strain { return none }
  }

  Bump { places, strain: least }
}

// A value that was set aside early may fit, now that all the bumps are out. Each one that goes back
// in changes its neighbors' curves, so this goes through the table until no more can.
fn Search.put_good_values_back(edit self, hull: Hull, within: Part) {
  places = hull.places(within).filter(place => @set_aside.has(place))
  loop {
    count = @set_aside.size
    for place in places {
      if not @set_aside.has(place) or not @fits(hull, place) { continue }
      @set_aside.swap_remove(place)
      if @has_bump_near(hull, place) { @set_aside.add(place) }
    }

    if @set_aside.size == count { break }
  }

  for edit group in @groups { group.retain(place => @set_aside.has(place)) }
  @groups.retain(group => group.size > 1)
}

fn Search.fits(self, hull: Hull, place: Place) -> Bool {
  hull.cell(place).value() is some(value)
    and fairing.fit(hull, place, @set_aside, @tolerance) is some(fit)
    and fit.combined.admits(value)
}

// Looks at every value that could be affected by whether this one is set aside.
fn Search.has_bump_near(self, hull: Hull, place: Place) -> Bool {
  ([place] + within_reach(hull, place)).any(other => not @bumps_at(hull, other).is_empty())
}

// If three values leave no curve for the rest of their strip, nothing confirms that they're the
// mistakes, so their stand-in is blamed in their place. Returns true if any was.
fn Search.blame_stand_ins(edit self, hull: Hull) -> Bool {
  groups = replace(edit @groups, [])
  for group in groups {
    if group.size == 3 and @leaves_no_curve(hull, group) and @stand_in(hull, group) is some(slip) {
      for place in group { @set_aside.swap_remove(place) }
      @set_aside.add(slip)
    } else {
      @groups.push(group)
    }
  }

  @groups.size < groups.size
}

// This goes round from the group, so that a long strip's groups don't all search the same stretch.
fn Search.leaves_no_curve(self, hull: Hull, group: [Place]) -> Bool {
  strip = strip_of(group)
  for step in 1..strip.size(hull) {
    place = strip.place((strip.origin() + step) % strip.size(hull))
    if group.has(place) or hull.cell(place).value() is none { continue }
    if fairing.fit(hull, place, @set_aside, @tolerance) is not none { return false }
  }

  true
}

fn Search.name_stand_ins(edit self, hull: Hull) {
  for group in copy @groups {
    stand_in = @stand_in(hull, group) else continue
    for place in group { @stand_ins[place] = stand_in }
  }
}

// One slip can bend its neighbors' curves so far that they look like the mistakes. This returns a
// value near the group that leaves no bump if it's set aside in their place. Of several, it's the
// first with the most strain. What's set aside ends up as it was.
fn Search.stand_in(edit self, hull: Hull, group: [Place]) -> Place? {
  strip = strip_of(group)
  last = Strip { ..strip, through: group[group.size - 1] }.origin()
  for place in group { @set_aside.swap_remove(place) }

  var best: Place? = none, most_strain = -F64.infinity()
  for at in max(strip.origin() - reach, 0)..=min(last + reach, strip.size(hull) - 1) {
    place = strip.place(at)
    if group.has(place) or @set_aside.has(place) { continue }
    value = hull.cell(place).value() else continue
    fit = fairing.fit(hull, place, @set_aside, @tolerance) else continue
    strain = fit.combined.strain(value)
    if strain <= most_strain + strain_rounding { continue }

    @set_aside.add(place)
    if not (group + [place]).any(changed => @has_bump_near(hull, changed)) {
      (best, most_strain) = (place, strain)
    }

    @set_aside.swap_remove(place)
  }

  @set_aside.extend(group)
  best
}

// The row or column that a group lies in, through its first place.
fn strip_of(group: [Place]) -> Strip {
  direction: Direction = if group[0].level == group[1].level { :waterline } else { :section }
  Strip { through: group[0], direction }
}

// Returns every place whose curves could pass through this one.
fn within_reach(hull: Hull, place: Place) -> List<Place> {
  within = hull.part_of(place)
  var places = List<Place>()
  for step in -reach..=reach {
    if Size.of(place.station + step) is some(station) { places.push(Place { ..place, station }) }
    if within is :lines { continue }
    if Size.of(place.level + step) is some(level) { places.push(Place { ..place, level }) }
  }

  places.filter(other => other != place and hull.has_in(within, other))
}

// A kept suspect is let off only here, so that it stays out of its neighbors' curves.
fn Search.verdict(self, hull: Hull, place: Place) -> Verdict {
  require hull.has(place)
  claim match result {
    :no_hull => hull.cell(place) is :dash
    :fair | :kept_close => may_pass(hull, place, @set_aside, @tolerance)
    :loose => not @set_aside.has(place)
      and fits_a_curve(hull, place, @set_aside, @tolerance)
      and not is_held_close(hull, place, @set_aside, @tolerance)
    :unchecked => hull.cell(place) is not :dash
      and fairing.fit(hull, place, @set_aside, @tolerance) is none
      and (hull.kept.has(place) or not @set_aside.has(place))
    :kept_far =>
      kept_distance(hull, place, @set_aside, @tolerance) is some(distance) and not distance <= 96.0
    :suspect(suspect) =>
      suspect.place == place and is_justified(hull, suspect, @set_aside, @tolerance)
  }

  :written(reading) = hull.cell(place) else return :no_hull
  fit = fairing.fit(hull, place, @set_aside, @tolerance)
  value = reading.length() else return :suspect(Suspect { place, reading, fit })
  is_blamed = @set_aside.has(place)
  if is_blamed and not hull.kept.has(place) {
    return :suspect(Suspect { place, reading, fit, stand_in: @stand_ins.get(place) })
  }

  estimate = fit?.combined else return :unchecked
  if is_blamed {
    return if estimate.is_near(value) { :kept_close } else { :kept_far }
  }

  if not estimate.admits(value) { panic("the search sets every bump aside") }
  if estimate.holds_close(value) { :fair } else { :loose }
}

// `find` judges the main table in the hull `marked`. There, no sound curve reaches or passes a
// station where the findings have an edge's height as a suspect.
pub proof fn curves_avoid_suspect_edges(
  hull: Hull,
  tolerance: Tolerance,
  strip: Strip,
  set_aside: Set<Place>,
  curve: Curve,
) {
  require hull.has_in(:main_table, strip.through)
  claim if find(hull, tolerance) returns findings
      and judge(hull, :lines, tolerance) returns in_lines
      and with_doubts(hull, in_lines.suspects) returns marked
      and curves.is_sound(marked, strip, set_aside, curve) {
    every at in curve.first..curve.last + 1 {
      not casts_doubt(hull, findings.suspects, strip.place(at).station)
    }
  }
}
