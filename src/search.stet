// Chooses the values that are blamed for a hull's bumps.
import ./curves { Direction, Strip, reach }
import ./fairing { Tolerance }
import ./hulls { Hull, Part, Place }

// One value or a few that don't fit. The strain is the least of theirs.
data Bump { places: List<Place>, strain: F64 }

// The ways that two or three values can lie within four cells of a strip, as steps from the first.
const group_shapes: List<List<Int>> = [[0, 1], [0, 2], [0, 3], [0, 1, 2], [0, 1, 3], [0, 2, 3]]

// Leaving out a few good values can take a true bend out of their curves, so a group gets twice the
// room.
const max_group_strain = 2.0

// Strains that are this close are a tie, since the curves' arithmetic rounds.
const strain_rounding = 1e-9

// `set_aside` has the values that are blamed so far, which curves leave out. `groups` has the twos
// and threes among them that were blamed together, each in the table's order.
type Search {
  tolerance: Tolerance,
  set_aside: Set<Place> = Set(),
  groups: List<List<Place>> = [],
  stand_ins: Map<Place, Place> = Map(),
}

// Returns each place that's blamed, with the stand-in that it names. Curves leave all of them out.
pub fn blamed(hull: Hull, within: Part, tolerance: Tolerance) -> Map<Place, Place?> {
  var search = Search { tolerance }
  search.set_bumps_aside(hull, within)
  search.put_good_values_back(hull, within)
  while search.blame_stand_ins(hull) { search.put_good_values_back(hull, within) }
  search.name_stand_ins(hull)
  Map.of(search.set_aside.keys(), place => (place, search.stand_ins.get(place)))
}

// One bad value pulls its neighbors' curves out of true as well. So this sets the worst bump aside,
// and looks at its neighbors again before it blames any of them.
fn Search.set_bumps_aside(edit self, hull: Hull, within: Part) {
  var bumps = Heap.of(hull.places(within).flat_map(place => @bumps_at(hull, place)), is_worse)
  while bumps.pop(is_worse) is some(worst) {
    // An entry is stale if a neighbor has been set aside since, and then it has a newer one.
    if not @bumps_at(hull, worst.places[0]).has(worst) { continue }

    @set_aside.extend(worst.places)
    if worst.places.size > 1 { @groups.push(worst.places) }
    for place in worst.places.flat_map(place => within_reach(hull, place)) {
      for bump in @bumps_at(hull, place) { bumps.push(bump, is_worse) }
    }
  }
}

// A tie goes to the one with fewer values, and then to the one that comes first in the table.
fn is_worse(a: Bump, b: Bump) -> Bool {
  if a.strain != b.strain { return a.strain > b.strain }
  if a.places.size != b.places.size { return a.places.size < b.places.size }
  a.places.map(place => (place.station, place.level))
    < b.places.map(place => (place.station, place.level))
}

// Returns the bumps that the place's value is part of, unless it's already set aside.
fn Search.bumps_at(self, hull: Hull, place: Place) -> List<Bump> {
  if @set_aside.has(place) { return [] }
  value = hull.cell(place).value() else return []
  fit = fairing.fit(hull, place, @set_aside, @tolerance) else return []

  var bumps = List<Bump>()
  if not fit.combined.admits(value) {
    bumps.push(Bump { places: [place], strain: fit.combined.strain(value) })
  }

  // A bad neighbor looks like a hard bend, and so earns a value more room the worse it is. With no
  // second curve to give them away, mistakes could hide each other, so they're also tried together.
  if fit.only_direction() is some(direction) {
    groups = groups_on(hull, Strip { through: place, direction })
    bumps.append(groups.filter_map(group => @group_bump(hull, group, direction)))
  }

  bumps
}

// Returns every group of nearby places in the strip that includes its own place.
fn groups_on(hull: Hull, strip: Strip) -> List<List<Place>> {
  var groups = List<List<Place>>()
  for shape in group_shapes {
    for own_step in shape {
      indexes = shape.map(step => strip.origin() - own_step + step)
      if indexes.all(at => 0 <= at < strip.size(hull)) {
        groups.push(indexes.map(at => strip.place(at)))
      }
    }
  }

  groups
}

// Returns none unless each value is far off its only curve, once the others are left out.
fn Search.group_bump(self, hull: Hull, places: [Place], direction: Direction) -> Bump? {
  if places.any(place => @set_aside.has(place)) { return none }

  var least = F64.infinity()
  for place in places {
    value = try hull.cell(place).value()
    left_out = within_reach(hull, place).filter(other => places.has(other) or @set_aside.has(other))
    fit = try fairing.fit(hull, place, Set.of(left_out), @tolerance)
    least = min(least, fit.combined.strain(value))
    if fit.only_direction() != direction or least <= max_group_strain { return none }
  }

  Bump { places, strain: least }
}

// A value that was set aside early may fit, now that all the bumps are out. Each one that goes back
// in changes its neighbors' curves, so this goes through the table until no more can.
fn Search.put_good_values_back(edit self, hull: Hull, within: Part) {
  places = hull.places(within).filter(place => @set_aside.has(place))
  loop {
    count = @set_aside.size
    for place in places {
      if not @set_aside.has(place) or not @fits(hull, place) { continue }
      @set_aside.swap_remove(place)
      if @has_bump_near(hull, place) { @set_aside.add(place) }
    }

    if @set_aside.size == count { break }
  }

  for edit group in @groups { group.retain(place => @set_aside.has(place)) }
  @groups.retain(group => group.size > 1)
}

fn Search.fits(self, hull: Hull, place: Place) -> Bool {
  hull.cell(place).value() is some(value)
    and fairing.fit(hull, place, @set_aside, @tolerance) is some(fit)
    and fit.combined.admits(value)
}

// Looks at every value that could be affected by whether this one is set aside.
fn Search.has_bump_near(self, hull: Hull, place: Place) -> Bool {
  ([place] + within_reach(hull, place)).any(other => not @bumps_at(hull, other).is_empty())
}

// If three values leave no curve for the rest of their strip, nothing confirms that they're the
// mistakes, so their stand-in is blamed in their place. Returns true if any was.
fn Search.blame_stand_ins(edit self, hull: Hull) -> Bool {
  groups = replace(edit @groups, [])
  for group in groups {
    if group.size == 3 and @leaves_no_curve(hull, group) and @stand_in(hull, group) is some(slip) {
      for place in group { @set_aside.swap_remove(place) }
      @set_aside.add(slip)
    } else {
      @groups.push(group)
    }
  }

  @groups.size < groups.size
}

// This goes round from the group, so that a long strip's groups don't all search the same stretch.
fn Search.leaves_no_curve(self, hull: Hull, group: [Place]) -> Bool {
  strip = strip_of(group)
  for step in 1..strip.size(hull) {
    place = strip.place((strip.origin() + step) % strip.size(hull))
    if group.has(place) or hull.cell(place).value() is none { continue }
    if fairing.fit(hull, place, @set_aside, @tolerance) is not none { return false }
  }

  true
}

fn Search.name_stand_ins(edit self, hull: Hull) {
  for group in copy @groups {
    stand_in = @stand_in(hull, group) else continue
    for place in group { @stand_ins[place] = stand_in }
  }
}

// One slip can bend its neighbors' curves so far that they look like the mistakes. This returns a
// value near the group that leaves no bump if it's set aside in their place. Of several, it's the
// first with the most strain. What's set aside ends up as it was.
fn Search.stand_in(edit self, hull: Hull, group: [Place]) -> Place? {
  strip = strip_of(group)
  last = Strip { ..strip, through: group[group.size - 1] }.origin()
  for place in group { @set_aside.swap_remove(place) }

  var best: Place? = none, most_strain = -F64.infinity()
  for at in max(strip.origin() - reach, 0)..=min(last + reach, strip.size(hull) - 1) {
    place = strip.place(at)
    if group.has(place) or @set_aside.has(place) { continue }
    value = hull.cell(place).value() else continue
    fit = fairing.fit(hull, place, @set_aside, @tolerance) else continue
    strain = fit.combined.strain(value)
    if strain <= most_strain + strain_rounding { continue }

    @set_aside.add(place)
    if not (group + [place]).any(changed => @has_bump_near(hull, changed)) {
      (best, most_strain) = (place, strain)
    }

    @set_aside.swap_remove(place)
  }

  @set_aside.extend(group)
  best
}

// The row or column that a group lies in, through its first place.
fn strip_of(group: [Place]) -> Strip {
  direction: Direction = if group[0].level == group[1].level { :waterline } else { :section }
  Strip { through: group[0], direction }
}

// Returns every place whose curves could pass through this one.
fn within_reach(hull: Hull, place: Place) -> List<Place> {
  within = hull.part_of(place)
  var places = List<Place>()
  for step in -reach..=reach {
    if Size.of(place.station + step) is some(station) { places.push(Place { ..place, station }) }
    if within is :lines { continue }
    if Size.of(place.level + step) is some(level) { places.push(Place { ..place, level }) }
  }

  places.filter(other => other != place and hull.has_in(within, other))
}
