// Says which values make bumps, given those that are set aside. It only answers questions, and
// leaves it to the search to choose what's set aside.
import ./curves { Direction, Strip, reach }
import ./fairing { Fit, Tolerance }
import ./hulls { Hull, Place }
import ./lengths { Length }

// One value that's blamed by itself, or a group of two or three that are blamed together. A group
// is in the table's order, and has the direction of the strip that it lies in.
pub data Blame { places: List<Place>, direction: Direction? = none }

// Returns the group's strip, through its first place, or none if only one value is blamed.
pub fn Blame.strip(self) -> Strip? {
  if @places.size < 2 { return none }
  Strip { through: @places[0], direction: try @direction }
}

// Values that don't fit, and so could be blamed. The strain is the least of theirs.
pub data Bump { blame: Blame, strain: F64 }

// The ways that two or three values can lie within four cells of a strip, as steps from the first.
const group_shapes: List<List<Int>> = [[0, 1], [0, 2], [0, 3], [0, 1, 2], [0, 1, 3], [0, 2, 3]]

// Leaving out a few good values can take a true bend out of their curves, so a group gets twice the
// room.
const max_group_strain = 2.0

// A hull whose curves leave out `set_aside`. To see what would happen if a few more values were
// out, or a few were back in, list those in `flipped`.
pub data Trial {
  hull: read Hull,
  tolerance: Tolerance,
  set_aside: read Set<Place>,
  flipped: [Place] = [],
}

pub inline fn Trial.leaves_out(self, place: Place) -> Bool {
  @set_aside.has(place) != @flipped.has(place)
}

// A value, and what its curves give.
pub data Comparison { value: Length, fit: Fit }

pub fn Comparison.fits(self) -> Bool { @fit.combined.admits(@value) }

pub fn Comparison.strain(self) -> F64 { @fit.combined.strain(@value) }

// Compares a value with curves that leave out `also` as well. Returns none for a dash, impossible
// figures or a value with no curve. The search is a few percent slower unless this and
// `leaves_out` are inline.
pub inline fn Trial.compare(self, place: Place, also: [Place] = []) -> Comparison? {
  value = try @hull.cell(place).value()
  if @flipped.is_empty() and also.is_empty() {
    return Comparison { value, fit: try fairing.fit(@hull, place, @set_aside, @tolerance) }
  }

  // `set_aside` may hold most of a large table, so a changed copy of it would be slow to make. Only
  // the places within reach matter to these curves.
  var left_out = within_reach(@hull, place)
  left_out.retain(other => also.has(other) or @leaves_out(other))
  Comparison { value, fit: try fairing.fit(@hull, place, Set.of(left_out), @tolerance) }
}

// Returns the bumps that the place's value is part of, unless it's already left out.
pub fn Trial.bumps_at(self, place: Place) -> List<Bump> {
  if @leaves_out(place) { return [] }
  comparison = @compare(place) else return []

  var bumps = List<Bump>()
  if not comparison.fits() {
    bumps.push(Bump { blame: Blame { places: [place] }, strain: comparison.strain() })
  }

  // A bad neighbor looks like a hard bend, and so earns a value more room the worse it is. With no
  // second curve to give them away, mistakes could hide each other, so they're also tried together.
  if comparison.fit.only_direction() is some(direction) {
    groups = groups_on(@hull, Strip { through: place, direction })
    bumps.append(groups.filter_map(group => @group_bump(group, direction)))
  }

  bumps
}

// Returns none unless each value is far off its only curve, once the others are left out.
fn Trial.group_bump(self, places: [Place], direction: Direction) -> Bump? {
  if places.any(place => @leaves_out(place)) { return none }

  var least = F64.infinity()
  for place in places {
    comparison = try @compare(place, also: places)
    least = min(least, comparison.strain())
    if comparison.fit.only_direction() != direction or least <= max_group_strain { return none }
  }

  Bump { blame: Blame { places, direction }, strain: least }
}

// Looks at every value that could be affected by whether this one is left out.
pub fn Trial.has_bump_near(self, place: Place) -> Bool {
  ([place] + within_reach(@hull, place)).any(other => not @bumps_at(other).is_empty())
}

// Returns every group of nearby places in the strip that includes its own place.
fn groups_on(hull: Hull, strip: Strip) -> List<List<Place>> {
  var groups = List<List<Place>>()
  for shape in group_shapes {
    for own_step in shape {
      indexes = shape.map(step => strip.origin() - own_step + step)
      if indexes.all(at => 0 <= at < strip.size(hull)) {
        groups.push(indexes.map(at => strip.place(at)))
      }
    }
  }

  groups
}

// Returns every place whose curves could pass through this one.
pub fn within_reach(hull: Hull, place: Place) -> List<Place> {
  within = hull.part_of(place)
  var places = List<Place>()
  places.reserve(2 * (2 * reach + 1))  // Much of the search's time is spent here.
  for step in -reach..=reach {
    if Size.of(place.station + step) is some(station) { places.push(Place { ..place, station }) }
    if within is :lines { continue }
    if Size.of(place.level + step) is some(level) { places.push(Place { ..place, level }) }
  }

  places.retain(other => other != place and hull.has_in(within, other))
  places
}
