// Chooses the values that are blamed for a hull's bumps.
import ./bumps { Bump, Trial, within_reach }
import ./curves { Direction, Strip, reach }
import ./fairing { Tolerance }
import ./hulls { Hull, Part, Place }

// Strains that are this close are a tie, since the curves' arithmetic rounds.
const strain_rounding = 1e-9

// `set_aside` has the values that are blamed so far, which curves leave out. `groups` has the twos
// and threes among them that were blamed together, each in the table's order.
type Search {
  tolerance: Tolerance,
  set_aside: Set<Place> = Set(),
  groups: List<List<Place>> = [],
  stand_ins: Map<Place, Place> = Map(),
}

// Returns each place that's blamed, with the stand-in that it names. Curves leave all of them out.
pub fn blamed(hull: Hull, within: Part, tolerance: Tolerance) -> Map<Place, Place?> {
  var search = Search { tolerance }
  search.set_bumps_aside(hull, within)
  search.put_good_values_back(hull, within)
  while search.blame_stand_ins(hull) { search.put_good_values_back(hull, within) }
  search.name_stand_ins(hull)
  Map.of(search.set_aside.keys(), place => (place, search.stand_ins.get(place)))
}

fn Search.trial(self, hull: Hull) -> Trial {
  Trial { hull, tolerance: @tolerance, set_aside: @set_aside }
}

// One bad value pulls its neighbors' curves out of true as well. So this sets the worst bump aside,
// and looks at its neighbors again before it blames any of them.
fn Search.set_bumps_aside(edit self, hull: Hull, within: Part) {
  var queue = Heap.of(hull.places(within).flat_map(place => @trial(hull).bumps_at(place)), is_worse)
  while queue.pop(is_worse) is some(worst) {
    // An entry is stale if a neighbor has been set aside since, and then it has a newer one.
    if not @trial(hull).bumps_at(worst.places[0]).has(worst) { continue }

    @set_aside.extend(worst.places)
    if worst.places.size > 1 { @groups.push(worst.places) }
    for place in worst.places.flat_map(place => within_reach(hull, place)) {
      for bump in @trial(hull).bumps_at(place) { queue.push(bump, is_worse) }
    }
  }
}

// A tie goes to the one with fewer values, and then to the one that comes first in the table.
fn is_worse(a: Bump, b: Bump) -> Bool {
  if a.strain != b.strain { return a.strain > b.strain }
  if a.places.size != b.places.size { return a.places.size < b.places.size }
  a.places.map(place => (place.station, place.level))
    < b.places.map(place => (place.station, place.level))
}

// A value that was set aside early may fit, now that all the bumps are out. Each one that goes back
// in changes its neighbors' curves, so this goes through the table until no more can.
fn Search.put_good_values_back(edit self, hull: Hull, within: Part) {
  places = hull.places(within).filter(place => @set_aside.has(place))
  loop {
    count = @set_aside.size
    for place in places {
      if not @set_aside.has(place) or @trial(hull).compare(place)?.fits() != true { continue }
      @set_aside.swap_remove(place)
      if @trial(hull).has_bump_near(place) { @set_aside.add(place) }
    }

    if @set_aside.size == count { break }
  }

  for edit group in @groups { group.retain(place => @set_aside.has(place)) }
  @groups.retain(group => group.size > 1)
}

// If three values leave no curve for the rest of their strip, nothing confirms that they're the
// mistakes, so their stand-in is blamed in their place. Returns true if any was.
fn Search.blame_stand_ins(edit self, hull: Hull) -> Bool {
  groups = replace(edit @groups, [])
  for group in groups {
    trial = @trial(hull)
    if group.size == 3 and leaves_no_curve(trial, group) and stand_in(trial, group) is some(slip) {
      for place in group { @set_aside.swap_remove(place) }
      @set_aside.add(slip)
    } else {
      @groups.push(group)
    }
  }

  @groups.size < groups.size
}

fn Search.name_stand_ins(edit self, hull: Hull) {
  for group in copy @groups {
    slip = stand_in(@trial(hull), group) else continue
    for place in group { @stand_ins[place] = slip }
  }
}

// This goes round from the group, so that a long strip's groups don't all search the same stretch.
fn leaves_no_curve(trial: Trial, group: [Place]) -> Bool {
  strip = strip_of(group)
  size = strip.size(trial.hull)
  for step in 1..size {
    place = strip.place((strip.origin() + step) % size)
    if not group.has(place) and trial.compare(place) is not none { return false }
  }

  true
}

// One slip can bend its neighbors' curves so far that they look like the mistakes. This returns a
// value near the group that leaves no bump if it's set aside in their place. Of several, it's the
// first with the most strain.
fn stand_in(trial: Trial, group: [Place]) -> Place? {
  strip = strip_of(group)
  last = Strip { ..strip, through: group[group.size - 1] }.origin()
  back_in = Trial { ..trial, flipped: group }

  var best: Place? = none, most_strain = -F64.infinity()
  for at in max(strip.origin() - reach, 0)..=min(last + reach, strip.size(trial.hull) - 1) {
    place = strip.place(at)
    if trial.leaves_out(place) { continue }
    strain = back_in.compare(place)?.strain() else continue
    if strain <= most_strain + strain_rounding { continue }

    flipped = group + [place]
    swapped = Trial { ..trial, flipped }
    if not flipped.any(changed => swapped.has_bump_near(changed)) {
      (best, most_strain) = (place, strain)
    }
  }

  best
}

// The row or column that a group lies in, through its first place.
fn strip_of(group: [Place]) -> Strip {
  direction: Direction = if group[0].level == group[1].level { :waterline } else { :section }
  Strip { through: group[0], direction }
}
