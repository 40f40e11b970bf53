// Chooses the values that are blamed for a hull's bumps. Each step hands the next a list of blames,
// and curves leave out just the places in that list.
import ./bumps { Blame, Bump, Trial, within_reach }
import ./curves { Strip, reach }
import ./fairing { Tolerance }
import ./hulls { Hull, Part, Place }

// Strains that are this close are a tie, since the curves' arithmetic rounds.
const strain_rounding = 1e-9

// What's being searched. No step changes it.
type Search { hull: read Hull, within: Part, tolerance: Tolerance }

// Returns each place that's blamed, with the stand-in that it names. Curves leave all of them out.
pub fn blamed(hull: Hull, within: Part, tolerance: Tolerance) -> Map<Place, Place?> {
  search = Search { hull, within, tolerance }
  var blames = search.worst_bumps()
  loop {
    remaining = narrowed(blames, search.without_good_values(places_of(blames)))
    blames = search.with_stand_ins_blamed(remaining)
    if blames == remaining { return search.with_stand_ins_named(blames) }
  }
}

fn Search.trial(self, set_aside: Set<Place>) -> Trial {
  Trial { hull: @hull, tolerance: @tolerance, set_aside }
}

fn places_of(blames: [Blame]) -> Set<Place> {
  var places = Set<Place>()
  for blame in blames { places.extend(blame.places) }
  places
}

// One bad value pulls its neighbors' curves out of true as well. So this sets the worst bump aside,
// and looks at its neighbors again before it blames any of them.
fn Search.worst_bumps(self) -> List<Blame> {
  var blames = List<Blame>(), set_aside = Set<Place>()
  at_first = @hull.places(@within).flat_map(place => @trial(set_aside).bumps_at(place))
  var queue = Heap.of(at_first, is_worse)
  while queue.pop(is_worse) is some(worst) {
    // An entry is stale if a neighbor has been set aside since, and then it has a newer one.
    places = worst.blame.places
    if not @trial(set_aside).bumps_at(places[0]).has(worst) { continue }

    set_aside.extend(places)
    for neighbor in places.flat_map(place => within_reach(@hull, place)) {
      for bump in @trial(set_aside).bumps_at(neighbor) { queue.push(bump, is_worse) }
    }

    blames.push(worst.blame)
  }

  blames
}

// A tie goes to the one with fewer values, and then to the one that comes first in the table.
fn is_worse(a: Bump, b: Bump) -> Bool {
  if a.strain != b.strain { return a.strain > b.strain }
  if a.blame.places.size != b.blame.places.size { return a.blame.places.size < b.blame.places.size }
  a.blame.places.map(place => (place.station, place.level))
    < b.blame.places.map(place => (place.station, place.level))
}

// A value that was set aside early may fit, now that all the bumps are out. Each one that goes back
// in changes its neighbors' curves, so this goes through the table until no more can.
fn Search.without_good_values(self, take set_aside: Set<Place>) -> Set<Place> {
  places = @hull.places(@within).filter(place => set_aside.has(place))
  loop {
    count = set_aside.size
    for place in places {
      if not set_aside.has(place) or @trial(set_aside).compare(place)?.fits() != true { continue }
      set_aside.swap_remove(place)
      if @trial(set_aside).has_bump_near(place) { set_aside.add(place) }
    }

    if set_aside.size == count { return set_aside }
  }
}

// Leaves each blame with just its places that are still set aside, and drops it if none is.
fn narrowed(take blames: List<Blame>, set_aside: Set<Place>) -> List<Blame> {
  for edit blame in blames { blame.places.retain(place => set_aside.has(place)) }
  blames.retain(blame => not blame.places.is_empty())
  blames
}

// Blames a stand-in in place of each three values that nothing confirms as the mistakes.
fn Search.with_stand_ins_blamed(self, take blames: List<Blame>) -> List<Blame> {
  var set_aside = places_of(blames)
  for edit blame in blames {
    if not is_unconfirmed(@trial(set_aside), blame) { continue }
    slip = stand_in(@trial(set_aside), blame) else continue
    for place in blame.places { set_aside.swap_remove(place) }
    set_aside.add(slip)
    blame = Blame { places: [slip] }
  }

  blames
}

// Whether the blame is on three values that leave no curve for the rest of their strip.
fn is_unconfirmed(trial: Trial, blame: Blame) -> Bool {
  if blame.places.size != 3 { return false }
  strip = blame.strip() else return false

  // This goes round from the three, so that a long strip's blames don't all search the same
  // stretch.
  size = strip.size(trial.hull)
  for step in 1..size {
    place = strip.place((strip.origin() + step) % size)
    if not blame.places.has(place) and trial.compare(place) is not none { return false }
  }

  true
}

fn Search.with_stand_ins_named(self, blames: [Blame]) -> Map<Place, Place?> {
  set_aside = places_of(blames)
  var named = Map<Place, Place?>()
  for blame in blames {
    slip = stand_in(@trial(set_aside), blame)
    for place in blame.places { named[place] = slip }
  }

  named
}

// One slip can bend its neighbors' curves so far that they look like the mistakes. For values that
// are blamed together, this returns one near them that leaves no bump if it's set aside in their
// place. Of several, it's the first with the most strain.
fn stand_in(trial: Trial, blame: Blame) -> Place? {
  strip = try blame.strip()
  group = blame.places
  last = Strip { ..strip, through: group[group.size - 1] }.origin()
  back_in = Trial { ..trial, flipped: group }

  var best: Place? = none, most_strain = -F64.infinity()
  for at in max(strip.origin() - reach, 0)..=min(last + reach, strip.size(trial.hull) - 1) {
    place = strip.place(at)
    if trial.leaves_out(place) { continue }
    strain = back_in.compare(place)?.strain() else continue
    if strain <= most_strain + strain_rounding { continue }

    flipped = copy group + [place]
    swapped = Trial { ..trial, flipped }
    if not flipped.any(changed => swapped.has_bump_near(changed)) {
      (best, most_strain) = (place, strain)
    }
  }

  best
}
