// Which values are blamed, which go back in, and which stand-ins are named.
import ./curves { Direction }
import ./drawn { Blunder, Damage, Feet, Index, LevelIndex, Side, SideSize, StationIndex, damaged }
import ./fairing { default_tolerance }
import ./models { blamed_slowly, bumps_found_slowly, candidates, has_no_bump, places_in }
import ./samples { at, measure, round_bilge, shifted, with_impossible, with_shifts }
import ./suspects { expect_as_modeled, find, suspected }

test "the search sets aside what a slow one does" (shifts: List<(StationIndex, LevelIndex, i8)>) {
  var hull = round_bilge()
  for (station, level, count) in shifts {
    hull = shifted(hull, at(station, level), count) else continue
  }

  search = Search { hull, within: :main_table, tolerance: default_tolerance }
  expect places_of(search.worst_bumps()) == places_in(bumps_found_slowly(hull))
  expect Set.of(suspected(hull)) == Set.of(blamed_slowly(hull).keys())
}

test "any two large mistakes are both found, and no good value is blamed" (
  direction: Direction,
  top_strip: Index,
  first: Blunder,
  second: Blunder,
) {
  expect_found(direction, top_strip + 1, [first, second])

  // These are the hardest, and are seldom drawn.
  twin = Blunder { ..first, along: (first.along + each(1..4)) % 12 }
  expect_found(direction, top_strip + 1, [first, twin])
}

test "three large mistakes within four cells, away from the ends, are all found" (
  direction: Direction,
  top_strip: Index,
  strip: Index,
  feet: [Feet; 3],
  are_alike: Bool,
) {
  cells = each([4, 5, 6], [4, 5, 7], [4, 6, 7])
  blunders = List.filled_by(3, index => Blunder {
    along: cells[index],
    strip,
    feet: feet[if are_alike { 0 } else { index }],
  })

  expect_found(direction, top_strip + 1, blunders)
}

test "two large mistakes among 7 to 11 cells are both found, and no stand-in takes their place" {
  size = each(7..12)
  for last in 1..size {
    for first in 0..last {
      for (a, b) in [(2, 2), (2, -2), (5, 4), (-4, -5), (10, 2), (3, -100)] {
        blunders = [
          Blunder { along: first, strip: 0, feet: a },
          Blunder { along: last, strip: 0, feet: b },
        ]
        expect_found(:waterline, 1, blunders, size)
      }
    }
  }
}

test "a table is judged just as if its suspects were impossible figures" (
  side: Side,
  top_level: Index,
  damages: List<Damage>,
) {
  expect_only_suspects_left_out(side.hull())
  expect_only_suspects_left_out(damaged(top_level + 1, damages))
}

test "good values that are blamed together for one slip name a value that explains them" {
  set_time_limit(120s)
  for_each_lone_slip(each(5..=12), (hull, slip) => {
    found = find(hull, default_tolerance).suspects
    if found.size < 2 or not explains_all(hull, slip) { return }
    [group] = bumps_found_slowly(hull) else return
    if group.has(slip) { return }
    for suspect in found {
      expect suspect.stand_in is some(place) and explains_all(hull, place)
    }
  })
}

test "three values are never blamed for one slip if that leaves nothing else checked" {
  for_each_lone_slip(each(5..=8), (hull, slip) => {
    findings = find(hull, default_tolerance)
    if findings.suspects.size == 3
        and findings.unchecked.size == hull.places(:main_table).size - 3 {
      expect not explains_all(hull, slip)
    }
  })
}

test "each slip in a strip of six is judged as the slow model judges it" {
  for_each_lone_slip(6, (hull, _) => expect_as_modeled(hull))
}

// Stations 5 and 6 would do equally well. With 7 inches between stations, rounding favors the
// later.
test "a tie between stand-ins goes to the first in the table" {
  spacing = each(7, 24)
  flat = measure(List.filled_by(8, index => spacing * index), [0], (_, _) => 24.0)
  hull = with_shifts(flat, [(at(1, 0), 3), (at(2, 0), 2), (at(4, 0), 5)])
  expect has_no_bump(hull, candidates(hull), Set.of([at(4, 0), at(each(5, 6), 0)]))
  expect find(hull, default_tolerance).suspects.filter_map(suspect => suspect.stand_in)
    == [at(5, 0), at(5, 0)]
}

// Makes the mistakes on flat sides, and expects just those to be found. With under four strips, no
// value has a curve across them.
fn expect_found(direction: Direction, strip_count: Int, blunders: [Blunder], size: Size = 12) {
  long = List.filled_by(size, index => 24 * index)
  is_waterline = direction is :waterline
  (positions, heights) = if is_waterline {
    (long, long[..strip_count])
  } else {
    (long[..strip_count], long)
  }

  fair = measure(positions, heights, (x, z) => 1500.0 + x / 4.0 + z / 8.0)

  var shifts = Map<Place, Int>()
  for blunder in blunders {
    strip = blunder.strip % strip_count
    shifts[if is_waterline { at(blunder.along, strip) } else { at(strip, blunder.along) }] =
      12 * blunder.feet
  }

  hull = with_shifts(fair, shifts.map((place, count) => (place, count)))
  expect Set.of(suspected(hull)) == Set.of(shifts.keys())
}

// Curves pass over impossible figures and nothing else in the second table, as it has no bumps.
fn expect_only_suspects_left_out(hull: Hull) {
  findings = find(hull, default_tolerance)
  spoiled = with_impossible(hull, findings.suspects.map(suspect => suspect.place))
  again = find(spoiled, default_tolerance)
  expect again.suspects.map(suspect => (suspect.place, suspect.fit))
    == findings.suspects.map(suspect => (suspect.place, suspect.fit))
  expect again.unchecked == findings.unchecked and again.loose == findings.loose
}

// Tries a slip in each cell of lone strips of many shapes, which have no suspects without it.
fn for_each_lone_slip(size: SideSize, check: fn(Hull, Place)) {
  for direction in Direction.all {
    for bulge in 0..=250 by 10 {
      for has_middle_body in [false, true] {
        fair = Side {
          direction,
          size,
          strip_count: 1,
          bulge: u8(bulge),
          has_middle_body,
          slips: [none; 3],
        }.hull()

        if not suspected(fair).is_empty() { continue }
        for place in fair.places(:main_table) {
          for count in [-12, -6, 6, 12] { check(shifted(fair, place, count) else continue, place) }
        }
      }
    }
  }
}

// Whether the rest of the table is fair without this place's value.
fn explains_all(hull: Hull, place: Place) -> Bool {
  suspected(with_impossible(hull, [place])) == [place]
}
