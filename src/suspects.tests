import ./drawn {
  Damage, Entry, Index, Keeps, LevelIndex, Side, Spacing, StationIndex, damaged, with_keeps,
  with_lines,
}
import ./fairing { default_tolerance }
import ./hulls { Edge }
import ./models { as_waterline, blamed_slowly, most_neighbors, run_length }
import ./samples {
  at, inches, measure, round_bilge, shifted, with_cell, with_impossible, with_shifts,
}

pub fn suspected(hull: Hull) -> List<Place> {
  find(hull, default_tolerance).suspects.map(suspect => suspect.place)
}

test "a fair hull has no suspects" {
  expect find(round_bilge(), default_tolerance)
    == Findings { suspects: [], unchecked: [], loose: [] }
}

// Puts the mistake in each cell in turn, in both directions. Returns how many were tried, how many
// were found, and how many good values were blamed.
fn tally(count: Int) -> (Int, Int, Int) {
  hull = round_bilge()
  var tried = 0, found = 0, blamed = 0
  for place in hull.places(:main_table) {
    for shift in [-count, count] {
      places = suspected(shifted(hull, place, shift) else continue)
      tried += 1
      found += places.count(other => other == place)
      blamed += places.count(other => other != place)
    }
  }

  (tried, found, blamed)
}

// These counts were measured, and README.md quotes them.
test "larger mistakes are found more often, and good values are seldom blamed" {
  expect tally(12) == (127, 127, 0)
  expect tally(3) == (137, 133, 0)
  expect tally(1) == (137, 111, 3)
}

test "mistakes that are side by side are each found" {
  second = each(at(5, 5), at(6, 4), at(6, 5), at(7, 4))
  hull = with_shifts(round_bilge(), [(at(5, 4), 5), (second, each(-12, -3, 5))])
  expect suspected(hull) == [at(5, 4), second]
}

test "a wider tolerance lets a small bump pass" {
  hull = with_shifts(round_bilge(), [(at(5, 4), 1)])
  expect suspected(hull) == [at(5, 4)]
  expect find(hull, inches(1)).suspects.is_empty()
}

// The two stations next to the ends have six tolerances of room.
test "rounding never makes exactly six inches of room too loose" (width: u16, spacing: Spacing) {
  hull = measure(List.filled_by(7, index => spacing * index), [0], (_, _) => F64(width) / 8.0)
  expect find(hull, inches(1)).loose == [at(0, 0), at(6, 0)]
}

test "impossible figures are suspect, and bend no curve" {
  hull = with_cell(round_bilge(), at(5, 4), :written(samples.reading("9-3-8")))
  expect suspected(hull) == [at(5, 4)]
}

test "a dash among large values is no bump, though a zero is" {
  expect suspected(with_cell(round_bilge(), at(5, 4), :dash)) == []
  expect suspected(with_cell(round_bilge(), at(5, 4), samples.written(inches(0)))) == [at(5, 4)]
}

test "a chine is a bump until it's declared" {
  hull = measure([0], [0, 3, 6, 9, 12, 15, 18, 21], (_, z) => min(3.0 * z, 27.0))
  expect suspected(hull) != []
  expect find(Hull { ..hull, edges: [:along([inches(9)])] }, default_tolerance)
    == Findings { suspects: [], unchecked: [], loose: [] }
}

test "values that no curve reaches are listed" {
  hull = with_cell(measure([0], [0, 1, 2, 3, 4, 5, 6], (_, _) => 9.0), at(0, 2), :dash)
  expect find(hull, default_tolerance)
    == Findings { suspects: [], unchecked: [at(0, 0), at(0, 1)], loose: [] }
}

test "no mistake beyond an edge changes what's found before it" (
  shifts: List<(StationIndex, LevelIndex, i8)>,
) {
  expect_edges_shield(shifts)
}

test "a stand-in beyond a step doesn't change which suspects are found before it" {
  expect_edges_shield([(0, 2, 3), (2, 1, 3), (4, 2, 16), (6, 0, 4), (3, 2, 21), (5, 2, 7)])
}

fn expect_edges_shield(shifts: [(StationIndex, LevelIndex, i8)]) {
  fair = Hull {
    ..round_bilge(),
    edges: [:across(inches(130)), :along(List.filled(11, inches(22)))],
  }

  var with_all = fair, with_shielded = fair
  for (station, level, count) in shifts {
    place = at(station, level)
    with_all = shifted(with_all, place, count) else continue
    if is_shielded(place) {
      with_shielded = shifted(with_shielded, place, count) else panic("it's the same cell")
    }
  }

  expect shielded_suspects(with_all) == shielded_suspects(with_shielded)
  expect_as_modeled(with_shielded)
}

// This leaves out their stand-ins, which may lie on either side of an edge.
fn shielded_suspects(hull: Hull) -> List<Suspect> {
  found = find(hull, default_tolerance).suspects.filter(suspect => is_shielded(suspect.place))
  found.map(suspect => Suspect { ..suspect, stand_in: none })
}

// The stations from 6 on are behind the step, and the heights from level 4 up are above the chine.
fn is_shielded(place: Place) -> Bool { place.station < 6 and place.level < 4 }

test "among dashes, just the values with under three neighbors each way are unchecked" (
  dashes: List<(StationIndex, LevelIndex)>,
) {
  var hull =
    measure([0, 1, 2, 3, 4, 5, 6, 7, 8, 9, 10], [0, 1, 2, 3, 4, 5, 6], (x, z) => 20.0 + x + z)
  for (station, level) in dashes { hull = with_cell(hull, at(station, level), :dash) }

  unchecked = hull.places(:main_table).filter(
    place => hull.cell(place) is not :dash
      and run_length(hull, place, 1, 0) < 3
      and run_length(hull, place, 0, 1) < 3
  )
  expect find(hull, default_tolerance) == Findings { suspects: [], unchecked, loose: [] }
}

// A low hull has no sections, so its values soon run out of neighbors.
test "whatever the damage, each value is judged by curves that avoid the suspects, or is listed" (
  top_level: Index,
  damages: List<Damage>,
) {
  expect_as_modeled(damaged(top_level + 1, damages))
}

test "a curved side with a few slips is judged as the slow model judges it" (side: Side) {
  expect_as_modeled(side.hull())
}

pub fn expect_as_modeled(hull: Hull) {
  blamed = blamed_slowly(hull)
  set_aside = Set.of(blamed.keys())
  findings = find(hull, default_tolerance)

  // No curve can go through a suspect here, whatever was set aside.
  without_suspects = with_impossible(hull, findings.suspects.map(suspect => suspect.place))

  var expected = Findings { suspects: [], unchecked: [], loose: [] }
  for place in hull.places(:main_table) {
    :written(reading) = hull.cell(place) else continue
    fit = fairing.fit(without_suspects, place, set_aside, default_tolerance)
    expect (fit is not none) == (most_neighbors(hull, place, set_aside) >= 3)

    if reading.length() is none {
      expected.suspects.push(Suspect { place, reading, fit })
    } else if blamed.get(place) is some(stand_in) {
      expected.suspects.push(Suspect { place, reading, fit, stand_in })
    } else if fit is none {
      expected.unchecked.push(place)
    } else if fit is some(found) and found.combined.room / 16.0 > 6.0 + 1e-9 {
      expected.loose.push(place)
    }
  }

  expect findings == expected
}

fn Findings.add_at_level(edit self, more: Findings, level: Size) {
  for suspect in more.suspects {
    stand_in = suspect.stand_in.map(place => at(place.station, level))
    @suspects.push(Suspect { ..suspect, place: at(suspect.place.station, level), stand_in })
  }

  @unchecked.append(more.unchecked.map(place => at(place.station, level)))
  @loose.append(more.loose.map(place => at(place.station, level)))
}

test "each row is judged as a waterline by itself, and changes nothing in the main table" (
  top_level: Index,
  damages: List<Damage>,
  entries: [[Entry; 7]; 3],
) {
  plain = damaged(top_level + 1, damages)
  hull = with_lines(plain, entries)
  var expected = find(plain, default_tolerance)
  for number, row in hull.rows {
    expected.add_at_level(find(as_waterline(hull, row), default_tolerance), top_level + 1 + number)
  }

  expect find(hull, default_tolerance) == expected
}

test "keeping values takes just those out of the suspects, and changes no other verdict" (
  top_level: Index,
  damages: List<Damage>,
  entries: [[Entry; 7]; 3],
  keeps: Keeps,
) {
  plain = with_lines(damaged(top_level + 1, damages), entries)
  hull = with_keeps(plain, keeps)
  var expected = find(plain, default_tolerance)
  let_off = expected.suspects.filter(suspect => hull.kept.has(suspect.place))
  expected.suspects.retain(suspect => not hull.kept.has(suspect.place))
  for suspect in let_off {
    value = suspect.reading.length() else panic("it's possible")
    if suspect.fit is some(fit) {
      inches_off = (F64(value.sixteenths) - fit.combined.center).abs() / 16.0
      if inches_off > 6.0 { expected.kept_far.push(suspect.place) }
    } else {
      expected.unchecked.push(suspect.place)
    }
  }

  order = hull.places(:main_table) + hull.places(:lines)
  expected.unchecked = order.filter(place => expected.unchecked.has(place))
  expect find(hull, default_tolerance) == expected
}

test "a line that's an edge is like its heights written out, with dashes at each suspect's station" (
  top_level: Index,
  damages: List<Damage>,
  entries: [[Entry; 7]; 3],
  keeps: Keeps,
) {
  plain = with_lines(damaged(top_level + 1, damages), entries)
  lined = if each(false, true) { with_keeps(plain, keeps) } else { plain }
  hull = Hull { ..lined, edges: lined.edges + [Edge.along_line("chine", 1)] }
  var model = Hull {
    ..lined,
    edges: lined.edges + [Edge.along(lined.rows[1].cells.map(cell => cell.value()))],
  }

  doubtful =
    suspected(model).filter(place => place.level == top_level + 2).map(place => place.station)
  hidden = hull.places(:main_table).filter(place => doubtful.has(place.station))
  for place in hidden { model = with_cell(model, place, :dash) }

  var expected = find(model, default_tolerance)
  for place in hidden {
    :written(reading) = hull.cell(place) else continue
    if reading.length() is none {
      expected.suspects.push(Suspect { place, reading, fit: none })
    } else {
      expected.unchecked.push(place)
    }
  }

  order = hull.places(:main_table) + hull.places(:lines)
  expected.suspects.sort_by(suspect => order.find(suspect.place) else panic("it's in the hull"))
  expected.unchecked = order.filter(place => expected.unchecked.has(place))
  expect find(hull, default_tolerance) == expected
}
