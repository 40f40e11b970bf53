// Decides which values are suspect.
import ./curves { Curve, Direction, Strip }
import ./fairing { Fit, Tolerance }
import ./hulls { Hull, Part, Place }
import ./lengths { Reading }
import ./search
import ./slips { Suggestion }

// There's no fit if no curve reaches the place. Impossible figures are suspect even then, and so is
// a bump whose neighbors turned out to be bumps too. A suspect may be within its own room, if it
// would make a bump elsewhere. If it was blamed together with others, `stand_in` is the one value
// that could be the mistake in their place.
pub data Suspect { place: Place, reading: Reading, fit: Fit?, stand_in: Place? = none }

pub fn Suspect.suggestions(self) -> List<Suggestion> {
  claim every suggestion in result {
    slips.is_one_slip(@reading, suggestion)
      and suggestion.reading.length() == suggestion.value
      and @fit is some(fit)
      and fit.combined.admits(suggestion.value)
  }

  fit = @fit else return []
  slips.suggest(@reading, fit.combined)
}

// `unchecked` has the values that no curve reaches, and `loose` has those that fit their curves but
// have over six inches of room. `kept_far` has the suspects that the designer kept, if they're over
// six inches from their curves. Each list is in the table's order, with the lines last.
pub data Findings {
  suspects: List<Suspect>,
  unchecked: List<Place>,
  loose: List<Place>,
  kept_far: List<Place> = [],
}

type Verdict = no_hull | fair | loose | unchecked | kept_close | kept_far | suspect(Suspect)

// Whether the value is within the room of the curves that leave out `set_aside`.
spec fn fits_a_curve(
  hull: Hull,
  place: Place,
  set_aside: Set<Place>,
  tolerance: Tolerance,
) -> Bool {
  require hull.has(place)

  hull.cell(place).value() is some(value)
    and fairing.fit(hull, place, set_aside, tolerance) is some(fit)
    and fit.combined.admits(value)
}

// Whether the value is within six inches of what those curves give, and has no more room than that.
// The room is in sixteenths, and may be a millionth over through rounding.
spec fn is_held_close(
  hull: Hull,
  place: Place,
  set_aside: Set<Place>,
  tolerance: Tolerance,
) -> Bool {
  require hull.has(place)

  hull.cell(place).value() is some(value)
    and fairing.fit(hull, place, set_aside, tolerance) is some(fit)
    and (F64(value.sixteenths) - fit.combined.center).abs() <= 96.0
    and fit.combined.room <= 96.000001
}

// How many sixteenths a kept suspect is from its curves. Any other value has none, and so does one
// with no curve.
spec fn kept_distance(
  hull: Hull,
  place: Place,
  set_aside: Set<Place>,
  tolerance: Tolerance,
) -> F64? {
  require hull.has(place)

  if not hull.kept.has(place) or not set_aside.has(place) { return none }
  value = try hull.cell(place).value()
  fit = try fairing.fit(hull, place, set_aside, tolerance)
  (F64(value.sixteenths) - fit.combined.center).abs()
}

// The suspect has the table's own figures, and the fit of the curves that leave out `set_aside`.
// None of those curves goes through it, as it's set aside or impossible. It isn't a kept value.
spec fn is_justified(
  hull: Hull,
  suspect: Suspect,
  set_aside: Set<Place>,
  tolerance: Tolerance,
) -> Bool {
  hull.has(suspect.place)
    and hull.cell(suspect.place) == :written(suspect.reading)
    and identical(suspect.fit, fairing.fit(hull, suspect.place, set_aside, tolerance))
    and ((set_aside.has(suspect.place) and not hull.kept.has(suspect.place))
      or suspect.reading.length() is none)
}

spec fn Findings.blames(self, place: Place) -> Bool {
  any suspect in @suspects { suspect.place == place }
}

spec fn Findings.lists(self, place: Place) -> Bool {
  @unchecked.has(place) or @loose.has(place) or @kept_far.has(place) or @blames(place)
}

// A value that goes unlisted fits its curves and is held close by them, or else it's a kept suspect
// that's within six inches of them.
spec fn may_pass(hull: Hull, place: Place, set_aside: Set<Place>, tolerance: Tolerance) -> Bool {
  require hull.has(place)

  if set_aside.has(place) {
    kept_distance(hull, place, set_aside, tolerance) is some(distance) and distance <= 96.0
  } else {
    fits_a_curve(hull, place, set_aside, tolerance)
      and is_held_close(hull, place, set_aside, tolerance)
  }
}

// Every value in one part of the table may pass, or else is listed, and for a true reason. The
// curves leave out no value but those that are suspect or kept.
spec fn accounts_for_all(
  hull: Hull,
  within: Part,
  findings: Findings,
  set_aside: Set<Place>,
  tolerance: Tolerance,
) -> Bool {
  (every suspect in findings.suspects {
    hull.has_in(within, suspect.place) and is_justified(hull, suspect, set_aside, tolerance)
  })
    and (every place in findings.unchecked {
      hull.has_in(within, place)
        and hull.cell(place) is not :dash
        and fairing.fit(hull, place, set_aside, tolerance) is none
    })
    and (every place in findings.loose {
      hull.has_in(within, place)
        and not set_aside.has(place)
        and fits_a_curve(hull, place, set_aside, tolerance)
        and not is_held_close(hull, place, set_aside, tolerance)
    })
    and (every place in findings.kept_far {
      hull.has_in(within, place)
        and kept_distance(hull, place, set_aside, tolerance) is some(distance)
        and not distance <= 96.0
    })
    and (every place: Place {
      if hull.has_in(within, place) and hull.cell(place) is not :dash and set_aside.has(place) {
        hull.kept.has(place) or findings.blames(place)
      }
    })
    and every place: Place {
      if hull.has_in(within, place)
          and hull.cell(place) is not :dash
          and not findings.lists(place) {
        may_pass(hull, place, set_aside, tolerance)
      }
    }
}

pub fn find(hull: Hull, tolerance: Tolerance) -> Findings {
  // Both parts are judged, and nothing that's found in either is lost.
  spec second = judge(hull, :lines, tolerance)
  spec first = judge(with_doubts(hull, second.suspects), :main_table, tolerance)
  claim identical(result.suspects, first.suspects + second.suspects)
  claim result.unchecked == first.unchecked + second.unchecked
  claim result.loose == first.loose + second.loose
  claim result.kept_far == first.kept_far + second.kept_far

  claim every suspect in result.suspects {
    hull.has(suspect.place) and hull.cell(suspect.place) == :written(suspect.reading)
  }

  // A kept value is never a suspect. The reader keeps none that's impossible.
  claim every suspect in result.suspects {
    not hull.kept.has(suspect.place) or suspect.reading.length() is none
  }

  in_lines = judge(hull, :lines, tolerance)
  in_table = judge(with_doubts(hull, in_lines.suspects), :main_table, tolerance)
  Findings {
    suspects: in_table.suspects + in_lines.suspects,
    unchecked: in_table.unchecked + in_lines.unchecked,
    loose: in_table.loose + in_lines.loose,
    kept_far: in_table.kept_far + in_lines.kept_far,
  }
}

// One of the suspects is an edge's height at this station.
spec fn casts_doubt(hull: Hull, found: [Suspect], station: Int) -> Bool {
  any suspect in found {
    suspect.place.station == station and any edge in hull.edges {
      edge is :along_line(_, row) and suspect.place.level == hull.heights.size + row
    }
  }
}

// Marks the stations where nobody can tell where an edge is, and changes nothing else.
fn with_doubts(hull: Hull, found: [Suspect]) -> Hull {
  claim result.heights == hull.heights and result.edges == hull.edges
  claim result.rows == hull.rows and result.height_rows == hull.height_rows
  claim result.kept == hull.kept
  claim are_marked(result.stations, hull, found)

  var stations = hull.stations
  for suspect in found {
    if hull.edges.any(
      edge => edge is :along_line(_, row) and hull.row_at(suspect.place.level) == row
    ) {
      stations[suspect.place.station].is_in_doubt = true
    }
  }

  Hull { ..hull, stations }
}

spec fn are_marked(stations: [hulls.Station], hull: Hull, found: [Suspect]) -> Bool {
  stations.size == hull.stations.size and every at, before in hull.stations {
    stations[at].name == before.name
      and stations[at].position == before.position
      and stations[at].cells == before.cells
      and stations[at].is_in_doubt == (before.is_in_doubt or casts_doubt(hull, found, at))
  }
}

fn judge(hull: Hull, within: Part, tolerance: Tolerance) -> Findings {
  spec set_aside = Set.of(search.blamed(hull, within, tolerance).keys())
  claim accounts_for_all(hull, within, result, set_aside, tolerance)

  // No value passes in silence unless its row or its column has a sound curve.
  claim every place: Place {
    if hull.has_in(within, place) and hull.cell(place) is not :dash and not result.lists(place) {
      any direction: Direction {
        any curve: Curve {
          curves.is_sound(hull, Strip { through: place, direction }, set_aside, curve)
        }
      }
    }
  }

  blamed = search.blamed(hull, within, tolerance)
  findings_of(hull, within, Set.of(blamed.keys()), blamed, tolerance)
}

fn findings_of(
  hull: Hull,
  within: Part,
  set_aside: Set<Place>,
  stand_ins: Map<Place, Place?>,
  tolerance: Tolerance,
) -> Findings {
  claim accounts_for_all(hull, within, result, set_aside, tolerance)

  places = hull.places(within)
  var findings = Findings { suspects: [], unchecked: [], loose: [] }
  for done, place in places {
    invariant every earlier in places[..done] {
      hull.cell(earlier) is :dash
        or findings.lists(earlier)
        or may_pass(hull, earlier, set_aside, tolerance)
    }

    invariant every earlier in places[..done] {
      hull.cell(earlier) is :dash
        or not set_aside.has(earlier)
        or hull.kept.has(earlier)
        or findings.blames(earlier)
    }

    match verdict(hull, place, set_aside, stand_ins, tolerance) {
      :no_hull | :fair | :kept_close => {}
      :loose => findings.loose.push(place)
      :unchecked => findings.unchecked.push(place)
      :kept_far => findings.kept_far.push(place)
      :suspect(suspect) => findings.suspects.push(suspect)
    }
  }

  findings
}

// A kept suspect is let off only here, so that it stays out of its neighbors' curves.
fn verdict(
  hull: Hull,
  place: Place,
  set_aside: Set<Place>,
  stand_ins: Map<Place, Place?>,
  tolerance: Tolerance,
) -> Verdict {
  require hull.has(place)
  claim match result {
    :no_hull => hull.cell(place) is :dash
    :fair | :kept_close => may_pass(hull, place, set_aside, tolerance)
    :loose => not set_aside.has(place)
      and fits_a_curve(hull, place, set_aside, tolerance)
      and not is_held_close(hull, place, set_aside, tolerance)
    :unchecked => hull.cell(place) is not :dash
      and fairing.fit(hull, place, set_aside, tolerance) is none
      and (hull.kept.has(place) or not set_aside.has(place))
    :kept_far =>
      kept_distance(hull, place, set_aside, tolerance) is some(distance) and not distance <= 96.0
    :suspect(suspect) =>
      suspect.place == place and is_justified(hull, suspect, set_aside, tolerance)
  }

  :written(reading) = hull.cell(place) else return :no_hull
  fit = fairing.fit(hull, place, set_aside, tolerance)
  value = reading.length() else return :suspect(Suspect { place, reading, fit })
  is_blamed = set_aside.has(place)
  if is_blamed and not hull.kept.has(place) {
    return :suspect(Suspect { place, reading, fit, stand_in: stand_ins.get(place) else none })
  }

  estimate = fit?.combined else return :unchecked
  if is_blamed {
    return if estimate.is_near(value) { :kept_close } else { :kept_far }
  }

  if not estimate.admits(value) { panic("the search sets every bump aside") }
  if estimate.holds_close(value) { :fair } else { :loose }
}

// `find` judges the main table in the hull `marked`. There, no sound curve reaches or passes a
// station where the findings have an edge's height as a suspect.
pub proof fn curves_avoid_suspect_edges(
  hull: Hull,
  tolerance: Tolerance,
  strip: Strip,
  set_aside: Set<Place>,
  curve: Curve,
) {
  require hull.has_in(:main_table, strip.through)
  claim if find(hull, tolerance) returns findings
      and judge(hull, :lines, tolerance) returns in_lines
      and with_doubts(hull, in_lines.suspects) returns marked
      and curves.is_sound(marked, strip, set_aside, curve) {
    every at in curve.first..curve.last + 1 {
      not casts_doubt(hull, findings.suspects, strip.place(at).station)
    }
  }
}
