// Gives each value in one part of the table its verdict, once the search has chosen which to blame.
part proofs/verdicts

import ./curves { Curve, Direction, Strip }
import ./fairing { Fit, Tolerance }
import ./hulls { Hull, Part, Place }
import ./lengths { Reading }
import ./search
import ./slips { Suggestion }

// There's no fit if no curve reaches the place. Impossible figures are suspect even then, and so is
// a bump whose neighbors turned out to be bumps too. A suspect may be within its own room, if it
// would make a bump elsewhere. If it was blamed together with others, `stand_in` is the one value
// that could be the mistake in their place.
pub data Suspect { place: Place, reading: Reading, fit: Fit?, stand_in: Place? = none }

pub fn Suspect.suggestions(self) -> List<Suggestion> {
  claim every suggestion in result {
    slips.is_one_slip(@reading, suggestion)
      and suggestion.reading.length() == suggestion.value
      and @fit is some(fit)
      and fit.combined.admits(suggestion.value)
  }

  fit = @fit else return []
  slips.suggest(@reading, fit.combined)
}

// `unchecked` has the values that no curve reaches, and `loose` has those that fit their curves but
// have over six inches of room. `kept_far` has the suspects that the designer kept, if they're over
// six inches from their curves. Each list is in the table's order, with the lines last.
pub data Findings {
  suspects: List<Suspect>,
  unchecked: List<Place>,
  loose: List<Place>,
  kept_far: List<Place> = [],
}

type Verdict = no_hull | fair | loose | unchecked | kept_close | kept_far | suspect(Suspect)

pub fn judge(hull: Hull, within: Part, tolerance: Tolerance) -> Findings {
  spec set_aside = Set.of(search.blamed(hull, within, tolerance).keys())
  claim accounts_for_all(hull, within, result, set_aside, tolerance)

  // No value passes in silence unless its row or its column has a sound curve.
  claim every place: Place {
    if hull.has_in(within, place) and hull.cell(place) is not :dash and not result.lists(place) {
      any direction: Direction {
        any curve: Curve {
          curves.is_sound(hull, Strip { through: place, direction }, set_aside, curve)
        }
      }
    }
  }

  blamed = search.blamed(hull, within, tolerance)
  findings_of(hull, within, Set.of(blamed.keys()), blamed, tolerance)
}

fn findings_of(
  hull: Hull,
  within: Part,
  set_aside: Set<Place>,
  stand_ins: Map<Place, Place?>,
  tolerance: Tolerance,
) -> Findings {
  claim accounts_for_all(hull, within, result, set_aside, tolerance)

  places = hull.places(within)
  var findings = Findings { suspects: [], unchecked: [], loose: [] }
  for done, place in places {
    invariant every earlier in places[..done] {
      hull.cell(earlier) is :dash
        or findings.lists(earlier)
        or may_pass(hull, earlier, set_aside, tolerance)
    }

    invariant every earlier in places[..done] {
      hull.cell(earlier) is :dash
        or not set_aside.has(earlier)
        or hull.kept.has(earlier)
        or findings.blames(earlier)
    }

    match verdict(hull, place, set_aside, stand_ins, tolerance) {
      :no_hull | :fair | :kept_close => {}
      :loose => findings.loose.push(place)
      :unchecked => findings.unchecked.push(place)
      :kept_far => findings.kept_far.push(place)
      :suspect(suspect) => findings.suspects.push(suspect)
    }
  }

  findings
}

// A kept suspect is let off only here, so that it stays out of its neighbors' curves.
fn verdict(
  hull: Hull,
  place: Place,
  set_aside: Set<Place>,
  stand_ins: Map<Place, Place?>,
  tolerance: Tolerance,
) -> Verdict {
  require hull.has(place)
  claim match result {
    :no_hull => hull.cell(place) is :dash
    :fair | :kept_close => may_pass(hull, place, set_aside, tolerance)
    :loose => not set_aside.has(place)
      and fits_a_curve(hull, place, set_aside, tolerance)
      and not is_held_close(hull, place, set_aside, tolerance)
    :unchecked => hull.cell(place) is not :dash
      and fairing.fit(hull, place, set_aside, tolerance) is none
      and (hull.kept.has(place) or not set_aside.has(place))
    :kept_far =>
      kept_distance(hull, place, set_aside, tolerance) is some(distance) and not distance <= 96.0
    :suspect(suspect) =>
      suspect.place == place and is_justified(hull, suspect, set_aside, tolerance)
  }

  :written(reading) = hull.cell(place) else return :no_hull
  fit = fairing.fit(hull, place, set_aside, tolerance)
  value = reading.length() else return :suspect(Suspect { place, reading, fit })
  is_blamed = set_aside.has(place)
  if is_blamed and not hull.kept.has(place) {
    return :suspect(Suspect { place, reading, fit, stand_in: stand_ins.get(place) else none })
  }

  estimate = fit?.combined else return :unchecked
  if is_blamed {
    return if estimate.is_near(value) { :kept_close } else { :kept_far }
  }

  if not estimate.admits(value) { panic("the search sets every bump aside") }
  if estimate.holds_close(value) { :fair } else { :loose }
}
