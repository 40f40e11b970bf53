// What each verdict means, for claims. None of this runs: the verdicts are proved against it.
part of verdicts

// Whether the value is within its room, by the curves that leave out `set_aside`.
spec fn fits_a_curve(
  hull: Hull,
  place: Place,
  set_aside: Set<Place>,
  tolerance: Tolerance,
) -> Bool {
  require hull.has(place)

  hull.cell(place).value() is some(value)
    and fairing.fit(hull, place, set_aside, tolerance) is some(fit)
    and fit.combined.admits(value)
}

// Whether the value is within six inches of what those curves give, and has no more room than that.
// The room is in sixteenths, and may be a millionth over through rounding.
spec fn is_held_close(
  hull: Hull,
  place: Place,
  set_aside: Set<Place>,
  tolerance: Tolerance,
) -> Bool {
  require hull.has(place)

  hull.cell(place).value() is some(value)
    and fairing.fit(hull, place, set_aside, tolerance) is some(fit)
    and (F64(value.sixteenths) - fit.combined.center).abs() <= 96.0
    and fit.combined.room <= 96.000001
}

// How many sixteenths a kept suspect is from its curves. Any other value has none, and so does one
// with no curve.
spec fn kept_distance(
  hull: Hull,
  place: Place,
  set_aside: Set<Place>,
  tolerance: Tolerance,
) -> F64? {
  require hull.has(place)

  if not hull.kept.has(place) or not set_aside.has(place) { return none }
  value = try hull.cell(place).value()
  fit = try fairing.fit(hull, place, set_aside, tolerance)
  (F64(value.sixteenths) - fit.combined.center).abs()
}

// The suspect has the table's own figures, and the fit of the curves that leave out `set_aside`.
// None of those curves goes through it, as it's set aside or impossible. It isn't a kept value.
spec fn is_justified(
  hull: Hull,
  suspect: Suspect,
  set_aside: Set<Place>,
  tolerance: Tolerance,
) -> Bool {
  hull.has(suspect.place)
    and hull.cell(suspect.place) == :written(suspect.reading)
    and identical(suspect.fit, fairing.fit(hull, suspect.place, set_aside, tolerance))
    and ((set_aside.has(suspect.place) and not hull.kept.has(suspect.place))
      or suspect.reading.length() is none)
}

spec fn Findings.blames(self, place: Place) -> Bool {
  any suspect in @suspects { suspect.place == place }
}

spec fn Findings.lists(self, place: Place) -> Bool {
  @unchecked.has(place) or @loose.has(place) or @kept_far.has(place) or @blames(place)
}

// A value that goes unlisted fits its curves and is held close by them, or else it's a kept suspect
// that's within six inches of them.
spec fn may_pass(hull: Hull, place: Place, set_aside: Set<Place>, tolerance: Tolerance) -> Bool {
  require hull.has(place)

  if set_aside.has(place) {
    kept_distance(hull, place, set_aside, tolerance) is some(distance) and distance <= 96.0
  } else {
    fits_a_curve(hull, place, set_aside, tolerance)
      and is_held_close(hull, place, set_aside, tolerance)
  }
}

// Every value in one part of the table may pass, or else is listed, and for a true reason. The
// curves leave out no value but those that are suspect or kept.
spec fn accounts_for_all(
  hull: Hull,
  within: Part,
  findings: Findings,
  set_aside: Set<Place>,
  tolerance: Tolerance,
) -> Bool {
  (every suspect in findings.suspects {
    hull.has_in(within, suspect.place) and is_justified(hull, suspect, set_aside, tolerance)
  })
    and (every place in findings.unchecked {
      hull.has_in(within, place)
        and hull.cell(place) is not :dash
        and fairing.fit(hull, place, set_aside, tolerance) is none
    })
    and (every place in findings.loose {
      hull.has_in(within, place)
        and not set_aside.has(place)
        and fits_a_curve(hull, place, set_aside, tolerance)
        and not is_held_close(hull, place, set_aside, tolerance)
    })
    and (every place in findings.kept_far {
      hull.has_in(within, place)
        and kept_distance(hull, place, set_aside, tolerance) is some(distance)
        and not distance <= 96.0
    })
    and (every place: Place {
      if hull.has_in(within, place) and hull.cell(place) is not :dash and set_aside.has(place) {
        hull.kept.has(place) or findings.blames(place)
      }
    })
    and every place: Place {
      if hull.has_in(within, place)
          and hull.cell(place) is not :dash
          and not findings.lists(place) {
        may_pass(hull, place, set_aside, tolerance)
      }
    }
}
