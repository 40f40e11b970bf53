import ./drawn { Damage, Index, damaged }
import ./hulls { Cell }
import ./models { straddles }
import ./samples { inches, measure, with_cell }

fn fit_at(hull: Hull, station: Size, level: Size) -> Fit {
  fit(hull, Place { station, level }, Set(), default_tolerance) else panic("it has a curve")
}

fn is_about(estimate: Estimate?, center: F64, room: F64) -> Bool {
  found = estimate else return false
  (found.center - center).abs() < 1e-9 and (found.room - room).abs() < 1e-9
}

test "a cubic is followed exactly, however the stations and heights are spaced" {
  hull = measure([0, 1, 3, 4, 8], [9, 7, 4, 3, 0], (x, z) => x * x * x + z * z * z)
  found = fit_at(hull, each(1..4), each(1..4))
  expect found.waterline is some(waterline)
    and found.section is some(section)
    and (waterline.center - section.center).abs() < 1e-9
  expect (fit_at(hull, 2, 2).combined.center - 16.0 * (27.0 + 64.0)).abs() < 1e-9
}

test "on a flat side the room comes from the tolerance alone" {
  hull = measure([0, 1, 2, 3, 4], [0, 1, 2, 3, 4], (_, _) => 10.0)
  expect is_about(fit_at(hull, 2, 0).waterline, 160.0, 5.0)
  expect is_about(fit_at(hull, 2, 0).section, 160.0, 21.0)
  expect is_about(fit_at(hull, 2, 2).combined, 160.0, 5.0 / 2.0.sqrt())
}

test "a bend widens the room, most of all at the end of a curve" {
  five = measure([0, 1, 2, 3, 4], [0], (x, _) => x * x)
  expect is_about(fit_at(five, 2, 0).waterline, 64.0, 5.0 + 0.2 * 16.0)
  expect is_about(fit_at(five, 4, 0).waterline, 256.0, 21.0 + 32.0)
}

test "a curve with only three neighbors gets twice the room" {
  four = measure([0, 1, 2, 3], [0], (x, _) => x * x)
  expect is_about(fit_at(four, 2, 0).waterline, 64.0, 2.0 * (5.0 + 16.0))
  expect is_about(fit_at(four, 3, 0).waterline, 144.0, 2.0 * (21.0 + 32.0))
}

test "a curve that's alone gets twice the room" {
  found = fit_at(measure([0, 1, 2, 3, 4], [0], (_, _) => 10.0), 2, 0)
  expect found.section is none and is_about(found.combined, 160.0, 10.0)
  expect found.combined.admits(Length { sixteenths: each(151, 169) })
  expect not found.combined.admits(Length { sixteenths: each(149, 171) })
}

test "the surer curve counts for more, and disagreement widens the room" {
  sure = Estimate { center: 100.0, room: 3.0 }
  expect is_about(combine(sure, Estimate { center: 101.0, room: 4.0 }), 100.36, 2.4)
  expect is_about(combine(sure, Estimate { center: 105.0, room: 4.0 }), 101.8, 7.2)
}

test "a cell with too few neighbors has no fit" {
  hull = measure([0, 1, 2], [0, 1, 2], (_, _) => 10.0)
  expect fit(hull, Place { station: 1, level: 1 }, Set(), inches(1)) is none
}

test "a fit is the same whatever is written beyond an edge, or in the cell itself" (
  damages: List<Damage>,
  station: Index,
  level: Index,
  replacement: Cell,
) {
  hull = damaged(7, damages)
  place = Place { station, level }
  var changed = hull
  for other in hull.places(:main_table) {
    is_beyond = hull.edges.any(edge => straddles(hull, edge, [place, other]))
    is_own_value = other == place and replacement is not :dash and hull.cell(place) is not :dash
    if is_beyond or is_own_value { changed = with_cell(changed, other, replacement) }
  }

  expect fit(changed, place, Set(), default_tolerance) == fit(hull, place, Set(), default_tolerance)
}
