import ./drawn { LevelIndex, StationIndex }
import ./fairing { default_tolerance }
import ./models { blamed_slowly, bumps_found_slowly, places_in }
import ./samples { at, round_bilge, shifted }
import ./suspects { suspected }

test "the search sets aside what a slow one does" (shifts: List<(StationIndex, LevelIndex, i8)>) {
  var hull = round_bilge()
  for (station, level, count) in shifts {
    hull = shifted(hull, at(station, level), count) else continue
  }

  search = Search { hull, within: :main_table, tolerance: default_tolerance }
  expect places_of(search.worst_bumps()) == places_in(bumps_found_slowly(hull))
  expect Set.of(suspected(hull)) == Set.of(blamed_slowly(hull).keys())
}
