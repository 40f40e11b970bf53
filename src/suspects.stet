// Finds a hull's suspects. The lines are judged first, since a suspect among an edge's heights puts
// its whole station in doubt when the main table is judged.
import ./curves { Curve, Strip }
import ./fairing { Tolerance }
import ./hulls { Hull, Place }
import ./verdicts { Findings, Suspect, judge }

pub fn find(hull: Hull, tolerance: Tolerance) -> Findings {
  // Both parts are judged, and nothing that's found in either is lost.
  spec second = judge(hull, :lines, tolerance)
  spec first = judge(with_doubts(hull, second.suspects), :main_table, tolerance)
  claim identical(result.suspects, first.suspects + second.suspects)
  claim result.unchecked == first.unchecked + second.unchecked
  claim result.loose == first.loose + second.loose
  claim result.kept_far == first.kept_far + second.kept_far

  claim every suspect in result.suspects {
    hull.has(suspect.place) and hull.cell(suspect.place) == :written(suspect.reading)
  }

  // A kept value is never a suspect. The reader keeps none that's impossible.
  claim every suspect in result.suspects {
    not hull.kept.has(suspect.place) or suspect.reading.length() is none
  }

  in_lines = judge(hull, :lines, tolerance)
  in_table = judge(with_doubts(hull, in_lines.suspects), :main_table, tolerance)
  Findings {
    suspects: in_table.suspects + in_lines.suspects,
    unchecked: in_table.unchecked + in_lines.unchecked,
    loose: in_table.loose + in_lines.loose,
    kept_far: in_table.kept_far + in_lines.kept_far,
  }
}

// Marks the stations where nobody can tell where an edge is, and changes nothing else.
fn with_doubts(hull: Hull, found: [Suspect]) -> Hull {
  claim result.heights == hull.heights and result.edges == hull.edges
  claim result.rows == hull.rows and result.height_rows == hull.height_rows
  claim result.kept == hull.kept
  claim are_marked(result.stations, hull, found)

  var stations = hull.stations
  for suspect in found {
    if hull.edges.any(
      edge => edge is :along_line(_, row) and hull.row_at(suspect.place.level) == row
    ) {
      stations[suspect.place.station].is_in_doubt = true
    }
  }

  Hull { ..hull, stations }
}

// One of the suspects is an edge's height at this station.
spec fn casts_doubt(hull: Hull, found: [Suspect], station: Int) -> Bool {
  any suspect in found {
    suspect.place.station == station and any edge in hull.edges {
      edge is :along_line(_, row) and suspect.place.level == hull.heights.size + row
    }
  }
}

spec fn are_marked(stations: [hulls.Station], hull: Hull, found: [Suspect]) -> Bool {
  stations.size == hull.stations.size and every at, before in hull.stations {
    stations[at].name == before.name
      and stations[at].position == before.position
      and stations[at].cells == before.cells
      and stations[at].is_in_doubt == (before.is_in_doubt or casts_doubt(hull, found, at))
  }
}

// `find` judges the main table in the hull `marked`. There, no sound curve reaches or passes a
// station where the findings have an edge's height as a suspect.
pub proof fn curves_avoid_suspect_edges(
  hull: Hull,
  tolerance: Tolerance,
  strip: Strip,
  set_aside: Set<Place>,
  curve: Curve,
) {
  require hull.has_in(:main_table, strip.through)
  claim if find(hull, tolerance) returns findings
      and judge(hull, :lines, tolerance) returns in_lines
      and with_doubts(hull, in_lines.suspects) returns marked
      and curves.is_sound(marked, strip, set_aside, curve) {
    every at in curve.first..curve.last + 1 {
      not casts_doubt(hull, findings.suspects, strip.place(at).station)
    }
  }
}
