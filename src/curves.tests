import ./drawn { Damage, Index, damaged }
import ./models { most_neighbors_in }
import ./reader

// Makes a hull from a picture, which has a word for each station and a letter for each height: `o`
// for a value, `-` for a dash and `x` for impossible figures. Both are a foot apart, from zero.
fn sketch(picture: Str, edges: Str = "") -> Hull {
  stations = picture.words().list()
  var text = "heights"
  for level in 0..stations[0].size { text.add(" {level}-0-0") }
  for number, letters in stations {
    text.add("\nstation {number} {number}-0-0")
    for letter in letters.bytes {
      text.add(match letter {
        'o' => " 1-0-0"
        'x' => " 1-0-9"
        else => " -"
      })
    }
  }

  reader.read_hull("{text}\n{edges}")
}

fn neighbors(
  hull: Hull,
  direction: Direction,
  station: Size,
  level: Size,
  set_aside: [Place] = [],
) -> List<Int> {
  strip = Strip { through: Place { station, level }, direction }
  found = curve(hull, strip, Set.of(set_aside)) else return []
  found.neighbors.map(neighbor => Int(neighbor.at))
}

test "a curve takes the four nearest neighbors, in either direction" {
  expect neighbors(sketch("ooooooo"), :section, 0, 3) == [2, 4, 1, 5]
  expect neighbors(sketch("o o o o o o o"), :waterline, 3, 0) == [2, 4, 1, 5]
  expect neighbors(sketch("ooooooo"), :section, 0, 1) == [0, 2, 3, 4]
  expect neighbors(sketch("ooooooo"), :section, 0, 6) == [5, 4, 3, 2]
}

test "a curve needs three neighbors" {
  expect neighbors(sketch("oooo"), :section, 0, 1) == [0, 2, 3]
  expect neighbors(sketch("ooo"), :section, 0, 1) == []
}

test "a curve stops at a dash" {
  expect neighbors(sketch("oo-ooooo"), :section, 0, 3) == [4, 5, 6, 7]
  expect neighbors(sketch("o o - o o o o"), :waterline, 1, 0) == []
}

test "a curve passes over a value that's impossible or set aside" {
  expect neighbors(sketch("ooxoooo"), :section, 0, 3) == [4, 1, 5, 0]
  expect neighbors(sketch("ooooooo"), :section, 0, 3, [Place { station: 0, level: 2 }])
    == [4, 1, 5, 0]
  expect neighbors(sketch("oxxooo"), :section, 0, 0) == []
}

test "a section stops at a chine, and a waterline runs on beside it" {
  hull = sketch("ooooooo ".repeat(5), "edge along 2-6-0")
  expect neighbors(hull, :section, 2, 3) == [4, 5, 6]
  expect neighbors(hull, :section, 2, 2) == []
  expect neighbors(hull, :waterline, 2, 2) == [1, 3, 0, 4]
}

test "a waterline stops at a step, and a section runs on beside it" {
  hull = sketch("oooo ".repeat(7), "edge across 2-6-0")
  expect neighbors(hull, :waterline, 3, 0) == [4, 5, 6]
  expect neighbors(hull, :section, 3, 0) == [1, 2, 3]
}

test "a waterline stops where a sloping chine passes through it" {
  hull = sketch("oo ".repeat(7), "edge along 1-6-0 1-3-0 1-0-1 0-11-7 0-9-0 0-8-0 0-7-0")
  expect neighbors(hull, :waterline, 3, 1) == [4, 5, 6]
  expect neighbors(hull, :waterline, 3, 0) == [2, 4, 1, 5]
}

test "a waterline stops where a chine dips through it at a value that's passed over" {
  hull = sketch("o o x o o o o", "edge along 0-1-0 0-1-0 -0-1-0 0-1-0 0-1-0 0-1-0 0-1-0")
  expect neighbors(hull, :waterline, 3, 0) == [4, 5, 6]
}

test "a value on an edge belongs to both sides, and is compared with the one that has more" {
  expect neighbors(sketch("oooooo", "edge along 1-0-0"), :section, 0, 1) == [2, 3, 4, 5]
  expect neighbors(sketch("oooooo", "edge along 4-0-0"), :section, 0, 4) == [3, 2, 1, 0]
  expect neighbors(sketch("oooooo", "edge along 1-0-0"), :section, 0, 2) == [1, 3, 4, 5]
}

test "an edge doesn't stop a section that it doesn't reach" {
  hull = sketch("oooo oooo", "edge along - 1-6-0")
  expect neighbors(hull, :section, 0, 1) == [0, 2, 3]
  expect neighbors(hull, :section, 1, 1) == []
}

test "a value on an edge is compared with the side that has more, even if its nearest is passed over" {
  expect neighbors(sketch("oooxooo", "edge along 4-0-0"), :section, 0, 4) == [2, 1, 0]
  expect neighbors(sketch("oooxooo", "edge along 2-0-0"), :section, 0, 2) == [4, 5, 6]
}

test "a curve has as many neighbors as any stretch without a dash or an edge" (
  damages: List<Damage>,
  passed_over: List<(Index, Index)>,
) {
  hull = damaged(7, damages)
  set_aside = Set.of(passed_over.map(((station, level)) => Place { station, level }))
  for place in hull.places(:main_table) {
    for direction in Direction.all {
      strip = Strip { through: place, direction }
      most =
        most_neighbors_in(hull, List.filled_by(7, at => strip.place(at)), strip.origin(), set_aside)
      count = curve(hull, strip, set_aside)?.neighbors.size
      expect count == if most < 3 { none } else { some(min(most, 4)) }
    }
  }
}
