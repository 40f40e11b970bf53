import ./reader

// Makes a hull from a picture, which has a word for each station and a letter for each height: `o`
// for a value, `-` for a dash and `x` for impossible figures. Both are a foot apart, from zero.
fn sketch(picture: Str) -> Hull {
  stations = picture.words().list()
  var text = "heights"
  for level in 0..stations[0].size { text.add(" {level}-0-0") }
  for number, letters in stations {
    text.add("\nstation {number} {number}-0-0")
    for letter in letters.bytes {
      text.add(match letter {
        'o' => " 1-0-0"
        'x' => " 1-0-9"
        else => " -"
      })
    }
  }

  reader.read_hull(text)
}

fn neighbors(
  hull: Hull,
  direction: Direction,
  station: Size,
  level: Size,
  set_aside: [Place] = [],
) -> List<Int> {
  line = Line { through: Place { station, level }, direction }
  found = curve(hull, line, Set.of(set_aside)) else return []
  found.neighbors.map(neighbor => Int(neighbor.at))
}

test "a curve takes the four nearest neighbors, in either direction" {
  expect neighbors(sketch("ooooooo"), :section, 0, 3) == [2, 4, 1, 5]
  expect neighbors(sketch("o o o o o o o"), :waterline, 3, 0) == [2, 4, 1, 5]
  expect neighbors(sketch("ooooooo"), :section, 0, 1) == [0, 2, 3, 4]
  expect neighbors(sketch("ooooooo"), :section, 0, 6) == [5, 4, 3, 2]
}

test "a curve needs three neighbors" {
  expect neighbors(sketch("oooo"), :section, 0, 1) == [0, 2, 3]
  expect neighbors(sketch("ooo"), :section, 0, 1) == []
}

test "a curve stops at a dash" {
  expect neighbors(sketch("oo-ooooo"), :section, 0, 3) == [4, 5, 6, 7]
  expect neighbors(sketch("o o - o o o o"), :waterline, 1, 0) == []
}

test "a curve passes over a value that's impossible or set aside" {
  expect neighbors(sketch("ooxoooo"), :section, 0, 3) == [4, 1, 5, 0]
  expect neighbors(sketch("ooooooo"), :section, 0, 3, [Place { station: 0, level: 2 }])
    == [4, 1, 5, 0]
  expect neighbors(sketch("oxxooo"), :section, 0, 0) == []
}
