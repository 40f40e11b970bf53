// Lengths, as a table of offsets writes them and as exact amounts.
part proofs/lengths

// The sixteenth of an inch is the finest unit that the notation has. The range is all that a
// Reading can say.
const max_sixteenths = (192 << 32) - 1
pub type Sixteenths = Int where -max_sixteenths <= it <= max_sixteenths
pub type Millimeters = Decimal(4)

pub data Length { sixteenths: Sixteenths }

// A sixteenth is 1.5875 mm, so four places hold any length.
pub fn Length.millimeters(self) -> Millimeters {
  // An inch is exactly 25.4 mm, which is 254,000 units.
  claim result.units * 16 == @sixteenths * 254_000

  Millimeters.units(@sixteenths * 15_875)
}

// A loftsman writes + or - after the eighths for a sixteenth more or less.
pub table Mark | sign: Str | sixteenths: Int {
  plain        | ""        | 0
  plus         | "+"       | 1
  minus        | "-"       | -1
}

// Figures as they're written, such as 2-3-4+. After a slip they may be impossible, as 2-3-8 is.
// A height or a position may have a minus in front, for one below or ahead of the datum.
pub data Reading {
  is_negative: Bool = false,
  feet: u32,
  inches: u32,
  eighths: u32,
  mark: Mark = :plain,
}

// Returns none if the figures are impossible.
pub fn Reading.length(self) -> Length? {
  claim (result is none)
    == (@inches >= 12
      or @eighths >= 8
      or (@feet == 0 and @inches == 0 and @eighths == 0 and @mark is :minus))
  claim if result is some(length) {
    (if @is_negative { -length.sixteenths } else { length.sixteenths })
      == ((@feet * 12 + @inches) * 8 + @eighths) * 2 + match @mark {
        :plain => 0
        :plus => 1
        :minus => -1
      }
  }

  if @inches >= 12 or @eighths >= 8 { return none }
  sixteenths = Int(@feet) * 192 + Int(@inches) * 16 + Int(@eighths) * 2 + @mark.sixteenths
  if sixteenths < 0 { return none }
  Length { sixteenths: if @is_negative { -sixteenths } else { sixteenths } }
}

// The notation, for claims: the figures that a word spells.
pub spec fn reading_in(word: [u8]) -> Reading? {
  if word.first() != '-' { return unsigned_in(word) }
  figures = try unsigned_in(word[1..])
  Reading { ..figures, is_negative: true }
}

spec fn unsigned_in(word: [u8]) -> Reading? {
  mark: Mark = match word.last() {
    some('+') => :plus
    some('-') => :minus
    else => :plain
  }

  figures = (if mark is :plain { word } else { word[..word.size - 1] }).parts('-')
  if figures.size != 3 { return none }
  Reading {
    feet: try figure_in(figures[0]),
    inches: try figure_in(figures[1]),
    eighths: try figure_in(figures[2]),
    mark,
  }
}

spec fn figure_in(digits: [u8]) -> u32? {
  number = try digits.parse_digits(10)
  if 0 <= number <= 4_294_967_295 { u32(number) } else { none }
}

// The same for a height or a position.
pub spec fn length_in(word: [u8]) -> Length? { (try reading_in(word)).length() }

pub Reading is Shown {
  fn text(self) -> Text {
    sign = if @is_negative { "-" } else { "" }
    "{sign}{@feet}-{@inches}-{@eighths}{@mark.sign}"
  }
}

pub Reading is FromText {
  misfit = "must be feet-inches-eighths, such as 2-3-4"

  fn read(text: Str) -> Reading? {
    claim result == reading_in(text)

    figures = try read_unsigned(text.trim_prefix("-"))
    Reading { ..figures, is_negative: text.starts_with("-") }
  }
}

fn read_unsigned(text: Str) -> Reading? {
  claim result == unsigned_in(text)

  mark: Mark = if text.ends_with("+") {
    :plus
  } else if text.ends_with("-") {
    :minus
  } else {
    :plain
  }

  [feet, inches, eighths] = text.trim_suffix(mark.sign).split('-').list() else return none
  Reading { feet: try figure(feet), inches: try figure(inches), eighths: try figure(eighths), mark }
}

fn figure(digits: Str) -> u32? { u32.of(try digits.parse_digits(10)) }

pub Length is Shown {
  fn text(self) -> Text {
    sign = if @sixteenths < 0 { "-" } else { "" }
    size = @sixteenths.abs()
    mark = if size % 2 == 1 { "+" } else { "" }
    "{sign}{size / 192}-{size % 192 / 16}-{size % 16 / 2}{mark}"
  }
}

pub Length is FromText {
  misfit = "must be feet-inches-eighths, such as 2-3-4"

  fn read(text: Str) -> Length? {
    claim result == length_in(text)

    (try Reading.read(text)).length()
  }
}
