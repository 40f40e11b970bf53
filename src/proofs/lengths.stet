// What's printed reads back as the same figures, and as the same length.
part of lengths

// Whether the text is one word, and starts no comment. 12 is a form feed.
pub spec fn is_word(text: [u8]) -> Bool {
  text.size > 0 and every c in text { c is not ' ' | '\t' | '\n' | '\r' | 12 | '#' }
}

pub proof fn reading_reads_back(reading: Reading) {
  claim reading_in("{reading}") == reading and is_word("{reading}")

  figures_read_back(Reading { ..reading, is_negative: false })
}

proof fn figures_read_back(reading: Reading) {
  require not reading.is_negative

  spec feet = decimal(reading.feet)
  spec inches = decimal(reading.inches)
  spec eighths = decimal(reading.eighths)
  spec word = feet + "-" + inches + "-" + eighths + reading.mark.sign
  claim unsigned_in(word) == reading and is_word(word) and word[0] is '0'..='9'

  number_reads_back(reading.feet, 0)
  number_reads_back(reading.inches, 0)
  number_reads_back(reading.eighths, 0)
  parts_join(feet + "-" + inches, '-', eighths)
}

pub proof fn length_reads_back(length: Length) {
  claim length_in("{length}") == length and is_word("{length}")
  claim "{length}"[0] is '-' | '0'..='9'

  size = length.sixteenths.abs()
  figures_read_back(Reading {
    feet: u32(size / 192),
    inches: u32(size % 192 / 16),
    eighths: u32(size % 16 / 2),
    mark: if size % 2 == 1 { :plus } else { :plain },
  })
}
