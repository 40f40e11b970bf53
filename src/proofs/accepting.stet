// The record that `accept` adds says just what was asked for.
part of accepting

proof fn record_reads_back(hull: Hull, request: Request, correction: Correction, text_line: Str) {
  require hull.find_place(request.station, request.level_name) == correction.place
  require is_word(request.station), correction.meant.length() is not none
  require if request.level_name is :row(name) { is_word(name) }
  require if correction.copied.is_negative or correction.meant.is_negative {
    hull.holds_height(correction.place)
  }

  require text_line
    == accept_record(request.station, request.level_name, correction.copied, correction.meant)
  claim format.correction_in(hull, format.words_in(text_line)) == correction
  claim not text_line.has('\n') and not text_line.has('#')

  if request.level_name is :height(height) { lengths.length_reads_back(height) }
  lengths.reading_reads_back(correction.copied)
  lengths.reading_reads_back(correction.meant)
  five_words(request.station, "{request.level_name}", "{correction.copied}", "{correction.meant}")
}

proof fn five_words(a: [u8], b: [u8], c: [u8], d: [u8]) {
  require is_word(a), is_word(b), is_word(c), is_word(d)

  spec text_line = "accept ".bytes + a + " " + b + " " + c + " " + d
  claim format.words_in(text_line) == ["accept".bytes, a, b, c, d]
  claim not text_line.has('\n') and not text_line.has('#')

  format.one_more_word("accept", a)
  format.one_more_word("accept ".bytes + a, b)
  format.one_more_word("accept ".bytes + a + " " + b, c)
  format.one_more_word("accept ".bytes + a + " " + b + " " + c, d)
}
