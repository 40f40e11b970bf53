// Lemmas about splitting a text into lines and words.
part of format

// Adding a line to a text adds its record, and leaves the others as they were.
pub proof fn one_more_line(text: Str, gap: Str, line: Str, ending: Str, longer: Str) {
  require ending == "\n" or ending == "\r\n"
  require gap == if text.ends_with("\n") { "" } else { ending }
  require longer == text + gap + line + ending, not line.has('\n')
  require records_in(text).size > 0
  claim records_in(longer) == records_in(text) + [words_in(line)]
  claim if not line.has('#') { has_hidden_line(longer) == has_hidden_line(text) }

  spec tail = gap.bytes + line + ending
  mark_stays_in_front(text, tail)
  mark_stays_in_front(unmarked(text), tail)
  records_of_body(text)
  records_of_body(longer)
  spec body = unmarked(unmarked(text))
  if not text.ends_with("\n") { ending_last_line(body, ending) }
  lines_join(body + gap, line.bytes + ending)
  one_line(line, ending)
}

// The text without a byte order mark.
spec fn unmarked(text: [u8]) -> [u8] {
  if text.starts_with("\u{feff}") { text[3..] } else { text }
}

spec fn split_records(body: [u8]) -> [[[u8]]] { body.line_list().map(line => words_in(line)) }

spec fn hides_any(body: [u8]) -> Bool {
  any line in body.line_list() { hides_a_line(line) }
}

proof fn mark_stays_in_front(text: [u8], tail: [u8]) {
  require text.ends_with("\n") or (tail.size > 0 and tail[0] < 128)
  claim unmarked(text + tail) == unmarked(text) + tail
}

// `lines` drops a mark too.
proof fn records_of_body(text: Str) {
  claim records_in(text) == split_records(unmarked(unmarked(text)))
  claim has_hidden_line(text) == hides_any(unmarked(unmarked(text)))
}

proof fn lines_join(a: [u8], b: [u8]) {
  require a.size == 0 or a.ends_with("\n")
  decreases a.size
  claim split_records(a + b) == split_records(a) + split_records(b)
  claim hides_any(a + b) == (hides_any(a) or hides_any(b))

  if a.size > 0 {
    end = a.find_or_end('\n')
    lines_join(a[end + 1..], b)
  }
}

proof fn ending_last_line(body: [u8], ending: [u8]) {
  require ending == "\n" or ending == "\r\n", body.size > 0, not body.ends_with("\n")
  decreases body.size
  claim split_records(body + ending) == split_records(body)
  claim hides_any(body + ending) == hides_any(body)

  end = body.find_or_end('\n')
  if end == body.size {
    one_line(body, ending)
  } else {
    prove (body + ending).find_or_end('\n') == end
    prove (body + ending)[end + 1..] == body[end + 1..] + ending
    ending_last_line(body[end + 1..], ending)
  }
}

proof fn one_line(line: [u8], ending: [u8]) {
  require ending == "\n" or ending == "\r\n", not line.has('\n')
  claim split_records(line + ending) == [words_in(line)]
  claim hides_any(line + ending) == hides_a_line(line)

  prove (line + ending).find_or_end('\n') == line.size + ending.size - 1

  if line.ends_with("\r") { return_is_no_word(line[..line.size - 1]) }
}

proof fn return_is_no_word(line: [u8]) {
  claim words_in(line + "\r") == words_in(line)
  claim hides_a_line(line + "\r") == hides_a_line(line)

  words_join(line, '\r', "")
}

proof fn words_join(a: [u8], space: u8, b: [u8]) {
  require space is ' ' | '\r'
  decreases a.size
  claim (a + [space] + b).word_list() == a.word_list() + b.word_list()

  start = a.word_start(0)
  if start < a.size {
    end = a.word_end(start + 1)
    words_join(a[end..], space, b)
  }
}

// Adding a space and a word to a line with no comment adds that word to its record.
pub proof fn one_more_word(line: [u8], word: [u8]) {
  require not line.has('#'), is_word(word)
  claim words_in(line + " " + word) == words_in(line) + [word]
  claim not (line + " " + word).has('#')
}

pub proof fn records_hold_words(text: Str) {
  claim every words in records_in(text) {
    every word in words { is_word(word) }
  }
}

// Its first word runs on through the comma, and so is longer than any that begins a record.
pub proof fn csv_header_is_unknown(text: Str) {
  require text.starts_with("station,position,")
  claim records_in(text).size > 0 and not is_known(records_in(text)[0])

  spec line = text.bytes.line_list()[0]
  spec record = line.cut('#').0
  prove record.word_list()[0].size >= 8
}
