// Lemmas about splitting a text into records and words.
part of format

// Adding a line of text adds its record, and leaves the others as they were.
pub proof fn one_more_record(text: Str, gap: Str, text_line: Str, ending: Str, longer: Str) {
  require ending == "\n" or ending == "\r\n"
  require gap == if text.ends_with("\n") { "" } else { ending }
  require longer == text + gap + text_line + ending, not text_line.has('\n')
  require records_in(text).size > 0
  claim records_in(longer) == records_in(text) + [words_in(text_line)]
  claim if not text_line.has('#') { has_hidden_record(longer) == has_hidden_record(text) }

  spec tail = gap.bytes + text_line + ending
  mark_stays_in_front(text, tail)
  mark_stays_in_front(unmarked(text), tail)
  records_of_body(text)
  records_of_body(longer)
  spec body = unmarked(unmarked(text))
  if not text.ends_with("\n") { ending_last_record(body, ending) }
  records_join(body + gap, text_line.bytes + ending)
  one_record(text_line, ending)
}

// The text without a byte order mark.
spec fn unmarked(text: [u8]) -> [u8] {
  if text.starts_with("\u{feff}") { text[3..] } else { text }
}

spec fn split_records(body: [u8]) -> [[[u8]]] {
  body.line_list().map(text_line => words_in(text_line))
}

spec fn hides_any(body: [u8]) -> Bool {
  any text_line in body.line_list() { hides_a_record(text_line) }
}

proof fn mark_stays_in_front(text: [u8], tail: [u8]) {
  require text.ends_with("\n") or (tail.size > 0 and tail[0] < 128)
  claim unmarked(text + tail) == unmarked(text) + tail
}

// `lines` drops a mark too.
proof fn records_of_body(text: Str) {
  claim records_in(text) == split_records(unmarked(unmarked(text)))
  claim has_hidden_record(text) == hides_any(unmarked(unmarked(text)))
}

proof fn records_join(a: [u8], b: [u8]) {
  require a.size == 0 or a.ends_with("\n")
  decreases a.size
  claim split_records(a + b) == split_records(a) + split_records(b)
  claim hides_any(a + b) == (hides_any(a) or hides_any(b))

  if a.size > 0 {
    end = a.find_or_end('\n')
    records_join(a[end + 1..], b)
  }
}

proof fn ending_last_record(body: [u8], ending: [u8]) {
  require ending == "\n" or ending == "\r\n", body.size > 0, not body.ends_with("\n")
  decreases body.size
  claim split_records(body + ending) == split_records(body)
  claim hides_any(body + ending) == hides_any(body)

  end = body.find_or_end('\n')
  if end == body.size {
    one_record(body, ending)
  } else {
    prove (body + ending).find_or_end('\n') == end
    prove (body + ending)[end + 1..] == body[end + 1..] + ending
    ending_last_record(body[end + 1..], ending)
  }
}

proof fn one_record(text_line: [u8], ending: [u8]) {
  require ending == "\n" or ending == "\r\n", not text_line.has('\n')
  claim split_records(text_line + ending) == [words_in(text_line)]
  claim hides_any(text_line + ending) == hides_a_record(text_line)

  prove (text_line + ending).find_or_end('\n') == text_line.size + ending.size - 1

  if text_line.ends_with("\r") { return_is_no_word(text_line[..text_line.size - 1]) }
}

proof fn return_is_no_word(text_line: [u8]) {
  claim words_in(text_line + "\r") == words_in(text_line)
  claim hides_a_record(text_line + "\r") == hides_a_record(text_line)

  words_join(text_line, '\r', "")
}

proof fn words_join(a: [u8], space: u8, b: [u8]) {
  require space is ' ' | '\r'
  decreases a.size
  claim (a + [space] + b).word_list() == a.word_list() + b.word_list()

  start = a.word_start(0)
  if start < a.size {
    end = a.word_end(start + 1)
    words_join(a[end..], space, b)
  }
}

// Adding a space and a word to a line of text with no comment adds that word to its record.
pub proof fn one_more_word(text_line: [u8], word: [u8]) {
  require not text_line.has('#'), is_word(word)
  claim words_in(text_line + " " + word) == words_in(text_line) + [word]
  claim not (text_line + " " + word).has('#')
}

pub proof fn records_hold_words(text: Str) {
  claim every words in records_in(text) {
    every word in words { is_word(word) }
  }
}
