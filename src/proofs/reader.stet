// Lemmas about `accept` lines.
part of reader

proof fn same_frame_same_correction(a: Hull, b: Hull, words: [[u8]]) {
  require have_same_frame(a, b)
  claim correction_in(a, words) == correction_in(b, words)
}
