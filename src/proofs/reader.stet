// Lemmas about adding an `accept` record to a table that can be read.
part of reader

proof fn same_frame_same_correction(a: Hull, b: Hull, words: [[u8]]) {
  require have_same_frame(a, b)
  claim correction_in(a, words) == correction_in(b, words)
}

// A table that can be read can still be read with one more `accept` record, if that repeats its
// cell's value and the cell isn't kept. The record then changes that cell, and nothing else.
pub proof fn one_more_accept(
  text: Str,
  longer: Str,
  words: [[u8]],
  before: Hull,
  correction: Correction,
) {
  require records_in(longer) == records_in(text) + [words]
  require format.has_hidden_record(longer) == format.has_hidden_record(text)
  require read_hull(text) returns hull and identical(hull, before)
  require correction_in(before, words) == correction
  require before.cell(correction.place) == :written(correction.copied)
  require not before.kept.has(correction.place)
  claim read_hull(longer) never fails
  claim if read_hull(longer) returns after {
    format.differs_only_at(after, before, correction.place)
      and after.cell(correction.place) == :written(correction.meant)
  }

  records = records_of(text)
  more = records_of(longer)
  accept_is_not_copied(records, more)
  written = as_written(records)
  same_frame_same_correction(before, written, words)
  prove as_written(more) == written
  prove if read_hull(longer) returns after { is_corrected(after, written, more) }
  prove written.has(correction.place)
  prove format.latest_cell(written, more, correction.place) == :written(correction.meant)
  prove can_be_corrected(written, more)
  prove every after: Hull {
    if is_corrected(after, written, more) {
      format.differs_only_at(after, before, correction.place) and can_be_kept(after, more)
    }
  } by {
    if is_corrected(after, written, more) {
      prove format.differs_only_at(after, before, correction.place)
      other_keeps_stand(after, before, correction.place, records)
    }
  }
}

// Changing a cell that isn't kept makes no `keep` record stale.
proof fn other_keeps_stand(after: Hull, before: Hull, changed: Place, records: [[[u8]]]) {
  require format.differs_only_at(after, before, changed), not before.kept.has(changed)
  require are_kept(before.kept, before, records), can_be_kept(before, records)
  claim can_be_kept(after, records)

  prove every words in records {
    if format.is_keep(words) { kept_by(after, words) is not none }
  } by {
    if words.size == 4 {
      prove format.place_in(after, words[1], words[2])
        == format.place_in(before, words[1], words[2])
    }
  }
}

proof fn accept_is_not_copied(records: [List<Str>], more: [List<Str>]) {
  require more.size == records.size + 1, more[..records.size] == records
  require format.is_accept(more[records.size])
  claim if as_written(records) returns written { as_written(more) == written }

  prove every done in 0..records.size + 1 {
    if drafted.given(records).reaches(done) {
      drafted.given(more).reaches(done)
        and identical(
          drafted.given(more).after(done).draft,
          drafted.given(records).after(done).draft,
        )
    }
  }
}

pub proof fn names_are_words(text: Str, hull: Hull, place: Place) {
  require read_hull(text) returns found and found == hull, hull.has(place)
  claim lengths.is_word(hull.stations[place.station].name) and records_in(text).size > 0
  claim if hull.row_at(place.level) is some(row) { lengths.is_word(hull.rows[row].name) }

  format.records_hold_words(text)
}
