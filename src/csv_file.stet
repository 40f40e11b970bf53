// The rule for what `--csv` may replace: an ordinary file has to be empty, or headed as the metric
// CSV is. No table of offsets is either, which is proved at the end.
import io
import ./format
import ./reader

// The CSV's two labels, and then a whole heading in millimeters, such as -152.4000. That's an
// optional minus, at least one digit, a point and four digits.
spec fn is_headed_as_csv(text: [u8]) -> Bool {
  labels = "station,position,"
  first_digit = if text.get(labels.size) == '-' { labels.size + 1 } else { labels.size }
  text.starts_with(labels) and any point in first_digit + 1..text.size {
    end = point + ".0000".size
    end <= text.size
      and text[point] == '.'
      and (every at in first_digit..end { at == point or '0' <= text[at] <= '9' })
      and begins_with_separator(text[end..])
  }
}

spec fn begins_with_separator(rest: [u8]) -> Bool {
  rest.size == 0 or rest.starts_with(",") or rest.starts_with("\n") or rest.starts_with("\r\n")
}

// Saving to one of these adds to a standard stream and replaces nothing, even if the shell has sent
// that stream to a file.
const standard_streams: List<Text> = [
  "/dev/stdout", "/dev/fd/1", "/proc/self/fd/1", "/dev/stderr", "/dev/fd/2", "/proc/self/fd/2",
]

pub type NotMetric {}

pub NotMetric is Shown {
  fn text(self) -> LogLine { "--csv would overwrite a file that isn't a metric table" }
}

pub fn save_csv(path: Path, text: Str) {
  claim never uses files except [files.read, io.save_or_print]
  claim io.save_or_print.calls.size <= 1
  claim before io.save_or_print(saved, _) { saved == path }

  // An ordinary file is replaced only once it has been read, and found to be empty or a metric
  // table.
  claim before io.save_or_print(_, _) {
    standard_streams.has(path.display())
      or (any io.stat(seen) returned found { seen == path and found?.kind != :file })
      or every contents: List<u8> {
        if io.holds(path.display(), contents) { contents.is_empty() or is_headed_as_csv(contents) }
      }
  }

  if not may_write_csv(path) { fail NotMetric {} }
  io.save_or_print(path, add => add(text))
}

fn may_write_csv(path: Path) -> Bool {
  if standard_streams.has(path.display()) or io.stat(path)?.kind != :file { return true }

  is_empty_or_metric(io.open(path)) catch _ { false }
}

// The file may be huge, so this reads only as far as it takes to tell.
fn is_empty_or_metric(file: io.File) -> Bool {
  var size: Size = 64
  loop {
    var start = List.filled(size, u8(0))
    count = file.read_at(0, edit start)
    if count == 0 { return true }
    if begins_as_csv(start[..count], is_whole: count < size) is some(answer) { return answer }

    size *= 2
  }
}

// Every CSV begins with this, and no table of offsets can. A designer's own spreadsheet may.
const csv_labels: Str = "station,position,"
const digits = ascii_set("0123456789")

// Whether a file is headed as the CSV is. Returns none if `start` isn't enough of it to tell.
fn begins_as_csv(start: [u8], is_whole: Bool) -> Bool? {
  require is_whole or start.size >= csv_labels.size
  claim every text: List<u8> {
    if result == true and text.starts_with(start) and (not is_whole or text == start) {
      is_headed_as_csv(text)
    }
  }

  if not start.starts_with(csv_labels) { return false }
  first = csv_labels.size + Int(start.get(csv_labels.size) == '-')
  point = start.skip(first, digits)
  if not is_whole and start.size < point + ".0000\r\n".size { return none }

  if point == first or start.get(point) != '.' { return false }
  end = start.skip(point + 1, digits)
  end == point + ".0000".size and start[end..] is [] | [',' | '\n', ..] | ['\r', '\n', ..]
}

// No file that `--csv` may replace can be read as a table of offsets.
pub proof fn no_table_is_replaced(text: Str) {
  require text.is_empty() or is_headed_as_csv(text)
  claim if reader.read_hull(text) returns _ { false }

  no_table_begins_with_the_labels(text)
}

// That doesn't rest on the heading in millimeters, since the labels alone rule a table out.
pub proof fn no_table_begins_with_the_labels(text: Str) {
  require text.is_empty() or text.starts_with("station,position,")
  claim if reader.read_hull(text) returns _ { false }

  if not text.is_empty() { labels_are_no_record(text) }
}

// The first word runs on through the comma, and so is longer than any that begins a record.
proof fn labels_are_no_record(text: Str) {
  require text.starts_with("station,position,")
  claim format.records_in(text).size > 0 and not format.is_known(format.records_in(text)[0])

  spec text_line = text.bytes.line_list()[0]
  spec record = text_line.cut('#').0
  prove record.word_list()[0].size >= "station,".size
}
