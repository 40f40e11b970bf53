# Notes

## Rules that must always hold
Each rule about values holds for a line's values as well as the main table's.

1. A measurement is never rounded: the millimeters are exactly what the feet, inches and eighths say.
2. A dash never becomes zero, or any other number, in the metric table or in a curve.
3. A suggestion never replaces a value until I accept it, and accepting one changes no other value.
4. Every suggestion is one digit away from what's written, and fits the curves.
5. No curve is drawn across a sharp edge that I declared, and no waterline or section curve reaches or
   passes a station where an edge's height is a suspect. A line counts as on an edge where its height
   or the edge's is a dash or impossible, and at a lone height whose two adjacent stations are both on
   the opposite side.
6. Curves leave out only suspects, kept suspects and impossible figures. Every other value serves
   wherever it's a neighbor.
7. Any value that the report doesn't name has been compared with a curve, and is within six inches of
   what its curves give. That holds for a kept value too.
8. Two large mistakes on a flat side, in a row or column of seven cells or more, are both found, with
   no good value blamed.
9. A `keep` record changes nothing in the metric tables or the CSV. It covers only the cell and the
   value that it gives, so if I later type another value there, that's never let off.
10. My table file is never lost or left half written.
11. `--csv` never replaces an ordinary file that has something in it, unless it's headed as the metric
    CSV is. So it never replaces a table of offsets, whether or not it's the one being checked.

## Other rules

### Reading the table
- A record that can't be read stops the run, and nothing is written. That includes an `accept` record
  whose old value is no longer in the table, and a figure above 4,294,967,295.
- A record ends at LF or CR LF. A table is refused if a comment has any other kind of line break in it,
  since the comment would hide what looks like the next record.
- Edges and lines come after the stations. Station names can't repeat. Capitals count in a line's
  name, so `Chine` and `chine` are two lines.
- A dash may be a hyphen, an en dash, an em dash or a run of them.
- A leading minus covers the whole value, so -0-6-0+ is a sixteenth lower than -0-6-0. A half-width
  can't have one, even on 0-0-0 or in an `accept` record.
- Leading zeros mean nothing. A `keep` record's value, like an `accept` record's old one, is matched by
  its figures and signs, not by its length. So 2-03-4 matches 2-3-4, but 2-3-4- doesn't match 2-3-3+.

### Edges
- A value that's right on an edge is compared with the side that has more neighbors.
- An edge stops the curves of every line, whether that's written before it or after.
- Whether a height is lone goes by where its neighbors really are, even if they're lone too. A height
  at the first or last station is never lone. Keeping a lone height doesn't make it a crossing.

### Blame
- A bump that loses its only curve stays a suspect, with no suggestions.
- When a value is tried back in, or a stand-in is tried, two or three that would be blamed together
  count as a bump too.
- After a value goes back in, the next in the table is tried. Earlier ones wait for another pass.
- Stand-ins are looked for once good values have gone back in. So if one of three went back, the
  other two were blamed together, and a suspect that's left by itself has no stand-in.
- A stand-in is never a suspect already, or impossible. It may have a `keep` record.
- Two stand-ins tie if their distances from their curves differ by a billionth of their rooms or less.
- Three suspects give way to their stand-in only if no other value in the whole row or column has a
  curve in either direction, even beyond a dash or an edge. Other suspects count, but impossible figures
  don't. Values that fit after that go back in too.

### The report and `accept`
- After the suspects come the values with too few neighbors, the loose ones, and then the kept ones that
  are far from their curves. Each list is in the table's order, as the suspects are. An empty one is
  left out, and no value is in two lists.
- A suspect's suggestions come with the closest first. Each keeps the value's `+` or `-`. Swapped
  figures are never suggested, and nor is a lost or added minus, or 3 for 103.
- Accepting the value that a cell already has succeeds, and changes nothing, even if it's kept.

### The CSV
- `--csv /dev/stdout` and `/dev/stderr`, or their names in /dev/fd and /proc/self/fd, add to that
  stream even if it goes to an ordinary file.
- A lone CR doesn't end the heading that lets `--csv` replace a file, as it's no line ending.
- A station name that a spreadsheet would run as a formula gets a `'` in front.
