# Notes

## Open questions about the spec
- Is rule 16 meant for lines of only five or six cells? There, two mistakes can be just what a bent line
  with other mistakes would look like, as with five feet and four feet at the first two of six stations.
  Good values are then blamed, as they always were. I took the rule to be about longer lines.
- Should a stand-in have to be on its suspects' side of any edge or dash? The ticket doesn't say so, so
  it needn't be. Among many mistakes, suspects that have lost their curves may make no bump when they're
  back in, and then a value beyond an edge can be named, though it can't explain them.
- Should a stand-in still be named once all its suspects are kept? A kept suspect drops out of the
  report, and its last line goes with it, so the slip may then be named nowhere.

## Rules that must always hold
Each rule about values holds for a line's values as well as the main table's.

1. A measurement is never rounded: the millimeters are exactly what the feet, inches and eighths say.
2. A dash never becomes zero, or any other number, in the metric table or in a curve.
3. A suggestion never replaces a value until I accept it, and accepting one changes no other value.
4. No curve is drawn across a sharp edge that I declared. A line counts as on an edge where its
   height or the edge's is a dash or impossible, and at a lone height whose two adjacent stations are
   both on the opposite side.
5. Every suggestion is one digit away from what's written, and fits the curves.
6. A value that couldn't be compared with any curve is never passed off as checked.
7. My table file is never lost or left half written.
8. Any value that the report doesn't name is within six inches of what its curves give.
9. `--csv` never replaces a table of offsets, whether or not it's the one being checked.
10. No waterline or section curve reaches or passes a station where an edge's height is a suspect.
11. A `keep` line changes nothing in the metric tables or the CSV.
12. A `keep` line covers only the cell and the value that it gives. If I later type another value
    there, it's never let off.
13. `--csv` never replaces an ordinary file that has something in it, unless it's headed as the metric
    CSV is.
14. `keep` is no exception to rules 6 and 8.
15. Curves leave out only suspects, kept suspects and impossible figures. Every other value serves
    wherever it's a neighbor.
16. Two large mistakes on a flat side are both found, with no good value blamed.

## Other rules
- `check` exits with 0 if there's no suspect, however many values are listed as unchecked or loose.
- An edge runs along the hull or across it. A station that's right at a step is on both sides.
- A value that's right on an edge belongs to both sides, and is compared with the side that has more
  neighbors.
- A slip is one digit changed, dropped or added, leading zeros aside. So swapped figures aren't
  suggested, and nor is 3 for 103.
- A value such as 2-3-8 is a suspect, and doesn't stop the run.
- A bump that loses its only curve stays a suspect, with no suggestions.
- When a value is tried back in, or a stand-in is tried, two or three that would be blamed together
  count as a bump too.
- After a value goes back in, the next in the table is tried. Earlier ones wait for another pass.
- Stand-ins are looked for once good values have gone back in. So if one of three went back, the
  other two were blamed together, and a suspect that's left by itself has no stand-in.
- A stand-in is never a suspect already, or impossible. It may have a `keep` line, and keeping one of
  the suspects doesn't take the extra line from the others.
- Three suspects give way to their stand-in only if no other value in the whole row or column has a
  curve in either direction, even beyond a dash or an edge. Other suspects count, but impossible figures
  don't. Values that fit after that go back in too.
- Two stand-ins tie if their distances from their curves differ by a billionth of their rooms or less.
- A kept suspect that's within six inches of its curves is in no list, however much room it has.
- A neighbor is at most four cells away. Curves pass over suspects without using them.
- A room that's over six inches by a millionth of a sixteenth or less is taken for exactly six, since
  the curves' arithmetic rounds.
- After the suspects come the values with too few neighbors, the loose ones, and then the kept ones that
  are far from their curves. Each list is in the table's order, an empty one is left out, and no value
  is in two lists.
- Suspects are listed in the table's order, and each one's suggestions with the closest first.
- Leading zeros mean nothing, and a suggestion keeps the value's `+` or `-`.
- A dash may be a hyphen, an en dash, an em dash or a run of them. A dash is never a suspect.
- A line that can't be read stops the run, and nothing is written. That includes an `accept` line
  whose old value is no longer in the table, and a figure above 4,294,967,295.
- A line ends at LF or CR LF. A table is refused if a comment has any other kind of line break in it,
  since the comment would hide what looks like the next line.
- Edges and lines come after the stations. Station names can't repeat. Capitals count in a line's
  name, so `Chine` and `chine` are two lines.
- An edge stops the curves of every line, whether that's written before it or after.
- Whether a height is lone goes by where its neighbors really are, even if they're lone too. A height
  at the first or last station is never lone. Keeping a lone height doesn't make it a crossing.
- A leading minus covers the whole value, so -0-6-0+ is a sixteenth lower than -0-6-0. A lost or added
  minus is never suggested. A half-width can't have one, even on 0-0-0 or in an `accept` line.
- Accepting the value that a cell already has succeeds, and changes nothing, even if it's kept.
- A `keep` line's value, like an `accept` line's old one, is matched by its figures and signs, not by
  its length. So 2-03-4 matches 2-3-4, but 2-3-4- doesn't match 2-3-3+.
- `--csv /dev/stdout` and `/dev/stderr`, or their names in /dev/fd and /proc/self/fd, add to that
  stream even if it goes to an ordinary file. Any other link is judged by the file that it leads to.
- A lone CR doesn't end the heading that lets `--csv` replace a file, as it's no line ending.
- In the CSV, a station name that a spreadsheet would run as a formula gets a `'` in front.
