# Reviews

## 2027-01-07, at d6448f9

One bug was found, and none in `keep`. All of this was run on the built program.

### What was tried
- Every changed digit in every cell of examples/lines.txt, with its two mistakes corrected. Also about
  150,000 single slips of over six inches, in 400 made-up hulls with 6 to 23 stations.
- 3,000 tables with slips and `keep` lines in random places, then an `accept`, with LF, CR LF and no
  last line ending. The millimeters were exact, `keep` changed neither them nor the CSV, and no other
  verdict changed unless an edge's height was kept.
- Stale, short, long and misnamed `keep` lines, a repeated `accept` line, a table pasted in twice,
  negative heights on the command line, odd station names, and the largest figures.
- `--csv` and `accept` through links, descriptors and pipes, a full output device, the report piped
  back in, and four `accept`s at once. No table was spoiled, and no `accept` was lost.
- 1,000 stations by 100 heights, full of mistakes: under a second, or 10 s with 20 edges.

### Bug 1: one slip in a row of six gets three good values blamed, and isn't a suspect itself
Input, to `hull check`. Station 2 should be 1-4-7, and the rest is right:

    heights 1-0-0
    station 0 0-0-0  0-0-6
    station 1 2-6-0  0-11-1
    station 2 5-0-0  0-4-7
    station 3 7-6-0  1-6-1
    station 4 10-0-0 1-4-0
    station 5 12-6-0 0-11-0

**The right answer** is one suspect, station 2, with 1-4-7 suggested. That one digit leaves a dent a
foot deep, which is just what SPEC.md says to find. The program agrees that the other five are fair:
with 1-4-7 there it finds no suspect, and with the impossible 0-4-8 it blames no other value and says
that the waterline gives 1-4-5+. README.md says that the worst bump is set aside before its neighbors
are judged.

**The program** gives stations 1, 3 and 4 as suspects, and lists station 2 as having too few neighbors.
Its only suggestion is to change station 3's good 1-6-1 to 0-6-1, and `hull accept` takes that. A
designer who looks the three up and keeps them gets "No suspects." and exit code 0, with the slip still
there.

It happens in whole tables too, to a line's row or a waterline that has no sections. With six stations
3 feet apart, `line keel.height 0-3-6 0-5-5 0-0-5 0-0-5 0-5-5 1-3-6` has one slip, as the first should
be 1-3-6. Stations 2, 3 and 4 are blamed, and each gets suggestions that would spoil it.

In the made-up hulls, a single slip of over six inches was no suspect while a good value was in 188 of
14,052 tries with 6 or 7 stations, and in 54 of 109,608 with 10 or more. Nearly all of the latter blame
just one neighbor of the slip, which may be unavoidable.

### For the owner to decide
These follow the tickets or README.md, but could hurt. Unless it gives a table, each starts from
examples/lines.txt with its two mistakes corrected.

1. **A station's position or a waterline's height can be a foot out with no suspect.** With station 5
   at 11-0-0 for 10-0-0, the exit code is 0, and the only change to the report is four more loose values,
   all at station 9. The top height as 3-8-0 for 2-8-0 changes no verdict. So README.md's advice to
   look where suspects crowd won't catch these. Should uneven spacing be pointed out?
2. **A slip that takes a line across an edge isn't a suspect.** The sheer at station 0 as 0-8-0 for
   3-8-0 is three feet out, but is only listed as having too few neighbors, and the exit code is 0.
3. **A line that really crosses an edge for one station can be blamed there.** Heights that rise by 3
   inches a station to 2-1-0 and then fall again, with `edge along 2-0-0`, get 2-0-0 suggested.
4. **Mistakes can go unlisted.** With the whole 0-4-0 waterline six feet out, the exit code is 0, and
   only two of its values are named, as loose. The chine's height at station 0 as 1-6-4 for 1-9-4 isn't
   named, and moves the edge. In the made-up hulls, 9 single slips of 7 or 8 inches weren't named, since
   the estimate was off as well.
5. **A value that's miscopied as a dash is never named,** even in the middle of the hull, as at station
   5, height 2-0-0. Nor is an `edge across` that's beyond the last station, which does nothing.
6. **`--csv` replaces any file that begins with `station,position,`.** That includes the designer's own
   spreadsheet of offsets in feet, inches and eighths, if it has those headings.
7. **`hull accept` parts a table from its hard links.** The other name keeps the old text, with no
   warning. Symbolic links are followed.

## 2027-01-07, a second review, at 57288ff

Two more bugs were found, both in which values get judged and blamed. Neither touches the millimeters
or a file. The code is the same as in the review above, so bug 1 stands, and the numbers go on from it.
All of this was run on the built program. "The launch" is examples/lines.txt with its two mistakes
corrected.

### What was tried
- 600 made-up hulls: round, hard-chined, wineglass and with a parallel middle body, with even, uneven,
  half and crowded stations. Each was checked as it stood. Those with no suspect were also checked with
  their stations reversed, and with single slips, 55,334 of which were over six inches.
- Every changed, dropped or added digit in the launch, to see that the true value is suggested.
- About 68,000 tables with one or two slips, each compared with the same table with impossible figures
  in place of its suspects, since curves should pass over both alike.
- 9,725 tables with two to five slips, accepting each true suggestion of one report in turn. None was
  still a suspect once accepted.
- Stations and waterlines copied twice, swapped or reversed, rows swapped, a zero for a dash, and
  tolerances from a sixteenth to six inches.
- A table cut short at every byte, 500 `accept`s killed at random times, and one that ran out of room
  to write. There was no panic, and the table was always the old one or the new one.
- UTF-16, Windows-1252, byte order marks, no-break spaces, lone CRs, and `--csv` paths that reach a
  table by `..`, `/.` or /proc. No table was replaced.
- A row of 20,000 stations and a section of 20,000 heights, full of mistakes, and 100 stations by 50
  heights with 50 lines as edges. Each took under 2 s.

### Bug 2: a slip of a foot is named nowhere, and the bow is blamed for it
Input, to `hull check`. It's a 60-foot hull with a parallel middle body. Station 2 should be 8-10-1,
and the rest is right:

    heights 1-0-0
    station 0  0-0-0  0-0-6
    station 1  6-0-0  5-6-5
    station 2  12-0-0 9-10-1
    station 3  18-0-0 9-11-3
    station 4  24-0-0 9-11-3
    station 5  30-0-0 9-11-3
    station 6  36-0-0 9-11-3
    station 7  42-0-0 9-11-3
    station 8  48-0-0 9-2-4
    station 9  54-0-0 7-0-0
    station 10 60-0-0 3-3-6

**The right answer** names station 2, as a suspect or at least as loose, and doesn't blame the bow. One
digit explains the table: with 8-10-1 there, the program finds no suspect. With the impossible 9-10-8,
it blames no other value, and says that the waterline gives 8-8-0, which is 14 inches from 9-10-1.

**The program** gives stations 0 and 1 as suspects, and has station 2 in no list, so it passes as
checked. Its first suggestion is to widen the stem from 0-0-6 to 9-0-6, and `hull accept` takes that.
Keeping the two good values gives "No suspects." and exit code 0, with station 2 still unnamed.

This is like bug 1, but it has eleven stations, and the slip isn't listed at all. It's also larger than
the eight inches that README.md says has been seen to pass. It was the only slip of over six inches that
went unnamed in the made-up hulls, where it was in a `sheer.half-width` row. In 28 more tries, the slip
was only listed as loose or unchecked while a good value was blamed, nearly all with a parallel middle
body.

### Bug 3: a value that's no suspect is left out of its neighbors' curves
Input: the launch, with this row. Stations 5 and 7 should be 2-7-7 and 2-6-5.

    line chine.half-width  0-0-6 1-0-1 1-8-6 2-2-6 2-6-2 1-7-7 2-7-6 1-6-5 2-4-5 2-1-6

**The right answer** has those two suspects, and checks station 8 against stations 4, 6 and 9. Those
are three neighbors within four cells, with no dash or edge between, and none is a suspect. README.md
says that a curve is found wherever there are enough neighbors, and that "a loose value still serves in
its neighbors' curves", as the owner's ticket asked. The program does check station 8 if the two slips
are 7-7-7 and 7-6-5, or are impossible figures.

**The program** finds the two suspects, but lists station 4 as loose, and station 8 as having too few
neighbors to check. Keeping the two suspects leaves both listed.

It happens in the main table too. In the launch, give station 3 the slips 1-8-6 at height 1-0-0 and
2-9-6 at 1-4-0. The first is the only suspect, and "the section has no curve" for it, though the three
other values below the chine are no suspects. Stations 0 and 1 are said to have too few neighbors at
height 1-4-0, where stations 2 and 3 are only loose.

Values were wrongly listed as unchecked in 15 of the 68,000 tables, each with two slips.

### For the owner to decide
These break no rule, but could hurt. They go on from the seven above.

8. **Accepting one suggestion can clear another true suspect.** In the launch, write the sheer's height
   as 8-11-2 at station 5 and 2-11-4 at station 8. Both are suspects, with the true values suggested
   first. Once the first is accepted, the second is in no list and the exit code is 0, though it's still
   an inch out. `hull accept` refuses its 2-10-4, as it "isn't a suspect". A true suggestion was refused
   like that in 8 of the 9,725 tables.
9. **Swapped or repeated runs of values can give no suspect.** With the launch's 0-8-0 and 1-0-0 columns
   swapped, values are up to 9 1/4 inches out. The exit code is 0, and only three of the 20 cells are
   named, as loose. With station 8's half-widths copied again for station 9, up to 3 5/8 inches out, the
   list of suspects and other values doesn't change. Should two stations that are just alike be named?
10. **Lines are never compared with the main table.** The launch's report is the same with every chine
    half-width a foot too wide, or with the whole sheer a foot too low, which leaves half-widths above
    it. With the chine's two rows swapped, there's no suspect either.
11. **A large slip's true value isn't always suggested.** In 24 of the 55,334 tries the slip was a
    suspect, but its true value wasn't offered, so it would need a handwritten `accept` line. Often the
    report then says "no single-digit slip explains it", which reads as surer than it is.
12. **A correct table can have suspects.** 30 of the 600 made-up hulls did, and 23 of those were among
    the 152 with a parallel middle body. README.md gives a rate for one round-bilged hull only, and
    otherwise warns of a good value being blamed only among many mistakes or at a crossing.
