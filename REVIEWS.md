# Reviews

## 2027-01-07, at d6448f9

One bug was found, and none in `keep`. All of this was run on the built program.

### What was tried
- Every changed digit in every cell of examples/lines.txt, with its two mistakes corrected. Also about
  150,000 single slips of over six inches, in 400 made-up hulls with 6 to 23 stations.
- 3,000 tables with slips and `keep` lines in random places, then an `accept`, with LF, CR LF and no
  last line ending. The millimeters were exact, `keep` changed neither them nor the CSV, and no other
  verdict changed unless an edge's height was kept.
- Stale, short, long and misnamed `keep` lines, a repeated `accept` line, a table pasted in twice,
  negative heights on the command line, odd station names, and the largest figures.
- `--csv` and `accept` through links, descriptors and pipes, a full output device, the report piped
  back in, and four `accept`s at once. No table was spoiled, and no `accept` was lost.
- 1,000 stations by 100 heights, full of mistakes: under a second, or 10 s with 20 edges.

### Bug 1: one slip in a row of six gets three good values blamed, and isn't a suspect itself
Input, to `hull check`. Station 2 should be 1-4-7, and the rest is right:

    heights 1-0-0
    station 0 0-0-0  0-0-6
    station 1 2-6-0  0-11-1
    station 2 5-0-0  0-4-7
    station 3 7-6-0  1-6-1
    station 4 10-0-0 1-4-0
    station 5 12-6-0 0-11-0

**The right answer** is one suspect, station 2, with 1-4-7 suggested. That one digit leaves a dent a
foot deep, which is just what SPEC.md says to find. The program agrees that the other five are fair:
with 1-4-7 there it finds no suspect, and with the impossible 0-4-8 it blames no other value and says
that the waterline gives 1-4-5+. README.md says that the worst bump is set aside before its neighbors
are judged.

**The program** gives stations 1, 3 and 4 as suspects, and lists station 2 as having too few neighbors.
Its only suggestion is to change station 3's good 1-6-1 to 0-6-1, and `hull accept` takes that. A
designer who looks the three up and keeps them gets "No suspects." and exit code 0, with the slip still
there.

It happens in whole tables too, to a line's row or a waterline that has no sections. With six stations
3 feet apart, `line keel.height 0-3-6 0-5-5 0-0-5 0-0-5 0-5-5 1-3-6` has one slip, as the first should
be 1-3-6. Stations 2, 3 and 4 are blamed, and each gets suggestions that would spoil it.

In the made-up hulls, a single slip of over six inches was no suspect while a good value was in 188 of
14,052 tries with 6 or 7 stations, and in 54 of 109,608 with 10 or more. Nearly all of the latter blame
just one neighbor of the slip, which may be unavoidable.

### For the owner to decide
These follow the tickets or README.md, but could hurt. Unless it gives a table, each starts from
examples/lines.txt with its two mistakes corrected.

1. **A station's position or a waterline's height can be a foot out with no suspect.** With station 5
   at 11-0-0 for 10-0-0, the exit code is 0, and the only change to the report is four more loose values,
   all at station 9. The top height as 3-8-0 for 2-8-0 changes no verdict. So README.md's advice to
   look where suspects crowd won't catch these. Should uneven spacing be pointed out?
2. **A slip that takes a line across an edge isn't a suspect.** The sheer at station 0 as 0-8-0 for
   3-8-0 is three feet out, but is only listed as having too few neighbors, and the exit code is 0.
3. **A line that really crosses an edge for one station can be blamed there.** Heights that rise by 3
   inches a station to 2-1-0 and then fall again, with `edge along 2-0-0`, get 2-0-0 suggested.
4. **Mistakes can go unlisted.** With the whole 0-4-0 waterline six feet out, the exit code is 0, and
   only two of its values are named, as loose. The chine's height at station 0 as 1-6-4 for 1-9-4 isn't
   named, and moves the edge. In the made-up hulls, 9 single slips of 7 or 8 inches weren't named, since
   the estimate was off as well.
5. **A value that's miscopied as a dash is never named,** even in the middle of the hull, as at station
   5, height 2-0-0. Nor is an `edge across` that's beyond the last station, which does nothing.
6. **`--csv` replaces any file that begins with `station,position,`.** That includes the designer's own
   spreadsheet of offsets in feet, inches and eighths, if it has those headings.
7. **`hull accept` parts a table from its hard links.** The other name keeps the old text, with no
   warning. Symbolic links are followed.
