# hull

Finds likely copying mistakes in a hull's table of offsets, from the bumps that they leave in the
shape. It prints the table in millimeters and a list of suspects, each with the single-digit slips
that would explain it.

    stet build && cp tmp/main hull

    cp examples/launch.txt boat.txt
    ./hull check boat.txt                    # prints the metric table and the suspects
    ./hull accept boat.txt 3 2-0-0 2-5-4     # accepts a suggestion: station, height, value
    ./hull check boat.txt --csv metric.csv   # also saves the metric table

A suspect looks like this:

    station 3, height 2-0-0: 2-1-4 makes a bump
      the waterline gives 2-5-4, and the section gives 2-5-3+
      perhaps 2-5-4, with 5 copied as 1 in the inches

The exit code is 0 if all is well, 1 if `check` found suspects, and 2 if the command failed.

`--csv` replaces an ordinary file only if it's empty, or is headed as the metric CSV is. That means
`station,position,` and then a whole heading in millimeters, such as `-152.4000`: an optional minus,
digits, a point and four digits, ended by a comma, a line ending or the file's end. Any other file, or
one that can't be read, is left as it is, and the command fails. That goes for a file that's reached
through a link too. A new file, a device or a pipe is simply written.

## The table

    # The heights come first. Then each station has a name, a position and its half-widths.
    heights            0-6-0  1-0-0  1-6-0
    station bow 0-0-0  -      0-0-6  0-0-6
    station 1   2-0-0  0-3-2  0-9-5+ 1-0-2
    station 2   4-0-0  0-8-7  1-6-6  1-9-3

    edge along 1-3-0 1-1-4 -   # a chine: its height at each station, or a dash where there's none
    edge along 0-9-0           # a level knuckle, for the whole length
    edge across 3-0-0          # a step, at this position

    accept 2 1-0-0 1-6-6 1-5-6 # station, height, old value, new value
    keep 1 1-6-0 1-0-2         # station, height, and a value that's really right

- A length is feet-inches-eighths. A `+` or `-` after it adds or takes off a sixteenth.
- Heights and positions may rise or fall, may be unevenly spaced, and may be negative.
- A dash means no hull. It stays `-` in the metric table. Impossible figures, such as 2-3-8, are
  suspect, and show there as `?`.
- A value that's right on an edge is used on both sides of it. So if a step is at a station, declare
  it a sixteenth away, as in `edge across 2-0-0+`, leaving the station on the side that was measured.
- `hull accept` only adds an `accept` line, so the copied value stays on record. Delete the line to
  undo it, or write one yourself for a value that wasn't suggested.

## Keeping a suspect that's really right

If a suspect was copied correctly, type a `keep` line anywhere in the table, with its station, its
height or row, and its value:

    keep 3 2-0-0 2-1-4
    keep 4 chine.height 1-8-6

It's then no suspect, so it doesn't make the exit code 1, and `hull accept` won't change it. It still
serves in no curve, so the other values are judged as before, unless it's an edge's height (see below).
Keeping a value that wouldn't be a suspect changes nothing, and nor does keeping one twice.

The value has to be what the cell has after all the `accept` lines, and can't be a dash or impossible.
So if you later type another value there, the run stops until you change or delete the `keep` line.

A kept suspect drops out of the report, with two exceptions that don't change the exit code. If it has
no curve, it's listed as having too few neighbors. And if it's over six inches from its curves, the
report ends by naming it:

    1 value kept, though over six inches from the curves:
    station 6, height 0-8-0

## The sheer, chine, keel and other lines

After the stations, a `line` row has a value or a dash for each station, as in examples/lines.txt:

    line chine.height      1-9-4 1-7-3  1-5-6
    line chine.half-width  -     0-11-7 1-8-4
    edge along chine       # only this makes a line an edge, and it follows the height row

A name is ASCII letters, digits and hyphens, beginning with a letter. Only heights may be negative.
Half-widths are optional, but need a height row, before or after. The lines get a metric table of
their own, and columns on the right of the CSV. To accept a suggestion, name its row:

    ./hull accept boat.txt 4 chine.height 1-3-6

Each row is judged by itself, as a waterline with no sections is, and its values come last in each of
the report's lists. Its curves stop at its own dashes, at edges across the hull, and where its line's
heights pass through an edge along the hull, even if they're suspect. Where the line's height or the
edge's is a dash or impossible, the line counts as on the edge.

So does a lone height whose two adjacent stations are both on the opposite side, since that's likelier
a slip than a crossing. That has its limits. If a line really crosses an edge for just one station,
its curves run straight through, and a good value there may be blamed. And a slip that puts a height
across an edge at the first or last station, or at two stations in a row, is taken for a crossing, so
it's likely to be listed as unchecked and not as a suspect.

`edge along NAME` uses the line's heights with their accepted corrections, and a dash means no edge
there. While one of those heights is a suspect, no waterline or section curve reaches or passes its
station. That station's half-widths are still converted, and are listed as having too few neighbors,
or as suspects if they're impossible. A height that's only loose or unchecked is trusted. **If the
suspect is really right,** keep it, as in `keep 4 chine.height 1-8-6`. A kept height is trusted too, so
its station is checked again. So are heights that are written out in the `edge` line.

## How it judges

Each half-width is compared with a curve along its waterline and a curve up its section, through
three or four neighbors that aren't beyond a dash or an edge. The room that a value gets grows where
the hull bends hard, at the end of a curve, and where the two curves disagree. The worst bump is set
aside before its neighbors are judged. Nearby values that have only one curve are also judged in twos
and threes, so that they don't cover for each other. Values that no curve reaches are listed as
unchecked.

A value that was set aside, but fits its curves in the end, goes back in. Those are taken in the
table's order, until no more can be. If putting one back would make a bump anywhere, it's a suspect,
even though it's within its own room. So curves leave out only suspects, kept suspects and impossible
figures.

A table can't always tell one slip from two. So where two or three suspects were blamed together, the
program looks for a *stand-in*. That's another value in their row or column, within four cells of one
of them, that has a curve once they're back in. With it left out in their place, nothing makes a bump.
If several would do, it's the one that's furthest from its curves for its room, and on a tie the first
in the table. The suspects stay as they are, and each gets a last line, which changes no verdict, list
or count:

      or the mistake may be at station 2, height 1-0-0

There's one exception. If three that were blamed together leave every other value in their row or
column with no curve, their stand-in is the suspect in their place, and they go back in. There's then
no extra line. This suspect may be within its own room too. Either kind is reported, accepted and kept
like any other.

`--tolerance 0-0-3` says how far off a good value may be. The default is 0-0-1+, or 3/16 inch. Raise
it for a roughly measured hull, and give `accept` the same one.

A value's room is how far it may lie from its curves' combined estimate without making a bump. If
that's more than six inches, at any tolerance, and the value isn't suspect, the report lists it:

    2 values with curves too loose to check:
    station 0, height 1-0-0
    station 6, height 1-0-0

The hull may just bend hard there, or several mistakes may be covering for each other, so compare
these with the original. A loose value still serves in its neighbors' curves, and doesn't change the
exit code.

A suspect is a hint, and so is the lack of one. On the made-up 20-foot hull in the tests, a mistake
was tried in every cell. Those of a foot were all found, as were 97% of those of three inches and 81%
of those of an inch. A good value was blamed 3 times in 401. The waterlines' heights and the stations'
positions are taken on trust, so if suspects crowd around one height or station, check that as well.

A value that isn't listed is within six inches of its curves' combined estimate, which may itself be
wrong. So these can still pass unlisted:

- A mistake that leaves the value within its room, which may be up to six inches. If the estimate is
  off too, the mistake may be larger: a single slip of eight inches has been seen to pass, and one
  of a foot has been named only as a stand-in.
- A mistake of any size, if its neighbors are wrong in the same way and so carry its curves along. In
  the example, that has been seen with a block of two by two that's a foot out, and with four in a row
  or a whole waterline that's six feet out. Often only a part of such a patch is listed, so check the
  values around a listed one too. If a whole table is out by one amount, nothing shows it.

A good value can still be blamed for a neighbor's slip, with or without a line that names the slip. So
if a suspect matches the original, look up its neighbors before you keep it. Several mistakes together
can get a good value blamed too, and in a row or column of only five or six cells, so can two.

A stand-in may lie beyond an edge or a dash, where it can't explain its suspects. It's named as long as
one of them is still a suspect, so once you've kept them all, the slip may be named nowhere.

## What's proved

A cell or a value here may be the main table's or a line's.

**Reading.** If a table can be read, the hull has just the heights, stations, rows and edges that its
text gives, in their order. A cell is a dash just where a dash is written. Any other cell has the
figures that are written, or those of the last `accept` line that names it. No half-width is negative.
src/format.stet says what the text means.

**Keeping.** A cell is kept just if a `keep` line names it. A table is refused unless each `keep` line
gives the figures that its cell has after the `accept` lines, and those figures are possible. A kept
value is never a suspect. `keep` lines change no cell's value, and so none of the millimeters.

**The metric table.** Feet, inches and eighths become exact millimeters, for heights and positions as
well as half-widths. A dash is `-`, and impossible figures are `?`. For the CSV, that's proved of its
text. For the printed table, it's proved of the cells before they're lined up in columns.

**Curves.** A curve goes through three or four different cells in its row or column, each at most four
cells away, and none of them set aside as a bump. It passes no dash, and never covers two cells on
opposite sides of a declared edge. (A line's lone height counts as on the edge, as described above.) A
line's value has neighbors only in its own row, and serves in no other curve. No waterline or section
curve reaches or passes a station where an edge's height is a suspect. Once a cell's curves are chosen,
no other cell's value affects its estimate.

**Verdicts.** Call a value *close* if it's within six inches of its curves' combined estimate, and its
room is at most six inches too. (The room may be a millionth of a sixteenth over, for rounding.)

- A value that's in none of the report's lists has a curve, and is within six inches of the estimate.
  Unless it has a `keep` line and was set aside, it's also close, and within its room.
- A value that's listed as loose is within its room, but isn't close.
- A value that's listed as kept has a `keep` line, was set aside, and isn't within six inches.
- A value that's listed as having too few neighbors was given no curve.
- Every value that's set aside from the curves is reported as a suspect, or has a `keep` line.

The six inches are from the estimate, and not from the true hull. The estimate and the test for a bump
are only tested, and so is the choice of which values to set aside. So it isn't proved that any mistake
is found, or that a suspect or a stand-in is the value that's wrong.

**Suggestions.** Each is a possible length, makes no bump against its suspect's curves, and differs
from what's written by one changed, dropped or added digit, leading zeros aside. It keeps a leading
minus.

**Accepting.** If `accept` succeeds, the table's new text begins with all of the old, and can be read.
In it, the cell that you named has the value that you gave, and every other cell, height, station and
edge is as it was. The text changes only if that value was a suggestion for that cell, and never if
the cell is kept.

**The commands.** Unless it fails, `check` prints the metric table and the report for the file that
it read. The only file that it writes is the CSV, and it first makes sure that this isn't the table.
It replaces an ordinary file only after reading that the file is empty or is headed as the metric CSV
is, and no such file can be read as a table of offsets. That check is skipped for standard output and
standard error. It takes no lock, so it could miss a file that another program puts there during the
save. `accept` writes only the table, and only the new text that's described above.

These cover the runs that finish. They take it on trust that the program doesn't panic or run out of
memory.

## What's checked on every run

The search has set every bump aside by the time that it ends, or else the program panics. Given that,
it's proved that no curve behind a verdict or a suggestion goes through a suspect, or through a kept
value that has curves and doesn't fit them.

Each row, and each `edge along NAME`, is tied to a height row of its own line, or else the program
panics.

## What's only tested

- That a valid table is read and a true suggestion is accepted, and the messages when they aren't.
- That a row with a bad or repeated name, or a record that's out of order, is refused.
- That a row gets just the verdicts of a lone waterline, and that a station with a suspect edge acts
  just as dashes would. Both are compared with slow models, on drawn lines and edges.
- That `keep` lines change no other value's verdict, but for trusting an edge's height. This is compared
  with slow models too. That they leave the metric tables and the CSV the same to the byte.
- The command line and the exit codes.
- The padding of the printed table, when a name gets a `'` in the CSV, and the report's wording,
  including how it names a cell, the headings and order of its lists, and how it prints its estimates
  and suggestions.
- That a curve is found wherever there are enough neighbors. This is compared with a slow model, among
  drawn dashes, edges, impossible figures and bumps, and so is every verdict.
- The curves' arithmetic and the test for a bump, which are in floating point, and so which values
  are suspect. On flat sides with 12 cells in a line, any two drawn mistakes of two feet or more have
  to be found, with no good value blamed. So do some chosen pairs, in lines of 7 to 11.
- Which values go back in, which stand-in is named, and when it's blamed. These are compared with a
  slow model. A drawn table is also judged just as if its suspects were impossible figures, so every
  other value serves in its neighbors' curves.
- That no fitting value that's one digit away is left out of the suggestions, and their order.
- That `--csv` does write a new, empty or metric file, a device or a pipe, that it follows links, and
  that it only adds to standard output or standard error.
- That the CSV's text reaches its file, and that a crash, a failing disk or a second run at the same
  time can't spoil the table.
