# hull

A *table of offsets* gives a boat's shape. It has the hull's half-width at set heights, and at
*stations* along its length, in feet, inches and eighths. Old tables have often been copied by hand, and
a miscopied digit leaves a bump in the shape.

`hull` is a command that finds those bumps. It prints the table in exact millimeters, and then a list
of *suspects*, each with the single-digit slips that would explain it. It never changes a value until
you accept a suggestion. A suspect is only a hint, and so is the lack of one, so read
[Limits](#limits) before you rely on a report.

## Checking a table

Build the program, and check a copy of the example, which has three mistakes:

    stet build && cp tmp/main hull
    cp examples/launch.txt boat.txt
    ./hull check boat.txt

The report follows the metric table, and begins like this:

    3 suspects:
    station 3, height 2-0-0: 2-1-4 makes a bump
      the waterline gives 2-5-4, and the section gives 2-5-3+
      perhaps 2-5-4, with 5 copied as 1 in the inches

A *waterline* runs along the hull at one height, and a *section* runs up one station. After the
suspects, the report lists any values that it couldn't check well, so that you can compare those with
the original too.

To accept a suggestion, give the station, the height and the new value. To save the metric table for a
spreadsheet, add `--csv`:

    ./hull accept boat.txt 3 2-0-0 2-5-4
    ./hull check boat.txt --csv metric.csv

The exit code is 1 if `check` found suspects, and 2 if the command failed. Otherwise it's 0, however
many other values the report lists.

`--tolerance 0-0-3` says how far off a good value may be. The default is 0-0-1+, or 3/16 inch. Raise
it for a roughly measured hull, and give `accept` the same one.

`--csv` replaces an ordinary file only if it's empty, or is headed as the metric CSV is. That means
`station,position,` and then a whole heading in millimeters, such as `-152.4000`: an optional minus,
digits, a point and four digits, ended by a comma, a line ending or the file's end. Any other file, or
one that can't be read, is left as it is, and the command fails. That goes for a file that's reached
through a link too. A new file, a device or a pipe is simply written.

## Writing a table

A table is a text file with one *record* on each line of text. A `#` begins a comment.

    # The heights come first. Then each station has a name, a position and its half-widths.
    heights            0-6-0  1-0-0  1-6-0
    station bow 0-0-0  -      0-0-6  0-0-6
    station 1   2-0-0  0-3-2  0-9-5+ 1-0-2
    station 2   4-0-0  0-8-7  1-6-6  1-9-3

    edge along 1-3-0 1-1-4 -   # a chine: its height at each station, or a dash where there's none
    edge along 0-9-0           # a level knuckle, for the whole length
    edge across 3-0-0          # a step, at this position

    accept 2 1-0-0 1-6-6 1-5-6 # station, height, old value, new value
    keep 1 1-6-0 1-0-2         # station, height, and a value that's really right

- A length is feet-inches-eighths. A `+` or `-` after it adds or takes off a sixteenth.
- Heights and positions may rise or fall, may be unevenly spaced, and may be negative.
- A dash means that there's no hull, and it stays `-` in the metric table.
- Impossible figures, such as 2-3-8, don't stop the run. They're a suspect, and show in the metric
  table as `?`.
- An *edge* is a sharp corner in the hull, and no curve is drawn across it. A value that's right on an
  edge is used on both sides of it. So if a step is at a station, declare it a sixteenth away, as in
  `edge across 2-0-0+`, leaving the station on the side that was measured.
- `hull accept` only adds an `accept` record, so the copied value is still in the file. Delete the
  record to undo it, or write one yourself for a value that wasn't suggested.

## Keeping a suspect that's really right

If a suspect was copied correctly, type a `keep` record anywhere in the table, with its station, its
height and its value. This keeps one of the example's suspects:

    echo 'keep 6 0-8-0 7-5-2' >> boat.txt
    ./hull check boat.txt

The value is then no suspect, so it doesn't make the exit code 1, and `hull accept` won't change it. It
still serves in no curve, so the other values are judged as before, unless it's an edge's height (see
below). Keeping a value that wouldn't be a suspect changes nothing, and nor does keeping one twice.

The value has to be what the cell has after all the `accept` records, and can't be a dash or
impossible. So if you later type another value there, the run stops until you change or delete the
`keep` record.

A kept suspect drops out of the report, with two exceptions. If it has no curve, it's listed as having
too few neighbors. And if it's over six inches from its curves, as this one is, the report ends by
naming it:

    1 value kept, though over six inches from the curves:
    station 6, height 0-8-0

## The sheer, chine, keel and other lines

A *line* is a feature that runs along the hull, such as the sheer, the chine or the keel. It has a *row*
of heights, and may have a row of half-widths, before or after. Each row comes after the stations, and
has a value or a dash for each of them. These records are from examples/lines.txt:

    line chine.height      1-9-4 1-7-3 1-5-6 1-4-5 1-8-6 1-3-1 1-2-6 1-2-5 1-2-4 1-2-4
    line chine.half-width  0-0-6 1-0-1 1-8-6 2-2-6 2-6-2 2-7-7 2-7-6 2-6-5 2-4-5 2-1-6
    edge along chine

A line is an edge only if there's an `edge along` record for it, which has to follow its height row. A
line's name is ASCII letters, digits and hyphens, beginning with a letter. Only its heights may be
negative. The lines get a metric table of their own, and columns on the right of the CSV.

To accept or keep one of a line's values, name its row in place of a height:

    cp examples/lines.txt boat.txt
    ./hull check boat.txt
    ./hull accept boat.txt 4 chine.height 1-3-6

Each row is judged by itself, as a waterline with no sections is, and its values come last in each of
the report's lists. Its curves stop at its own dashes, at edges across the hull, and where its line's
heights pass through an edge along the hull, even if they're suspect. Where the line's height or the
edge's is a dash or impossible, the line counts as on the edge. So does a *lone* height, whose two
adjacent stations are both on the opposite side, since that's likelier a slip than a crossing.

`edge along NAME` uses the line's heights with their accepted corrections, and a dash means no edge
there. While one of those heights is a suspect, no waterline or section curve reaches or passes its
station. That station's half-widths are still converted, and are listed as having too few neighbors,
or as suspects if they're impossible. A height that's only loose or unchecked is trusted.

If the suspect height is really right, keep it in place of accepting another, as
`keep 4 chine.height 1-8-6` would here. A kept height is trusted, so its station is checked again.
Heights that are written out in the `edge` record are always trusted.

## How it judges

Each half-width is compared with a curve along its waterline and a curve up its section. A curve goes
through three or four neighbors that are at most four cells away, and aren't beyond a dash or an edge.
A value that no curve reaches is *unchecked*, and the report lists it as having too few neighbors.

A value's *room* is how far it may lie from its curves' combined estimate without making a bump. The
room grows where the hull bends hard, at the end of a curve, and where the two curves disagree. If it's
more than six inches, at any tolerance, and the value isn't suspect, the report lists the value as
*loose*, with "curves too loose to check". The hull may just bend hard there, or several mistakes may be
covering for each other. A loose value still serves in its neighbors' curves.

The worst bump is *set aside* from the curves before its neighbors are judged. Nearby values that have
only one curve are also judged in twos and threes, so that they don't cover for each other.

A value that was set aside, but fits its curves in the end, goes back in. Those are taken in the
table's order, until no more can be. If putting one back would make a bump anywhere, it's a suspect,
even though it's within its own room. So curves leave out only suspects, kept suspects and impossible
figures.

A table can't always tell one slip from two. So where two or three suspects were blamed together, the
program looks for a *stand-in*. That's another value in their row or column, within four cells of one
of them, that has a curve once they're back in. With it left out in their place, nothing makes a bump.
If several would do, it's the one that's furthest from its curves for its room, and on a tie the first
in the table. The suspects stay as they are, and the advice for each ends with a remark such as "or the
mistake may be at station 2, height 1-0-0". That changes no verdict, list or count.

There's one exception. If three that were blamed together leave every other value in their row or
column with no curve, their stand-in is the suspect in their place, and they go back in. There's then
no remark. This suspect may be within its own room too. Either kind is reported, accepted and kept
like any other.

## Limits

On the made-up 20-foot hull in the tests, a mistake was tried in every cell. Those of a foot were all
found, as were 97% of those of three inches and 81% of those of an inch. A good value was blamed 3
times in 401. Other shapes can do worse.

**Some things are never checked.**

- The stations' positions and the waterlines' heights are taken on trust, and one can be a foot out
  with no suspect. If suspects do crowd around one height or station, check that as well.
- A value that's miscopied as a dash is never named. Nor is an `edge across` that's beyond the last
  station, which does nothing.
- Lines are never compared with the main table. A whole chine can be a foot too wide with no suspect.

**A mistake can go unfound.** A value that isn't listed is within six inches of its curves' combined
estimate, but that estimate may itself be wrong.

- A mistake passes if it leaves the value within its room, which may be up to six inches. If the
  estimate is off too, the mistake may be larger. A single slip of eight inches has been seen to pass,
  and one of a foot has been named only as a stand-in.
- A mistake of any size can pass if its neighbors are wrong in the same way, and so carry its curves
  along. In the example, that has been seen with a block of two by two that's a foot out, and with four
  in a row or a whole waterline that's six feet out. Often only a part of such a patch is listed, so
  check the values around a listed one too. If a whole table is out by one amount, nothing shows it.
- Two columns that were swapped, or a station's values that were copied again for the next, can give
  no suspect.
- A slip that puts a line's height across an edge at the first or last station, or at two stations in a
  row, is taken for a crossing. So it's likely to be listed as unchecked, and not as a suspect.

**A good value can be blamed.** So if a suspect matches the original, look up its neighbors before you
keep it.

- A correct table can have suspects, most often if the hull has a parallel middle body.
- A good value can be blamed for a neighbor's slip, with or without a stand-in that names the slip.
- Several mistakes together can get a good value blamed. In a row or column of only five or six cells,
  so can two.
- If a line really crosses an edge for just one station, its curves run straight through, and a good
  value there may be blamed.

**The advice can fall short.**

- A slip's true value isn't always suggested, even where the report says that no single-digit slip
  explains it. You then have to write the `accept` record yourself.
- A stand-in may lie beyond an edge or a dash, where it can't explain its suspects.
- A stand-in is named only while one of its suspects is left. Once you've kept them all, the slip may be
  named nowhere.

**Accepting has side effects.**

- Accepting one suggestion can clear another true suspect, since the curves change. So look up all of a
  report's suspects before you accept any.
- `accept` parts a table from its hard links, so another name for the file keeps the old text. A
  symbolic link is followed.

## What's proved

`stet prove` shows that these hold for every table. A cell or a value here may be the main table's or a
line's.

**Reading.** If a table can be read, the hull has just the heights, stations, rows and edges that its
text gives, in their order. A cell is a dash just where a dash is written. Any other cell has the
figures that are written, or those of the last `accept` record that names it. No half-width is negative.
src/format.stet says what the text means.

**Keeping.** A cell is kept just if a `keep` record names it. A table is refused unless each `keep`
record gives the figures that its cell has after the `accept` records, and those figures are possible. A
kept value is never a suspect. `keep` records change no cell's value, and so none of the millimeters.

**The metric table.** Feet, inches and eighths become exact millimeters, for heights and positions as
well as half-widths. A dash is `-`, and impossible figures are `?`. For the CSV, that's proved of its
text. For the printed table, it's proved of the cells before they're lined up in columns.

**Curves.** A curve goes through three or four different cells in its row or column, each at most four
cells away, and none of them set aside as a bump. It passes no dash, and never covers two cells on
opposite sides of a declared edge. (A line's lone height counts as on the edge, as described above.) A
line's value has neighbors only in its own row, and serves in no other curve. No waterline or section
curve reaches or passes a station where an edge's height is a suspect. Once a cell's curves are chosen,
no other cell's value affects its estimate.

**Verdicts.** Call a value *close* if it's within six inches of its curves' combined estimate, and its
room is at most six inches too. (The room may be a millionth of a sixteenth over, for rounding.)

- A value that's in none of the report's lists has a curve, and is within six inches of the estimate.
  Unless it has a `keep` record and was set aside, it's also close, and within its room.
- A value that's listed as loose is within its room, but isn't close.
- A value that's listed as kept has a `keep` record, was set aside, and isn't within six inches.
- A value that's listed as having too few neighbors was given no curve.
- Every value that's set aside from the curves is reported as a suspect, or has a `keep` record.

The six inches are from the estimate, and not from the true hull. The estimate and the test for a bump
are only tested, and so is the choice of which values to set aside. So it isn't proved that any mistake
is found, or that a suspect or a stand-in is the value that's wrong.

**Suggestions.** Each is a possible length, makes no bump against its suspect's curves, and differs
from what's written by one changed, dropped or added digit, leading zeros aside. It keeps a leading
minus.

**Accepting.** If `accept` succeeds, the table's new text begins with all of the old, and can be read.
In it, the cell that you named has the value that you gave, and every other cell, height, station and
edge is as it was. The text changes only if that value was a suggestion for that cell, and never if
the cell is kept.

**The commands.** Unless it fails, `check` prints the metric table and the report for the file that
it read. The only file that it writes is the CSV, and it first makes sure that this isn't the table.
It replaces an ordinary file only after reading that the file is empty or is headed as the metric CSV
is, and no such file can be read as a table of offsets. That check is skipped for standard output and
standard error. It takes no lock, so it could miss a file that another program puts there during the
save. `accept` writes only the table, and only the new text that's described above.

These cover the runs that finish. They take it on trust that the program doesn't panic or run out of
memory.

## What's checked on every run

The search has set every bump aside by the time that it ends, or else the program panics. Given that,
it's proved that no curve behind a verdict or a suggestion goes through a suspect, or through a kept
value that has curves and doesn't fit them.

Each row, and each `edge along NAME`, is tied to a height row of its own line, or else the program
panics.

## What's only tested

`stet test --scripts` tries each of these on chosen or randomly drawn tables, which doesn't prove it.

- A valid table is read, and a true suggestion is accepted. When they aren't, the message says why.
- A row with a bad or repeated name is refused, and so is a record that's out of order.
- A row gets just the verdicts of a lone waterline, and a station with a suspect edge acts just as
  dashes would. Both are compared with slow models, on drawn lines and edges.
- `keep` records change no other value's verdict, but for trusting an edge's height. This is compared
  with slow models too. They leave the metric tables and the CSV the same to the byte.
- The command line and the exit codes work as described above.
- The printed table is padded into columns, and a name that looks like a formula gets a `'` in the CSV.
- The report has the right wording. That includes how it names a cell, the headings and order of its
  lists, and how it prints its estimates and suggestions.
- A curve is found wherever there are enough neighbors. This is compared with a slow model, among
  drawn dashes, edges, impossible figures and bumps, and so is every verdict.
- The curves' arithmetic and the test for a bump, which are in floating point, make the right values
  suspect. On flat sides with 12 cells in a row or column, any two drawn mistakes of two feet or more
  have to be found, with no good value blamed. So do some chosen pairs, among 7 to 11 cells.
- The right values go back in, and the right stand-in is named or blamed. These are compared with a
  slow model. A drawn table is also judged just as if its suspects were impossible figures, so every
  other value serves in its neighbors' curves.
- No fitting value that's one digit away is left out of the suggestions, and the closest comes first.
- `--csv` does write a new, empty or metric file, a device or a pipe. It follows links, and it only adds
  to standard output or standard error.
- The CSV's text reaches its file. A crash, a failing disk or a second run at the same time can't spoil
  the table.

## Finding your way in the code

src/main.stet has the two commands. A table's text goes through the other modules in this order:

| Module | What it does |
|-|-|
| reader | It reads the text into a hull, whose types are in hulls and lengths. format says what the text means. |
| metric, csv_file | The first makes the metric tables, and the second decides what `--csv` may replace. |
| curves, fairing | They choose a value's neighbors in its *strip*, which is its row or column, and estimate it from them. |
| bumps, search | The first says which values make bumps, and the second chooses which to blame. |
| verdicts, suspects | The first gives each value its verdict. The second does that for the lines, and then the main table. |
| slips, report, accepting | They make the suggestions, word the report, and add an `accept` record. |

src/proofs/ has lemmas and definitions that only the prover uses. A module's tests are beside it, and
share the hulls in samples.tests and drawn.tests, and the slow models in models.tests. The tests in
src/main.tests and src/command_tests/ run whole commands, and test/run.sh runs the built program.
NOTES.md has the rules that must always hold, and the finer ones that this page leaves out.
