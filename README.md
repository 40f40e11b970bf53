# hull

Finds likely copying mistakes in a hull's table of offsets, from the bumps that they leave in the
shape. It prints the table in millimeters and a list of suspects, each with the single-digit slips
that would explain it.

    stet build && cp tmp/main hull

    cp examples/launch.txt boat.txt
    ./hull check boat.txt                    # prints the metric table and the suspects
    ./hull accept boat.txt 3 2-0-0 2-5-4     # accepts a suggestion: station, height, value
    ./hull check boat.txt --csv metric.csv   # also saves the metric table

A suspect looks like this:

    station 3, height 2-0-0: 2-1-4 makes a bump
      the waterline gives 2-5-4, and the section gives 2-5-3+
      perhaps 2-5-4, with 5 copied as 1 in the inches

The exit code is 0 if all is well, 1 if `check` found suspects, and 2 if the command failed.

## The table

    # The heights come first. Then each station has a name, a position and its half-widths.
    heights            0-6-0  1-0-0  1-6-0
    station bow 0-0-0  -      0-0-6  0-0-6
    station 1   2-0-0  0-3-2  0-9-5+ 1-0-2
    station 2   4-0-0  0-8-7  1-6-6  1-9-3

    edge along 1-3-0 1-1-4 -   # a chine: its height at each station, or a dash where there's none
    edge along 0-9-0           # a level knuckle, for the whole length
    edge across 3-0-0          # a step, at this position

    accept 2 1-0-0 1-6-6 1-5-6 # station, height, old value, new value

- A length is feet-inches-eighths. A `+` or `-` after it adds or takes off a sixteenth.
- Heights and positions may rise or fall, may be unevenly spaced, and may be negative.
- A dash means no hull. It stays `-` in the metric table. Impossible figures, such as 2-3-8, are
  suspect, and show there as `?`.
- `hull accept` only adds an `accept` line, so the copied value stays on record. Delete the line to
  undo it, or write one yourself for a value that wasn't suggested.

## How it judges

Each half-width is compared with a curve along its waterline and a curve up its section, through
three or four neighbors that aren't beyond a dash or an edge. The room that a value gets grows where
the hull bends hard, at the end of a curve, and where the two curves disagree. The worst bump is set
aside before its neighbors are judged. Values that no curve reaches are listed as unchecked.

`--tolerance 0-0-3` says how far off a good value may be. The default is 0-0-1+, or 3/16 inch. Raise
it for a roughly measured hull.

A suspect is a hint, and so is the lack of one. On the made-up 20-foot hull in the tests, a mistake
was tried in every cell. Those of a foot were all found, as were 97% of those of three inches and 81%
of those of an inch. A good value was blamed 3 times in 401. Heights and positions are taken on trust,
so if suspects crowd around one height or station, check that as well.

## What's proved

- Feet, inches and eighths become an exact count of sixteenths, and those become exact millimeters.
- A `-` is read as a dash. Each cell of the metric table is a dash for a dash, `?` for
  impossible figures, and otherwise that cell's own value.
- The stretch of a row or column that a curve is drawn over has no dash, and no two cells on opposite
  sides of a declared edge. The neighbors that are chosen for it are other cells' own values.
- Every suggestion is a possible length, and passes the same test for a bump as the table's values.
- A correction changes one cell, and only if that holds the old value, so never a dash.
- The text that `accept` makes begins with all of the old table. `check` writes no file but the CSV,
  and only after finding that that isn't the table.

## What's only tested

Reading the rest of the file and laying out the output; the curves' arithmetic, which is in floating
point; which values are suspect or unchecked; that the suggestions are just those one digit away;
that `accept` adds the right line, and only for a suggestion; and that a crash or a second run at the
same time can't spoil the table.
