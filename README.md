# draw-shot

Ranks curling teams by their stones' mean distance from the pin. It triangulates stones that cover the
pin, drops each team's worst results, and shows which stones counted.

    stet build
    tmp/main example/rules.txt example/stones.csv

That prints:

    Rank  Team     Mean  Counted
       1  Sweden  19.00   2 of 3
       2  Italy   19.00   2 of 3  behind Sweden before rounding

    Sweden
      G1 Anna  34.30  counted  edge 20.1
      G1 Sara   3.69  counted  triangulated from 45 and 50
      G2 Anna  75.50  DROPPED  edge 61.3

    Italy
      G1 Marta    19.00  counted  edge 4.8
      G1 Giulia  199.60  DROPPED  miss
      G2 Marta    19.00  counted  edge 4.8

`--places N` prints N decimals in place of 2. Tied teams share a rank, as in 1, 2, 2, 4.

If a measurement can't be resolved, or a file has a mistake, it lists the problems, prints no ranking
and exits with 1. It exits with 2 for a wrong option or an unreadable file, 3 if output was lost, and
141 if a pipe was closed early.

## The rules file

    # All lengths are in centimeters.
    radius 14.2       # of a stone
    miss 199.6        # charged for missing the target
    point a 0 61      # the fixed points, as X Y with the pin at 0 0
    point b 61 0
    drop 1 of 2-11    # how many worst results to drop, by the number thrown
    drop 2 of 12+

Every setting is required. A `drop` line is for one number (`8`), a range (`2-11`) or an open range
(`12+`), and no two may overlap. Use any one unit throughout, with numbers of up to 1,000,000 and six
decimals. The charge for a miss has to be more than the radius.

## The stones file

A UTF-8 CSV with a row for each stone. The columns may be in any order, and others are ignored.

    team,stone,pin,a,b
    Sweden,G1 Anna,20.1,,
    Sweden,G1 Sara,,45.0,50.0
    Italy,G1 Marta,4.8,,
    Italy,G1 Giulia,miss,,
    Sweden,G2 Anna,61.3,,
    Italy,G2 Marta,4.8,,

- `stone` is any name that the team's other stones don't have.
- `pin` is the reading from the pin to the stone's nearest edge, or `miss`.
- For a stone that covers the pin, leave `pin` empty. `a` and `b` are the readings from the fixed points
  to its nearest edge.

No cell may hold a line break, even in the header or a column that's ignored, since that's how two stray
quotes swallow a stone. So a real note of two lines is refused too. A quoted cell on one line may have
commas and doubled quotes, and lines may end in LF or CRLF.

A stone whose distance, with the radius added, is more than the charge for a miss is a problem, even if
it would have been dropped. It's never capped, so correct the reading or enter `miss`. A wrong charge
that is above the radius and every stone can't be noticed.

## Precision

Means are compared as fractions, never as printed. Between teams with no triangulated stone that counts,
that's exact. A triangulated distance is usually irrational, so it's rounded up to thirty decimals, and
one team beats another only if its mean is smaller by 1e-30 or more. A team's rank is one more than the
number of teams that beat it. So teams whose true means are within 2e-30 may be tied, and if a third is
that close too, they may be in either order. Whether a position covers the pin is decided exactly.

## What's proved and what's tested

Proved, for any run that doesn't crash:
- **Distances.** A reading from the pin is charged with the radius added, and a miss at the official's
  distance.
- **Triangulation.** A stone is accepted exactly when just one of its possible positions covers the pin.
  It's charged that position's true distance, rounded up in the thirtieth decimal. src/geometry.stet
  defines the positions, and proves that they fit both readings. That no other position fits is ordinary
  geometry, and isn't proved.
- **Stones.** If the stones file is accepted, each row that isn't blank has become exactly one stone, of
  the team that it names, with the measurement in its own cells and the distance that's due for that.
  Once the CSV and its header have been read, it's accepted exactly when it has a stone, each stone has a
  team, a name and one measurement that can be resolved and is no farther than a miss, and none is there
  twice. Which spellings count as the same name is only tested. So is accepting a well-formed CSV and
  header.
- **Lines.** No cell of an accepted stones file holds a line break. That each line is therefore one row,
  by the CSV library's reading, is only tested.
- **Misses.** In a report, no stone is charged more than a miss, whether it counted or not, and one that
  covers the pin is charged less.
- **Drops.** No two rows of the drop table overlap, and the table turns a row down only for a real
  overlap. A team loses exactly as many stones as its row says. Each of its stones is either counted or
  dropped, and none that counts is worse than one that's dropped.
- **Ranks.** Once both files are read, the tournament is ranked exactly when the table has a row for
  every team that leaves it a stone. Each team is listed once, in order of rank, with the exact mean of
  its counted stones. Ranks are as Precision describes, so a team that beats another is ahead of it, and
  no team is behind one whose mean is the same or larger. Those means are of the distances as charged.
  Of two teams with no triangulated stone that counts, and up to a trillion stones each, one is ahead
  exactly when its true mean is smaller.
- **Output.** A report is printed only if every step above succeeded, on the whole of the two files that
  were named, and no line of the rules file was refused. It's made from those standings, and if the
  command then exits with 0, all of it was written.
- **Rounding.** A mean or a distance, as charged, is rounded to the nearest for printing, with halves
  going up. Writing out its digits is only tested.

Checked on every call: the library's square root, which isn't proved. A wrong one would stop the program.

Only tested:
- that each line of the rules file sets what it says, and that a bad line is refused
- the report's layout: that each rank, mean, remark and stone is printed in the right place
- the order of tied teams, and which of several equally bad stones is dropped
- the wording of problems, and the exit codes other than 0
- that no input crashes the program

test/reference.py compares the built program's whole report with a separate 60-digit model, on random
tournaments under random rules, on teams that are only 1e-12 apart, and on 100,000 stones. test/sizes.py
tries files with 200,000 teams, stones or columns.
