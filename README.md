# draw-shot

Ranks curling teams by their stones' mean distance from the pin. It triangulates stones that cover the
pin, drops each team's worst results, and shows which stones counted.

    stet build
    tmp/main example/rules.txt example/stones.csv

That prints:

    Rank  Team     Mean  Counted
       1  Sweden  19.00   2 of 3
       2  Italy   19.00   2 of 3  behind Sweden before rounding

    Sweden
      G1 Anna  34.30  counted  edge 20.1
      G1 Sara   3.69  counted  triangulated from 45 and 50
      G2 Anna  75.50  DROPPED  edge 61.3

    Italy
      G1 Marta    19.00  counted  edge 4.8
      G1 Giulia  199.60  DROPPED  miss
      G2 Marta    19.00  counted  edge 4.8

`--places N` prints N decimals in place of 2. Tied teams share a rank, as in 1, 2, 2, 4.

If a measurement can't be resolved, or a file has a mistake, it lists the problems, prints no ranking
and exits with 1. It exits with 2 for a wrong option or an unreadable file, and 3 if output was lost.

## The rules file

    # All lengths are in centimeters.
    radius 14.2       # of a stone
    miss 199.6        # charged for missing the target
    point a 0 61      # the fixed points, as X Y with the pin at 0 0
    point b 61 0
    drop 1 of 2-11    # how many worst results to drop, by the number thrown
    drop 2 of 12+

Every setting is required. A `drop` line is for one number (`8`), a range (`2-11`) or an open range
(`12+`), and no two may overlap. Use any one unit throughout, with numbers of up to 1,000,000 and six
decimals.

## The stones file

A UTF-8 CSV with a row for each stone. The columns may be in any order, and others are ignored.

    team,stone,pin,a,b
    Sweden,G1 Anna,20.1,,
    Sweden,G1 Sara,,45.0,50.0
    Italy,G1 Marta,4.8,,
    Italy,G1 Giulia,miss,,
    Sweden,G2 Anna,61.3,,
    Italy,G2 Marta,4.8,,

- `stone` is any name that the team's other stones don't have.
- `pin` is the reading from the pin to the stone's nearest edge, or `miss`.
- For a stone that covers the pin, leave `pin` empty. `a` and `b` are the readings from the fixed points
  to its nearest edge.

## Precision

Means are compared as fractions, never as printed. A triangulated distance is usually irrational, so
it's carried to twelve decimals, and means that differ by less than 0.000000000001 count as level.
Whether a position covers the pin is decided exactly.

## What's proved and what's tested

Proved:
- A reading from the pin is charged with the radius added, and a miss at the official's distance.
- Given the possible positions, a stone is accepted exactly when just one covers the pin, and that one is
  used. Working out the positions is only tested.
- A team loses exactly as many stones as its row of the table says. Each of its stones is either counted
  or dropped, and none that counts is worse than one that's dropped.
- A team's mean is the exact mean of its counted stones.
- Every team is ranked once. A team whose mean is smaller by 0.000000000001 or more ranks ahead, and no
  team ranks behind one whose mean is the same or larger.

Only tested: the geometry, reading the two files, grouping stones into teams, holding back the ranking
when there's a problem, and the printed report. test/reference.py compares the built program with a
separate 60-digit model on random tournaments, one of them with 100,000 stones.
