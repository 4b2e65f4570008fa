# draw-shot

draw-shot ranks the teams of a curling tournament by their draw shots. Before each game, players slide
stones toward the pin, which is the center of the target, and an official measures how far from it each one
stops. Those are the draw shots. A team's mean distance, with its worst results dropped, breaks ties in the
standings.

The official gives this command the tournament's rules and the measurements. It prints a ranking, with the
stones that counted, so that the teams can check it. Given the results of the games, it also prints the
standings.

## Ranking a tournament

From this folder, build the program and run it on the example:

    stet build
    tmp/main example/rules.txt example/stones.csv

That prints:

    Rank  Team     Mean  Counted
       1  Sweden  19.00   2 of 3
       2  Italy   19.00   2 of 3  behind Sweden before rounding

    Sweden
      G1 Anna  34.30  counted  edge 20.1
      G1 Sara   3.69  counted  triangulated from 45 and 50
      G2 Anna  75.50  DROPPED  edge 61.3

    Italy
      G1 Marta    19.00  counted  edge 4.8
      G1 Giulia  199.60  DROPPED  miss
      G2 Marta    19.00  counted  edge 4.8

The smaller mean ranks ahead. Means are compared unrounded, so two teams that look level in print may not
be. If a mean prints like that of a better rank on the line above, its remark is `behind X before rounding`,
or for a tied team `tied, behind X before rounding`. Teams that are truly tied share a rank, as in 1, 2, 2, 4,
and are marked `tied`.

For your own tournament, copy those two files and edit them as the next sections describe. The whole
command has this form, where `draw-shot` stands for the built program, tmp/main:

    draw-shot RULES STONES... [--games FILE] [--places N]

`--places N` prints N decimals, from 0 to 10, in place of 2. If a measurement can't be resolved, or a file has
a mistake, the command lists the problems and prints no ranking.

## The rules file

The rules file has one setting on each line, and `#` starts a comment.

    # All lengths are in centimeters.
    radius 14.2       # of a stone
    miss 199.6        # charged for missing the target
    point a 0 61      # the fixed points, as X Y with the pin at 0 0
    point b 61 0
    drop 1 of 2-11    # how many worst results to drop, by the number thrown
    drop 2 of 12+

Each of those settings is required. A `drop` line is for one number (`8`), a range (`2-11`) or an open range
(`12+`), and no two may overlap. Use any one unit throughout, with numbers of up to 1,000,000 and six
decimals. The charge for a miss has to be more than the radius. Each fixed point has to be at least two
radii from the pin, even if no stone is triangulated. A nearer one could lie under a stone that covers the
pin, and the readings wouldn't show it.

One more line is optional: `stones N per game`, where N is a whole number from 1. With `--games`, each
team then has to have exactly N stones for every game that it played. Otherwise it has no effect.

## The stones files

A stones file is a UTF-8 CSV with a row for each stone. The columns may be in any order, and others are
ignored.

    team,stone,pin,a,b
    Sweden,G1 Anna,20.1,,
    Sweden,G1 Sara,,45.0,50.0
    Italy,G1 Marta,4.8,,
    Italy,G1 Giulia,miss,,
    Sweden,G2 Anna,61.3,,
    Italy,G2 Marta,4.8,,

- `stone` is any name that the team's other stones don't have, in this file or any other.
- `pin` is the reading from the pin to the stone's nearest edge, or `miss`.
- For a stone that covers the pin, leave `pin` empty. `a` and `b` are the readings from the fixed points
  to its nearest edge.

A stone is charged the distance from the pin to its center, so the radius is added to each reading. For a
stone that covers the pin, the two readings usually allow two positions, and the one that covers the pin is
used. If neither or both do, the measurement is reported as a problem, and nothing is guessed.

A stone whose distance, with the radius added, is more than the charge for a miss is a problem, even if
it would have been dropped. It's never capped, so correct the reading or enter `miss`. A wrong charge
that is above the radius and every stone can't be noticed.

### A file for each draw

A draw is one round of games, and each may have a stones file of its own. Give them all after the rules file:

    tmp/main example/rules.txt example/stones.csv example/draw3.csv

Each has its own header and needs at least one stone, and a team needn't be in all of them. A team's
stones are put together, and the drop table and `stones N per game` apply once, to its total. The files go
in the order given, and then by line. That settles how a team's name is printed, how its stones are
listed, which of equally bad stones is dropped, and the order of tied teams. A shell sorts `draw*.csv` with
draw10.csv before draw2.csv, so number such files from 01.

Problems are listed file by file, each with its own file's name and line. A stone that an earlier file
already has is one of them, so a sheet that's given twice isn't counted twice.

## The standings

`--games FILE` names a CSV with a row for each game, such as example/games.csv:

    game,winner,loser
    G1,Italy,Sweden
    G2,Sweden,Italy

`game` is any name that neither team's other games have, and teams may meet more than once. A `pool`
column is optional. As in a stones file, the columns may be in any order, and others are ignored.

    tmp/main example/rules.txt example/stones.csv --games example/games.csv

That prints this table, and then the ranking as before:

    Standings
    Place  Team    Won  Lost   Mean
        1  Sweden    1     1  19.00
        2  Italy     1     1  19.00  behind Sweden on mean

In each pool, or among all teams without that column, the first step that separates two teams decides:

1. **More wins,** then fewer losses.
2. **Head-to-head,** among all the teams that are level. It's skipped unless every two of them have met
   equally often. They're ordered by wins in the games among just those teams, and any that are still
   level repeat this among just themselves, until it separates no more.
3. **The better rank by mean.** Head-to-head isn't tried again afterwards.
4. **Best stone.** The counted stones' unrounded distances are compared, best against best, second
   against second, as far as both teams have them. The first smaller one wins.

Teams that are still level share a place, as in 1, 2, 2, 4, and are listed in the ranking's order. Places
don't change ranks. A line ends with what parts it from the team above: `behind X on head-to-head`,
`behind X on mean`, `behind X on best stone` or `tied with X`. It has no remark if wins, losses or the
place in a pool decided.

With a `pool` column, each pool has a table headed `Pool NAME`. Two or more also get an `Overall` table,
for seeding, which goes by the better place in one's own pool and then steps 3 and 4.

In the games file, a missing column, a blank cell in one of its four columns, a team playing itself, a
team's second game of one name, a team in a second pool, and no games at all are problems. So is a team
that has stones and no games, or games and no stones, which is how a misspelling shows. A team with no games,
or with the wrong number of stones, is reported against the first stones file that has it.

## Slips that can pass unnoticed

Each of these can give a wrong table, with no warning:
- **A file cut short,** if what's left is still valid. Its last rows may be gone, `150` may have become `1`,
  or `Team 12` may have become `Team 1`.
- **A game entered under two names,** such as `1` and `G1`. It counts twice, unless `stones N per game`
  shows it.
- **Pools under a heading other than `pool`,** such as `group`. The column is ignored, and all the teams
  are placed in one table.
- **A decimal comma that spills into an ignored column.** Under `team,stone,a,b,pin,note`, the row
  `A,1,,,20,9` is a reading of 20 with the note 9.

## Names

The name of a team, a stone, a game or a pool is the same whatever its:
- case, or kinds of space
- apostrophes, of the three ', ‘ and ’
- full-width forms, U+FF01 to U+FF5E, so `ＳＣ` is `SC`
- invisible characters, which include U+FFFC, U+2800 and the control characters that aren't a kind of space

Accents and other punctuation count, and a name that differs in any other way is a different name. So a
misspelt team is a second team, and only a run with `--games` can notice it. A team is printed as it was
first written in the stones files.

## Blank rows and quotes

These rules hold for the stones files and the games file alike.

A line below the header whose cells are all blank is skipped, however many it has. Any other row with too
few or too many cells is a problem, and is never padded. The rows below it are still checked, but broken
quoting or a line break in a cell ends the search of that file.

No cell may hold a line break, even in the header or a column that's ignored, since that's how two stray
quotes swallow a stone. So a real note of two lines is refused too. A quoted cell on one line may have
commas and doubled quotes, and lines may end in LF or CRLF.

## Exit codes

| Code | Meaning |
|-|-|
| 0 | The whole report was printed. |
| 1 | A file has a mistake, or a measurement can't be resolved. The problems are listed. |
| 2 | An option is wrong, a file can't be read, or no stones file was given. |
| 3 | Some of the output was lost. |
| 141 | A pipe was closed early. |

Giving `--games` or `--places` more than once is a wrong option, so all the games have to be in one file.

## Precision

Means are compared as fractions, never as printed. Between teams with no triangulated stone that counts,
that's exact. A triangulated distance is usually irrational, so it's rounded up to thirty decimals, and
one team beats another only if its mean is smaller by 1e-30 or more. A team's rank is one more than the
number of teams that beat it. So teams whose true means are within 2e-30 may be tied, and if a third is
that close too, they may be in either order. Whether a position covers the pin is decided exactly.

Best stone compares the same thirty decimals. Of two teams with one rank, the one that fewer teams beat on
best stone goes ahead. That's step 4 exactly, except that a third team may part two whose stones match as
far as both have them, if their means differ, but by less than 1e-30.

## What's proved and what's tested

The compiler proves the following for every input, on any run that doesn't crash:
- **Distances.** A reading from the pin is charged with the radius added, and a miss at the official's
  distance.
- **Triangulation.** A stone is accepted exactly when just one of its possible positions covers the pin.
  It's charged that position's true distance, rounded up in the thirtieth decimal. The positions are
  proved to fit both readings. That no other position fits is ordinary geometry, and isn't proved.
- **Fixed points.** Under accepted rules, no stone that covers the pin has a fixed point under it.
- **Stones.** In accepted stones files, each row that isn't blank becomes exactly one stone of the team
  that it names, with that row's measurement. Files with a valid CSV layout and header are accepted
  exactly when:
  - each file has a stone, and each row that isn't blank has as many cells as its header
  - each stone has a team, a name, and one measurement that can be resolved and is no farther than a miss
  - no team has two stones of one name, in one file or in two
- **Layout.** No cell of an accepted stones or games file holds a line break. A header is valid exactly when
  it names each required column once, and any optional one at most once. Which columns those are is only
  tested.
- **Misses.** In a report, no stone is charged more than a miss, whether it counted or not, and one that
  covers the pin is charged less.
- **Drops.** A row of the drop table is turned down as an overlap exactly when it overlaps another. A team
  loses exactly as many stones as its row says. Each of its stones is either counted or dropped, and none
  that counts is worse than one that's dropped.
- **Ranks.** Accepted files are ranked exactly when the drop table has a row for every team that leaves it
  a stone. Each team is listed once, in order of rank, with the exact mean of what its counted stones were
  charged. A team whose mean is smaller by 1e-30 or more is ahead, and no team is behind one whose mean is
  the same or larger. Of two teams with no triangulated stone that counts, and up to a trillion stones
  each, one is ahead exactly when its true mean is smaller.
- **Games.** A games file with a valid CSV layout and header is accepted exactly when it has a game, each
  row that isn't blank has as many cells as the header, no game, winner, loser or pool is blank, and no
  team plays itself, has two games of one name or is in two pools. Each row that isn't blank gives exactly
  one win and one loss, to the teams that it names. The stones and games are accepted together exactly
  when they have the same teams, and any `stones N per game` is met.
- **Places.** Each team is placed once in its pool, and once overall if there are two or more pools. A
  table is in order of place, and a place is one more than the number of teams ahead.
  - In a pool, a team with more wins, or as many and fewer losses, is ahead. If just two are level on
    those, the one that won more of their meetings is ahead. The rest of head-to-head is only tested.
  - Overall, the better place in one's own pool is ahead.
  - Of teams that are still level after that, the better rank is ahead, and then the winner on best stone.
    Putting each team's stones best first for that comparison is only tested.
- **Output.** A report is printed only if every step above succeeded, on the whole of each file, and no
  line of the rules file was refused. It's made from those ranks and places, and if the command then exits
  with 0, all of it was written.
- **Rounding.** A mean or a distance, as charged, is rounded to the nearest for printing, with halves
  going up.

The library's square root isn't proved, so it's checked on every call. A wrong one would stop the program.

The following are only tested:
- reading the command line, and refusing an option that's given twice
- that each line of the rules file sets what it says, and that a bad line is refused
- that rules with nothing wrong are accepted, such as those with a point exactly two radii from the pin
- that a well-formed CSV is accepted, and that each line is one row
- which spellings count as the same name, and so that retyping a name loses or repeats no stone or game
- which pool a game's row names
- head-to-head among three or more teams, and that it leaves teams level when it should, such as two who
  split their meetings or never met
- that teams that no step separates share a place, and that no place depends on the order of the rows
- the order of the pools, and that each is named as it was first written
- the report's layout: that each place, rank, mean, remark and stone is printed in the right place, and
  each rounded number with the right digits
- the order of tied teams, and which of several equally bad stones is dropped
- that cutting a stones file into parts doesn't change what's printed
- the wording and order of problems, that the search goes on past each, the file and line that each names,
  and the exit codes other than 0
- that no input crashes the program

`stet prove --thorough` checks the proofs, and `stet test --thorough --scripts` runs the tests. Each module's
tests are beside it in src/, and those of the whole command are in src/end_to_end/, by subject.

test/reference.py compares the built program's whole report with a separate 60-digit model, on random
tournaments under random rules, in one stones file or several, on teams that are only 1e-12 apart, and on
100,000 stones. test/standings.py compares the standings with another model, on random tournaments with
their rows in two orders, and checks that cutting the stones file changes nothing. test/sizes.py tries
files with 200,000 teams, stones, games or columns, 5,000 stones files, and a head-to-head that's repeated
300 times.
