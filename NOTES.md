# Notes

## Open questions
None.

## Rules that must always hold
1. A stone is charged its center's distance from the pin, and a miss the official's fixed distance.
2. A triangulated stone is put at the one position that covers the pin. If neither or both do, the
   measurement is reported and nothing is guessed.
3. A team loses exactly as many results as the table says, and none that counts is worse than one that
   was dropped.
4. The team with the smaller mean ranks ahead, even if the two print alike. True ties share a rank.
   Thirty decimals are enough for a triangulated stone, and README.md gives the precision.
5. No stone is lost or counted twice, and no ranking is printed from input that has a mistake in it.
6. In any ranking that's printed, no stone is charged more than a miss, and a miss is charged more than
   any stone that covers the pin.
7. If the stones file is accepted, each line below the header is exactly one stone, unless all its cells
   are blank.

## Other rules
- A stone whose edge is exactly on the pin covers it.
- One unresolved measurement holds back the whole ranking, even if that stone might have been dropped.
- Two positions that cover the pin are reported even when they're equally far from it.
- If the two readings allow just one position, on the line through the fixed points, it's used as long
  as it covers the pin.
- A team's or a stone's name is the same whatever its case, its kinds of space, or its invisible
  characters, apart from those that spell a flag. So ß is ss, and Turkish ı is i, since their capitals
  are the same. Accents and punctuation count. A team is printed as it was first written.
- A name that's spelt differently in any other way is a different team, and isn't queried.
- Among equally bad stones, the later ones in the file are dropped.
- Tied teams are listed in the order in which they first appear.
- It's a problem, and there's no ranking, if the drop table has no row for a team's number of stones or
  would drop them all, if the radius is 0, if the fixed points coincide, or if there are no stones.
- Printed numbers are rounded with halves going up.
- Problems come in stages: those in the rules file, then the stones file, then the drop table's fit. A
  row that isn't valid CSV, or has a line break in a cell, ends the search of the stones file.
- A row of the stones file is reported for just one problem, the first that's found.
- A quote that's never closed, or a bare CR outside quotes, is reported as invalid CSV, and not as a
  line break in a cell.
