# Notes

## Open questions
None.

## Rules that must always hold
1. A stone is charged its center's distance from the pin, and a miss the official's fixed distance. In any
   report, no stone is charged more than a miss, and one that covers the pin is charged less.
2. A triangulated stone is put at the one position that covers the pin. If neither or both do, the
   measurement is reported and nothing is guessed.
3. Under accepted rules, no stone that covers the pin has a fixed point under it.
4. A team loses exactly as many results as the table says, and none that counts is worse than one that
   was dropped.
5. The team with the smaller mean ranks ahead, even if the two print alike, to the precision that README.md
   gives. True ties share a rank.
6. A report is printed only if every file that was named was read in full and used, and none has a mistake.
7. No stone or game is lost or counted twice, however its names are typed within the rules for names. Each
   line below a header is exactly one stone or one game, unless all its cells are blank, and a team can't
   have two stones of one name, even in different files.
8. Each game gives exactly one win and one loss, and every team is placed once in its pool, and once in
   any overall table.
9. A later step never overturns an earlier one: nobody is placed behind a team of their pool with fewer
   wins, and where just two are level on wins and losses, whoever won more of their meetings is ahead.
10. No team's place depends on the order of the rows in any file.
11. Cutting an accepted stones file into parts, each with the header and at least one stone, and giving
    those in order, prints exactly the same report and standings.

## Other rules

### Measuring and ranking
- A stone whose edge is exactly on the pin covers it.
- Two positions that cover the pin are reported even when they're equally far from it. If the readings
  allow just one, on the line through the fixed points, it's used as long as it covers the pin.
- An unresolved measurement holds back the ranking even if that stone might have been dropped.
- Among equally bad stones, the later ones are dropped.
- Teams that share a rank are listed in the order in which they first appear.
- `stones N per game` counts dropped stones and misses too. A stone's name isn't matched with a game's.

### Names and cells
- In a name, ß is ss, and Turkish ı is i, since their capitals are the same. The invisible tags that spell
  a flag count, and no other invisible character among them does.
- A column's heading is compared as a name is. A reading isn't a name, so full-width digits and `ｍｉｓｓ`
  are refused.
- A pool is printed as it was first written. A control character in a name is printed as `�`.
- A cell is blank if it holds only spaces, of any kind. An invisible character isn't a space. Above the
  header, only a line that's quite empty is skipped.

### Problems
- It's a problem if the radius is 0, if the fixed points coincide, if a number in a `drop` line or in
  `stones N per game` is more than 2^56, or if the drop table has no row for a team's number of stones or
  would drop them all.
- Problems come in stages: those in the rules file, then the stones files, the games file, the stones and
  games together, and the drop table's fit. An unreadable file comes before them all, and just the first
  is named.
- A fixed point that's too near the pin is a problem of the rules file as a whole. It's looked for once
  the rest of that file is right, and both points are listed if both are too near.
- A wrong header is its file's only problem.
- A row is reported for just one problem, the first that's found. One with too few or too many cells isn't
  read any further, so a later row isn't a repeat of it.
- A quote that's never closed, or a bare CR outside quotes, is reported as invalid CSV, and not as a
  line break in a cell.
- A stone that's repeated is reported where it's repeated, with the line where it was first, and that
  file's name if it's an earlier one.
- A team's pool is the first that one of its rows names. Each row that names another is a problem.
- Between the stones and the games, teams with no games are listed first, each at its first line, then
  teams with no stones, and then teams with the wrong number of stones, which have no line.
