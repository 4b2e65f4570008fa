# Notes

## Open questions
None.

## Rules that must always hold
1. A stone is charged its center's distance from the pin, and a miss the official's fixed distance.
2. A triangulated stone is put at the one position that covers the pin. If neither or both do, the
   measurement is reported and nothing is guessed.
3. A team loses exactly as many results as the table says, and none that counts is worse than one that
   was dropped.
4. The team with the smaller mean ranks ahead, even if the two print alike. True ties share a rank.
   Thirty decimals are enough for a triangulated stone, and README.md gives the precision.
5. No stone is lost or counted twice, and no ranking is printed from input that has a mistake in it.
   So a team can't have two stones of one name, even in different files.
6. In any ranking that's printed, no stone is charged more than a miss, and a miss is charged more than
   any stone that covers the pin.
7. If a stones file is accepted, each line below the header is exactly one stone, unless all its cells
   are blank. In the same way, each line of an accepted games file is exactly one game.
8. Each game gives exactly one win and one loss, and every team is placed once in its pool, and once in
   any overall table.
9. A later step never overturns an earlier one: nobody is placed behind a team of their pool with fewer
   wins, and where just two are level on wins and losses, whoever won more of their meetings is ahead.
10. No team's place depends on the order of the rows in any file.
11. Cutting an accepted stones file into parts, each with the header and at least one stone, and giving
    those in order, prints exactly the same report and standings.
12. If a report is printed, every file that was named was read in full and used.
13. No stone or game is lost or counted twice, however its names are typed within the rules for names.
14. Under accepted rules, no stone that covers the pin has a fixed point under it.

## Other rules
- A team's stones from all the stones files are put together, and the drop table and `stones N per game`
  apply once, to its total. Wherever order matters, the files go in the order given, and then by line.
- A stone whose edge is exactly on the pin covers it.
- One unresolved measurement holds back the whole ranking, even if that stone might have been dropped.
- Two positions that cover the pin are reported even when they're equally far from it.
- If the two readings allow just one position, on the line through the fixed points, it's used as long
  as it covers the pin.
- In a name, ß is ss, and Turkish ı is i, since their capitals are the same. The invisible tags that spell
  a flag count, and no other invisible character among them does.
- A column's heading is compared as a name is. A reading isn't a name, so full-width digits and `ｍｉｓｓ`
  are refused.
- A pool is printed as it was first written in the games file. A control character in a name is printed
  as `�`.
- A name that's spelt differently in any other way is a different team. It's queried only with
  `--games`, if it has stones and no games, or games and no stones.
- Among equally bad stones, the later ones are dropped.
- Teams that share a rank are listed in the order in which they first appear in the stones files, and
  teams that share a place in the ranking's order.
- It's a problem, and there's no ranking, if the drop table has no row for a team's number of stones or
  would drop them all, if the radius is 0, if the fixed points coincide, or if a stones file has no stones.
- A fixed point that's too near the pin is a problem of the rules file as a whole. It's looked for once
  the rest of that file is right, and both points are listed if both are too near.
- Printed numbers are rounded with halves going up.
- Problems come in stages: those in the rules file, then the stones files, one after another, the games
  file, the stones and games together, and the drop table's fit. A row that isn't valid CSV, or has a line
  break in a cell, ends the search of its own file only. A wrong header is its file's only problem. An
  unreadable file comes before them all, and just the first is named.
- A stone that's repeated is reported where it's repeated, with the line where it was first, and that
  file's name if it's an earlier one. A file that's given twice repeats all of its stones.
- A row of a stones file or the games file is reported for just one problem, the first that's found. One
  with too few or too many cells isn't read any further, so a later row isn't a repeat of it.
- A row is skipped as blank if its cells hold only spaces, of any kind. An invisible character isn't a
  space. Above the header, only a line that's quite empty is skipped.
- A team's pool is the first that one of its rows names. Each row that names another is a problem.
- Between the stones and the games, teams with no games are listed first, then teams with no stones, and
  then teams with the wrong number of stones. A team with no games is named at its first line in the first
  stones file that has it, and a wrong number is a problem of that file as a whole.
- `stones N per game` checks a team's total, dropped stones and misses included. A stone's name isn't
  matched with a game's. Like the numbers in a `drop` line, N can't be more than 2^56.
- A quote that's never closed, or a bare CR outside quotes, is reported as invalid CSV, and not as a
  line break in a cell.
