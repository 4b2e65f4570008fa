# Reviews

## 2027-01-06, of f737b69

### Bug: a second `--games` silently discards the first file
It's the only one that I found. With a stones file for each draw, an official may well give the games in
parts too.

    early.csv                late.csv
    game,winner,loser        game,winner,loser
    G1,Italy,Sweden          G3,Sweden,Italy
    G2,Italy,Sweden

    tmp/main example/rules.txt example/stones.csv example/draw3.csv --games early.csv --games late.csv

- **Right answer:** exit code 2 for a wrong option, since the command takes one games file. Otherwise
  Italy is first, with 2 wins and 1 loss. README.md said that a report is printed only from "the whole of
  the files that were named", and NOTES.md's rule 8 gives each game a win and a loss.
- **What it did:** it placed Sweden first (1 won, 0 lost) and Italy second (0 won, 1 lost), with no warning
  and exit code 0. It does the same if early.csv doesn't exist, though an unreadable file should give 2.

README.md now warns of this under "What's proved and what's tested". Take that out once it's mended.

### For the owner to decide
Each of these was seen. The first five can give a wrong table with exit code 0.
1. **A team spelt two ways is two teams,** without `--games`. `St John's` on one sheet and `St John’s`, with
   a curly apostrophe, on the next were ranked 1st and 3rd, around the team that should have won. Separate
   sheets make this likelier.
2. **A file cut short in its last number is accepted.** With `pin` as the last column, `150` cut to `1` put
   that team first. Only the missing final newline shows it.
3. **A pool column under another heading is ignored.** With `group`, two pools were placed in one table.
4. **A game entered twice under two names counts twice,** as `1,A,B` and `G1,A,B`. Only `stones N per game`
   would catch it.
5. **A slip in the charge for a miss,** such as `miss 1996` for `miss 199.6`, is accepted, and would change
   any mean in which a miss counts.
6. **A stone's name can't be used again on a later sheet,** as with "Anna" in every draw. The run is refused.
   This is the open question in NOTES.md.
7. **A line of just spaces isn't a blank row.** It's reported as having the wrong number of cells, and hides
   the problems below it in its file.

### What I tried
- About 4,800 triangulations against a separate 120-digit model, from millionths up to the limits, with
  circles that touch, edges exactly on the pin, and neither or both positions covering it. All agreed.
- 2,500 tournaments cut into files, with mixed column orders, byte-order marks, CRLF, blank rows, and names
  and notes that look like a header. Each printed the same as the whole file, or named the right files and lines.
- 8,000 runs on damaged or shortened rules, stones and games files. None crashed, and each report had one
  stone for each line.
- A sheet given twice, through a link, from a pipe, or pasted into another; empty, missing and Latin-1 files;
  odd numbers; a full disk and a closed output.
- 200,000 triangulated stones, the same file twice, and a drop table of 20,000 rows. Each took about a second or less.

### What's called proved
In scratch copies, each of these slips left every claim proved, and only the tests caught it. README.md now
calls those three things tested.
- Head-to-head parts the teams that it should leave level, such as two who split their games, worst rank first.
- Best stone compares the counted stones in the order of their lines, and not best first.
- Every row of the games file is taken to be in one pool, whatever its `pool` cell says.

## 2027-01-06, second review, of 958fd85

I looked where the review above didn't, and found no new bug in a ranking or in the standings. **Its bug, the
second `--games`, is still there.**

### Harmless: a lost `--help` exits with 101
`tmp/main --help > /dev/full` exits with 101. README.md gives 3 for lost output, as a lost report does.

### For the owner to decide
Each of these was seen, with exit code 0. The first four can give a wrong table.
1. **A decimal comma can lose the decimals,** in a row typed by hand, if an ignored column follows `pin`. Under
   `team,stone,a,b,pin,note`, the row `A,1,,,20,9` was read as 20 with the note "9", and beat a reading of 20.5.
   It's refused if the row also has its last comma.
2. **A games file cut short in a name is accepted,** if what's left is another team's name. With `Team 12` cut
   to `Team 1`, the loss went to Team 1. This is gap 2 above, in the games file.
3. **Some unseen characters still split a team,** without `--games`. NOTES.md says that invisible characters
   don't, which holds for those that Unicode calls ignorable. `Italy` followed by a control character such as
   U+0001, or by U+FFFC or U+2800, was a second team, and put Italy ahead of the right winner. A control
   character does show in the report, as `�`. Full-width letters split a team too: `SC軽井沢` and `ＳＣ軽井沢`.
4. **A fixed point may be so near the pin that a stone covers both,** within two radii. The radius is then
   added to a reading that was taken from under the stone. With `point a 0 20` and `point b 61 10`, a stone
   centered at 0 10 has the readings 4.2 and 46.8, and was charged 1.71 in place of 10. Points 61 away, as in
   the example, are safe.
5. **Two separate ties can look like one.** Readings of 5.001, 5.001, 5.002 and 5.002 print as four lines of
   `19.20 … tied`. The ranks 1, 1, 3, 3 are right, but nothing says "before rounding".

### What I tried
- 4,000 tournaments against a separate 90-digit model of the whole output. Unlike those in test/standings.py,
  they mixed games with triangulated stones, misses, `stones N per game`, every `--places` and pools of up to
  25. About 1,400 pools needed head-to-head repeated, and 300 lines were decided by best stone. All agreed.
- 8,000 sets of files against a model of the problems in the games file, between the games and the stones, and
  in the drop table's fit. The stages, order, files, lines and exit codes all agreed.
- The command line: options among the files, misspelt and empty ones, swapped files, a folder, and file names
  that aren't UTF-8 or hold escapes.
- Joined games files, one file as both stones and games, a playoff across pools, semicolons, UTF-16, bare CRs
  in the rules, and Greek, Korean and Hebrew names.
- Input and output that stall for 70 seconds, pipes that don't block, signals while reading and writing, a
  limit on file size, and the report piped or appended to its own input. No part of a report passed for the whole.
- 2,000,000 stones (3 s). A round robin of 1,001 level teams, 200,000 problems, a million blank rows and a
  reading of a million digits each took under a second.

I didn't check again what README.md calls proved.
