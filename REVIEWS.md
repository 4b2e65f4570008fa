# Reviews

## 2027-01-06, of f737b69

### Bug: a second `--games` silently discards the first file
It's the only one that I found. With a stones file for each draw, an official may well give the games in
parts too.

    early.csv                late.csv
    game,winner,loser        game,winner,loser
    G1,Italy,Sweden          G3,Sweden,Italy
    G2,Italy,Sweden

    tmp/main example/rules.txt example/stones.csv example/draw3.csv --games early.csv --games late.csv

- **Right answer:** exit code 2 for a wrong option, since the command takes one games file. Otherwise
  Italy is first, with 2 wins and 1 loss. README.md said that a report is printed only from "the whole of
  the files that were named", and NOTES.md's rule 8 gives each game a win and a loss.
- **What it did:** it placed Sweden first (1 won, 0 lost) and Italy second (0 won, 1 lost), with no warning
  and exit code 0. It does the same if early.csv doesn't exist, though an unreadable file should give 2.

README.md now warns of this under "What's proved and what's tested". Take that out once it's mended.

### For the owner to decide
Each of these was seen. The first five can give a wrong table with exit code 0.
1. **A team spelt two ways is two teams,** without `--games`. `St John's` on one sheet and `St John’s`, with
   a curly apostrophe, on the next were ranked 1st and 3rd, around the team that should have won. Separate
   sheets make this likelier.
2. **A file cut short in its last number is accepted.** With `pin` as the last column, `150` cut to `1` put
   that team first. Only the missing final newline shows it.
3. **A pool column under another heading is ignored.** With `group`, two pools were placed in one table.
4. **A game entered twice under two names counts twice,** as `1,A,B` and `G1,A,B`. Only `stones N per game`
   would catch it.
5. **A slip in the charge for a miss,** such as `miss 1996` for `miss 199.6`, is accepted, and would change
   any mean in which a miss counts.
6. **A stone's name can't be used again on a later sheet,** as with "Anna" in every draw. The run is refused.
   This is the open question in NOTES.md.
7. **A line of just spaces isn't a blank row.** It's reported as having the wrong number of cells, and hides
   the problems below it in its file.

### What I tried
- About 4,800 triangulations against a separate 120-digit model, from millionths up to the limits, with
  circles that touch, edges exactly on the pin, and neither or both positions covering it. All agreed.
- 2,500 tournaments cut into files, with mixed column orders, byte-order marks, CRLF, blank rows, and names
  and notes that look like a header. Each printed the same as the whole file, or named the right files and lines.
- 8,000 runs on damaged or shortened rules, stones and games files. None crashed, and each report had one
  stone for each line.
- A sheet given twice, through a link, from a pipe, or pasted into another; empty, missing and Latin-1 files;
  odd numbers; a full disk and a closed output.
- 200,000 triangulated stones, the same file twice, and a drop table of 20,000 rows. Each took about a second or less.

### What's called proved
In scratch copies, each of these slips left every claim proved, and only the tests caught it. README.md now
calls those three things tested.
- Head-to-head parts the teams that it should leave level, such as two who split their games, worst rank first.
- Best stone compares the counted stones in the order of their lines, and not best first.
- Every row of the games file is taken to be in one pool, whatever its `pool` cell says.
