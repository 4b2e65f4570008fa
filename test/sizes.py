#!/usr/bin/env python3
"""Runs the built program, $PROGRAM, on stones and games files that are huge in one way or another.

Each takes a second or two, and would take minutes if the work grew with the square of the size.
"""
import os
import re
import subprocess

SIZE = 200_000


def run_program(rows, header, *options):
    with open("rules", "w") as file:
        file.write("radius 14.2\nmiss 1000000\npoint a 0 61\npoint b 61 0\ndrop 0 of 1+\n")
    with open("stones", "w") as file:
        file.write("\n".join([header, *rows]))
    command = [os.environ["PROGRAM"], "rules", "stones", *options]
    return subprocess.run(command, capture_output=True, text=True, timeout=30)


def ranks(rows, header="team,stone,pin,a,b"):
    run = run_program(rows, header)
    assert run.returncode == 0, run.stderr[:1000]
    table = run.stdout.split("\n\n")[0].splitlines()[1:]
    return [(int(line.split()[0]), line.split()[1]) for line in table]


# Every team has its own mean, in no particular order.
scattered = [n * 7919 % SIZE for n in range(SIZE)]
assert ranks(f"T{n},1,{n},," for n in scattered) == [(n + 1, f"T{n}") for n in range(SIZE)]

# All the teams are tied.
assert ranks(f"T{n},1,5,," for n in range(SIZE)) == [(1, f"T{n}") for n in range(SIZE)]

# One team has all the stones.
assert ranks(f"A,{n},{n},," for n in scattered) == [(1, "A")]

# The columns that are ignored, a name or a note.
assert ranks(["A,1,5,," + "," * SIZE], "team,stone,pin,a,b" + ",x" * SIZE) == [(1, "A")]
assert ranks(["A," + "é \u200b" * SIZE + ",5,,"]) == [(1, "A")]
assert ranks(['A,1,5,,,"' + 'x,""' * SIZE + '"'], "team,stone,pin,a,b,note") == [(1, "A")]

# A note of many lines is refused.
run = run_program(['A,1,5,,,"' + "x,\n" * SIZE + '"'], "team,stone,pin,a,b,note")
assert (run.returncode, run.stdout) == (1, "")
assert run.stderr.startswith("stones:2: a cell has a line break"), run.stderr[:1000]

# Blank lines are skipped and short rows are all listed, however wide the header is.
wide_header = "team,stone,pin,a,b" + ",x" * SIZE
assert ranks([" , "] * SIZE + ["A,1,5,," + "," * SIZE], wide_header) == [(1, "A")]
run = run_program((f"A,{n},5" for n in range(SIZE)), wide_header)
assert (run.returncode, run.stdout) == (1, "")
assert run.stderr.splitlines()[:-1] == [
    f"stones:{n + 2}: this row has 3 cells, but the header has {SIZE + 5}" for n in range(SIZE)
]

# Thousands of files print the same as one that has all their rows.
rows = [f"T{n % 100},{n},{n % 7},," for n in scattered]
whole = run_program(rows, "team,stone,pin,a,b")
names = [f"draw{n}" for n in range(1, SIZE // 40)]
for n, name in enumerate(names, 1):
    with open(name, "w") as file:
        file.write("\n".join(["team,stone,pin,a,b", *rows[40 * n : 40 * (n + 1)]]))
run = run_program(rows[:40], "team,stone,pin,a,b", *names)
assert (whole.returncode, run.returncode) == (0, 0), run.stderr[:1000]
assert run.stdout == whole.stdout


def places(rows, games, header="game,winner,loser"):
    """Returns the last table before the ranking."""
    with open("games", "w") as file:
        file.write("\n".join([header, *games]))
    run = run_program(rows, "team,stone,pin,a,b", "--games", "games")
    assert run.returncode == 0, run.stderr[:1000]
    table = re.split(r"\n\n *Rank ", run.stdout)[0].split("\n\n")[-1].splitlines()[2:]
    return [(int(line.split()[0]), line.split()[1]) for line in table]


def nested_games(levels):
    """A round robin in which each repeat of head-to-head parts one W and one L from the rest."""
    yield from [("W0", "M"), ("M", "L0"), ("W0", "L0")]
    middle = ["M"]
    for level in range(1, levels):
        top, bottom, last_top, last_bottom = f"W{level}", f"L{level}", f"W{level-1}", f"L{level-1}"
        yield from [(top, bottom), (top, last_top), (bottom, last_top)]
        yield from [(last_bottom, top), (last_bottom, bottom)]
        for at, team in enumerate(middle):
            yield from [(team, top), (bottom, team)] if at % 2 else [(top, team), (team, bottom)]
        middle += [last_top, last_bottom]


in_order = [(n + 1, f"T{n}") for n in range(SIZE)]

# All the teams are level on wins and on their means, and best stone parts them.
ring = (f"{n},T{n},T{(n + 1) % SIZE}" for n in range(SIZE))
assert places((f"T{n},1,{n},,\nT{n},2,{2 * SIZE - n},," for n in scattered), ring) == in_order

# Every two teams have a pool of their own.
pairs = (f"1,T{n},T{n + SIZE // 2},P{n}" for n in range(SIZE // 2))
assert places((f"T{n},1,{n},," for n in scattered), pairs, "game,winner,loser,pool") == in_order

# Two teams play all the games.
series = (f"{n},A,B" if n % 2 else f"{n},B,A" for n in range(SIZE))
assert places(["A,1,6,,", "B,1,5,,"], series) == [(1, "B"), (2, "A")]

# Head-to-head is repeated 300 times, among 601 teams.
teams = [f"W{n}" for n in reversed(range(300))] + ["M"] + [f"L{n}" for n in range(300)]
games = (f"{n},{winner},{loser}" for n, (winner, loser) in enumerate(nested_games(300)))
assert places((f"{team},1,5,," for team in sorted(teams)), games) == list(enumerate(teams, 1))
