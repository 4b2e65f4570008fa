#!/usr/bin/env python3
"""Runs the built program, $PROGRAM, on stones files that are huge in one way or another.

Each takes a second or two, and would take minutes if the work grew with the square of the size.
"""
import os
import subprocess

SIZE = 200_000


def run_program(rows, header):
    with open("rules", "w") as file:
        file.write("radius 14.2\nmiss 1000000\npoint a 0 61\npoint b 61 0\ndrop 0 of 1+\n")
    with open("stones", "w") as file:
        file.write("\n".join([header, *rows]))
    command = [os.environ["PROGRAM"], "rules", "stones"]
    return subprocess.run(command, capture_output=True, text=True, timeout=30)


def ranks(rows, header="team,stone,pin,a,b"):
    run = run_program(rows, header)
    assert run.returncode == 0, run.stderr[:1000]
    table = run.stdout.split("\n\n")[0].splitlines()[1:]
    return [(int(line.split()[0]), line.split()[1]) for line in table]


# Every team has its own mean, in no particular order.
scattered = [n * 7919 % SIZE for n in range(SIZE)]
assert ranks(f"T{n},1,{n},," for n in scattered) == [(n + 1, f"T{n}") for n in range(SIZE)]

# All the teams are tied.
assert ranks(f"T{n},1,5,," for n in range(SIZE)) == [(1, f"T{n}") for n in range(SIZE)]

# One team has all the stones.
assert ranks(f"A,{n},{n},," for n in scattered) == [(1, "A")]

# The columns that are ignored, a name or a note.
assert ranks(["A,1,5,," + "," * SIZE], "team,stone,pin,a,b" + ",x" * SIZE) == [(1, "A")]
assert ranks(["A," + "é \u200b" * SIZE + ",5,,"]) == [(1, "A")]
assert ranks(['A,1,5,,,"' + 'x,""' * SIZE + '"'], "team,stone,pin,a,b,note") == [(1, "A")]

# A note of many lines is refused.
run = run_program(['A,1,5,,,"' + "x,\n" * SIZE + '"'], "team,stone,pin,a,b,note")
assert (run.returncode, run.stdout) == (1, "")
assert run.stderr.startswith("stones:2: a cell has a line break"), run.stderr[:1000]
