#!/usr/bin/env python3
"""Compares the built program, $PROGRAM, with a plain model of the spec, on random tournaments.

The model finds a center's coordinates to 60 digits, which the program never does.
"""
import os
import random
import re
import subprocess
from collections import Counter
from decimal import ROUND_HALF_UP, Decimal, getcontext

getcontext().prec = 60
RADIUS, MISS = Decimal("14.2"), Decimal("199.6")
NOISE = Decimal("1e-40")
rng = random.Random(1)
seen = Counter()


def length(x, y):
    return (x * x + y * y).sqrt()


def covering_distances(points, a, b):
    (ax, ay), (bx, by) = points
    ra, rb, apart = a + RADIUS, b + RADIUS, length(bx - ax, by - ay)
    ux, uy = (bx - ax) / apart, (by - ay) / apart
    along = (ra * ra - rb * rb + apart * apart) / (2 * apart)
    if abs(along) > ra + NOISE:
        return []
    off_squared = ra * ra - along * along
    offs = [0] if off_squared < NOISE else [off_squared.sqrt(), -off_squared.sqrt()]
    distances = [length(ax + along * ux - off * uy, ay + along * uy + off * ux) for off in offs]
    return [distance for distance in distances if distance <= RADIUS + NOISE]


def tenths(low, high):
    return Decimal(rng.randint(low * 10, high * 10)) / 10


def throw(points, spread):
    """Returns a stone's cells, and every distance that they could mean."""
    kind = rng.random()
    if kind < 0.2:
        return "miss,,", [MISS]
    if kind < 0.7:
        edge = tenths(0, rng.choice([1, 180]))
        return f"{edge},,", [edge + RADIUS]
    x, y = tenths(-spread, spread), tenths(-spread, spread)
    a, b = (round(abs(length(px - x, py - y) - RADIUS), 1) for px, py in points)
    return f",{a},{b}", covering_distances(points, a, b)


def shown(number):
    return str((number + NOISE).quantize(Decimal("0.0001"), ROUND_HALF_UP))


def expected_output(teams):
    """Returns the first words of each line below the heading."""
    means, details = {}, {}
    for name, stones in teams.items():
        drops = 0 if len(stones) < 3 else 1 if len(stones) < 12 else 2
        counted = sorted(stones, key=lambda stone: stone[1])[: len(stones) - drops]
        means[name] = sum(distance for _, distance in counted) / len(counted)
        details[name] = [[], [name]] + [
            [label, shown(distance), "counted" if (label, distance) in counted else "DROPPED"]
            for label, distance in stones
        ]
    ranks = {name: 1 + sum(m < means[name] - NOISE for m in means.values()) for name in teams}
    seen["tie"] += len(set(ranks.values())) < len(ranks)
    order = sorted(teams, key=ranks.get)
    table = [[str(ranks[name]), name, shown(means[name])] for name in order]
    return table + [line for name in order for line in details[name]]


def check(points, team_count, stone_count, spread):
    teams, rows, unresolved = {}, ["team,stone,pin,a,b"], []
    for number in range(stone_count):
        name = f"T{rng.randrange(team_count)}"
        cells, distances = throw(points, spread)
        rows.append(f"{name},S{number},{cells}")
        if len(distances) == 1:
            teams.setdefault(name, []).append((f"S{number}", distances[0]))
        else:
            unresolved.append((str(len(rows)), "both" if distances else "n"))
            seen["both" if distances else "neither"] += 1

    (ax, ay), (bx, by) = points
    with open("rules", "w") as file:
        file.write(f"radius {RADIUS}\nmiss {MISS}\npoint a {ax} {ay}\npoint b {bx} {by}\n")
        file.write("drop 0 of 1-2\ndrop 1 of 3-11\ndrop 2 of 12+\n")
    with open("stones", "w") as file:
        file.write("\n".join(rows))
    command = [os.environ["PROGRAM"], "rules", "stones", "--places", "4"]
    run = subprocess.run(command, capture_output=True, text=True)

    if unresolved:
        assert (run.returncode, run.stdout) == (1, ""), run
        reported = re.findall(r"^stones:(\d+): .* b = [\d.]+: (both|n)", run.stderr, re.MULTILINE)
        assert reported == unresolved, (reported, unresolved)
    else:
        seen["ranked"] += 1
        assert (run.returncode, run.stderr) == (0, ""), run.stderr
        lines = [line.split()[:3] for line in run.stdout.splitlines()[1:]]
        for line, expected in zip(lines, expected_output(teams), strict=True):
            assert line == expected, (line, expected)


SQUARE = [(Decimal(0), Decimal(61)), (Decimal(61), Decimal(0))]
for _ in range(150):
    check(SQUARE, 8, rng.randint(1, 100), rng.choice([9, 11]))
    anywhere = [(tenths(-90, -30), tenths(-60, 60)), (tenths(30, 90), tenths(-60, 60))]
    check(anywhere, 4, rng.randint(1, 20), 10)
assert all(seen[case] > 0 for case in ["ranked", "tie", "both", "neither"]), seen

# Far larger than any real tournament.
check(SQUARE, 1000, 100_000, 9)
