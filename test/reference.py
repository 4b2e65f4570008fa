#!/usr/bin/env python3
"""Compares the built program, $PROGRAM, with a plain model of the spec, on random tournaments.

The model finds a center's coordinates to 60 digits, which the program never does.
"""
import csv
import os
import random
import re
import subprocess
from collections import Counter, namedtuple
from decimal import ROUND_HALF_UP, Decimal, getcontext

getcontext().prec = 60
NOISE = Decimal("1e-40")
rng = random.Random(1)
seen = Counter()

# `drops` has a (fewest, most, drops) for each row of the table, and `most` may be None.
Rules = namedtuple("Rules", "radius miss points drops")
Stone = namedtuple("Stone", "label distance description")


def length(x, y):
    return (x * x + y * y).sqrt()


def covering_distances(rules, a, b):
    (ax, ay), (bx, by) = rules.points
    ra, rb, apart = a + rules.radius, b + rules.radius, length(bx - ax, by - ay)
    ux, uy = (bx - ax) / apart, (by - ay) / apart
    along = (ra * ra - rb * rb + apart * apart) / (2 * apart)
    if abs(along) > ra + NOISE:
        return []
    off_squared = ra * ra - along * along
    offs = [0] if off_squared < NOISE else [off_squared.sqrt(), -off_squared.sqrt()]
    distances = [length(ax + along * ux - off * uy, ay + along * uy + off * ux) for off in offs]
    return [distance for distance in distances if distance <= rules.radius + NOISE]


def tenths(low, high):
    return Decimal(rng.randint(low * 10, high * 10)) / 10


def plain(number):
    return f"{number.normalize():f}"


def throw(rules, spread):
    """Returns a stone's cells, how they're described, and every distance that they could mean."""
    kind = rng.random()
    if kind < 0.2:
        return {"pin": "miss"}, "miss", [rules.miss]
    if kind < 0.7:
        edge = tenths(0, rng.choice([1, 180]))
        return {"pin": edge}, f"edge {plain(edge)}", [edge + rules.radius]
    x, y = tenths(-spread, spread), tenths(-spread, spread)
    a, b = (round(abs(length(px - x, py - y) - rules.radius), 1) for px, py in rules.points)
    description = f"triangulated from {plain(a)} and {plain(b)}"
    return {"a": a, "b": b}, description, covering_distances(rules, a, b)


def close_throw(rules, spread):
    """Like `throw`. With the usual rules, its stones are only about 1e-12 apart."""
    shift = Decimal(rng.randint(0, spread)) / 1_000_000
    a, b = 45 + shift, 45 - shift
    description = f"triangulated from {plain(a)} and {plain(b)}"
    return {"a": a, "b": b}, description, covering_distances(rules, a, b)


def shown(number, places):
    return f"{(number + NOISE).quantize(Decimal(10) ** -places, ROUND_HALF_UP):f}"


def drops_for(rules, thrown):
    """Returns None if the table has no row for that many, or would drop them all."""
    for fewest, most, drops in rules.drops:
        if fewest <= thrown <= (most or thrown) and drops < thrown:
            return drops


def expected_output(rules, teams, places):
    """Returns every line, with single spaces between its words."""
    means, counts, details = {}, {}, {}
    for name, stones in teams.items():
        best_first = sorted(stones, key=lambda stone: stone.distance)
        counted = set(best_first[: len(stones) - drops_for(rules, len(stones))])
        means[name] = sum(stone.distance for stone in counted) / len(counted)
        counts[name] = f"{len(counted)} of {len(stones)}"
        details[name] = ["", name]
        for stone in stones:
            status = "counted" if stone in counted else "DROPPED"
            distance = shown(stone.distance, places)
            details[name].append(f"{stone.label} {distance} {status} {stone.description}")

    ranks = {name: 1 + sum(m < means[name] - NOISE for m in means.values()) for name in teams}
    sharing = Counter(ranks.values())
    order = sorted(teams, key=ranks.get)
    table = ["Rank Team Mean Counted"]
    for above, name in zip([None] + order, order):
        mean, remark = shown(means[name], places), ""
        if sharing[ranks[name]] > 1:
            remark = " tied"
            seen["tie"] += 1
            if above and ranks[above] < ranks[name] and shown(means[above], places) == mean:
                remark = f" tied, behind {above} before rounding"
                seen["tie looks level"] += 1
        elif above and shown(means[above], places) == mean:
            remark = f" behind {above} before rounding"
            seen["looks level"] += 1
        table.append(f"{ranks[name]} {name} {mean} {counts[name]}{remark}")
    return table + [line for name in order for line in details[name]]


def run_program(rules, files, places):
    """The settings, and each file's columns, are in a new order each time."""
    (ax, ay), (bx, by) = rules.points
    settings = [f"radius {rules.radius}", f"miss {rules.miss}"]
    settings += [f"point a {ax} {ay}", f"point b {bx} {by}"]
    for fewest, most, drops in rules.drops:
        thrown = f"{fewest}+" if not most else fewest if fewest == most else f"{fewest}-{most}"
        settings.append(f"drop {drops} of {thrown}")
    with open("rules", "w") as file:
        file.write("\n".join(rng.sample(settings, len(settings))))

    for name, rows in files.items():
        columns = rng.sample(["team", "stone", "pin", "a", "b", "note"], 6)
        with open(name, "w") as file:
            writer = csv.DictWriter(file, columns)
            writer.writeheader()
            writer.writerows(rows)
    command = [os.environ["PROGRAM"], "rules", *files, "--places", str(places)]
    return subprocess.run(command, capture_output=True, text=True)


def check(rules, team_count, stone_count, spread, places=4, throw=throw, file_count=1):
    teams, files, refused = {}, {}, []
    starts = {0, *rng.sample(range(1, stone_count), file_count - 1)}
    for number in range(stone_count):
        if number in starts:
            # The names count down, so that their own order isn't the one that they're given in.
            file = f"stones{file_count - len(files)}"
            rows = files[file] = []
        name = f"T{rng.randrange(team_count)}"
        cells, description, distances = throw(rules, spread)
        written = rng.choice([name, f" {name.lower()} "]) if name in teams else name
        rows.append({"team": written, "stone": f"S{number}", **cells})
        if len(distances) != 1:
            refused.append((f"{file}:{len(rows) + 1}", "both" if distances else "n"))
            seen["both" if distances else "neither"] += 1
        elif distances[0] > rules.miss:
            distance, miss = plain(distances[0]), plain(rules.miss)
            excess = f"{distance}, is more than the charge for a miss, {miss},"
            refused.append((f"{file}:{len(rows) + 1}", excess))
            seen["too far"] += 1
        else:
            teams.setdefault(name, []).append(Stone(f"S{number}", distances[0], description))

    unfit = [name for name, stones in teams.items() if drops_for(rules, len(stones)) is None]
    near = [name for name, point in zip("ab", rules.points) if length(*point) < 2 * rules.radius]
    run = run_program(rules, files, places)
    if rules.miss <= rules.radius:
        seen["small miss"] += 1
        assert (run.returncode, run.stdout) == (1, ""), run
        reported = re.findall(r"^rules: .* miss, ([\d.]+), .* radius, ([\d.]+)$", run.stderr, re.M)
        assert reported == [(plain(rules.miss), plain(rules.radius))], run.stderr
    elif near:
        seen["near point"] += 1
        assert (run.returncode, run.stdout) == (1, ""), run
        reported = re.findall(r"^rules: point (\w) .* radii, ([\d.]+),", run.stderr, re.MULTILINE)
        assert reported == [(name, plain(2 * rules.radius)) for name in near], run.stderr
    elif refused:
        assert (run.returncode, run.stdout) == (1, ""), run
        problem = r"^(stones\d+:\d+): .* (?:b = [\d.]+:|distance,) (both|n|.* miss, [\d.]+,)"
        reported = re.findall(problem, run.stderr, re.MULTILINE)
        assert reported == refused, (reported, refused)
    elif unfit:
        seen["unfit"] += 1
        assert (run.returncode, run.stdout) == (1, ""), run
        assert re.findall(r"^rules: (\w+) threw", run.stderr, re.MULTILINE) == unfit, run.stderr
    else:
        seen["ranked"] += 1
        assert (run.returncode, run.stderr) == (0, ""), run.stderr
        lines = [" ".join(line.split()) for line in run.stdout.splitlines()]
        for line, expected in zip(lines, expected_output(rules, teams, places), strict=True):
            assert line == expected, (line, expected)


def random_points():
    return [(tenths(-90, -30), tenths(-60, 60)), (tenths(30, 90), tenths(-60, 60))]


def random_drops():
    """The table sometimes has a gap, or drops all of a team's stones."""
    starts = [1] + sorted(rng.sample(range(2, 16), 4))
    ends = [start - 1 for start in starts[1:]] + [None]
    rows = [(start, end, rng.randint(0, start * 3 // 4)) for start, end in zip(starts, ends)]
    if rng.random() < 0.2:
        fewest, _, _ = rows.pop(rng.randrange(len(rows)))
        rows.append((fewest, fewest, fewest))
    return rows


USUAL = Rules(
    radius=Decimal("14.2"),
    miss=Decimal("199.6"),
    points=[(Decimal(0), Decimal(61)), (Decimal(61), Decimal(0))],
    drops=[(1, 2, 0), (3, 11, 1), (12, None, 2)],
)
for _ in range(150):
    check(USUAL, 8, rng.randint(1, 100), rng.choice([9, 11]))
    check(USUAL._replace(points=random_points()), 4, rng.randint(1, 20), 10)
    points = rng.choice([USUAL.points, random_points()])
    # Only the larger charge is beyond every stone, so that the tournament is usually ranked.
    for miss in [tenths(0, 300), tenths(200, 300)]:
        unusual = Rules(tenths(8, 20), miss, points, random_drops())
        check(unusual, 8, rng.randint(1, 80), 5, places=rng.randint(0, 10))
    check(USUAL, 6, rng.randint(2, 20), 3, places=10, throw=close_throw)
    check(USUAL._replace(miss=tenths(13, 16)), 2, rng.randint(1, 4), 9)
for case in ["ranked", "tie", "looks level", "both", "neither", "unfit", "small miss", "too far"]:
    assert seen[case] > 0, seen
assert seen["tie looks level"] > 0, seen

# The fixed points are often too near the pin.
for _ in range(100):
    points = [(tenths(-30, -1), tenths(-30, 30)), (tenths(1, 30), tenths(-30, 30))]
    check(USUAL._replace(radius=tenths(5, 15), points=points), 4, rng.randint(1, 10), 3)
assert seen["near point"] > 0, seen

# Far larger than any real tournament.
check(USUAL, 1000, 100_000, 9)

# The stones come in several files.
seen.clear()
for _ in range(100):
    check(USUAL, 8, rng.randint(6, 60), rng.choice([9, 11]), file_count=rng.randint(2, 6))
    check(USUAL._replace(drops=random_drops()), 8, 40, 5, file_count=rng.randint(2, 40))
    check(USUAL, 6, rng.randint(4, 20), 3, places=10, throw=close_throw, file_count=4)
for case in ["ranked", "tie", "looks level", "neither", "unfit"]:
    assert seen[case] > 0, seen
