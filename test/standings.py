#!/usr/bin/env python3
"""Compares the standings of the built program, $PROGRAM, with a plain model, on random tournaments.

The model recurses into each group of level teams and compares teams two at a time, which the
program never does. Every tournament is run twice, with the rows of both files in different orders, and
each time it's run again with its stones file cut into parts.
"""
import os
import random
import subprocess
from collections import Counter, namedtuple
from decimal import ROUND_HALF_UP, Decimal
from fractions import Fraction
from itertools import combinations

rng, cut_rng = random.Random(1), random.Random(2)
seen = Counter()
RULES = "radius 14\nmiss 200\npoint a 0 61\npoint b 61 0\ndrop 0 of 1-2\ndrop 1 of 3+\n"

Game = namedtuple("Game", "game winner loser pool")
Stone = namedtuple("Stone", "team stone pin")


def among(teams, games):
    return [game for game in games if game.winner in teams and game.loser in teams]


def head_to_head(team, level, games):
    """Returns the team's wins among the level teams, then among those still level, and so on."""
    own = among(level, games)
    if len({len(among(pair, own)) for pair in combinations(level, 2)}) > 1:
        seen["uneven"] += 1
        return []
    wins = Counter(game.winner for game in own)
    still_level = [other for other in level if wins[other] == wins[team]]
    if still_level == level:
        return []
    rest = head_to_head(team, still_level, games)
    seen["repeated"] += bool(rest)
    return [wins[team], *rest]


class Model:
    def __init__(self, stones, games):
        self.games = games
        self.counted = {}
        for team in dict.fromkeys(stone.team for stone in stones):
            own = sorted(stone.pin + 14 for stone in stones if stone.team == team)
            self.counted[team] = own[:-1] if len(own) >= 3 else own
        self.mean = {team: Fraction(sum(own), len(own)) for team, own in self.counted.items()}
        self.ranking = sorted(self.counted, key=self.mean.get)
        self.won = Counter(game.winner for game in games)
        self.lost = Counter(game.loser for game in games)
        self.pool = {team: game.pool for game in games for team in (game.winner, game.loser)}

    def stone_steps(self, a, b):
        """Yields each step's name and the two teams' scores in it, where smaller is better."""
        yield "mean", self.mean[a], self.mean[b]
        for x, y in zip(self.counted[a], self.counted[b]):
            yield "best stone", x, y

    def pool_steps(self, a, b):
        yield None, -self.won[a], -self.won[b]
        yield None, self.lost[a], self.lost[b]
        for x, y in zip(self.path[a], self.path[b]):
            yield "head-to-head", -x, -y
        yield from self.stone_steps(a, b)

    def overall_steps(self, a, b):
        yield None, self.in_pool[a], self.in_pool[b]
        yield from self.stone_steps(a, b)

    def table(self, teams, steps, cells):
        """Returns the places, and the lines with single spaces between their words."""

        def decide(a, b):
            return next(((step, x < y) for step, x, y in steps(a, b) if x != y), ("tie", False))

        places = {team: 1 + sum(decide(other, team)[1] for other in teams) for team in teams}
        order, lines = sorted(teams, key=places.get), []
        for above, team in zip([None] + order, order):
            step = above and decide(above, team)[0]
            seen[steps.__name__, step] += 1
            behind = f" behind {above} on {step}" if step else ""
            remark = f" tied with {above}" if step == "tie" else behind
            mean = Decimal(self.mean[team].numerator) / self.mean[team].denominator
            shown = mean.quantize(Decimal("0.01"), ROUND_HALF_UP)
            lines.append(f"{places[team]} {team} {cells(team)} {shown}{remark}")
        return places, lines + [""]

    def output(self):
        def record(team):
            return f"{self.won[team]} {self.lost[team]}"

        def seeding(team):
            return f"{self.pool[team]} {self.in_pool[team]}"

        self.path, self.in_pool, output = {}, {}, []
        pools = list(dict.fromkeys(game.pool for game in self.games))
        for pool in pools:
            teams = [team for team in self.ranking if self.pool[team] == pool]
            for team in teams:
                level = [other for other in teams if record(other) == record(team)]
                self.path[team] = head_to_head(team, level, self.games)
            places, lines = self.table(teams, self.pool_steps, record)
            self.in_pool.update(places)
            output += [f"Pool {pool}" if pool else "Standings", "Place Team Won Lost Mean", *lines]
        if len(pools) > 1:
            _, lines = self.table(self.ranking, self.overall_steps, seeding)
            output += ["Overall", "Place Team Pool In pool Mean", *lines]
        return output


def run_program(*arguments):
    command = [os.environ["PROGRAM"], "rules", *arguments]
    run = subprocess.run(command, capture_output=True, text=True)
    assert (run.returncode, run.stderr) == (0, ""), run.stderr
    return run.stdout


def write_stones(name, stones):
    with open(name, "w") as file:
        file.write("team,stone,pin,a,b\n")
        file.writelines(f"{stone.team},{stone.stone},{stone.pin},,\n" for stone in stones)


def write_parts(stones):
    """Cuts the stones into two or more files, and returns their names."""
    cuts = cut_rng.sample(range(1, len(stones)), cut_rng.randint(1, min(len(stones) - 1, 8)))
    edges = [0, *sorted(cuts), len(stones)]
    names = [f"part{number}" for number in cut_rng.sample(range(20), len(edges) - 1)]
    for name, start, end in zip(names, edges, edges[1:]):
        write_stones(name, stones[start:end])
    return names


def check(stones, games):
    """Returns each line's place and team, by the table that it's in."""
    with open("rules", "w") as file:
        file.write(RULES)
    write_stones("stones", stones)
    with open("games", "w") as file:
        file.write(f"game,winner,loser,{'pool' if games[0].pool else 'note'}\n")
        file.writelines(f"{g.game},{g.winner.lower()},{g.loser},{g.pool}\n" for g in games)

    output, ranking = run_program("stones", "--games", "games"), run_program("stones")
    assert run_program(*write_parts(stones), "--games", "games") == output
    assert output.endswith(ranking), output
    tables = output.removesuffix(ranking)
    lines = [" ".join(line.split()) for line in tables.splitlines()]
    assert lines == Model(stones, games).output(), output
    split = [table.splitlines() for table in tables.strip().split("\n\n")]
    return {table[0]: {tuple(line.split()[:2]) for line in table[2:]} for table in split}


def random_games(teams, pool):
    """One or more round robins, sometimes with a few games missing or added."""
    pairs = list(combinations(teams, 2)) * rng.choice([1, 1, 1, 2, 3])
    if rng.random() < 0.4:
        pairs = rng.sample(pairs, rng.randint(1, len(pairs))) + rng.sample(pairs, 1)
    return [Game(f"G{at}", *rng.sample(pair, 2), pool) for at, pair in enumerate(pairs)]


for _ in range(500):
    games = []
    for pool in rng.choice([[""], ["X"], ["X", "Y"], ["X", "Y", "Z"]]):
        games += random_games([f"T{pool}{n}" for n in range(rng.randint(2, 9))], pool)
    teams = sorted({team for game in games for team in (game.winner, game.loser)})
    # So few readings make equal means common.
    stones = [
        Stone(team, n, rng.choice([10, 20, 30])) for team in teams for n in range(rng.randint(1, 5))
    ]
    first, second = (
        check(rng.sample(stones, len(stones)), rng.sample(games, len(games))) for _ in range(2)
    )
    assert first == second, (first, second)

assert seen["uneven"] > 0 and seen["repeated"] > 0 and seen["pool_steps", "head-to-head"] > 0, seen
for steps in ["pool_steps", "overall_steps"]:
    assert all(seen[steps, step] > 0 for step in [None, "mean", "best stone", "tie"]), seen
