// Decimals the teams in their pools, by their games and then by their stones.
part proofs/placing

import ./best_stone { is_better }
import ./games_file { Results, Tally }
import ./head_to_head { all_met, is_even, level_wins, times_met }
import ./order { all_level, are_numbered, refine, sorting_keeps_numbering }
import ./ranking { Ranked }
import ./scorecard { Mean }

// What the two files say of one team.
pub data Contender {
  name: Text,
  key: Text,
  mean: Mean,
  rank: Int,
  position: Size,      // in the ranking's list, where no two are the same
  better_stones: Int,  // how many teams beat it on best stone
  tally: Tally,
  pool_name: Text?,
}

// `by_games` is its place after head-to-head, before the stones are looked at.
pub data Placed { team: Contender, by_games: Int, place: Int }

// The best team comes first. `name` is none if the games file has no pools.
pub data PoolTable { name: Text?, lines: List<Placed> }

// The best team comes first, and a team's place is one more than the number ahead of it.
spec fn is_table_of(lines: [Placed], teams: [Contender]) -> Bool {
  is_permutation(lines.map(line => line.team), teams)
    and (every i in 1..lines.size { lines[i - 1].place <= lines[i].place })
    and are_numbered(lines.map(line => line.place))
    and every a in lines {
      every b in lines { follow_the_steps(a, b, teams) }
    }
}

// A later step never overturns an earlier one.
spec fn follow_the_steps(a: Placed, b: Placed, teams: [Contender]) -> Bool {
  (if has_better_record(a.team, b.team) or wins_two_way_tie(a.team, b.team, teams) {
    a.by_games < b.by_games
  })
    and (a.place < b.place)
      == (a.by_games < b.by_games
        or (a.by_games == b.by_games and has_better_stones(a.team, b.team)))
}

spec fn has_better_record(a: Contender, b: Contender) -> Bool {
  a.tally.beaten.size > b.tally.beaten.size
    or (a.tally.beaten.size == b.tally.beaten.size and a.tally.lost < b.tally.lost)
}

spec fn are_level(a: Contender, b: Contender) -> Bool {
  a.tally.beaten.size == b.tally.beaten.size and a.tally.lost == b.tally.lost
}

pub spec fn has_better_stones(a: Contender, b: Contender) -> Bool {
  a.rank < b.rank or (a.rank == b.rank and a.better_stones < b.better_stones)
}

// Just these two are level, and `a` won more of their meetings.
spec fn wins_two_way_tie(a: Contender, b: Contender, teams: [Contender]) -> Bool {
  are_level(a, b) and wins_over(a, b) > wins_over(b, a) and every team in teams {
    if are_level(team, a) { team.key == a.key or team.key == b.key }
  }
}

spec fn wins_over(a: Contender, b: Contender) -> Int {
  a.tally.beaten.count(loser => loser == b.key)
}

// Both files have to have the same teams. Teams that share a place stay in the ranking's order.
pub fn place_in_pools(ranked: [Ranked], results: Results) -> List<PoolTable> {
  proved require ranked.all_distinct(line => line.team.key)

  // Each pool has its own teams, each of them once.
  claim result.size == results.pools.size and every i in 0..result.size {
    is_pool_of(
      result[i],
      results.pools.entry_list()[i].key,
      results.pools.entry_list()[i].value,
      contenders(ranked, results),
    )
  }

  all = contenders(ranked, results)
  prove all.all_distinct(team => team.key)
  by_pool = all.group_by(team => team.tally.pool)
  var pools = List<PoolTable>()
  for at, MapEntry { key, value: name } in results.pools.entry_list() {
    invariant pools.size == at
    invariant every i in 0..at {
      is_pool_of(
        pools[i],
        results.pools.entry_list()[i].key,
        results.pools.entry_list()[i].value,
        all,
      )
    }

    teams = by_pool.get(key) else panic("every pool has a game, whose teams have stones")
    proof filter_keeps_distinct(all, key)
    pools.push(PoolTable { name, lines: place(teams) })
  }

  pools
}

spec fn is_pool_of(pool: PoolTable, key: Text?, name: Text?, teams: [Contender]) -> Bool {
  pool.name == name and is_table_of(pool.lines, teams.filter(team => team.tally.pool == key))
}

fn contenders(ranked: [Ranked], results: Results) -> List<Contender> {
  claim result.size == ranked.size and every at in 0..ranked.size {
    result[at].name == ranked[at].team.name
      and result[at].key == ranked[at].team.key
      and result[at].mean == ranked[at].team.mean
      and result[at].rank == ranked[at].rank
      and result[at].position == at
      and results.teams.get(result[at].key) == result[at].tally
      and results.pools.get(result[at].tally.pool) == some(result[at].pool_name)
  }

  claim every a in 0..ranked.size {
    every b in 0..ranked.size {
      if is_better(
        ranked[a].team.card.counted.map(stone => stone.distance),
        ranked[b].team.card.counted.map(stone => stone.distance),
      ) {
        result[a].better_stones < result[b].better_stones
      }
    }
  }

  better =
    best_stone.count_better(ranked.map(line => line.team.card.counted.map(stone => stone.distance)))

  List.filled_by(ranked.size, at => {
    team = ranked[at].team
    tally = results.teams.get(team.key) else panic("every team has games")
    Contender {
      name: team.name,
      key: team.key,
      mean: team.mean,
      rank: ranked[at].rank,
      position: at,
      better_stones: better[at],
      tally,
      pool_name: results.pools.get(tally.pool) else never,
    }
  })
}

fn place(teams: [Contender]) -> List<Placed> {
  proved require teams.all_distinct(team => team.key)
  proved require every team in teams { not team.tally.beaten.has(team.key) }
  claim is_table_of(result, teams)

  by_wins = refine(all_level(teams.size), teams.map(team => -team.tally.won()))
  by_losses = refine(by_wins, teams.map(team => team.tally.lost))
  beaten = beaten_by_index(teams)
  by_games = head_to_head.separate(by_losses, beaten)
  places = refine_by_stones(by_games, teams)
  lines = List.filled_by(teams.size, at => Placed {
    team: teams[at],
    by_games: by_games[at],
    place: places[at],
  })

  prove every a in 0..teams.size {
    every b in 0..teams.size {
      if wins_two_way_tie(teams[a], teams[b], teams) { by_games[a] < by_games[b] }
    }
  } by {
    if wins_two_way_tie(teams[a], teams[b], teams) {
      two_way_tie_is_even(teams, by_losses, beaten, a, b)
    }
  }

  prove lines.map(line => line.team) == teams and lines.map(line => line.place) == places

  best_first = lines.sorted_by(line => line.place)
  proof sorting_keeps_numbering(best_first.map(line => line.place), places)
  best_first
}

pub fn refine_by_stones(places: [Int], teams: [Contender]) -> List<Int> {
  require places.size == teams.size
  claim result.size == places.size and are_numbered(result)
  claim every a in 0..places.size {
    every b in 0..places.size {
      (result[a] < result[b])
        == (places[a] < places[b]
          or (places[a] == places[b] and has_better_stones(teams[a], teams[b])))
    }
  }

  by_mean = refine(places, teams.map(team => team.rank))
  refine(by_mean, teams.map(team => team.better_stones))
}

fn beaten_by_index(teams: [Contender]) -> List<List<Size>> {
  claim are_indexes_of(result, teams)

  var index = Map<Text, Size>()
  for at, team in teams {
    invariant every key, i in index { i < at and teams[i].key == key }

    index[team.key] = at
  }

  teams.map(team => indexes_of(team.tally.beaten, index))
}

fn indexes_of(keys: [Text], index: Map<Text, Size>) -> List<Size> {
  claim result.size == keys.size and every i in 0..keys.size { index.get(keys[i]) == result[i] }

  var found = List<Size>()
  for key in keys {
    found.push(index.get(key) else panic("a game's teams are in one pool"))
  }

  found
}

// What parts a team from the one on the line above. `results` needs no remark, as the table shows
// it.
pub type Gap = results | head_to_head | mean | best_stone | tie

pub fn Placed.gap_from(self, above: Placed) -> Gap {
  if @team.tally.won() != above.team.tally.won() or @team.tally.lost != above.team.tally.lost {
    return :results
  }

  if @by_games != above.by_games { :head_to_head } else { stones_gap(@team, above.team) }
}

pub fn stones_gap(a: Contender, b: Contender) -> Gap {
  if a.rank != b.rank { return :mean }
  if a.better_stones != b.better_stones { :best_stone } else { :tie }
}
