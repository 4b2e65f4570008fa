// Places the teams in their pools, by their games and then by their stones.
import ./best_stone
import ./games_file { Results, Tally }
import ./head_to_head
import ./order { all_level, refine }
import ./ranking { Standing }
import ./scorecard { Mean }

// What the two files say of one team.
pub data Contender {
  name: Text,
  key: Text,
  mean: Mean,
  rank: Int,
  position: Size,      // in the ranking's list, where no two are the same
  better_stones: Int,  // how many teams beat it on best stone
  tally: Tally,
}

// `by_games` is its place after head-to-head, before the stones are looked at.
pub data Placed { team: Contender, by_games: Int, place: Int }

// The best team comes first. `name` is empty if the games file has no pools.
pub data Pool { name: Text, lines: List<Placed> }

// Both files have to have the same teams. Teams that share a place stay in the ranking's order.
pub fn place_in_pools(standings: [Standing], results: Results) -> List<Pool> {
  by_pool = contenders(standings, results).group_by(team => team.tally.pool)
  var pools = List<Pool>()
  for key, name in results.pools {
    teams = by_pool.get(key) else panic("every pool has a game, whose teams have stones")
    pools.push(Pool { name, lines: place(teams) })
  }

  pools
}

fn contenders(standings: [Standing], results: Results) -> List<Contender> {
  better = best_stone.count_better(
    standings.map(standing => standing.team.card.counted.map(stone => stone.distance))
  )

  List.filled_by(standings.size, at => {
    team = standings[at].team
    Contender {
      name: team.name,
      key: team.key,
      mean: team.mean,
      rank: standings[at].rank,
      position: at,
      better_stones: better[at],
      tally: results.teams.get(team.key) else panic("every team has games"),
    }
  })
}

fn place(teams: [Contender]) -> List<Placed> {
  by_wins = refine(all_level(teams.size), teams.map(team => -team.tally.won()))
  by_losses = refine(by_wins, teams.map(team => team.tally.lost))
  by_games = head_to_head.separate(by_losses, beaten_by_index(teams))
  places = refine_by_stones(by_games, teams)
  List
    .filled_by(teams.size, at => Placed {
      team: teams[at],
      by_games: by_games[at],
      place: places[at],
    })
    .sorted_by(line => line.place)
}

pub fn refine_by_stones(places: [Int], teams: [Contender]) -> List<Int> {
  by_mean = refine(places, teams.map(team => team.rank))
  refine(by_mean, teams.map(team => team.better_stones))
}

fn beaten_by_index(teams: [Contender]) -> List<List<Size>> {
  var index = Map<Text, Size>()
  for at, team in teams { index[team.key] = at }

  teams.map(team => team.tally.beaten.map(loser => {
    index.get(loser) else panic("a game's teams are in one pool")
  }))
}

// What parts a team from the one on the line above. `results` needs no remark, as the table shows
// it.
pub type Gap = results | head_to_head | mean | best_stone | tie

pub fn Placed.gap_from(self, above: Placed) -> Gap {
  if @team.tally.won() != above.team.tally.won() or @team.tally.lost != above.team.tally.lost {
    return :results
  }

  if @by_games != above.by_games { :head_to_head } else { stones_gap(@team, above.team) }
}

pub fn stones_gap(a: Contender, b: Contender) -> Gap {
  if a.rank != b.rank { return :mean }
  if a.better_stones != b.better_stones { :best_stone } else { :tie }
}
