// Why head-to-head, which works on indexes, settles a tie between just two teams by their meetings.
part of placing

spec fn are_indexes_of(beaten: [List<Size>], teams: [Contender]) -> Bool {
  beaten.size == teams.size
    and every at in 0..teams.size { stand_for(beaten[at], teams[at].tally.beaten, teams) }
}

spec fn stand_for(indexes: [Size], keys: [Text], teams: [Contender]) -> Bool {
  indexes.size == keys.size
    and every i in 0..keys.size { indexes[i] < teams.size and teams[indexes[i]].key == keys[i] }
}

proof fn two_way_tie_is_even(
  teams: [Contender],
  places: [Int],
  beaten: [List<Size>],
  a: Int,
  b: Int,
) {
  require places.size == teams.size, 0 <= a < teams.size, 0 <= b < teams.size
  require teams.all_distinct(team => team.key), are_indexes_of(beaten, teams)
  require every team in teams { not team.tally.beaten.has(team.key) }
  require every at in 0..teams.size { (places[at] == places[a]) == are_level(teams[at], teams[a]) }
  require wins_two_way_tie(teams[a], teams[b], teams)
  claim places[a] == places[b] and is_even(places[a], places, beaten)
  claim level_wins(a, places, beaten) > level_wins(b, places, beaten)

  same_wins(beaten[a], teams[a].tally.beaten, teams, places, a, b)
  same_wins(beaten[b], teams[b].tally.beaten, teams, places, b, a)
  prove all_met(places[a], times_met(a, b, beaten), places, beaten)
}

proof fn same_wins(
  indexes: [Size],
  keys: [Text],
  teams: [Contender],
  places: [Int],
  a: Int,
  b: Int,
) {
  require places.size == teams.size, 0 <= a < teams.size, 0 <= b < teams.size
  require teams.all_distinct(team => team.key),
    stand_for(indexes, keys, teams),
    not keys.has(teams[a].key)
  require every at in 0..teams.size { (places[at] == places[a]) == (at == a or at == b) }
  claim indexes.count(loser => loser == b) == keys.count(loser => loser == teams[b].key)
  claim indexes.count(loser => places.get(loser) == places.get(a))
    == keys.count(loser => loser == teams[b].key)

  if keys.size > 0 {
    same_wins(indexes[..keys.size - 1], keys[..keys.size - 1], teams, places, a, b)
  }
}

proof fn filter_keeps_distinct(teams: [Contender], pool: Text?) {
  require teams.all_distinct(team => team.key)
  claim teams.filter(team => team.tally.pool == pool).all_distinct(team => team.key)

  if teams.size > 0 { filter_keeps_distinct(teams[..teams.size - 1], pool) }
}
