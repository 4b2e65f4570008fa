// Puts teams in order of their means.
part proofs/ranking

import ./lengths { distance_units_per_length_unit }
import ./scorecard { Mean, Scorecard, Stone }

// `key` is what its name is compared by.
pub type Team {
  pub readonly name: Text,
  pub readonly key: Text,
  pub readonly card: Scorecard,
  pub readonly mean: Mean,
}
  claim @mean.total.value() == @card.counted.sum(stone => stone.distance.units)
  claim @mean.count == @card.counted.size

pub fn Team.new(name: Str, key: Str, take card: Scorecard) -> Team {
  mean = card.mean()
  Team { name, key, card, mean }
}

pub data Ranked { rank: Int, team: Team }

// The best team comes first, and a team's rank is one more than the number that beat it.
pub spec fn is_ranking(ranked: [Ranked]) -> Bool {
  teams = ranked.map(line => line.team)
  (every i in 1..ranked.size { ranked[i - 1].rank <= ranked[i].rank })
    and (every line in ranked { line.rank == 1 + count_ahead(teams, line.team.mean) })
    and every a in ranked {
      every b in ranked { are_fairly_ranked(a, b) }
    }
}

// A better mean ranks ahead, and nobody is put behind a team whose mean is the same or worse.
spec fn are_fairly_ranked(a: Ranked, b: Ranked) -> Bool {
  (if is_clearly_smaller(a.team.mean, b.team.mean) { a.rank < b.rank })
    and (if a.rank < b.rank { is_smaller(a.team.mean, b.team.mean) })
    and if is_unrounded(a.team) and is_unrounded(b.team) {
      (a.rank < b.rank) == is_smaller(a.team.mean, b.team.mean)
    }
}

// Its distances have no more decimals than a reading, as is so for any that aren't triangulated. No
// machine could hold more stones than this.
spec fn is_unrounded(team: Team) -> Bool {
  team.card.counted.size <= 1_000_000_000_000 and every stone in team.card.counted {
    stone.distance.units % distance_units_per_length_unit == 0
  }
}

// Tied teams share a rank, as in 1, 2, 2, 4, and stay in the order given.
pub fn rank(teams: [Team]) -> List<Ranked> {
  claim is_permutation(result.map(line => line.team), teams)
  claim is_ranking(result)

  prove every a in teams {
    every b in teams { ranks_follow_means(teams, a.mean, b.mean) }
  } by {
    count_ahead_follows_means(teams, a, b)
  }

  prove every a in teams {
    every b in teams { needs_no_margin(a, b) }
  } by {
    unrounded_means_are_apart(a, b)
  }

  best_first = sorted_means(teams)
  teams
    .map(team => Ranked { rank: 1 + count_beating(best_first, team.mean), team })
    .sorted_by(line => line.rank)
}

fn sorted_means(teams: [Team]) -> List<Mean> {
  claim is_best_first(result)
  claim every mean: Mean {
    result.count(other => is_clearly_smaller(other, mean)) == count_ahead(teams, mean)
  }

  var means = teams.map(team => team.mean)
  means.sort_with((a, b) => a.is_below(b))
  means
}

fn count_beating(best_first: [Mean], mean: Mean) -> Int {
  proved require is_best_first(best_first)
  claim result == best_first.count(other => is_clearly_smaller(other, mean))

  prove every a in best_first {
    every b in best_first { are_in_order(a, b, mean) }
  } by {
    means_are_ordered(a, b, mean)
  }

  count = best_first.partition_point(other => other.beats(mean))
  prove best_first[..count].all(other => is_clearly_smaller(other, mean))
  prove not best_first[count..].any(other => is_clearly_smaller(other, mean))
  count
}

spec fn is_best_first(means: [Mean]) -> Bool { means.sorted((a, b) => is_smaller(a, b)) }

spec fn is_smaller(a: Mean, b: Mean) -> Bool {
  a.total.value() * b.count < b.total.value() * a.count
}

// a + 1 <= b, where 1 is a Distance's last decimal.
spec fn is_clearly_smaller(a: Mean, b: Mean) -> Bool {
  a.total.value() * b.count + a.count * b.count <= b.total.value() * a.count
}

spec fn count_ahead(teams: [Team], mean: Mean) -> Int {
  teams.count(other => is_clearly_smaller(other.mean, mean))
}
