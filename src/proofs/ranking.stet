// Why counting the teams that beat each one gives ranks that follow the means.
part of ranking

// If b is no worse than a, it beats whatever a does. A binary search needs that.
spec fn are_in_order(a: Mean, b: Mean, c: Mean) -> Bool {
  if not is_smaller(a, b) and is_clearly_smaller(a, c) { is_clearly_smaller(b, c) }
}

proof fn means_are_ordered(a: Mean, b: Mean, c: Mean) { claim are_in_order(a, b, c) }

spec fn ranks_follow_means(teams: [Team], a: Mean, b: Mean) -> Bool {
  (not is_clearly_smaller(a, b) or count_ahead(teams, a) < count_ahead(teams, b))
    and (is_smaller(a, b) or count_ahead(teams, b) <= count_ahead(teams, a))
}

proof fn count_ahead_follows_means(teams: [Team], a: Team, b: Team) {
  require teams.has(a)
  claim ranks_follow_means(teams, a.mean, b.mean)
}

spec fn needs_no_margin(a: Team, b: Team) -> Bool {
  if is_unrounded(a) and is_unrounded(b) and is_smaller(a.mean, b.mean) {
    is_clearly_smaller(a.mean, b.mean)
  }
}

// Two such means that differ at all do so by at least a reading's last decimal, over both counts.
proof fn unrounded_means_are_apart(a: Team, b: Team) {
  claim needs_no_margin(a, b)

  if is_unrounded(a) and is_unrounded(b) {
    sum_is_unrounded(a.card.counted)
    sum_is_unrounded(b.card.counted)
    whole_steps_apart(
      a.mean.total.value() / distance_units_per_length_unit,
      a.mean.count,
      b.mean.total.value() / distance_units_per_length_unit,
      b.mean.count,
    )
  }
}

proof fn sum_is_unrounded(stones: [Stone]) {
  require every stone in stones { stone.distance.units % distance_units_per_length_unit == 0 }
  claim stones.sum(stone => stone.distance.units) % distance_units_per_length_unit == 0

  if stones.size > 0 { sum_is_unrounded(stones[..stones.size - 1]) }
}

proof fn whole_steps_apart(a: Int, a_count: Int, b: Int, b_count: Int) {
  require 0 < a_count <= 1_000_000_000_000, 0 < b_count <= 1_000_000_000_000

  spec step = distance_units_per_length_unit
  claim if step * a * b_count < step * b * a_count {
    step * a * b_count + a_count * b_count <= step * b * a_count
  }
}
