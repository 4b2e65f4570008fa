// Why a binary search can count the teams with better stones, though "as far as both have them"
// isn't an order that a sort could use.
part of best_stone

spec fn is_before(a: [Distance], b: [Distance]) -> Bool {
  is_better(a, b) or (not is_better(b, a) and a.size > b.size)
}

// `is_before` suits a sort, and whatever a team beats, so does any that isn't after it.
spec fn are_in_order(a: [Distance], b: [Distance], c: [Distance]) -> Bool {
  not (is_better(a, b) and is_better(b, a))
    and (if is_better(a, b) and is_better(b, c) { is_better(a, c) })
    and (if is_before(a, b) and is_before(b, c) { is_before(a, c) })
    and (if is_before(a, c) { is_before(a, b) or is_before(b, c) })
    and if not is_before(a, b) and is_better(a, c) { is_better(b, c) }
}

proof fn stones_are_ordered(a: [Distance], b: [Distance], c: [Distance]) {
  claim are_in_order(a, b, c)

  if a.size > 0 and b.size > 0 and c.size > 0 { stones_are_ordered(a[1..], b[1..], c[1..]) }
}

spec fn counts_follow_stones(teams: [List<Distance>], a: [Distance], b: [Distance]) -> Bool {
  if is_better(a, b) {
    teams.count(other => is_better(other, a)) < teams.count(other => is_better(other, b))
  }
}

proof fn better_has_fewer_above(teams: [List<Distance>], a: List<Distance>, b: [Distance]) {
  require teams.has(a)
  claim counts_follow_stones(teams, a, b)

  prove every other in teams { are_in_order(other, a, b) } by { stones_are_ordered(other, a, b) }
}
