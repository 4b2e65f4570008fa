// Drops a team's worst stones, and takes the mean of the rest.
import big { Integer }
import ./lengths { Distance, distance_units }
import ./rules { Measurement, Rules }

// `file` is a position among the stones files, and `line` is where the stone is in that one.
pub data Stone { file: Size, line: Size, label: Text, measurement: Measurement, distance: Distance }

// No stone is worse than a miss, and one that covers the pin, even with just its edge, is better.
pub spec fn Stone.is_fair_beside_miss(self, rules: Rules) -> Bool {
  if @measurement is :triangulated(_) | :to_edge(0) {
    @distance.units < distance_units(rules.miss)
  } else {
    @distance.units <= distance_units(rules.miss)
  }
}

// `counted` has the best stone first.
pub type Scorecard { pub readonly counted: List<Stone>, pub readonly dropped: List<Stone> }
  claim @counted.size > 0
  claim every kept in @counted {
    every lost in @dropped { kept.distance <= lost.distance }
  }

// Returns none if no stone would be left. Among equal stones, the later ones are dropped.
pub fn drop_worst(stones: [Stone], drops: Size) -> Scorecard? {
  claim (result is none) == (drops >= stones.size)
  claim if result is some(card) {
    card.dropped.size == drops and is_permutation(card.counted + card.dropped, stones)
  }

  if drops >= stones.size { return none }
  best_first = stones.sorted_by(stone => stone.distance)
  cut = stones.size - drops
  Scorecard { counted: best_first[..cut], dropped: best_first[cut..] }
}

// The fraction total / count, in a Distance's last decimal. Any list of them adds up to under 192
// bits.
pub data Mean { total: Integer, count: Size }
  where not total.negative and total.magnitude.limbs.size <= 3 and count > 0

pub fn Scorecard.mean(self) -> Mean {
  claim result.total.value() == @counted.sum(stone => stone.distance.units)
  claim result.count == @counted.size

  var total = Integer.from_int(0)
  for stone in @counted { total = total.add(Integer.from_i128(stone.distance.units)) }

  Mean { total, count: @counted.size }
}

pub fn Mean.is_below(self, other: Mean) -> Bool {
  claim result == (@total.value() * other.count < other.total.value() * @count)

  @total.mul_int(other.count).compare(other.total.mul_int(@count)) < 0
}

// A triangulated distance is usually irrational, and was rounded up by less than a Distance's last
// decimal. So a mean has to be smaller by a whole one of those, or rounding could break a true tie.
pub fn Mean.beats(self, other: Mean) -> Bool {
  @total.add_int(@count).mul_int(other.count).compare(other.total.mul_int(@count)) <= 0
}
