// Drops a team's worst stones, and takes the mean of the rest.
import big { Integer }
import ./lengths { Distance }
import ./rules { Measurement }

// `line` is where the stone is in the input.
pub data Stone { line: Size, label: Text, measurement: Measurement, distance: Distance }

pub type Scorecard { pub readonly counted: List<Stone>, pub readonly dropped: List<Stone> }
  claim @counted.size > 0
  claim every kept in @counted {
    every lost in @dropped { kept.distance <= lost.distance }
  }

// Returns none if no stone would be left. Among equal stones, the later ones are dropped.
pub fn drop_worst(stones: [Stone], drops: Size) -> Scorecard? {
  claim (result is none) == (drops >= stones.size)
  claim if result is some(card) {
    card.dropped.size == drops and is_permutation(card.counted + card.dropped, stones)
  }

  if drops >= stones.size { return none }
  best_first = stones.sorted_by(stone => stone.distance)
  cut = stones.size - drops
  Scorecard { counted: best_first[..cut], dropped: best_first[cut..] }
}

// The fraction total / count, in a Distance's last place.
pub data Mean { total: i128, count: Size } where total >= 0 and count > 0

pub fn Scorecard.mean(self) -> Mean {
  claim result.total == @counted.sum(stone => stone.distance.units)
  claim result.count == @counted.size

  var total: i128 = 0
  for stone in @counted { total += stone.distance.units }
  Mean { total, count: @counted.size }
}

pub fn Mean.is_below(self, other: Mean) -> Bool {
  claim result == (@total * other.count < other.total * @count)

  product(@total, other.count).compare(product(other.total, @count)) < 0
}

fn product(total: i128, count: Size) -> Integer { Integer.from_i128(total).mul_int(count) }

// A triangulated distance is usually irrational, and was rounded up by less than a Distance's last
// place. So a mean has to be smaller by a whole one of those, or rounding could break a true tie.
pub fn Mean.beats(self, other: Mean) -> Bool {
  (@total + @count) * other.count <= other.total * @count
}
