import ./lengths { Length, as_distance }
import ./samples { stones_at }

fn card_of(lengths: [Length], drops: Size) -> Scorecard? {
  drop_worst(stones_at(lengths.map(as_distance)), drops)
}

fn mean_of(lengths: [Length]) -> Mean { (card_of(lengths, 0) else panic("there's a stone")).mean() }

fn mean_of_units(all_units: [i128]) -> Mean {
  stones = stones_at(all_units.map(units => Distance { units }))
  (drop_worst(stones, 0) else panic("there's a stone")).mean()
}

test "the worst stones are dropped, and left out of the mean" {
  card = card_of([30, 199.6, 10, 50], 2) else panic("two are left")
  expect card.counted.map(stone => stone.line) == [2, 0]
  expect card.dropped.map(stone => stone.line) == [3, 1]
  expect card.mean() == Mean { total: Integer.from_i128(as_distance(40).units), count: 2 }
}

test "of several equally bad stones, only the last is dropped" {
  card = card_of([199.6, 199.6, 199.6, 10], 1) else panic("three are left")
  expect card.dropped.map(stone => stone.line) == [2]
}

test "there's no scorecard without a stone that counts" {
  expect card_of([10], 1) is none
  expect card_of([], 0) is none
}

test "means are compared unrounded, across different numbers of stones" {
  third = mean_of([20, 20, 20.1])
  expect mean_of_units([20_033_333_333_333_333_333_333_333_333_332]).beats(third)
  expect third.beats(mean_of_units([20_033_333_333_333_333_333_333_333_333_335]))
}

test "one last decimal is enough to win, and less than that is a tie" {
  twenty = as_distance(20).units
  expect mean_of([20]).beats(mean_of_units([twenty + 1]))
  expect not mean_of([20]).beats(mean_of_units([twenty, twenty + 1]))
}

test "equal means don't beat each other" {
  expect not mean_of([0.1, 0.2]).beats(mean_of([0.15]))
  expect not mean_of([0.15]).beats(mean_of([0.1, 0.2]))
}

test "rounding a triangulated stone doesn't break a true tie" {
  // 0 + √32 = √8 + √8, though they differ once each is rounded up.
  first = mean_of_units([0, 5_656_854_249_492_380_195_206_754_896_839])
  second = mean_of_units([2_828_427_124_746_190_097_603_377_448_420; 2])
  expect first.total != second.total
  expect not first.beats(second) and not second.beats(first)
}
