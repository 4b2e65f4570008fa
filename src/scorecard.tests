fn card_of(distances: [Distance], drops: Size) -> Scorecard? {
  var stones = List<Stone>()
  for line, distance in distances {
    stones.push(Stone { line, label: "", measurement: :miss, distance })
  }

  drop_worst(stones, drops)
}

fn mean_of(distances: [Distance]) -> Mean {
  (card_of(distances, 0) else panic("there's a stone")).mean()
}

test "the worst stones are dropped, and left out of the mean" {
  card = card_of([30, 199.6, 10, 50], 2) else panic("two are left")
  expect card.counted.map(stone => stone.line) == [2, 0]
  expect card.dropped.map(stone => stone.line) == [3, 1]
  expect card.mean() == Mean { total: 40_000_000_000_000, count: 2 }
}

test "of several equally bad stones, only the last is dropped" {
  card = card_of([199.6, 199.6, 199.6, 10], 1) else panic("three are left")
  expect card.dropped.map(stone => stone.line) == [2]
}

test "there's no scorecard without a stone that counts" {
  expect card_of([10], 1) is none
  expect card_of([], 0) is none
}

test "means are compared unrounded, across different numbers of stones" {
  third = mean_of([20, 20, 20.1])
  expect mean_of([20.033333333332]).beats(third)
  expect third.beats(mean_of([20.033333333335]))
}

test "one last place is enough to win, and less than that is a tie" {
  expect mean_of([20]).beats(mean_of([20.000000000001]))
  expect not mean_of([20]).beats(mean_of([20, 20.000000000001]))
}

test "equal means don't beat each other" {
  expect not mean_of([0.1, 0.2]).beats(mean_of([0.15]))
  expect not mean_of([0.15]).beats(mean_of([0.1, 0.2]))
}

test "rounding a triangulated stone doesn't break a true tie" {
  // 0 + √32 = √8 + √8, though they differ once each is rounded up.
  first = mean_of([0, 5.656854249493])
  second = mean_of([2.828427124747, 2.828427124747])
  expect first.total != second.total
  expect not first.beats(second) and not second.beats(first)
}
