// Why counting the smaller keys gives places that are in the keys' order.
part of order

proof fn counts_follow_keys(keys: [(Int, Int)], places: [Int]) {
  require places.size == keys.size
  require every a in 0..keys.size { places[a] == 1 + keys.count(other => other < keys[a]) }
  claim every a in 0..keys.size {
    every b in 0..keys.size { (places[a] < places[b]) == (keys[a] < keys[b]) }
  }

  claim are_numbered(places)
}

pub proof fn sorting_keeps_numbering(sorted: [Int], places: [Int]) {
  require is_permutation(sorted, places), are_numbered(places)
  claim are_numbered(sorted)
}
