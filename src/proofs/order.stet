// Why counting the smaller keys gives places that are in the keys' order.
part of order

proof fn counts_follow_keys(keys: [(Int, Int)], places: [Int]) {
  require places.size == keys.size
  require every a in 0..keys.size { places[a] == 1 + keys.count(other => other < keys[a]) }
  claim every a in 0..keys.size {
    every b in 0..keys.size { (places[a] < places[b]) == (keys[a] < keys[b]) }
  }

  claim are_numbered(places)

  prove every a in 0..keys.size {
    every b in 0..keys.size { (places[a] < places[b]) == (keys[a] < keys[b]) }
  } by {
    count_follows_key(keys, keys[a], keys[b])
  }

  prove every a in 0..keys.size {
    places.count(other => other < places[a]) == keys.count(other => other < keys[a])
  } by {
    same_count(keys, places, keys[a], places[a])
  }
}

proof fn count_follows_key(keys: [(Int, Int)], a: (Int, Int), b: (Int, Int)) {
  require keys.has(a)
  claim (keys.count(other => other < a) < keys.count(other => other < b)) == (a < b)
}

proof fn same_count(keys: [(Int, Int)], places: [Int], key: (Int, Int), place: Int) {
  require places.size == keys.size
  require every a in 0..keys.size { (places[a] < place) == (keys[a] < key) }
  claim places.count(other => other < place) == keys.count(other => other < key)

  if keys.size > 0 {
    same_count(keys[..keys.size - 1], places[..keys.size - 1], key, place)
  }
}

pub proof fn sorting_keeps_numbering(sorted: [Int], places: [Int]) {
  require is_permutation(sorted, places), are_numbered(places)
  claim are_numbered(sorted)

  prove every place in sorted {
    sorted.count(other => other < place) == places.count(other => other < place)
  } by {
    permutation_filter(sorted, places, other => other < place)
  }
}
