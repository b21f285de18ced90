fn pairs_for(neighbors: Neighbors, limits: Limits, sizes: [Int], values: [F64] = []) -> List<Pair> {
  neighboring_pairs(neighbors, limits, sizes, values).map(planned => planned.pair)
}

// Counts the records that have no partner in the other dataset, whatever their order.
fn unmatched_records(pair: Pair) -> Int {
  var rest = copy pair.second, unmatched = 0
  for record in pair.first {
    if rest.find(record) is some(at) { _ = rest.remove(at) } else { unmatched += 1 }
  }

  unmatched + rest.size
}

test "the smallest pairs add a record to an empty dataset" {
  expect pairs_for(:add_or_remove, Limits { low: 0.0, high: 10.0 }, [1]) == [
    Pair { first: [10.0], second: [] },
    Pair { first: [0.0], second: [] },
    Pair { first: [5.0], second: [] },
  ]
}

test "a record that's 0 or 1 is never replaced by a half, or by itself" {
  bits = Limits { low: 0.0, high: 1.0, whole_numbers: true }
  expect pairs_for(:replace, bits, [1]) == [Pair { first: [1.0], second: [0.0] }]
}

test "a single allowed value can be added, but not replaced" {
  limits = Limits { low: 0.1, high: 0.1 }
  expect pairs_for(:add_or_remove, limits, [2]) == [Pair { first: [0.1, 0.1], second: [0.1] }]
  expect pairs_for(:replace, limits, [2]).is_empty()
}

fn moves_rank(size: Int, rank: Int) -> Bool {
  pairs_for(:replace, Limits { low: 0.0, high: 8.0 }, [size])
    .any(pair => pair.first.sorted()[rank] == 8.0 and pair.second.sorted()[rank] == 0.0)
}

test "some pair moves a median from limit to limit, however its rank is rounded" {
  size = each(5, 10, 100, 101)
  expect moves_rank(size, size / 2) and moves_rank(size, (size - 1) / 2)
}

test "in a small dataset, some pair moves any quantile from limit to limit" {
  size = each(10, 11)
  expect moves_rank(size, each(0..size))
}

test "some pair has records that are spread between the limits" {
  expect pairs_for(:add_or_remove, Limits { low: 0.0, high: 8.0 }, [10])
    .any(pair => pair.second == [0.0, 1.0, 2.0, 3.0, 4.0, 5.0, 6.0, 7.0, 8.0])
}

test "the record that differs is tried at both ends, at each limit and halfway" {
  limits = Limits { low: 0.0, high: 8.0 }
  others = each<List<F64>>([0.0, 0.0], [0.0, 8.0], [8.0, 8.0], [4.0, 4.0])
  added = pairs_for(:add_or_remove, limits, [3])
  for record in [0.0, 4.0, 8.0] {
    expect added.has(Pair { first: [record] + others, second: others })
    expect added.has(Pair { first: others + [record], second: others })
  }

  replaced = pairs_for(:replace, limits, [3])
  for (one, other) in [(8.0, 0.0), (4.0, 0.0), (8.0, 4.0)] {
    expect replaced.has(Pair { first: [one] + others, second: [other] + others })
    expect replaced.has(Pair { first: others + [one], second: others + [other] })
  }
}

test "in a large dataset, the other records are tried all low and all high" {
  pairs = pairs_for(:add_or_remove, Limits { low: 0.0, high: 8.0 }, [100])
  others = List.filled(99, each(0.0, 8.0))
  expect pairs.any(pair => pair.second == others)
}

test "each size gets its own pairs once, however the sizes are listed" {
  (neighbors, limits) = (each(Neighbors.all), Limits { low: 0.0, high: 8.0 })
  pairs = pairs_for(neighbors, limits, [12, 1, 3, 12, 1])
  expect pairs == [12, 1, 3].flat_map(size => pairs_for(neighbors, limits, [size]))
  expect pairs.all(pair => pairs.count(other => other == pair) == 1)
}

test "every pair differs by one record, and keeps to its size and its limits" {
  neighbors = each(Neighbors.all)
  limits = each(
    Limits { low: -3.0, high: 4.0, whole_numbers: true },
    Limits { low: 0.1, high: F64(0.1).nextafter(1.0) },
    Limits { low: -F64.max_value(), high: F64.max_value() },
  )

  size = each(1, 2, 7, 11, 12, 41)
  pairs = pairs_for(neighbors, limits, [size])
  expect not pairs.is_empty()
  for pair in pairs {
    expect pair.first.size == size
    expect pair.second.size == if neighbors is :replace { size } else { size - 1 }
    expect unmatched_records(pair) == if neighbors is :replace { 2 } else { 1 }
    for record in pair.first + pair.second {
      expect limits.low <= record <= limits.high
      expect not limits.whole_numbers or record.floor() == record
    }
  }
}

test "a caller's value is added, or set against each other trial value, in the usual order" {
  limits = Limits { low: 0.0, high: 10.0 }
  expect pairs_for(:add_or_remove, limits, [1], [3.0])
    == [10.0, 0.0, 5.0, 3.0].map(added => Pair { first: [added], second: [] })
  expect pairs_for(:replace, limits, [1], [3.0])
    == [(10.0, 0.0), (5.0, 0.0), (10.0, 5.0), (5.0, 3.0), (3.0, 0.0), (10.0, 3.0)].map(
      ((one, other)) => Pair { first: [one], second: [other] }
    )
}
