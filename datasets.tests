fn pairs_of(neighbors: Neighbors, limits: Limits, sizes: [Int], seed: u64 = 1) -> List<Pair> {
  var rng = random.new(seed)
  neighboring_pairs(neighbors, limits, sizes, edit rng)
}

// Counts the records that have no partner in the other dataset, whatever their order.
fn unmatched_records(pair: Pair) -> Int {
  var rest = copy pair.second, unmatched = 0
  for record in pair.first {
    if rest.find(record) is some(at) { _ = rest.remove(at) } else { unmatched += 1 }
  }

  unmatched + rest.size
}

test "the smallest pairs add a record to an empty dataset" {
  expect pairs_of(:add_or_remove, Limits { low: 0.0, high: 10.0 }, [1]) == [
    Pair { first: [10.0], second: [] },
    Pair { first: [0.0], second: [] },
    Pair { first: [5.0], second: [] },
  ]
}

test "a record that's 0 or 1 is never replaced by a half, or by itself" {
  bits = Limits { low: 0.0, high: 1.0, whole_numbers: true }
  expect pairs_of(:replace, bits, [1]) == [Pair { first: [1.0], second: [0.0] }]
}

test "a single allowed value can be added, but not replaced" {
  limits = Limits { low: 0.1, high: 0.1 }
  expect pairs_of(:add_or_remove, limits, [2]) == [Pair { first: [0.1, 0.1], second: [0.1] }]
  expect pairs_of(:replace, limits, [2]).is_empty()
}

test "one pair moves the median from limit to limit" {
  pairs = pairs_of(:replace, Limits { low: 0.0, high: 8.0 }, [5])
  expect pairs.any(pair => pair.first.sorted()[2] == 8.0 and pair.second.sorted()[2] == 0.0)
}

test "every pair differs by one record, and keeps to its size and its limits" (seed: u64) {
  neighbors = each(Neighbors.all)
  limits = each(
    Limits { low: -3.0, high: 4.0, whole_numbers: true },
    Limits { low: 0.1, high: F64(0.1).nextafter(1.0) },
    Limits { low: -F64.max_value(), high: F64.max_value() },
  )

  size = each(1, 2, 7)
  pairs = pairs_of(neighbors, limits, [size], seed)
  expect not pairs.is_empty()
  for pair in pairs {
    expect pair.first.size == size
    expect pair.second.size == if neighbors is :replace { size } else { size - 1 }
    expect unmatched_records(pair) == if neighbors is :replace { 2 } else { 1 }
    for record in pair.first + pair.second {
      expect limits.low <= record <= limits.high
      expect not limits.whole_numbers or record.floor() == record
    }
  }
}

test "limits have to be finite, in order, and whole if the records are" {
  expect not each(
    Limits { low: 1.0, high: 0.0 },
    Limits { low: F64.nan(), high: 0.0 },
    Limits { low: 0.0, high: F64.infinity() },
    Limits { low: 0.5, high: 2.0, whole_numbers: true },
  ).is_valid()
}
