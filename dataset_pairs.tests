fn neighbors_of(dataset: [F64], neighbors: Neighbors, trials: [F64]) -> List<List<F64>> {
  pairs_from(dataset, neighbors, trials).map(pair => pair.second)
}

test "each record is removed, and each trial value is added at both ends" {
  expect neighbors_of([3.0, 7.0], :add_or_remove, [9.0, 0.0])
    == [[7.0], [3.0], [9.0, 3.0, 7.0], [0.0, 3.0, 7.0], [3.0, 7.0, 9.0], [3.0, 7.0, 0.0]]
}

test "each record is replaced by each trial value that's a different number" {
  expect neighbors_of([-0.0, 7.0], :replace, [9.0, 0.0]) == [[9.0, 7.0], [0.0, 9.0], [0.0, 0.0]]
}

test "up to 100 records, every position is used" {
  size = each(0, 1, 99, 100)
  expect positions(List.filled_by(size, at => F64(-at))) == List<Size>.filled_by(size, at => at)
}

test "with 101 records, the second highest is left out" {
  used = positions(List.filled_by(101, at => F64(-at)))
  expect used.size == 100 and used[0] == 100 and used[99] == 0 and not used.has(1)
}

// A long list is sorted another way, which could put -0 before 0.
test "equal records are ranked by position, whichever zero they are" {
  size = each(199, 9_901)
  zeros = List.filled_by(size, at => if at % 3 == 0 { 0.0 } else { -0.0 })
  expect positions(zeros) == List<Size>.filled_by(100, k => k * (size / 99))
}

type Long = Int where 101 <= it <= 300

test "a long dataset's positions have evenly spread ranks" (size: Long, cycle: List<i8>) {
  if cycle.is_empty() { return }
  dataset = List.filled_by(size, at => F64(cycle[at % cycle.size]))
  ranks = positions(dataset).map(at => {
    dataset.count(record => record < dataset[at])
      + dataset[..at].count(record => record == dataset[at])
  })

  expect ranks == List.filled_by(100, k => k * (size - 1) / 99)
}
