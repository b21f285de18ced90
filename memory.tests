import ./datasets { Limits }
import ./plan { Plan }

const limits = Limits { low: 0.0, high: 1_000.0 }

test "the usual trial values need what they always did, whatever the search runs" {
  search_runs = each(0, 1, 30_000)
  expect most_bytes(each(Neighbors.all), [1, 4], each(1, 2, 3), [], search_runs)
    == 700 * (1 + 4) + 32 * search_runs
}

type Few = Int where 0 <= it <= 6
type Length = Int where 1 <= it <= 130
type Lengths = List<Length> where it.size <= 2

test "the estimate covers the records of every pair, and the fewest search runs" (
  neighbors: Neighbors,
  sizes: Lengths,
  value_count: Few,
  lengths: Lengths,
) {
  values = List.filled_by(value_count, at => F64(at) + 0.5)
  given = lengths.map(length => List.filled_by(length, at => F64(at + 1)))
  pairs = Plan.of(neighbors, limits, sizes, values, given).pairs
  fewest = search.fewest_runs(pairs.size)

  bytes = most_bytes(neighbors, sizes, 3 + value_count, given, fewest)
  expect bytes >= 8 * pairs.sum(pair => pair.first.size + pair.second.size) + 32 * fewest
  if value_count > 0 or not given.is_empty() {
    expect most_bytes(neighbors, sizes, 3 + value_count, given, 0) == bytes
  }
}

test "no number of values and records overflows the estimate" {
  trial_count = each(1 << 20, 1 << 28, 1 << 48)
  sizes = List.filled(each(1, 1_000), each(1 << 30, Int.max_value()))
  expect most_bytes(each(Neighbors.all), sizes, trial_count, [[1.0]], Int.max_value())
    > Int.max_value()
}
