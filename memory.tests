import ./origins { PlannedPair }
import ./plan
import ./record_limits { Limits }

const limits = Limits { low: 0.0, high: 1_000.0 }

test "with no values or datasets, only the sizes and the search runs that were asked for count" {
  search_runs = each(0, 1, 30_000)
  expect most_bytes(each(Neighbors.all), [1, 4], each(1, 2, 3), [], search_runs)
    == 700 * (1 + 4) + 32 * search_runs
}

test "the places that are counted for a size are both ends of each background" {
  (size, backgrounds) = each((1, 3), (2, 4), (11, 13), (12, 6), (13, 6), (100, 6))
  expect place_count(size) == 2 * backgrounds
}

type Few = Int where 0 <= it <= 6
type Length = Int where 1 <= it <= 130
type Lengths = List<Length> where it.size <= 2

fn record_count(pairs: [PlannedPair]) -> Int {
  pairs.sum(planned => planned.pair.first.size + planned.pair.second.size)
}

// The sizes' own pairs are left to their 700 bytes a record, which the last test looks at.
test "the estimate covers the records of every added pair, and the fewest search runs" (
  neighbors: Neighbors,
  sizes: Lengths,
  value_count: Few,
  lengths: Lengths,
) {
  values = List.filled_by(value_count, at => F64(at) + 0.5)
  datasets = lengths.map(length => List.filled_by(length, at => F64(at + 1)))
  pairs = plan.all_pairs(neighbors, limits, sizes, values, datasets)
  fewest = search.fewest_runs(pairs.size)

  bytes = most_bytes(neighbors, sizes, 3 + value_count, datasets, fewest)
  added_records = record_count(pairs)
    - record_count(made_up_pairs.neighboring_pairs(neighbors, limits, sizes, []))
  expect bytes >= 700 * sizes.sum(size => Int(size)) + 8 * added_records + 32 * fewest
  if value_count > 0 or not datasets.is_empty() {
    expect most_bytes(neighbors, sizes, 3 + value_count, datasets, 0) == bytes
  }
}

test "no number of values and records overflows the estimate" {
  trial_count = each(1 << 20, 1 << 28, 1 << 48)
  sizes = List.filled(each(1, 1_000), each(1 << 30, Int.max_value()))
  expect most_bytes(each(Neighbors.all), sizes, trial_count, [[1.0]], Int.max_value())
    > Int.max_value()
}

// For sizes up to 11, it can be a few KB short.
test "700 bytes a record is a little short of what a small size's pairs take" {
  expect 8 * record_count(made_up_pairs.neighboring_pairs(:replace, limits, [6], [])) == 4_608
  expect most_bytes(:replace, [6], 3, [], 0) == 4_200
}
