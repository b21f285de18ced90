import ./neighboring { Pair }
import ./plan { Plan }
import ./record_limits { Limits }

const limits = Limits { low: 0.0, high: 1_000.0 }

test "the usual trial values need what they always did, whatever the search runs" {
  search_runs = each(0, 1, 30_000)
  expect most_bytes(each(Neighbors.all), [1, 4], each(1, 2, 3), [], search_runs)
    == 700 * (1 + 4) + 32 * search_runs
}

type Few = Int where 0 <= it <= 6
type Length = Int where 1 <= it <= 130
type Lengths = List<Length> where it.size <= 2

fn record_count(pairs: [Pair]) -> Int { pairs.sum(pair => pair.first.size + pair.second.size) }

// The usual pairs keep their 700 bytes a record, though that's a few KB short for sizes up to 11.
test "the estimate covers the records of every new pair, and the fewest search runs" (
  neighbors: Neighbors,
  sizes: Lengths,
  value_count: Few,
  lengths: Lengths,
) {
  values = List.filled_by(value_count, at => F64(at) + 0.5)
  datasets = lengths.map(length => List.filled_by(length, at => F64(at + 1)))
  pairs = Plan.of(neighbors, limits, sizes, values, datasets).pairs
  fewest = search.fewest_runs(pairs.size)

  bytes = most_bytes(neighbors, sizes, 3 + value_count, datasets, fewest)
  new_records = record_count(pairs)
    - record_count(made_up_pairs.neighboring_pairs(neighbors, limits, sizes, []))
  expect bytes >= 700 * sizes.sum(size => Int(size)) + 8 * new_records + 32 * fewest
  if value_count > 0 or not datasets.is_empty() {
    expect most_bytes(neighbors, sizes, 3 + value_count, datasets, 0) == bytes
  }
}

test "no number of values and records overflows the estimate" {
  trial_count = each(1 << 20, 1 << 28, 1 << 48)
  sizes = List.filled(each(1, 1_000), each(1 << 30, Int.max_value()))
  expect most_bytes(each(Neighbors.all), sizes, trial_count, [[1.0]], Int.max_value())
    > Int.max_value()
}

test "a small size with the usual values keeps its estimate, though its records take more" {
  expect 8 * record_count(made_up_pairs.neighboring_pairs(:replace, limits, [6], [])) == 4_608
  expect most_bytes(:replace, [6], 3, [], 0) == 4_200
}
