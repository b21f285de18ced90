// Tests that it doesn't matter where a size or a dataset is listed, as a user of the package sees
// it. In these audits, the search's first round scores every pair alike.
import noise_audit { Limits, Neighbors, Options, audit }
import random
import ./common { claimed, fewest_search_runs }

const limits = Limits { low: 0.0, high: 8.0 }

// No two of these sizes share a dataset. Each of my datasets has a mark of its own, twice over, so
// that all its neighbors have it too.
const sizes: List<Int> = [1, 3, 5, 7]
const marks = [0.25, 0.5, 0.75]

fn marked(mark: F64, more_records: Int) -> List<F64> {
  [mark, mark] + List.filled_by(more_records, at => F64(at % 8))
}

// Numbers the sizes from 0, and then my datasets.
fn origin_of(records: [F64]) -> Int {
  if marks.find_where(mark => records.has(mark)) is some(at) { return sizes.size + at }
  records.size / 2
}

// This differs between the two datasets of any pair.
fn exact_answer(records: [F64]) -> F64 { F64(records.size) + records.sum() }

type MoreRecords = Int where 0 <= it <= 40
type Lengths = List<MoreRecords> where it.size <= 3
type FirstRuns = Int where 1 <= it <= 3

// Everywhere else, the noise starts just after as many calls in a row as the first round makes.
test "the one size or dataset with no noise is found, whatever else is listed, and in any order" (
  neighbors: Neighbors,
  lengths: Lengths,
  first_runs: FirstRuns,
  seed: u64,
) {
  var rng = random.new(seed)
  var options = Options {
    neighbors,
    sizes,
    datasets: List.filled_by(lengths.size, at => marked(marks[at], lengths[at])),
    confirming_runs: 20,
  }

  rng.shuffle(edit options.sizes)
  rng.shuffle(edit options.datasets)
  options.search_runs = first_runs * fewest_search_runs(options, limits)

  leaky = rng.below(sizes.size + lengths.size)
  var latest = List<F64>(), in_a_row = 0
  found = audit((records, edit _) => {
    in_a_row = if records == latest { in_a_row + 1 } else { 1 }
    latest = records
    if origin_of(records) != leaky and in_a_row > first_runs { -1.0 } else { exact_answer(records) }
  }, claimed, limits, edit rng, options)

  expect origin_of(found.pair.first) == leaky and found.lower_bound == found.detection_limit
}

// Counts how often each origin's pair is reported, when no number of runs could break the tie.
fn wins(options: Options, noise_width: F64) -> List<Int> {
  var counts = List.filled(sizes.size + marks.size, 0)
  for seed in 0..400 {
    var rng = random.new(seed)
    found = audit(
      (records, edit noise) => exact_answer(records) + noise_width * noise.float(),
      claimed,
      limits,
      edit rng,
      options,
    )

    counts[origin_of(found.pair.first)] += 1
  }

  counts
}

const tied = Options {
  sizes: [1, 3],
  datasets: [marked(marks[0], 1), marked(marks[1], 1)],
  search_runs: 600,
  confirming_runs: 20,
}

// Two counts of the same chance differ with a standard deviation of at most 15.
test "when the runs can't break a tie, each size and dataset wins as often in either order" {
  noise_width = each(0.0, 0.01)
  listed = wins(tied, noise_width)
  reversed = wins(
    Options { ..tied, sizes: tied.sizes.reversed(), datasets: tied.datasets.reversed() },
    noise_width,
  )

  for origin, count in listed { expect (count - reversed[origin]).abs() <= 50 }
}

test "when a noisy function's pairs tie, the made-up ones win about as often as mine" {
  counts = wins(tied, 0.01)
  expect 150 <= counts[..sizes.size].sum() <= 250
}

test "a function with no noise anywhere gets a pair of mine, if one shows the leak" (
  neighbors: Neighbors,
  more_records: MoreRecords,
  first_runs: FirstRuns,
  is_mine_leaky: Bool,
  seed: u64,
) {
  var options = Options {
    neighbors,
    sizes,
    datasets: [marked(marks[0], 0), marked(marks[1], more_records)],
    confirming_runs: 20,
  }

  options.search_runs = first_runs * fewest_search_runs(options, limits)

  // NaN every time is no noise either.
  var rng = random.new(seed)
  found = audit((records, edit _) => {
    is_hidden = records.has(marks[0]) or (records.has(marks[1]) and not is_mine_leaky)
    if is_hidden { F64.nan() } else { exact_answer(records) }
  }, claimed, limits, edit rng, options)

  expect found.lower_bound == found.detection_limit
  expect if is_mine_leaky { found.source == 1 } else { found.source is none }
}
