// Works out about the most memory that an audit keeps, without building any of its pairs.
//
// The estimate has a part for each option that takes memory: `sizes`, `values`, `datasets` and
// `search_runs`. A pair counts each time that it might come up.

import ./dataset_pairs
import ./made_up_pairs
import ./neighboring { Neighbors, ends }
import ./search

// This is for each record of each size. It covers the dozens of pairs that a size has without any
// `values`, when the limits and halfway change a record in up to three ways.
const bytes_per_size_record = 700
const changes_without_values = 3

// The pairs that `values` and `datasets` add are counted one by one. A record is in both datasets.
const bytes_per_pair = 400
const bytes_per_pair_record = 16

const bytes_per_search_run = 32

// The result stops at the largest i128.
pub fn most_bytes(
  neighbors: Neighbors,
  sizes: [Int],
  trial_count: Size,
  datasets: [List<F64>],
  search_runs: Int,
) -> i128 {
  require sizes.all(size => size >= 1)
  claim result >= bytes_per_search_run * search_runs

  too_many = i128.max_value()
  for_sizes = bytes_per_size_record * sizes.sum(size => i128(size))
  for_values = bytes_for_values(neighbors, sizes, trial_count) else return too_many
  for_datasets = datasets.sum(dataset => bytes_for_dataset(neighbors, dataset.size, trial_count))

  // Added pairs can need many runs, and a refusal shouldn't name more than would fit in memory. A
  // negative search_runs is only refused later, so it too is raised, or it would lower the total.
  fewest_runs = if for_values > 0 or for_datasets > 0 {
    search.fewest_runs(most_pairs(neighbors, sizes, trial_count, datasets) else return too_many)
  } else {
    0
  }

  for_search_runs = bytes_per_search_run * i128(max(search_runs, fewest_runs))
  for_values.checked_add(for_sizes + for_datasets + for_search_runs) else too_many
}

// Each change that `values` adds gives a pair at each place. Returns none if that overflows.
fn bytes_for_values(neighbors: Neighbors, sizes: [Int], trial_count: Size) -> i128? {
  added_changes = change_count(neighbors, trial_count) - changes_without_values
  if added_changes <= 0 { return 0 }
  sizes.sum(size => place_count(size) * bytes_for_pair(size)).checked_mul(added_changes)
}

fn bytes_for_dataset(neighbors: Neighbors, size: Size, trial_count: Size) -> i128 {
  // Two more pairs make room for ranking the records, and for the report's copy of a pair. A
  // neighbor may have one more record than the dataset.
  (neighbor_count(neighbors, size, trial_count) + 2) * bytes_for_pair(size + 1)
}

fn bytes_for_pair(size: Int) -> i128 { bytes_per_pair + bytes_per_pair_record * i128(size) }

// Returns the most pairs that an audit might try, or none if no list could hold that many.
fn most_pairs(
  neighbors: Neighbors,
  sizes: [Int],
  trial_count: Size,
  datasets: [List<F64>],
) -> Size? {
  made_up = change_count(neighbors, trial_count) * sizes.sum(size => place_count(size))
  Size.of(made_up + datasets.sum(dataset => neighbor_count(neighbors, dataset.size, trial_count)))
}

// Returns the places at which the made-up pairs of one size differ. Each is one end of one
// background, which has all the records but the one that differs.
fn place_count(size: Int) -> i128 {
  shared = size - 1
  i128(made_up_pairs.backgrounds(shared).size) * ends(shared).size
}

// Returns the ways in which the record at one of those places is changed. Each gives a pair.
fn change_count(neighbors: Neighbors, trial_count: Size) -> i128 {
  match neighbors {
    :add_or_remove => i128(trial_count)
    :replace => i128(trial_count) * i128(trial_count - 1) / 2
  }
}

// Returns the most neighbors that one of the caller's datasets is paired with.
fn neighbor_count(neighbors: Neighbors, size: Size, trial_count: Size) -> i128 {
  positions = i128(min(size, dataset_pairs.most_positions))
  match neighbors {
    :add_or_remove => positions + i128(trial_count) * ends(size).size
    :replace => positions * trial_count
  }
}
