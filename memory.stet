// Works out about the most memory that an audit keeps, without building any of its pairs.

import ./dataset_pairs
import ./made_up_pairs
import ./neighboring { Neighbors }
import ./search

// Each size has dozens of datasets. This covers those that the usual trial values give, which
// change a record in up to three ways.
const bytes_per_record = 700
const usual_changes = 3

// The other pairs are counted one by one. This is what each takes, beside its records.
const bytes_per_pair = 400

const bytes_per_search_run = 32

// A pair counts each time that it might come up. The result stops at the largest i128.
pub fn most_bytes(
  neighbors: Neighbors,
  sizes: [Int],
  trial_count: Size,
  datasets: [List<F64>],
  search_runs: Int,
) -> i128 {
  require sizes.all(size => size >= 1)
  claim result >= bytes_per_search_run * search_runs

  changes = made_up_pairs.change_count(neighbors, trial_count)
  new_changes = max(changes - usual_changes, 0)
  bytes_per_change = sizes.sum(size => made_up_pairs.place_count(size) * pair_bytes(size))
  made_up_bytes = bytes_per_change.checked_mul(new_changes) else return i128.max_value()

  var pair_count: i128 = 0, dataset_bytes: i128 = 0
  for dataset in datasets {
    pairs = dataset_pairs.most_pairs(dataset.size, neighbors, trial_count)
    pair_count += pairs

    // Two more make room for ranking the records, and for the report's copy of a pair.
    dataset_bytes += (pairs + 2) * pair_bytes(dataset.size + 1)
  }

  // A negative search_runs is only refused later, so it mustn't make up for the datasets.
  var runs = max(search_runs, 0)

  // Many pairs need many runs. Otherwise a refusal could name runs that don't fit in memory.
  if made_up_bytes > 0 or dataset_bytes > 0 {
    pairs = pair_count + changes * sizes.sum(size => made_up_pairs.place_count(size))
    runs = max(runs, search.fewest_runs(Size.of(pairs) else return i128.max_value()))
  }

  usual_bytes = bytes_per_record * sizes.sum(size => i128(size))
  made_up_bytes.checked_add(usual_bytes + dataset_bytes + bytes_per_search_run * i128(runs))
    else i128.max_value()
}

fn pair_bytes(size: Int) -> i128 { bytes_per_pair + 2 * 8 * i128(size) }
