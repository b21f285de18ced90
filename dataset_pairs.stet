// Pairs one of the caller's datasets with its neighbors.

import ./neighboring { Neighbors, Pair, ends, with_record }
import ./record_limits { Limits, is_within }
import ./trial { are_distinct }

// The most positions of one dataset at which a record is removed or replaced.
pub const most_positions = 100

pub spec fn is_usable(dataset: [F64], neighbors: Neighbors, limits: Limits) -> Bool {
  is_within(dataset, limits) and (dataset.size > 0 or neighbors is :add_or_remove)
}

// Returns pairs that have the dataset first, and a neighbor second. A pair may come up twice.
pub fn pairs_from(dataset: [F64], neighbors: Neighbors, trials: [F64]) -> List<Pair> {
  claim every pair in result { identical(pair.first, dataset) }
  claim every limits: Limits {
    if is_within(dataset, limits) and is_within(trials, limits) {
      every pair in result { pair.is_fair(neighbors, limits) }
    }
  }

  claim if neighbors is :add_or_remove and trials.size > 0 { result.size > 0 }
  claim if dataset.size > 0 and trials.size > 1 and are_distinct(trials) { result.size > 0 }

  match neighbors {
    :add_or_remove => removals(dataset) + additions(dataset, trials)
    :replace => replacements(dataset, trials)
  }
}

fn removals(dataset: [F64]) -> List<Pair> {
  claim every pair in result { identical(pair.first, dataset) }
  claim every limits: Limits {
    if is_within(dataset, limits) {
      every pair in result { pair.is_fair(:add_or_remove, limits) }
    }
  }

  var pairs = List<Pair>()
  for at in positions(dataset) {
    var records = copy dataset
    _ = records.remove(at)
    pairs.push(Pair { first: dataset, second: records })
  }

  pairs
}

fn additions(dataset: [F64], trials: [F64]) -> List<Pair> {
  claim every pair in result { identical(pair.first, dataset) }
  claim every limits: Limits {
    if is_within(dataset, limits) and is_within(trials, limits) {
      every pair in result { pair.is_fair(:add_or_remove, limits) }
    }
  }

  claim result.size == 2 * trials.size

  var pairs = List<Pair>()
  for at in ends(dataset.size) {
    for added in trials {
      pairs.push(Pair { first: dataset, second: with_record(dataset, at, added) })
    }
  }

  pairs
}

fn replacements(dataset: [F64], trials: [F64]) -> List<Pair> {
  claim every pair in result { identical(pair.first, dataset) }
  claim every limits: Limits {
    if is_within(dataset, limits) and is_within(trials, limits) {
      every pair in result { pair.is_fair(:replace, limits) }
    }
  }

  claim if dataset.size > 0 and trials.size > 1 and trials[0] != trials[1] { result.size > 0 }

  var pairs = List<Pair>()
  for positions_done, at in positions(dataset) {
    invariant if positions_done > 0 and trials.size > 1 and trials[0] != trials[1] {
      pairs.size > 0
    }

    for trials_done, record in trials {
      invariant pairs.size > 0 or every earlier in 0..trials_done { trials[earlier] == dataset[at] }

      if record == dataset[at] { continue }
      var records = copy dataset
      records[at] = record
      pairs.push(Pair { first: dataset, second: records })
    }
  }

  pairs
}

// Returns the positions at which a record is removed or replaced. In a long dataset, they're spread
// evenly over the ranks of its records, from the lowest to the highest.
fn positions(dataset: [F64]) -> List<Size> {
  claim result.size == min(dataset.size, most_positions)
  claim every at in result { at < dataset.size }

  var all = List<Size>.filled_by(dataset.size, at => at)
  if dataset.size <= most_positions { return all }

  // The sort is stable, so ties stay in the order of their positions.
  all.sort_by(at => dataset[at])
  List.filled_by(most_positions, k => all[k * (dataset.size - 1) / (most_positions - 1)])
}
