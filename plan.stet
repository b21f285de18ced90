// Lists all the pairs that an audit tries, and where each came from.

import ./datasets { Limits, Neighbors, Pair }
import ./pair_set { PairSet }
import ./supplied

// The pairs from the caller's datasets come first, and each has an item in `sources`. That's the
// position of the earliest dataset that gave the pair, which is the pair's first dataset.
pub data Plan { pairs: List<Pair>, sources: List<Size> }

pub fn Plan.of(
  neighbors: Neighbors,
  limits: Limits,
  sizes: [Int],
  values: [F64],
  given: [List<F64>],
) -> Plan {
  require limits.is_valid(), sizes.all(size => size >= 1), values.all(value => limits.allows(value))

  made_up = datasets.neighboring_pairs(neighbors, limits, sizes, values)
  if given.is_empty() { return Plan { pairs: made_up, sources: [] } }

  trials = datasets.trial_values(limits, values)
  var tried = PairSet.new(), sources = List<Size>()

  // A repeat is the one that's dropped. So these go first, or a made-up 0 could stand in for a -0
  // that the caller gave.
  for source, dataset in given {
    for pair in take supplied.pairs_from(dataset, neighbors, trials) {
      if tried.add(pair) { sources.push(source) }
    }
  }

  for pair in take made_up { tried.add(pair) }
  Plan { pairs: tried.into_list(), sources }
}
