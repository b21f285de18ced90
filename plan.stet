// Lists all the pairs that an audit tries, and where each came from.

import ./dataset_pairs
import ./made_up_pairs
import ./neighboring { Neighbors, Pair, can_differ }
import ./pair_set { PairSet }
import ./record_limits { Limits, is_within }
import ./trial { trial_values }

// The pairs from the caller's datasets come first, and each has an item in `sources`. That's the
// position of the earliest dataset that gave the pair, which is the pair's first dataset.
pub data Plan { pairs: List<Pair>, sources: List<Size> }

pub fn Plan.of(
  neighbors: Neighbors,
  limits: Limits,
  sizes: [Int],
  values: [F64],
  datasets: [List<F64>],
) -> Plan {
  require limits.is_valid(), sizes.all(size => size >= 1), values.all(value => limits.allows(value))
  claim if every dataset in datasets { is_within(dataset, limits) } {
    every pair in result.pairs { pair.is_fair(neighbors, limits) }
  }

  claim are_sourced(result.pairs, result.sources, datasets)

  claim if datasets.is_empty() {
    identical(result.pairs, made_up_pairs.neighboring_pairs(neighbors, limits, sizes, values))
  }

  // There's something to try whenever two datasets can differ.
  claim if (sizes.size > 0 or datasets.size > 0)
      and every dataset in datasets { dataset_pairs.is_usable(dataset, neighbors, limits) } {
    (result.pairs.size > 0) == can_differ(neighbors, limits)
  }

  made_up = made_up_pairs.neighboring_pairs(neighbors, limits, sizes, values)
  if datasets.is_empty() { return Plan { pairs: made_up, sources: [] } }

  trials = trial_values(limits, values)
  var tried = PairSet.new(), sources = List<Size>()

  // A repeat is the one that's dropped. So these go first, or a made-up 0 could stand in for a -0
  // that the caller gave.
  for source, dataset in datasets {
    invariant sources.size == tried.pairs.size and are_sourced(tried.pairs, sources, datasets)
    invariant if source > 0
        and dataset_pairs.is_usable(datasets[0], neighbors, limits)
        and can_differ(neighbors, limits) {
      tried.pairs.size > 0
    }

    spec had_pairs = tried.pairs.size > 0
    for done, pair in take dataset_pairs.pairs_from(dataset, neighbors, trials) {
      invariant sources.size == tried.pairs.size and are_sourced(tried.pairs, sources, datasets)
      invariant if had_pairs or done > 0 { tried.pairs.size > 0 }

      if tried.add(pair) { sources.push(source) }
    }
  }

  for pair in take made_up {
    invariant are_sourced(tried.pairs, sources, datasets)

    tried.add(pair)
  }

  Plan { pairs: tried.into_list(), sources }
}

// Whether each pair that has a source has that dataset first, bit for bit.
pub spec fn are_sourced(pairs: [Pair], sources: [Size], datasets: [List<F64>]) -> Bool {
  sources.size <= pairs.size and every at, source in sources {
    source < datasets.size and identical(pairs[at].first, datasets[source])
  }
}
