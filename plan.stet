// Lists all the pairs that an audit tries: those from the caller's datasets, and the made-up ones.

import ./dataset_pairs
import ./made_up_pairs
import ./neighboring { Neighbors, can_differ }
import ./origins { Origin, PlannedPair }
import ./pair_set { PairSet, fingerprint }
import ./record_limits { Limits, is_within }
import ./trial { trial_values }

pub fn all_pairs(
  neighbors: Neighbors,
  limits: Limits,
  sizes: [Int],
  values: [F64],
  datasets: [List<F64>],
) -> List<PlannedPair> {
  require limits.is_valid(), sizes.all(size => size >= 1), values.all(value => limits.allows(value))
  claim if every dataset in datasets { is_within(dataset, limits) } {
    every planned in result { planned.pair.is_fair(neighbors, limits) }
  }

  claim every planned in result { planned.has_true_source(datasets) }

  claim if datasets.is_empty() {
    identical(result, made_up_pairs.neighboring_pairs(neighbors, limits, sizes, values))
  }

  // There's something to try whenever two datasets can differ.
  claim if (sizes.size > 0 or datasets.size > 0)
      and every dataset in datasets { dataset_pairs.is_usable(dataset, neighbors, limits) } {
    (result.size > 0) == can_differ(neighbors, limits)
  }

  made_up = made_up_pairs.neighboring_pairs(neighbors, limits, sizes, values)
  if datasets.is_empty() { return made_up }

  trials = trial_values(limits, values)
  fingerprints = datasets.map(dataset => fingerprint(dataset))
  known = Set.of(fingerprints)
  var tried = PairSet.new()

  // A repeat is the one that's dropped. So these go first, or a made-up 0 could stand in for a -0
  // that the caller gave.
  for source, dataset in datasets {
    invariant if source > 0
        and dataset_pairs.is_usable(datasets[0], neighbors, limits)
        and can_differ(neighbors, limits) {
      tried.pairs.size > 0
    }

    spec had_pairs = tried.pairs.size > 0
    for done, pair in take dataset_pairs.pairs_from(dataset, neighbors, trials) {
      invariant if had_pairs or done > 0 { tried.pairs.size > 0 }

      // If the neighbor is the caller's too, which of the two is the source depends on how they
      // were listed. So their pair is grouped with whichever has the lower fingerprint.
      (own, other) = (fingerprints[source], fingerprint(pair.second))
      origin = Origin { source, group: if known.has(other) { min(own, other) } else { own } }
      tried.add_fingerprinted(PlannedPair { pair, origin }, own, other)
    }
  }

  for planned in take made_up { tried.add(planned) }

  // A fair pair shows that two datasets can differ.
  prove if tried.pairs.size > 0 and tried.pairs[0].pair.is_fair(neighbors, limits) {
    can_differ(neighbors, limits)
  }

  tried.into_list()
}
