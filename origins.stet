// Keeps each pair together with where it came from, from when it's made until one is chosen.

import ./neighboring { Pair }

pub data PlannedPair { pair: Pair, origin: Origin }

pub data Origin {
  // The position of the caller's earliest dataset that gave the pair, which is then the pair's
  // first dataset. A report names it. It's none if the pair was made up.
  source: Size?,
  // The pairs of one size, or of one of the caller's datasets, share this, and take turns with the
  // other groups in a tie. That mustn't depend on how the lists are ordered, as a position does. So
  // it's the size, or the dataset's fingerprint.
  group: u64,
}

pub fn Origin.made_up(size: Int) -> Origin { Origin { source: none, group: u64(size) } }

pub fn Origin.is_made_up(self) -> Bool { @source is none }

// Whether the pair's source, if it has one, is its first dataset, bit for bit.
pub spec fn PlannedPair.has_true_source(self, datasets: [List<F64>]) -> Bool {
  if @origin.source is some(source) {
    source < datasets.size and identical(@pair.first, datasets[source])
  } else {
    true
  }
}
