// Collects pairs of datasets, and leaves out those that come up again.

import splitmix
import ./neighboring { Pair }
import ./origins { PlannedPair }

// No two pairs have the same datasets, in either order. Records are compared as numbers.
pub type PairSet {
  // These are in the order that they were added.
  pub readonly pairs: List<PlannedPair> = [],
  // Each pair's position, under its fingerprint. If that's taken, it's under the next free number.
  positions: Map<u64, Size> = Map(),
}

pub fn PairSet.new() -> PairSet { PairSet {} }

// Returns whether the pair was new. One that comes up again keeps its first origin.
pub fn PairSet.add(edit self, take planned: PlannedPair) -> ignorable Bool {
  (first, second) = (fingerprint(planned.pair.first), fingerprint(planned.pair.second))
  @add_fingerprinted(planned, first, second)
}

// Does the same without reading long datasets again, if their fingerprints are already known.
pub fn PairSet.add_fingerprinted(
  edit self,
  take planned: PlannedPair,
  first: u64,
  second: u64,
) -> ignorable Bool {
  claim identical(@pairs, if result { old @pairs + [planned] } else { old @pairs })
  claim if not result {
    any kept in @pairs { is_same(kept.pair, planned.pair) }
  }

  var key = first +% second
  while @positions.get(key) is some(at) {
    if is_same(@pairs[at].pair, planned.pair) { return false }
    key = key +% 1
  }

  @positions[key] = @pairs.size
  @pairs.push(planned)
  true
}

pub fn PairSet.into_list(take self) -> List<PlannedPair> { take @pairs }

fn is_same(one: Pair, other: Pair) -> Bool {
  one == other or (one.first == other.second and one.second == other.first)
}

pub fn fingerprint(records: [F64]) -> u64 {
  var hash = u64(records.size)
  for record in records {
    // 0 and -0 are the same record, but have different bits.
    bits = if record == 0.0 { 0 } else { record.bits() }
    mixed = (hash ^ bits) *% 0x9e37_79b9_7f4a_7c15
    hash = mixed ^ (mixed >> 29)
  }

  // The loop is nearly linear in the last record. Without this, pairs such as 1 and 4, and 2 and 3,
  // would often have fingerprints with the same sum.
  splitmix.mix(hash)
}
