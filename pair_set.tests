import ./made_up_pairs
import ./neighboring { Neighbors }
import ./origins { Origin }
import ./record_limits { Limits }

fn planned_pair(first: List<F64>, second: List<F64>, source: Size = 0) -> PlannedPair {
  PlannedPair { pair: Pair { first, second }, origin: Origin { source, group: 0 } }
}

test "a pair that comes up again is left out, in either order and with either zero" {
  var set = PairSet.new()
  expect set.add(planned_pair([-0.0, 1.0], [1.0]))
  expect not set.add(planned_pair([0.0, 1.0], [1.0]))
  expect not set.add(planned_pair([1.0], [0.0, 1.0]))
  expect set.add(planned_pair([1.0, 0.0], [1.0]))
  expect set.pairs.size == 2 and set.pairs[0].pair.first[0].bits() == F64(-0.0).bits()
}

test "two pairs with the same fingerprint are both kept, once each" {
  (one, other) = (planned_pair([1.0], []), planned_pair([2.0], []))
  var set = PairSet {
    pairs: [one],
    positions: Map.of_pairs([(fingerprint(other.pair.first) +% fingerprint(other.pair.second), 0)]),
  }

  expect set.add(other) and not set.add(other)
  expect set.pairs == [one, other]
}

type Bits = List<Bool> where it.size <= 2

test "a set agrees with a plain list" (drawn: List<(Bits, Bits)>) {
  var set = PairSet.new(), model = List<PlannedPair>()
  for source, (first, second) in drawn {
    planned = planned_pair(
      first.map(bit => if bit { 1.0 } else { 0.0 }),
      second.map(bit => if bit { 1.0 } else { -0.0 }),
      source,
    )

    is_new = model.all(kept => kept.pair != planned.pair and kept.pair != planned.pair.swapped())
    if is_new { model.push(planned) }
    expect set.add(planned) == is_new
  }

  expect set.into_list() == model
}

// Counts the pairs that found their own key taken. Adding such a pair compares it with others.
fn displaced_count(pairs: [PlannedPair]) -> Int {
  var set = PairSet.new()
  for planned in pairs { set.add(planned) }
  set.positions.count((key, at) => {
    key != fingerprint(set.pairs[at].pair.first) +% fingerprint(set.pairs[at].pair.second)
  })
}

test "the pairs of whole numbers, or of powers of two, don't crowd each other" {
  values =
    each(List.filled_by(200, at => F64(at + 1)), List.filled_by(200, at => F64(2.0).powi(at - 100)))

  limits = Limits { low: 0.0, high: values[199] }
  expect displaced_count(made_up_pairs.neighboring_pairs(:replace, limits, [1], values)) == 0
}

type Shift = Int where 0 <= it <= 56
type ShortSize = Int where 1 <= it <= 3

// Whole numbers, fractions and powers all have bits that rise in even steps. By chance alone, two
// of these few thousand keys would be the same in fewer than one run in 10^11.
test "no evenly spaced values crowd each other, wherever their bits differ" (
  neighbors: Neighbors,
  size: ShortSize,
  shift: Shift,
  is_negative: Bool,
) {
  sign = if is_negative { -1.0 } else { 1.0 }
  values = List.filled_by(24, at => sign * F64.from_bits(F64(1.0).bits() + (u64(at) << shift)))
  limits = Limits { low: -F64.max_value(), high: F64.max_value() }
  expect displaced_count(made_up_pairs.neighboring_pairs(neighbors, limits, [size], values)) == 0
}
