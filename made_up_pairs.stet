// Makes up pairs of neighboring datasets, of each of the sizes that the caller asks for.

import ./neighboring { Neighbors, Pair, can_differ, ends, with_record }
import ./origins { Origin, PlannedPair }
import ./pair_set { PairSet }
import ./record_limits { Limits, is_within }
import ./trial { are_distinct, trial_values }

// The most steps between the limits that a spread of records takes. More would only make a report's
// datasets hard to read.
const spread_steps = 8

// Up to this many shared records, they're split between the limits in every possible way.
const most_to_split_fully = 10

// How the records that both datasets of a pair share are laid out. A split holds how many of them
// are at the low limit, and the rest are at the high one.
pub type Background = split(Int) | halfway | spread

// Returns the pairs to try, none of them twice. A size counts the records of the larger dataset.
// There are no pairs if a record has to be replaced and the limits allow only one value.
pub fn neighboring_pairs(
  neighbors: Neighbors,
  limits: Limits,
  sizes: [Int],
  values: [F64],
) -> List<PlannedPair> {
  require limits.is_valid(), sizes.all(size => size >= 1), values.all(value => limits.allows(value))
  claim every planned in result { planned.pair.is_fair(neighbors, limits) }
  claim every planned in result { planned.origin.source is none }

  // There's something to try whenever two datasets can differ, and only at the sizes asked for.
  claim result.is_empty() == (sizes.is_empty() or not can_differ(neighbors, limits))
  claim every planned in result { sizes.has(planned.pair.size()) }

  trials = trial_values(limits, values)
  var made = PairSet.new()
  spec has_pairs = can_differ(neighbors, limits)
  for sizes_done, size in sizes {
    for backgrounds_done, background in backgrounds(size - 1) {
      invariant (made.pairs.size > 0) == (has_pairs and (sizes_done > 0 or backgrounds_done > 0))

      others = background.records(limits, size - 1)
      for at in ends(others.size) {
        for pair in take pairs_around(others, at, neighbors, trials) {
          made.add(PlannedPair { pair, origin: Origin.made_up(size) })
        }
      }
    }
  }

  made.into_list()
}

// One record moves a mean most when the others are all at the far limit, and a quantile when
// they're split between the limits just at its rank.
pub fn backgrounds(size: Int) -> List<Background> {
  require size >= 0
  claim result.size > 0

  low_counts(size).map(lows => Background.split(lows)) + [:halfway, :spread]
}

fn Background.records(self, limits: Limits, size: Size) -> List<F64> {
  require limits.is_valid()
  claim is_within(result, limits)
  claim result.size == size

  match self {
    :split(lows) => List.filled_by(size, at => if at < lows { limits.low } else { limits.high })
    :halfway => List.filled(size, limits.value_at(0.5))
    :spread => List.filled_by(size, at => {
      step = at * (spread_steps + 1) / size
      limits.value_at(F64(step) / F64(spread_steps))
    })
  }
}

// Returns how many records to put at the low limit. An odd size has two halves, and which of them
// moves a median depends on how the function rounds its rank.
fn low_counts(size: Int) -> List<Int> {
  if size <= most_to_split_fully { return List.filled_by(size + 1, lows => lows) }
  [0, size / 2, size.ceil_div(2), size]
}

// Returns pairs that share `others`, and differ in a record at the position `at`.
fn pairs_around(others: [F64], at: Size, neighbors: Neighbors, trials: [F64]) -> List<Pair> {
  require at <= others.size
  claim every limits: Limits {
    if is_within(others, limits) and is_within(trials, limits) and are_distinct(trials) {
      every pair in result { pair.is_fair(neighbors, limits) }
    }
  }

  claim (result.size > 0) == (trials.size > if neighbors is :replace { 1 } else { 0 })
  claim every pair in result { pair.size() == others.size + 1 }

  var pairs = List<Pair>()
  match neighbors {
    :add_or_remove => for added in trials {
      pairs.push(Pair { first: with_record(others, at, added), second: others })
    }
    :replace => for done, one in trials {
      // The pairs' order decides which random numbers each gets, so a seed's report depends on it.
      for other in reverse trials[..done] {
        (higher, lower) = if one > other { (one, other) } else { (other, one) }
        pairs.push(Pair {
          first: with_record(others, at, higher),
          second: with_record(others, at, lower),
        })
      }
    }
  }

  pairs
}
