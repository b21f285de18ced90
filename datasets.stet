// Makes up the pairs of neighboring datasets that a function is tried on.

import ./pair_set { PairSet }

// The most steps between the limits that a spread of records takes. More would only make a report's
// datasets hard to read.
const spread_steps = 8

// Up to this many shared records, they're split between the limits in every possible way.
const most_to_split_fully = 10

// What it means for two datasets to differ by one record.
pub type Neighbors = add_or_remove | replace

// The values that a record may have, including both ends.
pub data Limits { low: F64, high: F64, whole_numbers: Bool = false }

pub fn Limits.is_valid(self) -> Bool {
  claim result == (@low.is_finite() and @high.is_finite() and is_within([@low, @high], self))

  @low.is_finite() and @high.is_finite() and @allows(@low) and @allows(@high)
}

pub fn Limits.allows(self, record: F64) -> Bool {
  @low <= record <= @high and (not @whole_numbers or record.floor() == record)
}

// Returns the position of the first record that isn't allowed.
pub fn Limits.find_disallowed(self, records: [F64]) -> Int? {
  claim (result is none) == is_within(records, self)

  records.find_where(record => not @allows(record))
}

// Returns the allowed value that's nearest to this fraction of the way from low to high.
fn Limits.value_at(self, fraction: F64) -> F64 {
  require @is_valid()
  claim @allows(result)

  // The ends are weighted separately, since high - low may overflow.
  exact = @low * (1.0 - fraction) + @high * fraction
  value = if @whole_numbers { exact.round() } else { exact }

  // Rounding can land just outside.
  if value >= @high { @high } else if value > @low { value } else { @low }
}

pub data Pair { first: List<F64>, second: List<F64> }

pub fn Pair.swapped(self) -> Pair {
  claim identical(result.first, @second) and identical(result.second, @first)

  Pair { first: @second, second: @first }
}

// The records of the larger dataset.
pub spec fn Pair.size(self) -> Int { max(@first.size, @second.size) }

// Whether the datasets differ by exactly one record, and have only records within the limits.
pub spec fn Pair.is_fair(self, neighbors: Neighbors, limits: Limits) -> Bool {
  differ_by_one = match neighbors {
    :add_or_remove => has_one_more(@first, @second) or has_one_more(@second, @first)
    :replace => has_one_replaced(@first, @second)
  }

  differ_by_one and is_within(@first, limits) and is_within(@second, limits)
}

spec fn has_one_more(larger: [F64], smaller: [F64]) -> Bool {
  any at in 0..larger.size { identical(larger.without(at), smaller) }
}

spec fn has_one_replaced(first: [F64], second: [F64]) -> Bool {
  first.size == second.size and any at in 0..first.size {
    first[at] != second[at] and identical(first.without(at), second.without(at))
  }
}

// This doesn't call `allows`, so that a slip there can't change the claims too.
pub spec fn is_within(records: [F64], limits: Limits) -> Bool {
  every record in records {
    limits.low <= record
      and record <= limits.high
      and if limits.whole_numbers { record.floor() == record }
  }
}

pub spec fn can_differ(neighbors: Neighbors, limits: Limits) -> Bool {
  neighbors is :add_or_remove or limits.low < limits.high
}

pub spec fn are_distinct(values: [F64]) -> Bool {
  every at in 0..values.size {
    every earlier in 0..at { values[earlier] != values[at] }
  }
}

// Returns what the record that differs is tried as, without repeats. The limits come first.
pub fn trial_values(limits: Limits, values: [F64]) -> List<F64> {
  require limits.is_valid()
  claim result.size > 0
  claim if is_within(values, limits) {
    is_within(result, limits)
      and are_distinct(result)
      and (result.size > 1) == (limits.low < limits.high)
  }

  var usual: List<F64> = [limits.high]
  if limits.low < limits.high { usual.push(limits.low) }
  middle = limits.value_at(0.5)
  if limits.low < middle < limits.high { usual.push(middle) }
  usual + ascending(values.filter(value => limits.low < value < limits.high and value != middle))
}

// Returns the numbers in ascending order, each once.
fn ascending(numbers: [F64]) -> List<F64> {
  claim every number in result {
    any given in numbers { identical(number, given) }
  }

  claim every at in 0..result.size {
    every earlier in 0..at { result[earlier] < result[at] }
  }

  var kept = List<F64>()
  for number in numbers.sorted() {
    if kept.is_empty() or kept[kept.size - 1] < number { kept.push(number) }
  }

  kept
}

// Returns the pairs to try, none of them twice. A size counts the records of the larger dataset.
// There are no pairs if a record has to be replaced and the limits allow only one value.
pub fn neighboring_pairs(
  neighbors: Neighbors,
  limits: Limits,
  sizes: [Int],
  values: [F64] = [],
) -> List<Pair> {
  require limits.is_valid(), sizes.all(size => size >= 1), values.all(value => limits.allows(value))
  claim every pair in result { pair.is_fair(neighbors, limits) }

  // There's something to try whenever two datasets can differ, and only at the sizes asked for.
  claim result.is_empty() == (sizes.is_empty() or not can_differ(neighbors, limits))
  claim every pair in result { sizes.has(pair.size()) }

  trials = trial_values(limits, values)
  var made = PairSet.new()
  spec has_pairs = can_differ(neighbors, limits)
  for sizes_done, size in sizes {
    for backgrounds_done, others in backgrounds(limits, size - 1) {
      invariant (made.pairs.size > 0) == (has_pairs and (sizes_done > 0 or backgrounds_done > 0))

      // A function that cuts its input short, or weights it by order, treats the ends differently.
      for at in [0, others.size] {
        for pair in take pairs_around(others, at, neighbors, trials) { made.add(pair) }
      }
    }
  }

  made.into_list()
}

// Returns the most places that a record differs at, among the pairs of one size. Each is one end
// of one background.
pub fn place_count(size: Int) -> i128 {
  require size >= 1

  splits = low_counts(min(size - 1, most_to_split_fully + 1)).size
  2 * i128(splits + 2)
}

// Returns how many pairs each of those places gives.
pub fn change_count(neighbors: Neighbors, trial_count: Size) -> i128 {
  match neighbors {
    :add_or_remove => i128(trial_count)
    :replace => i128(trial_count) * i128(trial_count - 1) / 2
  }
}

// Returns lists of the records that both datasets of a pair share. One record moves a mean most
// when the others are all at the far limit, and a quantile when they're split between the limits
// just at its rank.
fn backgrounds(limits: Limits, size: Size) -> List<List<F64>> {
  require limits.is_valid()
  claim every records in result { is_within(records, limits) }
  claim result.size > 0 and every records in result { records.size == size }

  splits = low_counts(size).map(lows => {
    List.filled_by(size, at => if at < lows { limits.low } else { limits.high })
  })

  spread = List.filled_by(size, at => {
    step = at * (spread_steps + 1) / size
    limits.value_at(F64(step) / F64(spread_steps))
  })

  splits + [List.filled(size, limits.value_at(0.5)), spread]
}

// Returns how many records to put at the low limit. An odd size has two halves, and which of them
// moves a median depends on how the function rounds its rank.
fn low_counts(size: Size) -> List<Int> {
  if size <= most_to_split_fully { return List.filled_by(size + 1, lows => lows) }
  [0, size / 2, size.ceil_div(2), size]
}

// Returns pairs that share `others`, and differ in a record at the position `at`.
fn pairs_around(others: [F64], at: Size, neighbors: Neighbors, trials: [F64]) -> List<Pair> {
  require at <= others.size
  claim every limits: Limits {
    if is_within(others, limits) and is_within(trials, limits) and are_distinct(trials) {
      every pair in result { pair.is_fair(neighbors, limits) }
    }
  }

  claim (result.size > 0) == (trials.size > if neighbors is :replace { 1 } else { 0 })
  claim every pair in result { pair.size() == others.size + 1 }

  var pairs = List<Pair>()
  match neighbors {
    :add_or_remove => for added in trials {
      pairs.push(Pair { first: with_record(others, at, added), second: others })
    }
    :replace => for done, one in trials {
      // The pairs' order decides which random numbers each gets, so a seed's report depends on it.
      for other in reverse trials[..done] {
        (higher, lower) = if one > other { (one, other) } else { (other, one) }
        pairs.push(Pair {
          first: with_record(others, at, higher),
          second: with_record(others, at, lower),
        })
      }
    }
  }

  pairs
}

pub fn with_record(others: [F64], at: Size, record: F64) -> List<F64> {
  require at <= others.size
  claim result.size == others.size + 1
  claim identical(result[at], record) and identical(result.without(at), others)

  // A copy would have no room for the record, and would then grow by more than it needs.
  var records = List<F64>()
  records.reserve(others.size + 1)
  records.extend(others)
  records.insert(at, record)
  records
}
