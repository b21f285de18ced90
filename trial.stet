// Lists the trial values, which the record that differs is tried as.

import ./record_limits { Limits, is_within }

pub spec fn are_distinct(values: [F64]) -> Bool {
  every at in 0..values.size {
    every earlier in 0..at { values[earlier] != values[at] }
  }
}

// Returns the limits, the value halfway and the caller's values, in that order, without repeats.
pub fn trial_values(limits: Limits, values: [F64]) -> List<F64> {
  require limits.is_valid()
  claim result.size > 0
  claim if is_within(values, limits) {
    is_within(result, limits)
      and are_distinct(result)
      and (result.size > 1) == (limits.low < limits.high)
  }

  var usual: List<F64> = [limits.high]
  if limits.low < limits.high { usual.push(limits.low) }
  middle = limits.value_at(0.5)
  if limits.low < middle < limits.high { usual.push(middle) }
  usual + ascending(values.filter(value => limits.low < value < limits.high and value != middle))
}

// Returns the numbers in ascending order, each once.
fn ascending(numbers: [F64]) -> List<F64> {
  claim every number in result {
    any given in numbers { identical(number, given) }
  }

  claim every at in 0..result.size {
    every earlier in 0..at { result[earlier] < result[at] }
  }

  var kept = List<F64>()
  for number in numbers.sorted() {
    if kept.is_empty() or kept[kept.size - 1] < number { kept.push(number) }
  }

  kept
}
