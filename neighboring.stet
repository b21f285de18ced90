// Says what a pair of neighboring datasets is, and how a record is added to make one.

import ./record_limits { Limits, is_within }

// What it means for two datasets to differ by one record.
pub type Neighbors = add_or_remove | replace

pub data Pair { first: List<F64>, second: List<F64> }

pub fn Pair.swapped(self) -> Pair {
  claim identical(result.first, @second) and identical(result.second, @first)

  Pair { first: @second, second: @first }
}

// The records of the larger dataset.
pub spec fn Pair.size(self) -> Int { max(@first.size, @second.size) }

// Whether the datasets differ by exactly one record, and have only records within the limits.
pub spec fn Pair.is_fair(self, neighbors: Neighbors, limits: Limits) -> Bool {
  differ_by_one = match neighbors {
    :add_or_remove => has_one_more(@first, @second) or has_one_more(@second, @first)
    :replace => has_one_replaced(@first, @second)
  }

  differ_by_one and is_within(@first, limits) and is_within(@second, limits)
}

spec fn has_one_more(larger: [F64], smaller: [F64]) -> Bool {
  any at in 0..larger.size { identical(larger.without(at), smaller) }
}

spec fn has_one_replaced(first: [F64], second: [F64]) -> Bool {
  first.size == second.size and any at in 0..first.size {
    first[at] != second[at] and identical(first.without(at), second.without(at))
  }
}

pub spec fn can_differ(neighbors: Neighbors, limits: Limits) -> Bool {
  neighbors is :add_or_remove or limits.low < limits.high
}

// Returns the positions at which a record is added to this many others. A function that cuts its
// input short, or weights it by order, treats the two ends differently.
pub fn ends(size: Int) -> [Int; 2] { [0, size] }

pub fn with_record(others: [F64], at: Size, record: F64) -> List<F64> {
  require at <= others.size
  claim result.size == others.size + 1
  claim identical(result[at], record) and identical(result.without(at), others)

  // A copy would have no room for the record, and would then grow by more than it needs.
  var records = List<F64>()
  records.reserve(others.size + 1)
  records.extend(others)
  records.insert(at, record)
  records
}
