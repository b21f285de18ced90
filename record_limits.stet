// Says which records a dataset may have.

// The values that a record may have, including both ends.
pub data Limits { low: F64, high: F64, whole_numbers: Bool = false }

pub fn Limits.is_valid(self) -> Bool {
  claim result == (@low.is_finite() and @high.is_finite() and is_within([@low, @high], self))

  @low.is_finite() and @high.is_finite() and @allows(@low) and @allows(@high)
}

pub fn Limits.allows(self, record: F64) -> Bool {
  @low <= record <= @high and (not @whole_numbers or record.floor() == record)
}

// Returns the position of the first record that isn't allowed.
pub fn Limits.find_disallowed(self, records: [F64]) -> Int? {
  claim (result is none) == is_within(records, self)

  records.find_where(record => not @allows(record))
}

// Returns the allowed value that's nearest to this fraction of the way from low to high.
pub fn Limits.value_at(self, fraction: F64) -> F64 {
  require @is_valid()
  claim @allows(result)

  // The ends are weighted separately, since high - low may overflow.
  exact = @low * (1.0 - fraction) + @high * fraction
  value = if @whole_numbers { exact.round() } else { exact }

  // Rounding can land just outside.
  if value >= @high { @high } else if value > @low { value } else { @low }
}

// This doesn't call `allows`, so that a slip there can't change the claims too.
pub spec fn is_within(records: [F64], limits: Limits) -> Bool {
  every record in records {
    limits.low <= record
      and record <= limits.high
      and if limits.whole_numbers { record.floor() == record }
  }
}
