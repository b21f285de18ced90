// The sets of outputs that an audit counts.

// A range includes its ends, and either end may be infinite. NaN is in no range, but is an event of
// its own, since a function can leak by returning it on only one dataset, as a mean does.
pub type Event = range(F64, F64) | not_a_number

pub fn Event.has(self, output: F64) -> Bool {
  // The claims about counts use this function too, so it needs its own.
  claim if output.is_nan() {
    result == (self is :not_a_number)
  } else {
    result == (self is :range(low, high) and output >= low and output <= high)
  }

  match self {
    :range(low, high) => low <= output <= high
    :not_a_number => output.is_nan()
  }
}

pub Event is Shown {
  fn text(self) -> Text {
    :range(low, high) = self else return "output is NaN"
    if low == high { return "output = {low}" }
    match (low == -F64.infinity(), high == F64.infinity()) {
      (true, true) => "output isn't NaN"
      (true, false) => "output <= {high}"
      (false, true) => "output >= {low}"
      (false, false) => "{low} <= output <= {high}"
    }
  }
}
