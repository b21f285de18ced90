test "a range has its ends, and never NaN" {
  event = Event.range(1.0, F64.infinity())
  expect event.has(1.0) and event.has(F64.infinity())
  expect not event.has(0.999) and not event.has(F64.nan())
  expect Event.not_a_number.has(F64.nan()) and not Event.not_a_number.has(F64.infinity())
}

test "an event is written as a condition on the output" {
  infinity = F64.infinity()
  expect "{Event.range(1.5, 2.0)}" == "1.5 <= output <= 2"
  expect "{Event.range(3.0, 3.0)}" == "output = 3"
  expect "{Event.range(-infinity, 2.0)}" == "output <= 2"
  expect "{Event.range(2.0, infinity)}" == "output >= 2"
  expect "{Event.range(-infinity, infinity)}" == "output isn't NaN"
  expect "{Event.not_a_number}" == "output is NaN"
}

// Rounding an edge would name a different event from the one that was counted.
test "an event's edges are written in full" {
  (low, high) = (0.30000000000000004, 498.7648871029678)
  expect "{Event.range(low, high)}" == "0.30000000000000004 <= output <= 498.7648871029678"
  expect "{Event.range(low, low)}" == "output = 0.30000000000000004"
  expect "{Event.range(low, F64.infinity())}" == "output >= 0.30000000000000004"
  expect "{Event.range(-F64.infinity(), high)}" == "output <= 498.7648871029678"
}
