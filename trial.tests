test "the trial values are the limits, halfway and the caller's, without repeats" {
  limits = Limits { low: -4.0, high: 8.0 }
  expect trial_values(limits, []) == [8.0, -4.0, 2.0]
  expect trial_values(limits, [7.0, 0.0, 2.0, 1.0, -0.0, 7.0, 8.0])
    == [8.0, -4.0, 2.0, 0.0, 1.0, 7.0]
}
