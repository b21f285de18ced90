test "the limits are just outside ones that were worked out to 60 digits" {
  (hits, runs, risk, lowest, highest) = each(
    (5, 10, 0.025, 0.18708602844739852, 0.8129139715526015),
    (1, 20, 0.025, 0.0012650894979498036, 0.24873276277202777),
    (81, 263, 0.025, 0.25273674558527115, 0.36762192260135135),
    (3, 1_000, 1e-9, 1.8197653186989264e-06, 0.028775592774300758),
    (1, 1_000, 1e-16, 1e-19, 0.0397763735681889),
    (73_106, 200_000, 0.005, 0.36275696591210177, 0.36830943824568485),
    (2_500_000, 5_000_000, 0.025, 0.4995616388358608, 0.5004383611641392),
    (40, 1_000_000_000, 0.025, 2.8576586590721756e-08, 5.446864656994026e-08),
  )

  // The allowance for rounding grows with the runs.
  tolerance = 1e-11 + 1e-13 * F64(runs)
  expect lowest * (1.0 - tolerance) <= lowest_chance(hits, runs, risk) <= lowest
  expect highest <= highest_chance(hits, runs, risk) <= highest * (1.0 + tolerance)
}

test "an event that never or always happened has the limits of the closed formula" {
  runs = each(1, 2, 30, 100_000)
  limit = F64(0.025).pow(1.0 / F64(runs))
  expect lowest_chance(0, runs, 0.025) == 0.0
  expect highest_chance(runs, runs, 0.025) == 1.0
  expect lowest_chance(runs, runs, 0.025).is_near(limit, 1e-11)
  expect highest_chance(0, runs, 0.025).is_near(1.0 - limit, 1e-11)
}

test "the limits surround the observed rate, and rise with it" (hits: u16, misses: u16) {
  risk = each(0.5, 0.025, 1e-16)
  runs = Int(hits) + Int(misses) + 1
  lowest = lowest_chance(hits, runs, risk)
  highest = highest_chance(hits, runs, risk)
  expect 0.0 <= lowest <= F64(hits) / F64(runs) <= highest <= 1.0
  expect lowest < lowest_chance(Int(hits) + 1, runs, risk)
  expect highest <= highest_chance(Int(hits) + 1, runs, risk)
}
