fn report_of(claimed: Privacy, first_hits: Int, second_hits: Int) -> Report {
  pair = Pair { first: [0.0, 0.0, 2.5], second: [0.0, 0.0] }
  counts = Counts { runs: 1000, first_hits, second_hits }
  judge(claimed, 0.95, pair, :range(2.0, F64.infinity()), counts)
}

test "a violation is reported with its evidence" {
  expect "{report_of(Privacy { epsilon: 1.0 }, 1000, 0)}" == """
    Violation: the confidence bound exceeds the claim.
    Claimed:        epsilon = 1, delta = 0
    Lower bound:    epsilon >= 5.6, with confidence 0.95
    Event:          output >= 2
    First dataset:  [0 (2 times), 2.5]
                    1,000 of 1,000 fresh runs gave the event
    Second dataset: [0 (2 times)]
                    0 of 1,000 fresh runs gave the event
    """
}

test "an observed ratio above the claim isn't enough for a violation" {
  report = report_of(Privacy { epsilon: 1.0 }, 300, 100)
  expect report.verdict is :no_violation_found
  expect "{report}".starts_with("No violation found. This is not proof that the claim holds.\n")
  expect not "{report}".contains("Warning")
}

test "a bound that equals the claim is no violation, and one just above it shows its digits" {
  bound = report_of(Privacy { epsilon: 1.0 }, 300, 100).lower_bound
  expect report_of(Privacy { epsilon: bound }, 300, 100).verdict is :no_violation_found

  report = report_of(Privacy { epsilon: bound.nextafter(0.0) }, 300, 100)
  expect report.verdict is :violation
  expect "{report}".contains("epsilon >= {bound},")
}

test "a claim that the runs could never refute gets a warning" {
  report = report_of(Privacy { epsilon: 6.0 }, 1000, 0)
  expect report.verdict is :no_violation_found
  expect "{report}".ends_with("since 1,000 runs can't show an epsilon above 5.6.")
}
