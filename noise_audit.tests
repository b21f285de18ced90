// The first things that a caller sees. Each other subject has a file in tests/.
import ./test/helpers { laplace }
import ./tests/common { Broken, claimed, quick, unit }

// The true epsilon is 1 / scale.
fn audit_sum(scale: F64, seed: u64 = 1) -> Report {
  var rng = random.new(seed)
  audit(
    (records, edit noise) => records.sum() + laplace(scale, edit noise),
    claimed,
    unit,
    edit rng,
    quick,
  )
}

test "a sum with enough noise gets a bound just under its epsilon" {
  found = audit_sum(1.0)
  expect found.verdict is :no_violation_found and 0.75 < found.lower_bound <= 1.0
}

test "a sum with half the noise is a violation" {
  found = audit_sum(0.5)
  expect found.verdict is :violation and 1.6 < found.lower_bound <= 2.0
}

test "the defaults are those that README.md promises" {
  expect Options {} == Options {
    neighbors: :add_or_remove,
    confidence: 0.99,
    sizes: [1, 2, 10, 100],
    search_runs: 2_000_000,
    confirming_runs: 250_000,
    memory_limit: 8_000_000_000,
    values: [],
    datasets: [],
  }

  expect Privacy { epsilon: 1.0 }.delta == 0.0
  expect not Limits { low: 0.0, high: 1.0 }.whole_numbers
}

test "a seed repeats its audit" {
  expect "{audit_sum(1.0, 7)}" == "{audit_sum(1.0, 7)}"
  expect audit_sum(1.0, 7).counts != audit_sum(1.0, 8).counts
}

test "the function's failure stops the audit" {
  var rng = random.new(1)
  expect audit((_, edit _) => fail Broken {}, claimed, unit, edit rng) fails Broken {}
}
