// Tests that the search chooses the leak that the confirming runs can best show.
import noise_audit { Limits, Options, Privacy, Report, audit }
import random
import /test/helpers { laplace }
import ./common { unit }

// The output is a count with too little noise. On datasets of an odd size, it's now and then NaN.
fn audit_two_leaks(delta: F64, confirming_runs: Int) -> Report {
  var rng = random.new(1)
  audit(
    (records, edit noise) => {
      if records.size % 2 == 1 and noise.chance(0.02) { return F64.nan() }
      F64(records.size) + laplace(0.5, edit noise)
    },
    Privacy { epsilon: 1.0, delta },
    unit,
    edit rng,
    Options { sizes: [1], search_runs: 60_000, confirming_runs },
  )
}

test "the search passes over a rare leak that delta covers, and finds a common one" {
  expect audit_two_leaks(0.0, 10_000).event == :not_a_number

  found = audit_two_leaks(0.03, 10_000)
  expect found.event is :range(_, _) and found.verdict is :violation
}

test "the search passes over a leak that's too rare for the confirming runs" {
  found = audit_two_leaks(0.0, 300)
  expect found.event is :range(_, _) and found.verdict is :violation
}

const cycle_runs = 1_000

// The function answers about one bit, with no luck involved. In each cycle of calls, a 0 gives 300
// yeses and a 1 gives `yeses`. A 1 also gives `giveaways` NaNs, in place of some noes.
fn audit_in_cycles(yeses: Int, giveaways: Int, confidence: F64) -> Report {
  var rng = random.new(1), calls = 0
  audit(
    (records, edit _) => {
      calls += 1
      at = calls % cycle_runs
      if records[0] == 0.0 {
        return if at < 300 { 1.0 } else { 0.0 }
      }

      if at < yeses { 1.0 } else if at < yeses + giveaways { F64.nan() } else { 0.0 }
    },
    Privacy { epsilon: 0.1 },
    Limits { low: 0.0, high: 1.0, whole_numbers: true },
    edit rng,
    Options {
      neighbors: :replace,
      confidence,
      sizes: [1],
      search_runs: 2 * cycle_runs,
      confirming_runs: cycle_runs,
    },
  )
}

test "the search passes over a leak that's too rare for the confidence" {
  expect audit_in_cycles(600, 50, 0.99).event == :not_a_number

  found = audit_in_cycles(600, 50, 1.0 - 1e-12)
  expect found.event is :range(_, _) and found.verdict is :violation
}

test "a leak that the search only glimpses is still confirmed" {
  found = audit_in_cycles(300, 16, 0.99)
  expect found.event == :not_a_number and found.verdict is :violation
}

test "a leak is shown by its yeses, and not by the commoner noes" {
  expect audit_in_cycles(422, 1, 0.9).event == :range(1.0, F64.infinity())
}

type Yeses = Int where 300 <= it <= 850
type Giveaways = Int where 1 <= it <= 150
type Nines = Int where 1 <= it <= 15

// The search's limits are rough, so it may pick the lesser of two events that are nearly as good.
test "at any confidence, a second leak doesn't hide the first" (
  yeses: Yeses,
  giveaways: Giveaways,
  nines: Nines,
) {
  confidence = 1.0 - F64(0.1).powi(nines)
  alone = audit_in_cycles(yeses, 0, confidence).lower_bound
  expect audit_in_cycles(yeses, giveaways, confidence).lower_bound >= alone - 0.05
}
