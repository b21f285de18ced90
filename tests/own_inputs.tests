// Tests `values` and `datasets`, as a user of the package sees them.
import noise_audit { Limits, Neighbors, Options, Pair, Privacy, Report, SettingError, audit }
import random

const claimed = Privacy { epsilon: 1.0 }
const ages = Limits { low: 0.0, high: 100.0, whole_numbers: true }

fn whole_numbers(low: Int, high: Int) -> List<F64> {
  List.filled_by(high - low + 1, at => F64(low + at))
}

fn audit_age_count(options: Options) -> Report {
  var rng = random.new(1)
  audit(
    (records, edit _) => F64(records.count(age => 18.0 <= age <= 25.0)),
    claimed,
    ages,
    edit rng,
    options,
  )
}

// Returns why the audit is refused, having checked that it made no call and took no random number.
fn refusal(options: Options, privacy: Privacy = claimed, limits: Limits = ages) -> SettingError {
  var rng = random.new(1), untouched = random.new(1)
  _ = audit((_, edit _) => panic("it was called"), privacy, limits, edit rng, options) catch e {
    if rng.next() != untouched.next() { panic("it took a random number") }
    return e
  }

  panic("it wasn't refused")
}

test "the age count passes with the usual values, even if I list them" {
  found = audit_age_count(Options {})
  expect found.verdict is :no_violation_found and found.lower_bound == 0.0
  expect "{found}".ends_with(
    "\nTried:          120 pairs, with at least 2,083 runs on each dataset"
  )
  expect audit_age_count(Options { values: [0.0, 50.0, 100.0] }) == found
}

test "the age count is caught with a value that it counts" {
  found = audit_age_count(Options { values: [20.0] })
  expect found.verdict is :violation and "{found}".contains("epsilon >= 10.761,")
  expect found.pairs_tried == 163 and found.runs_each == 1_533

  replaced = audit_age_count(Options { values: [20.0], neighbors: :replace })
  expect replaced.verdict is :violation and replaced.pairs_tried == 258
}

test "the fewest search runs count the pairs that my values add" {
  options = Options { values: whole_numbers(0, 100), search_runs: 60_676, confirming_runs: 100 }
  expect refusal(Options { ..options, search_runs: 60_675 }) == :too_few_search_runs(60_676)

  found = audit_age_count(options)
  expect found.verdict is :violation and found.pairs_tried == 4_334 and found.runs_each == 1
}

test "the first value that my limits don't allow is refused, and named" {
  bad = each(20.5, F64.nan(), -1.0, 101.0, F64.infinity())
  problem = refusal(Options { values: [20.0, bad, -2.0] })
  expect problem == :bad_value(1)
  expect "{problem}" == "values[1] isn't a record that the limits allow"
}
