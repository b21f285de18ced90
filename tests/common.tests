// The settings and functions that the tests share, and the one way that they look at a refusal.
import noise_audit { Limits, Options, Privacy, Report, SettingError, audit, recheck }
import random { Rng }
import /test/helpers { confirm, laplace }

pub const claimed = Privacy { epsilon: 1.0 }
pub const unit = Limits { low: 0.0, high: 1.0 }
pub const percent = Limits { low: 0.0, high: 100.0 }
pub const ages = Limits { low: 0.0, high: 100.0, whole_numbers: true }
pub const quick = Options { sizes: [1, 4], search_runs: 30_000, confirming_runs: 4_000 }

// The failure of an audited function.
pub data Broken {}

pub fn exact_sum(records: [F64], edit _rng: Rng) -> F64 { records.sum() }

// README.md's first example, which has half the noise that it needs for limits of `percent`.
pub fn noisy_sum(records: [F64], edit rng: Rng) -> F64 { records.sum() + laplace(50.0, edit rng) }

// With limits of `ages`, this has no noise, but leaks through none of the usual trial values.
pub fn young_adults(records: [F64], edit _rng: Rng) -> F64 {
  F64(records.count(age => 18.0 <= age <= 25.0))
}

pub fn audit_age_count(options: Options) -> Report {
  var rng = random.new(1)
  audit(young_adults, claimed, ages, edit rng, options)
}

// Returns why an audit is refused, or none if it's accepted.
pub fn refusal(
  options: Options,
  privacy: Privacy = claimed,
  limits: Limits = ages,
) -> SettingError? {
  checked_refusal((edit rng, edit calls) => {
    audit((_, edit _) => count_and_fail(edit calls), privacy, limits, edit rng, options)
  })
}

// Returns why a recheck is refused, or none if it's accepted.
pub fn recheck_refusal(earlier: Report, runs: Int) -> SettingError? {
  checked_refusal((edit rng, edit calls) => {
    recheck((_, edit _) => count_and_fail(edit calls), earlier, edit rng, runs)
  })
}

pub fn fewest_search_runs(options: Options, limits: Limits = ages) -> Int {
  some(:too_few_search_runs(fewest)) =
    refusal(Options { ..options, search_runs: 0 }, limits: limits) else panic("it needs some runs")

  fewest
}

// Failing at the first call makes it cheap to find out that even a huge audit is accepted.
fn count_and_fail(edit calls: Int) -> F64 fails Broken {
  calls += 1
  fail Broken {}
}

// Checks that a refusal made no call and took no random number.
fn checked_refusal(
  attempt: fn(edit Rng, edit Int) -> Report fails SettingError | Broken,
) -> SettingError? {
  var rng = random.new(1), untouched = random.new(1), calls = 0
  _ = attempt(edit rng, edit calls) catch e {
    SettingError(problem) = e else return none
    confirm(calls == 0, "a refusal makes no call")
    confirm(rng.next() == untouched.next(), "a refusal takes no random number")
    return problem
  }

  panic("the function always fails")
}
