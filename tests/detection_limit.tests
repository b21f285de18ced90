// Tests the refusal of an audit whose confirming runs couldn't refute its claim.
import noise_audit { Limits, Options, Privacy, Report, SettingError, audit }
import random
import ./common { exact_sum, refusal, unit }

fn audit_exact_sum(privacy: Privacy, options: Options) -> Report {
  var rng = random.new(1)
  audit(exact_sum, privacy, unit, edit rng, options)
}

test "an audit that no function could fail is refused, with no call and no random number" {
  var rng = random.new(1), expected = random.new(1), calls = 0
  options = each(Options {}, Options { confirming_runs: 862_329 })
  expect audit(
    (records, edit _) => {
      calls += 1
      records.sum()
    },
    Privacy { epsilon: 12.0 },
    unit,
    edit rng,
    options,
  ) fails SettingError.too_few_confirming_runs(862_330, _)

  expect calls == 0 and rng.next() == expected.next()
}

test "that refusal gives the runs that would do, and rounds the detection limit down" {
  (confirming_runs, limit) = each((250_000, "10.761"), (862_329, "11.999"), (1, "0"))
  problem = refusal(Options { confirming_runs }, Privacy { epsilon: 12.0 }) else panic("refused")
  expect "{problem}"
    == "confirming_runs has to be at least 862,330 for this claim, since the runs that were asked "
      + "for can't show an epsilon above {limit}"
}

test "the runs that a refusal names catch the exact sum, and one fewer are refused" {
  (epsilon, delta, confidence, asked, fewest) = each(
    (0.0, 0.0, 0.99, 1, 8),
    (1.0, 0.0, 0.99, 1, 17),
    (3.0, 0.0, 0.99, 1, 110),
    (1.0, 0.5, 0.99, 17, 37),
    (1.0, 0.0, 0.999999, 17, 47),
    (10.77, 0.0, 0.99, 250_000, 252_055),
    (12.0, 0.0, 0.99, 250_000, 862_330),
  )

  privacy = Privacy { epsilon, delta }
  for confirming_runs in [asked, fewest - 1] {
    expect audit_exact_sum(privacy, Options {
      confidence,
      confirming_runs,
    }) fails SettingError.too_few_confirming_runs(fewest, _)
  }

  expect audit_exact_sum(privacy, Options { confidence, confirming_runs: fewest }).verdict
    is :violation
}

test "a claim just under the detection limit is judged, and one that equals it is refused" {
  found = audit_exact_sum(Privacy { epsilon: 10.76 }, Options {})
  expect found.verdict is :violation

  limit = found.detection_limit
  expect refusal(Options {}, Privacy { epsilon: limit }) == :too_few_confirming_runs(250_001, limit)
  expect refusal(Options {}, Privacy { epsilon: limit.nextafter(0.0) }) is none
}

test "a claim that's too large to test is refused with no number" {
  options = Options { confirming_runs: each(1, 250_000, Int.max_value()) }
  problem = refusal(options, Privacy { epsilon: each(50.0, 1e308) }) else panic("refused")
  expect problem is :too_large_to_test
  expect not "{problem}".bytes.any(byte => byte.is_digit())
}

test "a caller may ask for more runs than a refusal would name" {
  privacy = Privacy { epsilon: 27.0 }
  expect refusal(Options { confirming_runs: 1_000_000_000_000 }, privacy) == :too_large_to_test
  expect refusal(Options { confirming_runs: 10_000_000_000_000 }, privacy) is none
}

test "a setting that's bad in another way keeps its own error" {
  privacy = Privacy { epsilon: each(12.0, 50.0) }
  expect refusal(Options { sizes: [] }, privacy) == :sizes
  expect refusal(Options { confirming_runs: 0 }, privacy) == :confirming_runs
  expect refusal(Options { search_runs: 1 }, privacy) is some(:too_few_search_runs(_))
  expect refusal(Options { memory_limit: 0 }, privacy) is some(:too_much_memory(_, _))
  expect refusal(Options { neighbors: :replace }, privacy, Limits { low: 1.0, high: 1.0 })
    == :nothing_to_replace
}

type Tenths = Int where 0 <= it <= 40

// This looks only at what audits do, and not at the detection limit.
test "whenever there's a report, some function fails the audit" (tenths: Tenths, more_runs: u8) {
  privacy = Privacy { epsilon: F64(tenths) / 10.0, delta: each(0.0, 0.5) }
  var options = Options {
    confidence: each(0.5, 0.99),
    sizes: [1],
    search_runs: 6,
    confirming_runs: 1 + Int(more_runs),
  }

  if refusal(options, privacy) is some(:too_few_confirming_runs(fewest, _)) {
    expect fewest > options.confirming_runs
    expect refusal(Options { ..options, confirming_runs: fewest - 1 }, privacy) is not none
    options.confirming_runs = fewest
  }

  expect audit_exact_sum(privacy, options).verdict is :violation
}
