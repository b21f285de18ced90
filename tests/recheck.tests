// Tests `recheck`, as a user of the package sees it.
import noise_audit { Counts, Limits, Options, Privacy, Report, audit, recheck }
import random { Rng }
import ./common { Broken, claimed, exact_sum, recheck_refusal, unit, young_adults }

// Returns README.md's second report, and the generator as its audit left it.
fn age_report() -> (Report, Rng) {
  var rng = random.new(2027)
  limits = Limits { low: 0.0, high: 100.0, whole_numbers: true }
  found = audit(young_adults, claimed, limits, edit rng, Options { values: [20.0] })
  (found, rng)
}

test "a recheck makes the runs that I ask for, and its own recheck makes as many" {
  (found, left) = age_report()
  var rng = copy left, given = List<List<F64>>()
  again = recheck(young_adults, found, edit rng, 1_000)
  expect "{again}" == """
    Violation: the confidence bound exceeds the claim.
    Claimed:        epsilon = 1, delta = 0
    Lower bound:    epsilon >= 5.237, with confidence 0.99
    Event:          output <= 0
    First dataset:  []
                    1,000 of 1,000 fresh runs gave the event
    Second dataset: [20]
                    0 of 1,000 fresh runs gave the event
    Tried:          1 pair, with at least 1,000 runs on each dataset
    """

  expect again.detection_limit == again.lower_bound
  expect recheck((ages, edit noise) => {
    given.push(ages)
    young_adults(ages, edit noise)
  }, again, edit rng) == again

  expect given == List.filled(1_000, found.pair.first) + List.filled(1_000, found.pair.second)
}

test "another function is judged by the same range, with the pair in the same order" {
  (found, left) = age_report()
  var rng = copy left
  constant = recheck((_, edit _) => 0.0, found, edit rng, 1_000)
  expect constant.counts == Counts { runs: 1_000, first_hits: 1_000, second_hits: 1_000 }

  opposite =
    recheck((ages, edit _) => if ages.is_empty() { 1.0 } else { 0.0 }, found, edit rng, 1_000)
  expect opposite.counts == Counts { runs: 1_000, first_hits: 0, second_hits: 1_000 }

  for again in [constant, opposite] {
    expect again.verdict is :no_violation_found and again.lower_bound == 0.0
    expect again.pair == found.pair and again.event == found.event

    // A report that found nothing can be rechecked too.
    expect recheck(young_adults, again, edit rng).verdict is :violation
  }
}

test "too few runs are refused, with no call and no random number" {
  (found, left) = age_report()
  for runs in [0, -1, Int.min_value()] { expect recheck_refusal(found, runs) == :confirming_runs }
  expect recheck_refusal(found, 16) is some(:too_few_confirming_runs(17, _))
  expect recheck_refusal(found, Int.max_value()) is none

  var rng = copy left
  again = recheck(young_adults, found, edit rng, 17)
  expect again.verdict is :violation and "{again}".contains("epsilon >= 1.005,")
}

const small = Options { sizes: [1], search_runs: 600, confirming_runs: 1_000 }

type Tenths = Int where 0 <= it <= 40

test "any number of runs gets the error, or the bound, that an audit would give it" (
  tenths: Tenths,
  runs: i8,
) {
  privacy = Privacy { epsilon: F64(tenths) / 10.0, delta: each(0.0, 0.5) }
  options = Options { ..small, confidence: each(0.5, 0.99) }
  var rng = random.new(1)
  found = audit(exact_sum, privacy, unit, edit rng, options)
  audited = audit(exact_sum, privacy, unit, edit rng, Options {
    ..options,
    confirming_runs: runs,
  }) catch problem {
    expect recheck_refusal(found, runs) == problem
    return
  }

  again = recheck(exact_sum, found, edit rng, Int(runs))
  expect again.verdict is :violation and again.counts == audited.counts
  expect again.lower_bound == audited.lower_bound
    and again.detection_limit == audited.detection_limit
}

// Which dataset comes first depends on whether the telling one gives the higher output.
test "a recheck keeps my claim, my confidence and the names of my datasets" {
  (output, first_size) = each((1.0, 3), (-1.0, 4))
  privacy = Privacy { epsilon: 1.0, delta: 0.1 }
  options = Options { confidence: 0.9, sizes: [], datasets: [[3.0, 3.0, 7.0]] }
  var rng = random.new(2027)
  found = audit(
    (records, edit _) => giveaway(records, output),
    privacy,
    Limits { low: 0.0, high: 10.0 },
    edit rng,
    options,
  )

  audited = "{found}"
  expect found.pair.first.size == first_size

  var again = copy found
  for _ in 0..2 {
    again = recheck((records, edit _) => giveaway(records, output), again, edit rng, 1_000)
    expect again.claimed == privacy and again.confidence == 0.9 and again.source == 0
    expect again.pair == found.pair and again.event == found.event

    text = "{again}"
    expect text.contains("epsilon >= 5.703,")
    expect text.contains("datasets[0] with 10 added at position 3")
    expect [4, 6].all(at => text.lines()[at] == audited.lines()[at])
  }
}

fn giveaway(records: [F64], output: F64) -> F64 {
  if records == [3.0, 3.0, 7.0, 10.0] { output } else { 0.0 }
}

test "a leak through NaN is rechecked as that event" {
  var rng = random.new(1)
  found = audit((records, edit noise) => {
    if records.is_empty() and noise.chance(0.5) { F64.nan() } else { 0.0 }
  }, claimed, unit, edit rng, small)

  again = recheck((records, edit _) => records.sum() / F64(records.size), found, edit rng)
  expect again.event == :not_a_number
  expect again.counts == Counts { runs: 1_000, first_hits: 1_000, second_hits: 0 }
}

test "the function's failure stops a recheck, which has taken one random number" {
  var rng = random.new(1), calls = 0
  found = audit(exact_sum, claimed, unit, edit rng, small)

  var expected = copy rng
  _ = expected.next()
  expect recheck((_, edit _) => {
    calls += 1
    if calls == 10 { fail Broken {} }
    0.0
  }, found, edit rng) fails Broken {}

  expect calls == 10 and rng.next() == expected.next()
}

// A program that makes its generator again, from the same seed, is easy to write.
test "a recheck repeats none of the audit's runs, even with the audit's seed" {
  var rng = random.new(1), draws = List<u64>()
  found = audit((records, edit noise) => {
    draws.push(noise.next())
    records.sum()
  }, claimed, unit, edit rng, small)

  audit_runs = draws.size
  rng = random.new(1)
  _ = recheck((records, edit noise) => {
    draws.push(noise.next())
    records.sum()
  }, found, edit rng)

  expect Set.of(draws).size == audit_runs + 2 * 1_000
}
