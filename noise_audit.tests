import ./test/helpers { laplace }
import ./tests/common { Broken, claimed, fewest_search_runs, quick, refusal, unit }

// The true epsilon is 1 / scale.
fn audit_sum(scale: F64, seed: u64 = 1) -> Report {
  var rng = random.new(seed)
  audit(
    (records, edit noise) => records.sum() + laplace(scale, edit noise),
    claimed,
    unit,
    edit rng,
    quick,
  )
}

test "a sum with enough noise gets a bound just under its epsilon" {
  found = audit_sum(1.0)
  expect found.verdict is :no_violation_found and 0.75 < found.lower_bound <= 1.0
}

test "a sum with half the noise is a violation" {
  found = audit_sum(0.5)
  expect found.verdict is :violation and 1.6 < found.lower_bound <= 2.0
}

test "the defaults are those that README.md promises" {
  expect Options {} == Options {
    neighbors: :add_or_remove,
    confidence: 0.99,
    sizes: [1, 2, 10, 100],
    search_runs: 2_000_000,
    confirming_runs: 250_000,
    memory_limit: 8_000_000_000,
    values: [],
    datasets: [],
  }

  expect Privacy { epsilon: 1.0 }.delta == 0.0
  expect not Limits { low: 0.0, high: 1.0 }.whole_numbers
}

test "a seed repeats its audit" {
  expect "{audit_sum(1.0, 7)}" == "{audit_sum(1.0, 7)}"
  expect audit_sum(1.0, 7).counts != audit_sum(1.0, 8).counts
}

test "two audits in a row share no random numbers" {
  var rng = random.new(1), draws = List<u64>()
  for _ in 0..2 {
    _ = audit((_, edit noise) => {
      draws.push(noise.next())
      0.0
    }, claimed, unit, edit rng, quick)
  }

  expect Set.of(draws).size == draws.size
}

test "an audit takes one number from the generator, even if the function fails" {
  var rng = random.new(1), expected = random.new(1)
  _ = expected.next()
  if each(false, true) {
    expect audit((_, edit _) => fail Broken {}, claimed, unit, edit rng, quick) fails Broken {}
  } else {
    _ = audit((_, edit noise) => noise.float(), claimed, unit, edit rng, quick)
  }

  expect rng.next() == expected.next()
}

test "a refused audit leaves the generator alone" {
  var rng = random.new(1), expected = random.new(1)
  options = each(Options { sizes: [] }, Options { search_runs: 1 })
  expect audit((_, edit _) => 0.0, claimed, unit, edit rng, options) fails SettingError
  expect rng.next() == expected.next()
}

test "the counts are of the last runs, whose random numbers no other run had" {
  var rng = random.new(1), log = List<(List<F64>, F64)>()
  found = audit((records, edit noise) => {
    output = records.sum() + noise.normal()
    log.push((records, output))
    output
  }, claimed, unit, edit rng, quick)

  expect log.size <= 30_000 + 2 * 4_000
  expect Set.of(log.map(entry => entry.1.bits())).size == log.size

  (on_first, on_second) = (log.last_items(8_000)[..4_000], log.last_items(4_000))
  expect on_first.all(entry => entry.0 == found.pair.first)
  expect on_second.all(entry => entry.0 == found.pair.second)
  expect found.counts.first_hits == on_first.count(entry => found.event.has(entry.1))
  expect found.counts.second_hits == on_second.count(entry => found.event.has(entry.1))
}

test "a leak through an infinite output is found and counted" {
  giveaway = each(F64.infinity(), -F64.infinity())
  var rng = random.new(1)
  found = audit((records, edit noise) => {
    if records.size % 2 == 1 and noise.chance(0.02) { giveaway } else { noise.float() }
  }, claimed, unit, edit rng)

  expect found.verdict is :violation and found.lower_bound > 5.0
  expect found.event.has(giveaway) and 4_700 < found.counts.first_hits < 5_300
}

// The function gives one output on the empty dataset, and another on the rest. If either were
// changed on its way to the search or to the counts, the event wouldn't split them perfectly.
fn tells_apart(on_empty: F64, on_others: F64) -> Bool {
  output_on = [on_empty, on_others]
  var rng = random.new(1)
  options = Options { sizes: [1], search_runs: 6, confirming_runs: 20 }
  found = audit((records, edit _) => output_on[records.size], claimed, unit, edit rng, options)

  found.counts == Counts { runs: 20, first_hits: 20, second_hits: 0 }
    and found.event.has(output_on[found.pair.first.size])
    and not found.event.has(output_on[found.pair.second.size])
}

test "any two extreme outputs are told apart" {
  magnitudes = [F64(0.0).nextafter(1.0), 1.0, F64.max_value(), F64.infinity()]
  outputs = magnitudes.flat_map(magnitude => [magnitude, -magnitude]) + [0.0, F64.nan()]
  for at, output in outputs {
    expect outputs[..at].all(other => tells_apart(output, other) and tells_apart(other, output))
  }
}

test "any output is told apart from the next one, and from NaN" (output: F64) {
  if output.is_nan() { return }
  next = output.nextafter(if output > 0.0 { 0.0 } else { 1.0 })
  expect tells_apart(output, next) and tells_apart(output, F64.nan())
}

test "at any size, each call gets its own stream and the dataset that it's counted for" {
  options = Options {
    neighbors: each(Neighbors.all),
    sizes: [each(1, 100, 101, 1_025)],
    search_runs: 500,
    confirming_runs: 20,
  }

  var rng = random.new(1), given = List<List<F64>>(), draws = Set<u64>()
  found = audit((records, edit noise) => {
    given.push(records)
    draws.add(noise.next())
    records.sum()
  }, claimed, unit, edit rng, options)

  expect draws.size == given.size

  // The search's first round gives each dataset of each pair the same number of runs, in order.
  pairs = datasets.neighboring_pairs(options.neighbors, unit, options.sizes)
  runs = options.search_runs / search.fewest_runs(pairs.size)
  first_round = pairs.flat_map(pair => each_dataset(pair, runs))
  expect given[..first_round.size] == first_round
  expect found.pairs_tried == pairs.size and found.runs_each == runs
  expect given.last_items(40) == each_dataset(found.pair, 20)
  expect found.lower_bound == found.detection_limit
}

fn each_dataset(pair: Pair, times: Size) -> List<List<F64>> {
  List.filled(times, pair.first) + List.filled(times, pair.second)
}

test "a leak that only the search saw counts for nothing" {
  var rng = random.new(1), calls = 0
  found = audit((records, edit _) => {
    calls += 1
    if calls <= 29_000 { records.sum() } else { 0.0 }
  }, claimed, unit, edit rng, quick)

  expect found.verdict is :no_violation_found and found.lower_bound == 0.0
}

// The output is a count with too little noise. On datasets of an odd size, it's now and then NaN.
fn audit_two_leaks(delta: F64, confirming_runs: Int) -> Report {
  var rng = random.new(1)
  audit(
    (records, edit noise) => {
      if records.size % 2 == 1 and noise.chance(0.02) { return F64.nan() }
      F64(records.size) + laplace(0.5, edit noise)
    },
    Privacy { epsilon: 1.0, delta },
    unit,
    edit rng,
    Options { sizes: [1], search_runs: 60_000, confirming_runs },
  )
}

test "the search passes over a rare leak that delta covers, and finds a common one" {
  expect audit_two_leaks(0.0, 10_000).event == :not_a_number

  found = audit_two_leaks(0.03, 10_000)
  expect found.event is :range(_, _) and found.verdict is :violation
}

test "the search passes over a leak that's too rare for the confirming runs" {
  found = audit_two_leaks(0.0, 300)
  expect found.event is :range(_, _) and found.verdict is :violation
}

const cycle_runs = 1_000

// The function answers about one bit, with no luck involved. In each cycle of calls, a 0 gives 300
// yeses and a 1 gives `yeses`. A 1 also gives `giveaways` NaNs, in place of some noes.
fn audit_in_cycles(yeses: Int, giveaways: Int, confidence: F64) -> Report {
  var rng = random.new(1), calls = 0
  audit(
    (records, edit _) => {
      calls += 1
      at = calls % cycle_runs
      if records[0] == 0.0 {
        return if at < 300 { 1.0 } else { 0.0 }
      }

      if at < yeses { 1.0 } else if at < yeses + giveaways { F64.nan() } else { 0.0 }
    },
    Privacy { epsilon: 0.1 },
    Limits { low: 0.0, high: 1.0, whole_numbers: true },
    edit rng,
    Options {
      neighbors: :replace,
      confidence,
      sizes: [1],
      search_runs: 2 * cycle_runs,
      confirming_runs: cycle_runs,
    },
  )
}

test "the search passes over a leak that's too rare for the confidence" {
  expect audit_in_cycles(600, 50, 0.99).event == :not_a_number

  found = audit_in_cycles(600, 50, 1.0 - 1e-12)
  expect found.event is :range(_, _) and found.verdict is :violation
}

test "a leak that the search only glimpses is still confirmed" {
  found = audit_in_cycles(300, 16, 0.99)
  expect found.event == :not_a_number and found.verdict is :violation
}

test "a leak is shown by its yeses, and not by the commoner noes" {
  expect audit_in_cycles(422, 1, 0.9).event == :range(1.0, F64.infinity())
}

type Yeses = Int where 300 <= it <= 850
type Giveaways = Int where 1 <= it <= 150
type Nines = Int where 1 <= it <= 15

// The search's limits are rough, so it may pick the lesser of two events that are nearly as good.
test "at any confidence, a second leak doesn't hide the first" (
  yeses: Yeses,
  giveaways: Giveaways,
  nines: Nines,
) {
  confidence = 1.0 - F64(0.1).powi(nines)
  alone = audit_in_cycles(yeses, 0, confidence).lower_bound
  expect audit_in_cycles(yeses, giveaways, confidence).lower_bound >= alone - 0.05
}

test "a function with no noise is caught with the fewest search runs" {
  var rng = random.new(1)
  options = Options { sizes: [1], search_runs: 6, confirming_runs: 100 }
  expect audit((records, edit _) => records.sum(), claimed, unit, edit rng, options).verdict
    is :violation
}

// Raises the confirming runs to the fewest that are accepted, if they're under that.
fn Options.with_enough_runs(self, privacy: Privacy) -> Options {
  fewest = leakage.fewest_runs_to_refute(privacy.epsilon, privacy.delta, @confidence)
    else panic("the tests' claims are small")

  Options { ..self, confirming_runs: max(@confirming_runs, fewest) }
}

// Only the pairs of one size leak, and they give everything away.
test "a function with no noise gets the detection limit, whatever the settings" (
  spare_runs: u8,
  more_confirming_runs: u8,
) {
  privacy = Privacy { epsilon: 0.0, delta: each(0.0, 0.5) }
  leaky_size = each(1, 3)
  var options = Options {
    neighbors: each(Neighbors.all),
    confidence: each(0.5, 0.99),
    sizes: [1, 3],
    confirming_runs: 1 + Int(more_confirming_runs),
  }

  pairs = datasets.neighboring_pairs(options.neighbors, unit, options.sizes)
  options.search_runs = search.fewest_runs(pairs.size) + spare_runs

  var rng = random.new(1)
  found = audit(
    (records, edit _) => {
      if records.size == leaky_size { records.sum() } else { 0.0 }
    },
    privacy,
    unit,
    edit rng,
    options.with_enough_runs(privacy),
  )

  expect found.lower_bound == found.detection_limit
}

test "the function's failure stops the audit" {
  var rng = random.new(1)
  expect audit((_, edit _) => fail Broken {}, claimed, unit, edit rng) fails Broken {}
}

test "a bad setting is refused before any run" {
  bad = each(-0.1, F64.nan(), F64.infinity())
  expect refusal(quick, Privacy { epsilon: bad }) == :epsilon
  expect refusal(quick, Privacy { epsilon: 1.0, delta: bad }) == :delta
  expect refusal(quick, limits: Limits { low: 0.0, high: bad }) == :limits
  expect refusal(Options { confidence: bad }) == :confidence
}

test "a setting that's just out of range is refused" {
  expect refusal(quick, Privacy { epsilon: 1.0, delta: 1.0 }) == :delta
  expect refusal(Options { confidence: each(0.0, 1.0) }) == :confidence
  expect refusal(Options { sizes: [] }) == :sizes
  expect refusal(Options { sizes: [3, 0] }) == :sizes
  expect refusal(Options { confirming_runs: 0 }) == :confirming_runs
  expect refusal(Options { sizes: [1], search_runs: 5 }) == :too_few_search_runs(6)
  expect refusal(Options { neighbors: :replace }, limits: Limits { low: 1.0, high: 1.0 })
    == :nothing_to_replace
}

test "a size that no memory could hold is refused" {
  expect refusal(Options { sizes: [Int.max_value()] }) is not none
}

type Huge = Int where it >= 1 << 40

test "any setting that no memory could hold is refused" (huge: Huge, search_runs: Int) {
  options = each(
    Options { search_runs: huge },
    Options { sizes: [huge], search_runs },
    Options { sizes: [1, huge, huge, 2], search_runs },
    Options { sizes: List.filled_by(1_000, at => huge / 1_000_000 + at), search_runs },
  )

  expect refusal(options) is not none
}

const only_sizes = FilledLists { sizes: true, values: false, datasets: false }

test "the memory that a refusal names is enough, and a byte less isn't" {
  needed = 700 * (1 + 4) + 32 * 30_000
  expect refusal(Options { ..quick, memory_limit: needed }) is none
  expect refusal(Options { ..quick, memory_limit: needed - 1 })
    == :too_much_memory(needed, only_sizes)
}

test "a refusal says which setting is wrong, and what would do" {
  (problem, words) = each(
    (SettingError.epsilon, "epsilon has to be finite, and at least 0"),
    (SettingError.delta, "delta has to be at least 0, and less than 1"),
    (SettingError.limits, "the limits have to be finite, in order, and whole"),
    (SettingError.confidence, "confidence has to be more than 0, and less than 1"),
    (SettingError.sizes, "sizes needs at least one size"),
    (SettingError.confirming_runs, "confirming_runs has to be at least 1"),
    (SettingError.nothing_to_replace, "a record can't be replaced"),
    (SettingError.too_few_search_runs(6), "search_runs has to be at least 6 "),
    (SettingError.too_much_memory(7, only_sizes), "these sizes and search_runs might need 7 bytes"),
    (SettingError.too_few_confirming_runs(17, 0.0), "confirming_runs has to be at least 17 "),
    (SettingError.too_large_to_test, "the claim is too large to test"),
  )

  expect "{problem}".starts_with(words)
}

test "the fewest search runs that a refusal asks for are enough, and one fewer isn't" {
  options = Options { neighbors: each(Neighbors.all), search_runs: 0, confirming_runs: 17 }
  fewest = fewest_search_runs(options, unit)
  expect refusal(Options { ..options, search_runs: fewest - 1 }, limits: unit)
    == :too_few_search_runs(fewest)

  var rng = random.new(1)
  expect audit((_, edit noise) => noise.float(), claimed, unit, edit rng, Options {
    ..options,
    search_runs: fewest,
  }) succeeds
}

test "any outputs at all give a report, at the extremes of the settings" (outputs: List<F64>) {
  var rng = random.new(1), calls = 0
  options = Options {
    confidence: each(1e-300, F64(1.0).nextafter(0.0)),
    sizes: [1],
    search_runs: each(6, 60),
    confirming_runs: each(1, 100),
  }

  privacy = Privacy { epsilon: 0.0 }
  cycle = outputs + [F64.nan()]
  found = audit(
    (_, edit _) => {
      calls += 1
      cycle[calls % cycle.size]
    },
    privacy,
    unit,
    edit rng,
    options.with_enough_runs(privacy),
  )

  expect 0.0 <= found.lower_bound <= found.detection_limit
  expect "{found}".contains("not proof") == (found.lower_bound == 0.0)
}

fn audit_exact_sum(privacy: Privacy, options: Options) -> Report {
  var rng = random.new(1)
  audit((records, edit _) => records.sum(), privacy, unit, edit rng, options)
}

test "an audit that no function could fail is refused, with no call and no random number" {
  var rng = random.new(1), expected = random.new(1), calls = 0
  options = each(Options {}, Options { confirming_runs: 862_329 })
  expect audit(
    (records, edit _) => {
      calls += 1
      records.sum()
    },
    Privacy { epsilon: 12.0 },
    unit,
    edit rng,
    options,
  ) fails SettingError.too_few_confirming_runs(862_330, _)

  expect calls == 0 and rng.next() == expected.next()
}

test "that refusal gives the runs that would do, and rounds the detection limit down" {
  (confirming_runs, limit) = each((250_000, "10.761"), (862_329, "11.999"), (1, "0"))
  problem = refusal(Options { confirming_runs }, Privacy { epsilon: 12.0 }) else panic("refused")
  expect "{problem}"
    == "confirming_runs has to be at least 862,330 for this claim, since the runs that were asked "
      + "for can't show an epsilon above {limit}"
}

test "the runs that a refusal names catch the exact sum, and one fewer are refused" {
  (epsilon, delta, confidence, asked, fewest) = each(
    (0.0, 0.0, 0.99, 1, 8),
    (1.0, 0.0, 0.99, 1, 17),
    (3.0, 0.0, 0.99, 1, 110),
    (1.0, 0.5, 0.99, 17, 37),
    (1.0, 0.0, 0.999999, 17, 47),
    (10.77, 0.0, 0.99, 250_000, 252_055),
    (12.0, 0.0, 0.99, 250_000, 862_330),
  )

  privacy = Privacy { epsilon, delta }
  for confirming_runs in [asked, fewest - 1] {
    expect audit_exact_sum(privacy, Options {
      confidence,
      confirming_runs,
    }) fails SettingError.too_few_confirming_runs(fewest, _)
  }

  expect audit_exact_sum(privacy, Options { confidence, confirming_runs: fewest }).verdict
    is :violation
}

test "a claim just under the detection limit is judged, and one that equals it is refused" {
  found = audit_exact_sum(Privacy { epsilon: 10.76 }, Options {})
  expect found.verdict is :violation

  limit = found.detection_limit
  expect refusal(Options {}, Privacy { epsilon: limit }) == :too_few_confirming_runs(250_001, limit)
  expect refusal(Options {}, Privacy { epsilon: limit.nextafter(0.0) }) is none
}

test "a claim that's too large to test is refused with no number" {
  options = Options { confirming_runs: each(1, 250_000, Int.max_value()) }
  problem = refusal(options, Privacy { epsilon: each(50.0, 1e308) }) else panic("refused")
  expect problem is :too_large_to_test
  expect not "{problem}".bytes.any(byte => byte.is_digit())
}

test "a caller may ask for more runs than a refusal would name" {
  privacy = Privacy { epsilon: 27.0 }
  expect refusal(Options { confirming_runs: 1_000_000_000_000 }, privacy) == :too_large_to_test
  expect refusal(Options { confirming_runs: 10_000_000_000_000 }, privacy) is none
}

test "a setting that's bad in another way keeps its own error" {
  privacy = Privacy { epsilon: each(12.0, 50.0) }
  expect refusal(Options { sizes: [] }, privacy) == :sizes
  expect refusal(Options { confirming_runs: 0 }, privacy) == :confirming_runs
  expect refusal(Options { search_runs: 1 }, privacy) is some(:too_few_search_runs(_))
  expect refusal(Options { memory_limit: 0 }, privacy) is some(:too_much_memory(_, _))
  expect refusal(Options { neighbors: :replace }, privacy, Limits { low: 1.0, high: 1.0 })
    == :nothing_to_replace
}

type Tenths = Int where 0 <= it <= 40

// This looks only at what audits do, and not at the detection limit.
test "whenever there's a report, some function fails the audit" (tenths: Tenths, more_runs: u8) {
  privacy = Privacy { epsilon: F64(tenths) / 10.0, delta: each(0.0, 0.5) }
  var options = Options {
    confidence: each(0.5, 0.99),
    sizes: [1],
    search_runs: 6,
    confirming_runs: 1 + Int(more_runs),
  }

  if refusal(options, privacy) is some(:too_few_confirming_runs(fewest, _)) {
    expect fewest > options.confirming_runs
    expect refusal(Options { ..options, confirming_runs: fewest - 1 }, privacy) is not none
    options.confirming_runs = fewest
  }

  expect audit_exact_sum(privacy, options).verdict is :violation
}
