import ./test/helpers { laplace }
import ./tests/common { Broken, claimed, quick, unit }

// The true epsilon is 1 / scale.
fn audit_sum(scale: F64, seed: u64 = 1) -> Report {
  var rng = random.new(seed)
  audit(
    (records, edit noise) => records.sum() + laplace(scale, edit noise),
    claimed,
    unit,
    edit rng,
    quick,
  )
}

test "a sum with enough noise gets a bound just under its epsilon" {
  found = audit_sum(1.0)
  expect found.verdict is :no_violation_found and 0.75 < found.lower_bound <= 1.0
}

test "a sum with half the noise is a violation" {
  found = audit_sum(0.5)
  expect found.verdict is :violation and 1.6 < found.lower_bound <= 2.0
}

test "the defaults are those that README.md promises" {
  expect Options {} == Options {
    neighbors: :add_or_remove,
    confidence: 0.99,
    sizes: [1, 2, 10, 100],
    search_runs: 2_000_000,
    confirming_runs: 250_000,
    memory_limit: 8_000_000_000,
    values: [],
    datasets: [],
  }

  expect Privacy { epsilon: 1.0 }.delta == 0.0
  expect not Limits { low: 0.0, high: 1.0 }.whole_numbers
}

test "a seed repeats its audit" {
  expect "{audit_sum(1.0, 7)}" == "{audit_sum(1.0, 7)}"
  expect audit_sum(1.0, 7).counts != audit_sum(1.0, 8).counts
}

test "two audits in a row share no random numbers" {
  var rng = random.new(1), draws = List<u64>()
  for _ in 0..2 {
    _ = audit((_, edit noise) => {
      draws.push(noise.next())
      0.0
    }, claimed, unit, edit rng, quick)
  }

  expect Set.of(draws).size == draws.size
}

test "an audit takes one number from the generator, even if the function fails" {
  var rng = random.new(1), expected = random.new(1)
  _ = expected.next()
  if each(false, true) {
    expect audit((_, edit _) => fail Broken {}, claimed, unit, edit rng, quick) fails Broken {}
  } else {
    _ = audit((_, edit noise) => noise.float(), claimed, unit, edit rng, quick)
  }

  expect rng.next() == expected.next()
}

test "the counts are of the last runs, whose random numbers no other run had" {
  var rng = random.new(1), log = List<(List<F64>, F64)>()
  found = audit((records, edit noise) => {
    output = records.sum() + noise.normal()
    log.push((records, output))
    output
  }, claimed, unit, edit rng, quick)

  expect log.size <= 30_000 + 2 * 4_000
  expect Set.of(log.map(entry => entry.1.bits())).size == log.size

  (on_first, on_second) = (log.last_items(8_000)[..4_000], log.last_items(4_000))
  expect on_first.all(entry => entry.0 == found.pair.first)
  expect on_second.all(entry => entry.0 == found.pair.second)
  expect found.counts.first_hits == on_first.count(entry => found.event.has(entry.1))
  expect found.counts.second_hits == on_second.count(entry => found.event.has(entry.1))
}

test "a leak through an infinite output is found and counted" {
  giveaway = each(F64.infinity(), -F64.infinity())
  var rng = random.new(1)
  found = audit((records, edit noise) => {
    if records.size % 2 == 1 and noise.chance(0.02) { giveaway } else { noise.float() }
  }, claimed, unit, edit rng)

  expect found.verdict is :violation and found.lower_bound > 5.0
  expect found.event.has(giveaway) and 4_700 < found.counts.first_hits < 5_300
}

// The function gives one output on the empty dataset, and another on the rest. If either were
// changed on its way to the search or to the counts, the event wouldn't split them perfectly.
fn tells_apart(on_empty: F64, on_others: F64) -> Bool {
  output_on = [on_empty, on_others]
  var rng = random.new(1)
  options = Options { sizes: [1], search_runs: 6, confirming_runs: 20 }
  found = audit((records, edit _) => output_on[records.size], claimed, unit, edit rng, options)

  found.counts == Counts { runs: 20, first_hits: 20, second_hits: 0 }
    and found.event.has(output_on[found.pair.first.size])
    and not found.event.has(output_on[found.pair.second.size])
}

test "any two extreme outputs are told apart" {
  magnitudes = [F64(0.0).nextafter(1.0), 1.0, F64.max_value(), F64.infinity()]
  outputs = magnitudes.flat_map(magnitude => [magnitude, -magnitude]) + [0.0, F64.nan()]
  for at, output in outputs {
    expect outputs[..at].all(other => tells_apart(output, other) and tells_apart(other, output))
  }
}

test "any output is told apart from the next one, and from NaN" (output: F64) {
  if output.is_nan() { return }
  next = output.nextafter(if output > 0.0 { 0.0 } else { 1.0 })
  expect tells_apart(output, next) and tells_apart(output, F64.nan())
}

test "at any size, each call gets its own stream and the dataset that it's counted for" {
  options = Options {
    neighbors: each(Neighbors.all),
    sizes: [each(1, 100, 101, 1_025)],
    search_runs: 500,
    confirming_runs: 20,
  }

  var rng = random.new(1), given = List<List<F64>>(), draws = Set<u64>()
  found = audit((records, edit noise) => {
    given.push(records)
    draws.add(noise.next())
    records.sum()
  }, claimed, unit, edit rng, options)

  expect draws.size == given.size

  // The search's first round gives each dataset of each pair the same number of runs, in order.
  pairs = datasets.neighboring_pairs(options.neighbors, unit, options.sizes)
  runs = options.search_runs / search.fewest_runs(pairs.size)
  first_round = pairs.flat_map(pair => each_dataset(pair, runs))
  expect given[..first_round.size] == first_round
  expect found.pairs_tried == pairs.size and found.runs_each == runs
  expect given.last_items(40) == each_dataset(found.pair, 20)
  expect found.lower_bound == found.detection_limit
}

fn each_dataset(pair: Pair, times: Size) -> List<List<F64>> {
  List.filled(times, pair.first) + List.filled(times, pair.second)
}

test "a leak that only the search saw counts for nothing" {
  var rng = random.new(1), calls = 0
  found = audit((records, edit _) => {
    calls += 1
    if calls <= 29_000 { records.sum() } else { 0.0 }
  }, claimed, unit, edit rng, quick)

  expect found.verdict is :no_violation_found and found.lower_bound == 0.0
}

// The output is a count with too little noise. On datasets of an odd size, it's now and then NaN.
fn audit_two_leaks(delta: F64, confirming_runs: Int) -> Report {
  var rng = random.new(1)
  audit(
    (records, edit noise) => {
      if records.size % 2 == 1 and noise.chance(0.02) { return F64.nan() }
      F64(records.size) + laplace(0.5, edit noise)
    },
    Privacy { epsilon: 1.0, delta },
    unit,
    edit rng,
    Options { sizes: [1], search_runs: 60_000, confirming_runs },
  )
}

test "the search passes over a rare leak that delta covers, and finds a common one" {
  expect audit_two_leaks(0.0, 10_000).event == :not_a_number

  found = audit_two_leaks(0.03, 10_000)
  expect found.event is :range(_, _) and found.verdict is :violation
}

test "the search passes over a leak that's too rare for the confirming runs" {
  found = audit_two_leaks(0.0, 300)
  expect found.event is :range(_, _) and found.verdict is :violation
}

const cycle_runs = 1_000

// The function answers about one bit, with no luck involved. In each cycle of calls, a 0 gives 300
// yeses and a 1 gives `yeses`. A 1 also gives `giveaways` NaNs, in place of some noes.
fn audit_in_cycles(yeses: Int, giveaways: Int, confidence: F64) -> Report {
  var rng = random.new(1), calls = 0
  audit(
    (records, edit _) => {
      calls += 1
      at = calls % cycle_runs
      if records[0] == 0.0 {
        return if at < 300 { 1.0 } else { 0.0 }
      }

      if at < yeses { 1.0 } else if at < yeses + giveaways { F64.nan() } else { 0.0 }
    },
    Privacy { epsilon: 0.1 },
    Limits { low: 0.0, high: 1.0, whole_numbers: true },
    edit rng,
    Options {
      neighbors: :replace,
      confidence,
      sizes: [1],
      search_runs: 2 * cycle_runs,
      confirming_runs: cycle_runs,
    },
  )
}

test "the search passes over a leak that's too rare for the confidence" {
  expect audit_in_cycles(600, 50, 0.99).event == :not_a_number

  found = audit_in_cycles(600, 50, 1.0 - 1e-12)
  expect found.event is :range(_, _) and found.verdict is :violation
}

test "a leak that the search only glimpses is still confirmed" {
  found = audit_in_cycles(300, 16, 0.99)
  expect found.event == :not_a_number and found.verdict is :violation
}

test "a leak is shown by its yeses, and not by the commoner noes" {
  expect audit_in_cycles(422, 1, 0.9).event == :range(1.0, F64.infinity())
}

type Yeses = Int where 300 <= it <= 850
type Giveaways = Int where 1 <= it <= 150
type Nines = Int where 1 <= it <= 15

// The search's limits are rough, so it may pick the lesser of two events that are nearly as good.
test "at any confidence, a second leak doesn't hide the first" (
  yeses: Yeses,
  giveaways: Giveaways,
  nines: Nines,
) {
  confidence = 1.0 - F64(0.1).powi(nines)
  alone = audit_in_cycles(yeses, 0, confidence).lower_bound
  expect audit_in_cycles(yeses, giveaways, confidence).lower_bound >= alone - 0.05
}

test "a function with no noise is caught with the fewest search runs" {
  var rng = random.new(1)
  options = Options { sizes: [1], search_runs: 6, confirming_runs: 100 }
  expect audit((records, edit _) => records.sum(), claimed, unit, edit rng, options).verdict
    is :violation
}

// Raises the confirming runs to the fewest that are accepted, if they're under that.
fn Options.with_enough_runs(self, privacy: Privacy) -> Options {
  fewest = leakage.fewest_runs_to_refute(privacy.epsilon, privacy.delta, @confidence)
    else panic("the tests' claims are small")

  Options { ..self, confirming_runs: max(@confirming_runs, fewest) }
}

// Only the pairs of one size leak, and they give everything away.
test "a function with no noise gets the detection limit, whatever the settings" (
  spare_runs: u8,
  more_confirming_runs: u8,
) {
  privacy = Privacy { epsilon: 0.0, delta: each(0.0, 0.5) }
  leaky_size = each(1, 3)
  var options = Options {
    neighbors: each(Neighbors.all),
    confidence: each(0.5, 0.99),
    sizes: [1, 3],
    confirming_runs: 1 + Int(more_confirming_runs),
  }

  pairs = datasets.neighboring_pairs(options.neighbors, unit, options.sizes)
  options.search_runs = search.fewest_runs(pairs.size) + spare_runs

  var rng = random.new(1)
  found = audit(
    (records, edit _) => {
      if records.size == leaky_size { records.sum() } else { 0.0 }
    },
    privacy,
    unit,
    edit rng,
    options.with_enough_runs(privacy),
  )

  expect found.lower_bound == found.detection_limit
}

test "the function's failure stops the audit" {
  var rng = random.new(1)
  expect audit((_, edit _) => fail Broken {}, claimed, unit, edit rng) fails Broken {}
}

test "any outputs at all give a report, at the extremes of the settings" (outputs: List<F64>) {
  var rng = random.new(1), calls = 0
  options = Options {
    confidence: each(1e-300, F64(1.0).nextafter(0.0)),
    sizes: [1],
    search_runs: each(6, 60),
    confirming_runs: each(1, 100),
  }

  privacy = Privacy { epsilon: 0.0 }
  cycle = outputs + [F64.nan()]
  found = audit(
    (_, edit _) => {
      calls += 1
      cycle[calls % cycle.size]
    },
    privacy,
    unit,
    edit rng,
    options.with_enough_runs(privacy),
  )

  expect 0.0 <= found.lower_bound <= found.detection_limit
  expect "{found}".contains("not proof") == (found.lower_bound == 0.0)
}
