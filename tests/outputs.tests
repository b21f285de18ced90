// Tests functions whose outputs are extreme, or have no noise.
import random

// By its path, since the name would hide the private modules below.
import /noise_audit { Counts, Neighbors, Options, Privacy, audit }
import /leakage
import /made_up_pairs
import /search
import ./common { claimed, percent, unit }

test "a leak through an infinite output is found and counted" {
  giveaway = each(F64.infinity(), -F64.infinity())
  var rng = random.new(1)
  found = audit((records, edit noise) => {
    if records.size % 2 == 1 and noise.chance(0.02) { giveaway } else { noise.float() }
  }, claimed, unit, edit rng)

  expect found.verdict is :violation and found.lower_bound > 5.0
  expect found.event.has(giveaway) and 4_700 < found.counts.first_hits < 5_300
}

// The function gives one output on the empty dataset, and another on the rest. If either were
// changed on its way to the search or to the counts, the event wouldn't split them perfectly.
fn tells_apart(on_empty: F64, on_others: F64) -> Bool {
  output_on = [on_empty, on_others]
  var rng = random.new(1)
  options = Options { sizes: [1], search_runs: 6, confirming_runs: 20 }
  found = audit((records, edit _) => output_on[records.size], claimed, unit, edit rng, options)

  found.counts == Counts { runs: 20, first_hits: 20, second_hits: 0 }
    and found.event.has(output_on[found.pair.first.size])
    and not found.event.has(output_on[found.pair.second.size])
}

test "any two extreme outputs are told apart" {
  magnitudes = [F64(0.0).nextafter(1.0), 1.0, F64.max_value(), F64.infinity()]
  outputs = magnitudes.flat_map(magnitude => [magnitude, -magnitude]) + [0.0, F64.nan()]
  for at, output in outputs {
    expect outputs[..at].all(other => tells_apart(output, other) and tells_apart(other, output))
  }
}

test "any output is told apart from the next one, and from NaN" (output: F64) {
  if output.is_nan() { return }
  next = output.nextafter(if output > 0.0 { 0.0 } else { 1.0 })
  expect tells_apart(output, next) and tells_apart(output, F64.nan())
}

test "0 and -0 are the same output" {
  var rng = random.new(2027)
  found = audit(
    (records, edit _) => if records.size % 2 == 0 { 0.0 } else { -0.0 },
    claimed,
    percent,
    edit rng,
  )

  expect found.verdict is :no_violation_found and found.lower_bound == 0.0
}

test "a function with no noise is caught with the fewest search runs" {
  var rng = random.new(1)
  options = Options { sizes: [1], search_runs: 6, confirming_runs: 100 }
  expect audit((records, edit _) => records.sum(), claimed, unit, edit rng, options).verdict
    is :violation
}

// Raises the confirming runs to the fewest that are accepted, if they're under that.
fn with_enough_runs(options: Options, privacy: Privacy) -> Options {
  fewest = leakage.fewest_runs_to_refute(privacy.epsilon, privacy.delta, options.confidence)
    else panic("the tests' claims are small")

  Options { ..options, confirming_runs: max(options.confirming_runs, fewest) }
}

// Only the pairs of one size leak, and they give everything away.
test "a function with no noise gets the detection limit, whatever the settings" (
  spare_runs: u8,
  more_confirming_runs: u8,
) {
  privacy = Privacy { epsilon: 0.0, delta: each(0.0, 0.5) }
  leaky_size = each(1, 3)
  var options = Options {
    neighbors: each(Neighbors.all),
    confidence: each(0.5, 0.99),
    sizes: [1, 3],
    confirming_runs: 1 + Int(more_confirming_runs),
  }

  pairs = made_up_pairs.neighboring_pairs(options.neighbors, unit, options.sizes, [])
  options.search_runs = search.fewest_runs(pairs.size) + spare_runs

  var rng = random.new(1)
  found = audit(
    (records, edit _) => {
      if records.size == leaky_size { records.sum() } else { 0.0 }
    },
    privacy,
    unit,
    edit rng,
    with_enough_runs(options, privacy),
  )

  expect found.lower_bound == found.detection_limit
}

test "any outputs at all give a report, at the extremes of the settings" (outputs: List<F64>) {
  var rng = random.new(1), calls = 0
  options = Options {
    confidence: each(1e-300, F64(1.0).nextafter(0.0)),
    sizes: [1],
    search_runs: each(6, 60),
    confirming_runs: each(1, 100),
  }

  privacy = Privacy { epsilon: 0.0 }
  cycle = outputs + [F64.nan()]
  found = audit(
    (_, edit _) => {
      calls += 1
      cycle[calls % cycle.size]
    },
    privacy,
    unit,
    edit rng,
    with_enough_runs(options, privacy),
  )

  expect 0.0 <= found.lower_bound <= found.detection_limit
  expect "{found}".contains("not proof") == (found.lower_bound == 0.0)
}
