// Tests which error a bad setting gets. Those for memory are in memory_limit.tests, and those for
// too few confirming runs in detection_limit.tests.
import noise_audit { FilledLists, Limits, Neighbors, Options, Privacy, SettingError, audit }
import random
import /test/helpers { whole_numbers }
import ./common { audit_age_count, claimed, fewest_search_runs, quick, refusal, unit }

test "a bad setting is refused before any run" {
  bad = each(-0.1, F64.nan(), F64.infinity())
  expect refusal(quick, Privacy { epsilon: bad }) == :epsilon
  expect refusal(quick, Privacy { epsilon: 1.0, delta: bad }) == :delta
  expect refusal(quick, limits: Limits { low: 0.0, high: bad }) == :limits
  expect refusal(Options { confidence: bad }) == :confidence
}

test "a setting that's just out of range is refused" {
  expect refusal(quick, Privacy { epsilon: 1.0, delta: 1.0 }) == :delta
  expect refusal(Options { confidence: each(0.0, 1.0) }) == :confidence
  expect refusal(Options { sizes: [] }) == :sizes
  expect refusal(Options { sizes: [3, 0] }) == :sizes
  expect refusal(Options { confirming_runs: 0 }) == :confirming_runs
  expect refusal(Options { sizes: [1], search_runs: 5 }) == :too_few_search_runs(6)
  expect refusal(Options { neighbors: :replace }, limits: Limits { low: 1.0, high: 1.0 })
    == :nothing_to_replace
}

test "a refused audit leaves the generator alone" {
  var rng = random.new(1), expected = random.new(1)
  options = each(Options { sizes: [] }, Options { search_runs: 1 })
  expect audit((_, edit _) => 0.0, claimed, unit, edit rng, options) fails SettingError
  expect rng.next() == expected.next()
}

test "a refusal says which setting is wrong, and what would do" {
  only_sizes = FilledLists { sizes: true, values: false, datasets: false }
  (problem, words) = each(
    (SettingError.epsilon, "epsilon has to be finite, and at least 0"),
    (SettingError.delta, "delta has to be at least 0, and less than 1"),
    (SettingError.limits, "the limits have to be finite, in order, and whole"),
    (SettingError.confidence, "confidence has to be more than 0, and less than 1"),
    (SettingError.sizes, "sizes needs at least one size"),
    (SettingError.confirming_runs, "confirming_runs has to be at least 1"),
    (SettingError.nothing_to_replace, "a record can't be replaced"),
    (SettingError.too_few_search_runs(6), "search_runs has to be at least 6 "),
    (SettingError.too_much_memory(7, only_sizes), "these sizes and search_runs might need 7 bytes"),
    (SettingError.too_few_confirming_runs(17, 0.0), "confirming_runs has to be at least 17 "),
    (SettingError.too_large_to_test, "the claim is too large to test"),
  )

  expect "{problem}".starts_with(words)
}

test "sizes may only be empty if I give a dataset" {
  expect refusal(Options { sizes: [], values: [20.0] }) == :sizes

  options = Options { sizes: [], datasets: [[]], search_runs: 6, confirming_runs: 100 }
  expect refusal(Options { ..options, search_runs: 5 }) == :too_few_search_runs(6)
  expect audit_age_count(options).pairs_tried == 3
}

test "the first value that my limits don't allow is refused, and named" {
  bad = each(20.5, F64.nan(), -1.0, 101.0, F64.infinity())
  problem = refusal(Options { values: [20.0, bad, -2.0] }) else panic("refused")
  expect problem == :bad_value(1)
  expect "{problem}" == "values[1] isn't a record that the limits allow"
}

const bad_datasets = Options { datasets: [[1.0, 2.0], [4.0, 5.0, 101.0, -1.0]] }

test "the first record that my limits don't allow is refused, and named" {
  problem = refusal(bad_datasets) else panic("refused")
  expect problem == :bad_record(1, 2)
  expect "{problem}" == "datasets[1][2] isn't a record that the limits allow"
  expect refusal(Options { datasets: [[7.0, each(0.5, F64.nan())]] }) == :bad_record(0, 1)
}

test "an empty dataset has no record to replace" {
  problem =
    refusal(Options { neighbors: :replace, datasets: [[1.0], [], [-1.0]] }) else panic("refused")
  expect problem == :empty_dataset(1)
  expect "{problem}" == "datasets[1] is empty, so it has no record to replace"
  expect refusal(Options { neighbors: :replace, datasets: [[-1.0], []] }) == :bad_record(0, 0)
}

test "my records are checked after the simple settings and my values" {
  expect refusal(bad_datasets, Privacy { epsilon: -1.0 }) == :epsilon
  expect refusal(bad_datasets, Privacy { epsilon: 1.0, delta: 1.0 }) == :delta
  expect refusal(bad_datasets, limits: Limits { low: 1.0, high: 0.0 }) == :limits
  expect refusal(Options { ..bad_datasets, confidence: 2.0 }) == :confidence
  expect refusal(Options { ..bad_datasets, sizes: [0] }) == :sizes
  expect refusal(Options { ..bad_datasets, confirming_runs: 0 }) == :confirming_runs
  expect refusal(Options { ..bad_datasets, values: [20.0, each(20.5, F64.nan())] }) == :bad_value(1)
}

test "my records are checked before the other settings" {
  expect refusal(bad_datasets, Privacy { epsilon: each(12.0, 50.0) }) == :bad_record(1, 2)
  expect refusal(Options { ..bad_datasets, search_runs: 1 }) == :bad_record(1, 2)
  expect refusal(Options { ..bad_datasets, memory_limit: 0 }) == :bad_record(1, 2)

  only_one = Limits { low: 1.0, high: 1.0 }
  replacing = Options { ..bad_datasets, neighbors: :replace }
  expect refusal(replacing, limits: only_one) == :bad_record(0, 1)
  expect refusal(Options { ..replacing, datasets: [[1.0]] }, limits: only_one)
    == :nothing_to_replace
}

test "the fewest search runs that a refusal asks for are enough, and one fewer isn't" {
  options = Options { neighbors: each(Neighbors.all), search_runs: 0, confirming_runs: 17 }
  fewest = fewest_search_runs(options, unit)
  expect refusal(Options { ..options, search_runs: fewest - 1 }, limits: unit)
    == :too_few_search_runs(fewest)

  var rng = random.new(1)
  expect audit((_, edit noise) => noise.float(), claimed, unit, edit rng, Options {
    ..options,
    search_runs: fewest,
  }) succeeds
}

test "the fewest search runs count the pairs that my values add" {
  options = Options { values: whole_numbers(0, 100), search_runs: 60_676, confirming_runs: 100 }
  expect refusal(Options { ..options, search_runs: 60_675 }) == :too_few_search_runs(60_676)

  found = audit_age_count(options)
  expect found.verdict is :violation and found.pairs_tried == 4_334 and found.runs_each == 1
}
