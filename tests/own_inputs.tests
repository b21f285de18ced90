// Tests `values` and `datasets`, as a user of the package sees them.
import noise_audit { Limits, Neighbors, Options, Pair, Privacy, Report, audit }
import random
import /test/helpers { whole_numbers }
import ./common { ages, claimed, refusal }

fn audit_age_count(options: Options) -> Report {
  var rng = random.new(1)
  audit(
    (records, edit _) => F64(records.count(age => 18.0 <= age <= 25.0)),
    claimed,
    ages,
    edit rng,
    options,
  )
}

test "the age count passes with the usual values, even if I list them" {
  found = audit_age_count(Options {})
  expect found.verdict is :no_violation_found and found.lower_bound == 0.0
  expect "{found}".ends_with(
    "\nTried:          120 pairs, with at least 2,083 runs on each dataset"
  )
  expect audit_age_count(Options { values: [0.0, 50.0, 100.0] }) == found
}

test "the age count is caught with a value that it counts" {
  found = audit_age_count(Options { values: [20.0] })
  expect found.verdict is :violation and "{found}".contains("epsilon >= 10.761,")
  expect found.pairs_tried == 163 and found.runs_each == 1_533 and found.source is none

  replaced = audit_age_count(Options { values: [20.0], neighbors: :replace })
  expect replaced.verdict is :violation and replaced.pairs_tried == 258
}

test "the fewest search runs count the pairs that my values add" {
  options = Options { values: whole_numbers(0, 100), search_runs: 60_676, confirming_runs: 100 }
  expect refusal(Options { ..options, search_runs: 60_675 }) == :too_few_search_runs(60_676)

  found = audit_age_count(options)
  expect found.verdict is :violation and found.pairs_tried == 4_334 and found.runs_each == 1
}

test "the first value that my limits don't allow is refused, and named" {
  bad = each(20.5, F64.nan(), -1.0, 101.0, F64.infinity())
  problem = refusal(Options { values: [20.0, bad, -2.0] }) else panic("refused")
  expect problem == :bad_value(1)
  expect "{problem}" == "values[1] isn't a record that the limits allow"
}

const bad_datasets = Options { datasets: [[1.0, 2.0], [4.0, 5.0, 101.0, -1.0]] }

test "the first record that my limits don't allow is refused, and named" {
  problem = refusal(bad_datasets) else panic("refused")
  expect problem == :bad_record(1, 2)
  expect "{problem}" == "datasets[1][2] isn't a record that the limits allow"
  expect refusal(Options { datasets: [[7.0, each(0.5, F64.nan())]] }) == :bad_record(0, 1)
}

test "an empty dataset has no record to replace" {
  problem =
    refusal(Options { neighbors: :replace, datasets: [[1.0], [], [-1.0]] }) else panic("refused")
  expect problem == :empty_dataset(1)
  expect "{problem}" == "datasets[1] is empty, so it has no record to replace"
  expect refusal(Options { neighbors: :replace, datasets: [[-1.0], []] }) == :bad_record(0, 0)
}

test "my records are checked after the simple settings and my values" {
  expect refusal(bad_datasets, Privacy { epsilon: -1.0 }) == :epsilon
  expect refusal(bad_datasets, Privacy { epsilon: 1.0, delta: 1.0 }) == :delta
  expect refusal(bad_datasets, limits: Limits { low: 1.0, high: 0.0 }) == :limits
  expect refusal(Options { ..bad_datasets, confidence: 2.0 }) == :confidence
  expect refusal(Options { ..bad_datasets, sizes: [0] }) == :sizes
  expect refusal(Options { ..bad_datasets, confirming_runs: 0 }) == :confirming_runs
  expect refusal(Options { ..bad_datasets, values: [20.0, each(20.5, F64.nan())] }) == :bad_value(1)
}

test "my records are checked before the other settings" {
  expect refusal(bad_datasets, Privacy { epsilon: each(12.0, 50.0) }) == :bad_record(1, 2)
  expect refusal(Options { ..bad_datasets, search_runs: 1 }) == :bad_record(1, 2)
  expect refusal(Options { ..bad_datasets, memory_limit: 0 }) == :bad_record(1, 2)

  only_one = Limits { low: 1.0, high: 1.0 }
  replacing = Options { ..bad_datasets, neighbors: :replace }
  expect refusal(replacing, limits: only_one) == :bad_record(0, 1)
  expect refusal(Options { ..replacing, datasets: [[1.0]] }, limits: only_one)
    == :nothing_to_replace
}

test "sizes may only be empty if I give a dataset" {
  expect refusal(Options { sizes: [], values: [20.0] }) == :sizes

  options = Options { sizes: [], datasets: [[]], search_runs: 6, confirming_runs: 100 }
  expect refusal(Options { ..options, search_runs: 5 }) == :too_few_search_runs(6)
  expect audit_age_count(options).pairs_tried == 3
}

// Audits a function that gives `output` for one list of records, and 0 for any other.
fn audit_giveaway(telling: [F64], options: Options, output: F64 = 1.0) -> Report {
  var rng = random.new(1)
  audit(
    (records, edit _) => if records == telling { output } else { 0.0 },
    claimed,
    Limits { low: 0.0, high: 10.0, whole_numbers: true },
    edit rng,
    Options { ..options, search_runs: 20_000, confirming_runs: 100 },
  )
}

test "the source is my earliest dataset that gave the reported pair, or none" {
  options = Options { sizes: [1], datasets: [[3.0, 3.0, 7.0], [3.0, 7.0], [3.0, 7.0]] }
  expect audit_giveaway([3.0, 3.0], options).source == 0
  expect audit_giveaway([7.0], options).source == 1
  expect audit_giveaway([5.0], options).source is none
}

test "a long dataset loses records of every rank, and each pair is run as often as it says" {
  mine = List.filled_by(1_000, at => F64(at % 101))
  options = Options { sizes: [], datasets: [mine], search_runs: 2_000, confirming_runs: 20 }
  var rng = random.new(1), given = List<List<F64>>()
  found = audit((records, edit _) => {
    given.push(records)
    0.0
  }, claimed, ages, edit rng, options)

  expect found.pairs_tried == 106 and found.runs_each == 2

  // The first round runs my dataset twice, and then a neighbor twice, for each pair in turn.
  first_round = given[..106 * 4].chunks(4).list()
  expect first_round.all(calls => calls[0] == mine and calls[1] == mine and calls[2] == calls[3])

  removed =
    first_round.filter(calls => calls[2].size == 999).map(calls => mine.sum() - calls[2].sum())
  expect removed.sorted() == whole_numbers(0, 91) + whole_numbers(93, 100)
}

test "the text names my dataset and its neighbor, in the order of the report's pair" {
  given: List<List<F64>> = [[3.0, 3.0, 7.0], [3.0, 7.0]]
  (neighbors, telling, source, change) = each<(Neighbors, List<F64>, Int, Str)>(
    (:add_or_remove, [3.0, 3.0, 7.0, 10.0], 0, "with 10 added at position 3"),
    (:add_or_remove, [7.0], 1, "without 3 at position 0"),
    (:replace, [3.0, 5.0, 7.0], 0, "with 5 in place of 3 at position 1"),
  )

  // Which dataset the event is likelier on depends on whether the list gives the higher output.
  output = each(1.0, -1.0)
  found = audit_giveaway(telling, Options { neighbors, sizes: [], datasets: given }, output)
  expect found.verdict is :violation and found.source == source

  (mine, name) = (given[source], "datasets[{source}]")
  lines = "{found}".lines().map(line => copy line)
  if found.pair == Pair { first: mine, second: telling } {
    expect lines[4] == "First dataset:  {name}" and lines[6] == "Second dataset: {name} {change}"
  } else {
    expect found.pair == Pair { first: telling, second: mine }
    expect lines[4] == "First dataset:  {name} {change}" and lines[6] == "Second dataset: {name}"
  }
}

test "too many values are refused for memory, before their pairs are built" {
  limits = Limits { low: 0.0, high: 1_000_000.0, whole_numbers: true }
  options = Options { neighbors: :replace, values: whole_numbers(1, 100_000) }
  expect refusal(options, limits: limits) is some(:too_much_memory(_, _))
}

test "a long dataset is refused for memory, if it has many neighbors" {
  options = Options {
    neighbors: :replace,
    values: whole_numbers(0, 100),
    datasets: [List.filled(100_000, 7.0)],
  }

  expect refusal(options) is some(:too_much_memory(_, _))
}

test "a refusal for memory names my values, and names sizes only if I gave some" {
  many_values = Options { neighbors: :replace, sizes: [1], values: whole_numbers(1, 1_600) }
  expect refusal(many_values, limits: Limits { low: 0.0, high: 1_600.0 })?.text()
    == "these sizes, values and search_runs might need 9098796412 bytes, "
      + "which is more than memory_limit"

  usual = Options { memory_limit: 0 }
  mine = Options { ..usual, sizes: [], datasets: [[3.0, 3.0, 7.0]] }
  (options, names, bytes) = each(
    (usual, "sizes", 64_079_100),
    (mine, "datasets", 64_005_104),
    (Options { ..mine, values: [20.0] }, "values, datasets", 64_006_032),
    (Options { ..mine, values: [20.0], sizes: usual.sizes }, "sizes, values, datasets", 64_128_524),
  )

  expect refusal(options, limits: Limits { low: 0.0, high: 100.0 })?.text()
    == "these {names} and search_runs might need {bytes} bytes, which is more than memory_limit"
}

type Few = Int where 0 <= it <= 2

test "a refusal for memory names every list that I filled, and none that's empty" (
  neighbors: Neighbors,
  size_count: Few,
  value_count: Few,
  dataset_count: Few,
  search_runs: u32,
) {
  options = Options {
    neighbors,
    sizes: List.filled(size_count, 3),
    // These add no pairs, but the list is still named.
    values: List.filled(value_count, 50.0),
    datasets: List.filled(dataset_count, whole_numbers(1, 2)),
    search_runs,
    memory_limit: 0,
  }

  if size_count + dataset_count == 0 {
    expect refusal(options) == :sizes
    return
  }

  text = refusal(options)?.text() else panic("refused")
  for (name, count) in [
    ("sizes", size_count),
    ("values", value_count),
    ("datasets", dataset_count),
  ] {
    expect text.count(name) == min(count, 1)
  }

  expect text.contains("s and search_runs might need ")
}

test "the memory and the search runs that refusals name are enough for my pairs" {
  var options = Options {
    neighbors: each(Neighbors.all),
    sizes: [1],
    search_runs: 1,
    confirming_runs: 20,
    memory_limit: 0,
    values: each<List<F64>>([], [20.0]),
    datasets: [[20.0, 30.0]],
  }

  some(:too_much_memory(bytes, filled)) = refusal(options) else panic("it needs some memory")
  expect refusal(Options { ..options, memory_limit: Int(bytes) - 1 })
    == :too_much_memory(bytes, filled)
  options.memory_limit = Int(bytes)

  some(:too_few_search_runs(fewest)) = refusal(options) else panic("it needs more runs")
  expect audit_age_count(Options { ..options, search_runs: fewest }).verdict is :violation
}
