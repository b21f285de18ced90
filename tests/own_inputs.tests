// Tests what `values` and `datasets` add to an audit. Bad ones are in refusals.tests.
import noise_audit { Limits, Neighbors, Options, Pair, Report, audit }
import random
import /test/helpers { whole_numbers }
import ./common { ages, audit_age_count, claimed, noisy_sum, percent }

test "the age count passes with the usual values, even if I list them" {
  found = audit_age_count(Options {})
  expect found.verdict is :no_violation_found and found.lower_bound == 0.0
  expect "{found}".ends_with(
    "\nTried:          120 pairs, with at least 2,083 runs on each dataset"
  )
  expect audit_age_count(Options { values: [0.0, 50.0, 100.0] }) == found
}

test "the age count is caught with a value that it counts" {
  found = audit_age_count(Options { values: [20.0] })
  expect found.verdict is :violation and "{found}".contains("epsilon >= 10.761,")
  expect found.pairs_tried == 163 and found.runs_each == 1_533 and found.source is none

  replaced = audit_age_count(Options { values: [20.0], neighbors: :replace })
  expect replaced.verdict is :violation and replaced.pairs_tried == 258
}

test "the order of my values, and their repeats, make no difference" {
  var rng = random.new(2027), twin = random.new(2027)
  found = audit(noisy_sum, claimed, percent, edit rng, Options { values: [30.0, 20.0, 30.0] })
  expect found.verdict is :violation and found.pairs_tried == 206 and found.runs_each == 1_213
  expect audit(noisy_sum, claimed, percent, edit twin, Options { values: [20.0, 30.0] }) == found
}

// Audits a function that gives `output` for one list of records, and 0 for any other.
fn audit_giveaway(telling: [F64], options: Options, output: F64 = 1.0) -> Report {
  var rng = random.new(1)
  audit(
    (records, edit _) => if records == telling { output } else { 0.0 },
    claimed,
    Limits { low: 0.0, high: 10.0, whole_numbers: true },
    edit rng,
    Options { ..options, search_runs: 20_000, confirming_runs: 100 },
  )
}

test "the source is my earliest dataset that gave the reported pair, or none" {
  options = Options { sizes: [1], datasets: [[3.0, 3.0, 7.0], [3.0, 7.0], [3.0, 7.0]] }
  expect audit_giveaway([3.0, 3.0], options).source == 0
  expect audit_giveaway([7.0], options).source == 1
  expect audit_giveaway([5.0], options).source is none
}

test "a long dataset loses records of every rank, and each pair is run as often as it says" {
  mine = List.filled_by(1_000, at => F64(at % 101))
  options = Options { sizes: [], datasets: [mine], search_runs: 2_000, confirming_runs: 20 }
  var rng = random.new(1), given = List<List<F64>>()
  found = audit((records, edit _) => {
    given.push(records)
    0.0
  }, claimed, ages, edit rng, options)

  expect found.pairs_tried == 106 and found.runs_each == 2

  // The first round runs my dataset twice, and then a neighbor twice, for each pair in turn.
  first_round = given[..106 * 4].chunks(4).list()
  expect first_round.all(calls => calls[0] == mine and calls[1] == mine and calls[2] == calls[3])

  removed =
    first_round.filter(calls => calls[2].size == 999).map(calls => mine.sum() - calls[2].sum())
  expect removed.sorted() == whole_numbers(0, 91) + whole_numbers(93, 100)
}

test "the text names my dataset and its neighbor, in the order of the report's pair" {
  datasets: List<List<F64>> = [[3.0, 3.0, 7.0], [3.0, 7.0]]
  (neighbors, telling, source, change) = each<(Neighbors, List<F64>, Int, Str)>(
    (:add_or_remove, [3.0, 3.0, 7.0, 10.0], 0, "with 10 added at position 3"),
    (:add_or_remove, [7.0], 1, "without 3 at position 0"),
    (:replace, [3.0, 5.0, 7.0], 0, "with 5 in place of 3 at position 1"),
  )

  // Which dataset the event is likelier on depends on whether the list gives the higher output.
  output = each(1.0, -1.0)
  found = audit_giveaway(telling, Options { neighbors, sizes: [], datasets }, output)
  expect found.verdict is :violation and found.source == source

  (mine, name) = (datasets[source], "datasets[{source}]")
  lines = "{found}".lines().map(line => copy line)
  if found.pair == Pair { first: mine, second: telling } {
    expect lines[4] == "First dataset:  {name}" and lines[6] == "Second dataset: {name} {change}"
  } else {
    expect found.pair == Pair { first: telling, second: mine }
    expect lines[4] == "First dataset:  {name} {change}" and lines[6] == "Second dataset: {name}"
  }
}

test "the text writes a position with no commas" {
  var rng = random.new(2027)
  found = audit(
    (records, edit _) => if records.size == 1_201 and records[1_200] == 100.0 { 1.0 } else { 0.0 },
    claimed,
    percent,
    edit rng,
    Options { sizes: [], datasets: [List.filled(1_200, 0.0)] },
  )

  expect found.verdict is :violation and found.pairs_tried == 6
  expect "{found}".contains("datasets[0] with 100 added at position 1200\n")
}
