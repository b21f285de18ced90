// Tests the refusal of an audit that might need more bytes than `memory_limit`.
import noise_audit { FilledLists, Limits, Neighbors, Options, audit }
import random
import /test/helpers { whole_numbers }
import ./common { audit_age_count, claimed, noisy_sum, percent, quick, refusal }

test "a size that no memory could hold is refused" {
  expect refusal(Options { sizes: [Int.max_value()] }) is not none
}

type Huge = Int where it >= 1 << 40

test "any setting that no memory could hold is refused" (huge: Huge, search_runs: Int) {
  options = each(
    Options { search_runs: huge },
    Options { sizes: [huge], search_runs },
    Options { sizes: [1, huge, huge, 2], search_runs },
    Options { sizes: List.filled_by(1_000, at => huge / 1_000_000 + at), search_runs },
  )

  expect refusal(options) is not none
}

test "too many values are refused for memory, before their pairs are built" {
  limits = Limits { low: 0.0, high: 1_000_000.0, whole_numbers: true }
  options = Options { neighbors: :replace, values: whole_numbers(1, 100_000) }
  expect refusal(options, limits: limits) is some(:too_much_memory(_, _))
}

test "a long dataset is refused for memory, if it has many neighbors" {
  options = Options {
    neighbors: :replace,
    values: whole_numbers(0, 100),
    datasets: [List.filled(100_000, 7.0)],
  }

  expect refusal(options) is some(:too_much_memory(_, _))
}

test "the memory that a refusal names is enough, and a byte less isn't" {
  only_sizes = FilledLists { sizes: true, values: false, datasets: false }
  needed = 700 * (1 + 4) + 32 * 30_000
  expect refusal(Options { ..quick, memory_limit: needed }) is none
  expect refusal(Options { ..quick, memory_limit: needed - 1 })
    == :too_much_memory(needed, only_sizes)
}

test "the default audit needs 64,079,100 bytes" {
  expect refusal(Options { memory_limit: 64_079_099 }, limits: percent)
    is some(:too_much_memory(64_079_100, _))
  expect refusal(Options { memory_limit: 64_079_100 }, limits: percent) is none
}

test "with the usual pairs, the search runs that a refusal names may need more memory" {
  one_run = Options { search_runs: 1, memory_limit: 79_132 }
  expect refusal(one_run, limits: percent)?.text()
    == "search_runs has to be at least 960 for these datasets"

  for memory_limit in [79_132, 109_819] {
    expect refusal(Options { search_runs: 960, memory_limit }, limits: percent)?.text()
      == "these sizes and search_runs might need 109820 bytes, which is more than memory_limit"
  }

  var rng = random.new(2027)
  enough = Options { search_runs: 960, memory_limit: 109_820 }
  found = audit(noisy_sum, claimed, percent, edit rng, enough)
  expect found.pairs_tried == 120 and found.runs_each == 1
}

test "the memory and the search runs that refusals name are enough for my pairs" {
  var options = Options {
    neighbors: each(Neighbors.all),
    sizes: [1],
    search_runs: 1,
    confirming_runs: 20,
    memory_limit: 0,
    values: each<List<F64>>([], [20.0]),
    datasets: [[20.0, 30.0]],
  }

  some(:too_much_memory(bytes, filled)) = refusal(options) else panic("it needs some memory")
  expect refusal(Options { ..options, memory_limit: Int(bytes) - 1 })
    == :too_much_memory(bytes, filled)
  options.memory_limit = Int(bytes)

  some(:too_few_search_runs(fewest)) = refusal(options) else panic("it needs more runs")
  expect audit_age_count(Options { ..options, search_runs: fewest }).verdict is :violation
}

test "a refusal for memory names my values, and names sizes only if I gave some" {
  many_values = Options { neighbors: :replace, sizes: [1], values: whole_numbers(1, 1_600) }
  expect refusal(many_values, limits: Limits { low: 0.0, high: 1_600.0 })?.text()
    == "these sizes, values and search_runs might need 9098796412 bytes, "
      + "which is more than memory_limit"

  usual = Options { memory_limit: 0 }
  mine = Options { ..usual, sizes: [], datasets: [[3.0, 3.0, 7.0]] }
  (options, names, bytes) = each(
    (usual, "sizes", 64_079_100),
    (mine, "datasets", 64_005_104),
    (Options { ..mine, values: [20.0] }, "values, datasets", 64_006_032),
    (Options { ..mine, values: [20.0], sizes: usual.sizes }, "sizes, values, datasets", 64_128_524),
  )

  expect refusal(options, limits: Limits { low: 0.0, high: 100.0 })?.text()
    == "these {names} and search_runs might need {bytes} bytes, which is more than memory_limit"
}

type Few = Int where 0 <= it <= 2

test "a refusal for memory names every list that I filled, and none that's empty" (
  neighbors: Neighbors,
  size_count: Few,
  value_count: Few,
  dataset_count: Few,
  search_runs: u32,
) {
  options = Options {
    neighbors,
    sizes: List.filled(size_count, 3),
    // These add no pairs, but the list is still named.
    values: List.filled(value_count, 50.0),
    datasets: List.filled(dataset_count, whole_numbers(1, 2)),
    search_runs,
    memory_limit: 0,
  }

  if size_count + dataset_count == 0 {
    expect refusal(options) == :sizes
    return
  }

  text = refusal(options)?.text() else panic("refused")
  for (name, count) in [
    ("sizes", size_count),
    ("values", value_count),
    ("datasets", dataset_count),
  ] {
    expect text.count(name) == min(count, 1)
  }

  expect text.contains("s and search_runs might need ")
}
