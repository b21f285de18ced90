// Tests what the function's calls are given, and which of them a report counts.
import random

// By its path, since the name would hide the private modules below.
import /noise_audit { Neighbors, Options, Pair, audit }
import /made_up_pairs
import /search
import ./common { Broken, claimed, quick, unit }

test "two audits in a row share no random numbers" {
  var rng = random.new(1), draws = List<u64>()
  for _ in 0..2 {
    _ = audit((_, edit noise) => {
      draws.push(noise.next())
      0.0
    }, claimed, unit, edit rng, quick)
  }

  expect Set.of(draws).size == draws.size
}

test "an audit takes one number from the generator, even if the function fails" {
  var rng = random.new(1), expected = random.new(1)
  _ = expected.next()
  if each(false, true) {
    expect audit((_, edit _) => fail Broken {}, claimed, unit, edit rng, quick) fails Broken {}
  } else {
    _ = audit((_, edit noise) => noise.float(), claimed, unit, edit rng, quick)
  }

  expect rng.next() == expected.next()
}

test "the counts are of the last runs, whose random numbers no other run had" {
  var rng = random.new(1), log = List<(List<F64>, F64)>()
  found = audit((records, edit noise) => {
    output = records.sum() + noise.normal()
    log.push((records, output))
    output
  }, claimed, unit, edit rng, quick)

  expect log.size <= 30_000 + 2 * 4_000
  expect Set.of(log.map(entry => entry.1.bits())).size == log.size

  (on_first, on_second) = (log.last_items(8_000)[..4_000], log.last_items(4_000))
  expect on_first.all(entry => entry.0 == found.pair.first)
  expect on_second.all(entry => entry.0 == found.pair.second)
  expect found.counts.first_hits == on_first.count(entry => found.event.has(entry.1))
  expect found.counts.second_hits == on_second.count(entry => found.event.has(entry.1))
}

test "at any size, each call gets its own stream and the dataset that it's counted for" {
  options = Options {
    neighbors: each(Neighbors.all),
    sizes: [each(1, 100, 101, 1_025)],
    search_runs: 500,
    confirming_runs: 20,
  }

  var rng = random.new(1), given = List<List<F64>>(), draws = Set<u64>()
  found = audit((records, edit noise) => {
    given.push(records)
    draws.add(noise.next())
    records.sum()
  }, claimed, unit, edit rng, options)

  expect draws.size == given.size

  // The search's first round gives each dataset of each pair the same number of runs, in order.
  pairs = made_up_pairs.neighboring_pairs(options.neighbors, unit, options.sizes, [])
  runs = options.search_runs / search.fewest_runs(pairs.size)
  first_round = pairs.flat_map(planned => each_dataset(planned.pair, runs))
  expect given[..first_round.size] == first_round
  expect found.pairs_tried == pairs.size and found.runs_each == runs
  expect given.last_items(40) == each_dataset(found.pair, 20)
  expect found.lower_bound == found.detection_limit
}

fn each_dataset(pair: Pair, times: Size) -> List<List<F64>> {
  List.filled(times, pair.first) + List.filled(times, pair.second)
}

test "a leak that only the search saw counts for nothing" {
  var rng = random.new(1), calls = 0
  found = audit((records, edit _) => {
    calls += 1
    if calls <= 29_000 { records.sum() } else { 0.0 }
  }, claimed, unit, edit rng, quick)

  expect found.verdict is :no_violation_found and found.lower_bound == 0.0
}
