const goal = Goal { runs: 10_000, delta: 0.0, confidence: 0.99 }

fn numbered_pairs(count: Size) -> List<Pair> {
  List.filled_by(count, at => Pair { first: [], second: [F64(at)] })
}

fn new_runner() -> Runner {
  var rng = random.new(1)
  Runner.new(edit rng)
}

test "the one pair that leaks is found, with the likelier dataset first" {
  telling = each(0.0, 11.0, 19.0)
  var runner = new_runner()
  found = best_candidate(
    (records, edit rng) => {
      if records.has(telling) and rng.chance(0.2) { 9.0 } else { rng.float() }
    },
    numbered_pairs(20),
    30_000,
    goal,
    edit runner,
  )

  expect found.pair == Pair { first: [telling], second: [] }
  expect F64(found.at) == telling and found.is_swapped

  // The cut may take in the few highest ordinary outputs, if those fell on the same dataset.
  expect found.event is :range(low, high) and 0.99 < low <= 9.0 and high == F64.infinity()
}

test "the search keeps to its budget, and uses nearly all of it" {
  pair_count = each(1, 4, 5, 16, 17, 65)
  budget = fewest_runs(pair_count) + each(0, 1, 1000)
  var runner = new_runner(), calls = 0
  _ = best_candidate(
    (_, edit rng) => {
      calls += 1
      rng.float()
    },
    numbered_pairs(pair_count),
    budget,
    goal,
    edit runner,
  )

  expect budget - fewest_runs(pair_count) < calls <= budget
}
