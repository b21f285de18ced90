import ./neighboring { Pair }
import ./origins { Origin }
import ./runs { new_runner }

const goal = Goal { runs: 10_000, delta: 0.0, confidence: 0.99 }

fn numbered_pairs(count: Size) -> List<PlannedPair> {
  List.filled_by(count, at => PlannedPair {
    pair: Pair { first: [], second: [F64(at)] },
    origin: Origin { source: at, group: 1 },
  })
}

test "the one pair that leaks is found, with the likelier dataset first" {
  telling = each(0.0, 11.0, 19.0)
  var runner = new_runner()
  found = best_candidate(
    (records, edit rng) => {
      if records.has(telling) and rng.chance(0.2) { 9.0 } else { rng.float() }
    },
    numbered_pairs(20),
    30_000,
    goal,
    edit runner,
  )

  expect found.pair == Pair { first: [telling], second: [] }
  expect found.source == telling.to_int() and found.is_swapped

  // The cut may take in the few highest ordinary outputs, if those fell on the same dataset.
  expect found.event is :range(low, high) and 0.99 < low <= 9.0 and high == F64.infinity()
}

test "the search keeps to its budget, and uses nearly all of it" {
  pair_count = each(1, 4, 5, 16, 17, 65)
  budget = fewest_runs(pair_count) + each(0, 1, 1000)
  var runner = new_runner(), calls = 0
  _ = best_candidate(
    (_, edit rng) => {
      calls += 1
      rng.float()
    },
    numbered_pairs(pair_count),
    budget,
    goal,
    edit runner,
  )

  expect budget - fewest_runs(pair_count) < calls <= budget
}

type Score = Int where 0 <= it <= 3
type Scores = List<Score> where it.size >= 1

test "only a tie is left to chance, so no pair goes on in place of a better one" (
  scores: Scores,
  has_seen_noise: Bool,
  seed: u64,
) {
  var breaker = TieBreaker.new(random.new(seed))
  if has_seen_noise { breaker.watch([0.0, 1.0]) }

  var pairs = numbered_pairs(scores.size)
  for at in 0..pairs.size {
    pairs[at].origin = Origin { source: if at % 2 == 0 { at } else { none }, group: u64(at % 3) }
  }

  var entrants = List.filled_by(scores.size, at => {
    pick = Pick { event: :not_a_number, is_likelier_on_first: true, score: F64(scores[at]) }
    Entrant { at, pick }
  })

  thin(edit entrants, pairs, edit breaker)
  expect Set.of(entrants.map(entrant => entrant.at)).size == entrants.size
  expect entrants.map(entrant => scores[entrant.at])
    == scores.sorted().reversed().first_items(scores.size.ceil_div(4))
}
