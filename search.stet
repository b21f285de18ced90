// Chooses the one pair of datasets and the one event that are worth confirming.
//
// The search goes in rounds, which share its runs equally. Only the best pairs go on to the next
// round, so those get the large samples that it takes to see a rare event.

import random { Rng }
import ./datasets { Pair }
import ./events { Event }
import ./ranges { Goal }
import ./runs { Runner }

// One pair in this many goes on to the next round.
const thinning = 4

// The event seems likelier on the pair's first dataset. There are no counts here, so that none of
// the search's runs can reach the bound.
pub data Candidate { pair: Pair, event: Event }

type Entrant { candidate: Candidate, score: F64 }

// Returns the smallest budget that gives every dataset a run in the first round.
pub fn fewest_runs(pair_count: Size) -> Int { 2 * pair_count * round_count(pair_count) }

fn round_count(pair_count: Size) -> Int {
  var rounds = 1, left = pair_count
  while left > thinning {
    left = left.ceil_div(thinning)
    rounds += 1
  }

  rounds
}

// Calls `noisy` at most `budget` times.
pub fn best_candidate<E>(
  noisy: fn([F64], edit Rng) -> F64 fails E,
  take pairs: List<Pair>,
  budget: Int,
  goal: Goal,
  edit runner: Runner,
) -> Candidate fails E {
  require pairs.size >= 1, budget >= fewest_runs(pairs.size), goal.runs >= 1

  round_budget = budget / round_count(pairs.size)
  var contenders = pairs
  loop {
    runs_each = round_budget / (2 * contenders.size)
    var entrants = List<Entrant>()
    for pair in contenders {
      entrants.push(try_pair(noisy, pair, runs_each, goal, edit runner))
    }

    entrants.sort_by(entrant => -entrant.score)
    entrants.truncate(entrants.size.ceil_div(thinning))
    if entrants.size == 1 { return entrants[0].candidate }
    contenders = entrants.map(entrant => entrant.candidate.pair)
  }
}

fn try_pair<E>(
  noisy: fn([F64], edit Rng) -> F64 fails E,
  pair: Pair,
  runs_each: Int,
  goal: Goal,
  edit runner: Runner,
) -> Entrant fails E {
  first = runner.sample(noisy, pair.first, runs_each)
  second = runner.sample(noisy, pair.second, runs_each)
  pick = ranges.best_event(first, second, goal)
  ordered = if pick.is_likelier_on_first { pair } else { pair.swapped() }
  Entrant { candidate: Candidate { pair: ordered, event: pick.event }, score: pick.score }
}
