// Chooses the one pair of datasets and the one event that are worth confirming.
//
// The search goes in rounds, which share its runs equally. Only the best pairs go on to the next
// round, so those get the large samples that it takes to see a rare event.

import random { Rng }
import ./candidates { Candidate }
import ./origins { PlannedPair }
import ./ranges { Goal, Pick }
import ./runs { Runner }
import ./ties { TieBreaker }

// One pair in this many goes on to the next round.
const thinning = 4

// A pair's position in the list, and its best event in the latest round.
type Entrant { at: Size, pick: Pick }

// Returns the smallest budget that gives every dataset a run in the first round.
pub fn fewest_runs(pair_count: Size) -> Int { 2 * pair_count * round_count(pair_count) }

// Returns the runs that each dataset of each pair gets in the first round.
pub fn first_round_runs(pair_count: Size, budget: Int) -> Int {
  require pair_count >= 1

  budget / round_count(pair_count) / (2 * pair_count)
}

// The rounds that it takes to leave one pair.
spec fn rounds_for(pair_count: Int) -> Int {
  claim result >= 1
  decreases pair_count

  if pair_count <= thinning { 1 } else { 1 + rounds_for(pair_count.ceil_div(thinning)) }
}

fn round_count(pair_count: Size) -> Int {
  claim result == rounds_for(pair_count)

  var rounds = 1, left = pair_count
  while left > thinning {
    left = left.ceil_div(thinning)
    rounds += 1
  }

  rounds
}

// Calls `noisy` at most `budget` times.
pub fn best_candidate<E>(
  noisy: fn([F64], edit Rng) -> F64 fails E,
  pairs: [PlannedPair],
  budget: Int,
  goal: Goal,
  edit runner: Runner,
) -> Candidate fails E {
  require pairs.size >= 1, budget >= fewest_runs(pairs.size), goal.runs >= 1
  claim fails == (runs.run failed _)
  claim if succeeds {
    any planned in pairs {
      identical(result.pair, if result.is_swapped { planned.pair.swapped() } else { planned.pair })
        and result.source == planned.origin.source
    }
  }

  claim before runs.run(_, dataset, _, _) {
    any planned in pairs {
      identical(dataset, planned.pair.first) or identical(dataset, planned.pair.second)
    }
  }

  // The runs take the runner's numbers in turn.
  claim before runs.run(_, _, seed, number) {
    seed == old runner.seed and number == old runner.next_number + runs.run.calls.size
  }

  claim if succeeds { runner.has_counted(old runner, runs.run.calls.size) }

  claim if succeeds { runs.run.calls.size <= budget }

  // The first round samples both datasets of every pair in turn, and gives each its full share.
  claim if succeeds { Runner.sample.calls.size >= 2 * pairs.size }
  claim before Runner.sample(_, _, dataset, share) {
    done = Runner.sample.calls.size
    if done < 2 * pairs.size {
      share == first_round_runs(pairs.size, budget)
        and identical(
          dataset,
          if done % 2 == 0 { pairs[done / 2].pair.first } else { pairs[done / 2].pair.second },
        )
    }
  }

  // Every event is picked for the caller's goal.
  claim before ranges.best_event(_, _, aim) { identical(aim, goal) }

  round_budget = budget / round_count(pairs.size)
  var contenders = List<Size>.filled_by(pairs.size, at => at)
  var breaker = TieBreaker.new(runner.tie_stream())
  loop {
    invariant runner.has_counted(old runner, runs.run.calls.size)

    // What's been spent leaves a share of the budget for each round that's still to come.
    invariant runs.run.calls.size + round_budget * rounds_for(contenders.size) <= budget

    // Either this is the first round, or that one is over.
    invariant Runner.sample.calls.size >= 2 * pairs.size
      or (Runner.sample.calls.size == 0
        and contenders.size == pairs.size
        and every at in 0..pairs.size { contenders[at] == at })

    runs_each = round_budget / (2 * contenders.size)
    var entrants = List<Entrant>()
    spec spent = runs.run.calls.size
    spec sampled = Runner.sample.calls.size
    for at in contenders {
      invariant runs.run.calls.size == spent + 2 * runs_each * entrants.size
      invariant Runner.sample.calls.size == sampled + 2 * entrants.size

      first = runner.sample(noisy, pairs[at].pair.first, runs_each)
      second = runner.sample(noisy, pairs[at].pair.second, runs_each)
      breaker.watch(first)
      breaker.watch(second)
      entrants.push(Entrant { at, pick: ranges.best_event(first, second, goal) })
    }

    thin(edit entrants, pairs, edit breaker)
    if entrants is [winner] { return candidate_of(pairs[winner.at], winner.pick) }
    contenders = entrants.map(entrant => entrant.at)
  }
}

// Keeps the entrants that go on to the next round.
fn thin(edit entrants: List<Entrant>, pairs: [PlannedPair], edit breaker: TieBreaker) {
  entrants.sort_by(entrant => -entrant.pick.score)
  places = entrants.size.ceil_div(thinning)
  (start, end) = tied_with(entrants, places - 1)
  if end > places {
    breaker.order(edit entrants[start..end], pairs, entrant => entrant.at)
  }

  entrants.truncate(places)
}

// Returns the span of the entrants that have the same score as the one in this place.
fn tied_with(ranked: [Entrant], place: Size) -> (Size, Size) {
  score = ranked[place].pick.score
  start = ranked.partition_point(entrant => entrant.pick.score > score)
  end = ranked.partition_point(entrant => entrant.pick.score >= score)
  (start, end)
}

fn candidate_of(planned: PlannedPair, pick: Pick) -> Candidate {
  is_swapped = not pick.is_likelier_on_first
  Candidate {
    pair: if is_swapped { planned.pair.swapped() } else { planned.pair },
    event: pick.event,
    source: planned.origin.source,
    is_swapped,
  }
}
