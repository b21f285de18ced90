// Turns the counts of an event on two datasets into a lower bound on epsilon.
//
// An (epsilon, delta) claim says that P(event on first) <= e^epsilon * P(event on second) + delta.
// So epsilon is at least ln((P(event on first) - delta) / P(event on second)).

import ./binomial

// A claim that would take more runs than this to refute is too large to test.
const most_runs_to_suggest = 1_000_000_000_000

// How often an event happened on each of two datasets, in `runs` runs on each.
pub data Counts { runs: Int, first_hits: Int, second_hits: Int }
  where runs >= 1 and 0 <= first_hits <= runs and 0 <= second_hits <= runs

// Returns a number that's above the true epsilon with a probability of at most 1 - confidence.
//
// That only holds if the event, and which dataset is first, were chosen before these runs were
// made. Taking the better of the two orders here would double the risk.
pub fn lower_bound(counts: Counts, delta: F64, confidence: F64) -> F64 {
  require 0.0 <= delta < 1.0, 0.0 < confidence < 1.0

  tested claim result >= 0.0 and result.is_finite()
  tested claim if counts.first_hits <= counts.second_hits { result == 0.0 }

  // The bound is wrong only if one of the two limits is, so they share the risk.
  risk = (1.0 - confidence) / 2.0
  first_chance = binomial.lowest_chance(counts.first_hits, counts.runs, risk)
  second_chance = binomial.highest_chance(counts.second_hits, counts.runs, risk)
  if first_chance - delta <= second_chance { return 0.0 }
  ((first_chance - delta) / second_chance).ln()
}

// Returns the highest bound that this many runs can give, however much a function leaks.
pub fn detection_limit(runs: Int, delta: F64, confidence: F64) -> F64 {
  require runs >= 1, 0.0 <= delta < 1.0, 0.0 < confidence < 1.0

  lower_bound(Counts { runs, first_hits: runs, second_hits: 0 }, delta, confidence)
}

// Whether some function would be shown by this many runs to leak more than epsilon.
pub fn can_refute(runs: Int, epsilon: F64, delta: F64, confidence: F64) -> Bool {
  require runs >= 1, 0.0 <= delta < 1.0, 0.0 < confidence < 1.0

  detection_limit(runs, delta, confidence) > epsilon
}

// Returns the fewest runs that can refute a claim, or none if the claim is too large to test.
//
// This bisects on the limit itself, since a closed formula would round differently, and could name
// a number that's then refused. The limit never falls as the runs grow, up to the most to suggest.
pub fn fewest_runs_to_refute(epsilon: F64, delta: F64, confidence: F64) -> Int? {
  require 0.0 <= delta < 1.0, 0.0 < confidence < 1.0
  claim (result is none) == not can_refute(most_runs_to_suggest, epsilon, delta, confidence)
  claim if result is some(fewest) {
    1 <= fewest <= most_runs_to_suggest
      and can_refute(fewest, epsilon, delta, confidence)
      and (fewest == 1 or not can_refute(fewest - 1, epsilon, delta, confidence))
  }

  if not can_refute(most_runs_to_suggest, epsilon, delta, confidence) { return none }

  var too_few = 0, enough = most_runs_to_suggest
  while enough - too_few > 1 {
    middle = (too_few + enough) / 2
    if can_refute(middle, epsilon, delta, confidence) { enough = middle } else { too_few = middle }
  }

  enough
}
