// Picks the event that best tells two samples of outputs apart.
//
// This is all guesswork. A bad pick can miss a leak but can't invent one, since the bound comes
// from other runs.

import sorted/numbers
import ./events { Event }

// How many standard errors an event's rates are marked down by. Ranges with two ends are so many
// that some look good by luck, so they need stronger evidence than a tail or a single value does.
// With less caution, a lucky far tail wins now and then (see test/known_mechanisms.stet).
const usual_caution = 4.0
const two_ended_caution = 5.0

// Those cautions are enough for a bound with up to this confidence.
const usual_confidence = 0.99

// What the confirming runs will be: how many on each dataset, the delta that they must beat, and
// the confidence of their bound.
pub data Goal { runs: Int, delta: F64, confidence: F64 }

// A higher score is better. Above 1, it's a cautious guess at e^epsilon.
pub data Pick { event: Event, is_likelier_on_first: Bool, score: F64 }

// How many outputs of each sample are in some set.
data Hits { first: Int, second: Int }

// The distinct numbers of both samples in ascending order. below[i] counts the outputs that are
// among the first i of them, so it has one more item than values.
type Tally { values: List<F64>, below: List<Hits> }

type Scorer { sample_size: Int, goal: Goal }

pub fn best_event(take first: List<F64>, take second: List<F64>, goal: Goal) -> Pick {
  require first.size == second.size, first.size >= 1, goal.runs >= 1

  scorer = Scorer { sample_size: first.size, goal }
  nans = Hits { first: first.count(x => x.is_nan()), second: second.count(x => x.is_nan()) }
  tally = Tally.of(sorted_numbers(first), sorted_numbers(second))
  size = tally.values.size

  extra = scorer.extra_caution()
  var best = scorer.pick(:not_a_number, nans, usual_caution + extra)
  for_each_span(size, (start, end) => {
    is_two_ended = start > 0 and end < size and end - start > 1
    caution = if is_two_ended { two_ended_caution } else { usual_caution }
    pick = scorer.pick(tally.event(start, end), tally.hits(start, end), caution + extra)
    if pick.score > best.score { best = pick }
  })

  best
}

// Visits both tails at every cut, and then overlapping windows whose width doubles from 1. That's
// about 5 spans for each value, and any span that's left out is at least a third filled by one.
fn for_each_span(size: Size, visit: fn(Size, Size)) {
  for cut in 0..size {
    visit(cut, size)
    visit(0, cut + 1)
  }

  var width = 1
  while width < size {
    decreases size - width

    for start in 0..=size - width by width.ceil_div(2) { visit(start, start + width) }
    width *= 2
  }
}

fn sorted_numbers(take outputs: List<F64>) -> List<F64> {
  var kept = outputs
  kept.retain(output => not output.is_nan())
  numbers.sort_floats(edit kept)
  kept
}

// Merges two sorted lists that have no NaNs.
fn Tally.of(first: [F64], second: [F64]) -> Tally {
  var seen = Hits { first: 0, second: 0 }
  var tally = Tally { values: [], below: [seen] }
  while seen.first < first.size or seen.second < second.size {
    value =
      min(first.get(seen.first) else F64.infinity(), second.get(seen.second) else F64.infinity())

    while first.get(seen.first) == value { seen.first += 1 }
    while second.get(seen.second) == value { seen.second += 1 }
    tally.values.push(value)
    tally.below.push(seen)
  }

  tally
}

fn Tally.hits(self, start: Size, end: Size) -> Hits {
  Hits {
    first: @below[end].first - @below[start].first,
    second: @below[end].second - @below[start].second,
  }
}

// A span that reaches the edge of the samples is left open there, since new runs may go further.
fn Tally.event(self, start: Size, end: Size) -> Event {
  low = if start == 0 { -F64.infinity() } else { @values[start] }
  high = if end == @values.size { F64.infinity() } else { @values[end - 1] }
  :range(low, high)
}

// A higher confidence widens the bound's limits, which costs a rare event the most. Those limits
// come from the confirming runs, so the widening is fewer of a smaller sample's standard errors.
fn Scorer.extra_caution(self) -> F64 {
  widening = max(limit_width(@goal.confidence) - limit_width(usual_confidence), 0.0)
  widening * min(F64(@sample_size) / F64(@goal.runs), 1.0).sqrt()
}

// Returns about how many standard errors each of a bound's two limits is from the rate that's seen.
fn limit_width(confidence: F64) -> F64 { (-2.0 * ((1.0 - confidence) / 2.0).ln()).sqrt() }

fn Scorer.pick(self, event: Event, hits: Hits, caution: F64) -> Pick {
  score = @score(max(hits.first, hits.second), min(hits.first, hits.second), caution)
  Pick { event, is_likelier_on_first: hits.first >= hits.second, score }
}

fn Scorer.score(self, more_hits: Int, fewer_hits: Int, caution: F64) -> F64 {
  surplus = F64(more_hits - fewer_hits) / F64(@sample_size) - @goal.delta
  if surplus <= 0.0 { return surplus }

  likelier = @rough_limit(more_hits, -caution) - @goal.delta
  rarer = @rough_limit(fewer_hits, caution)
  if likelier > rarer { return likelier / rarer }

  // The surplus may be luck, so this is the share of the caution that it would withstand. A ratio
  // under 1 would only favor the events that nearly always happen, which can show the least.
  surplus / (surplus + rarer - likelier)
}

// Returns a limit on a chance, z standard errors from the rate that was seen. It's far cheaper than
// the exact limit. The square root of a count (with Anscombe's 3/8) has about the same error
// however small the count is, so an event that one dataset never gave isn't marked down too far.
fn Scorer.rough_limit(self, hits: Int, z: F64) -> F64 {
  rate = F64(hits) / F64(@sample_size)

  // However large the sample, an event that's too rare for the confirming runs is no use.
  runs = F64(min(@sample_size, @goal.runs))

  // An event that usually happens gets no credit for its smaller error, or it would beat its
  // opposite, which has the same evidence and a higher ratio.
  error = (1.0 - min(rate, 0.5)).sqrt() / 2.0
  root = max((runs * rate + 0.375).sqrt() + z * error, 0.0)
  root * root / runs
}
