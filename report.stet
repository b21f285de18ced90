// What an audit found, and the words for it.

import ./candidates { Candidate }
import ./events { Event }
import ./leakage { Counts }
import ./neighboring { Pair }

// A claim of (epsilon, delta)-differential privacy.
pub data Privacy { epsilon: F64, delta: F64 = 0.0 }

// No case says that a function is private, since no number of runs could show that.
pub type Verdict = violation | no_violation_found

pub type Report {
  pub readonly verdict: Verdict,
  // With this confidence, the function's true epsilon at the claimed delta is at least lower_bound.
  pub readonly lower_bound: F64,
  pub readonly confidence: F64,
  pub readonly claimed: Privacy,
  // The highest lower_bound that this many runs could have given.
  pub readonly detection_limit: F64,
  // The search expected the event to be likelier on the pair's first dataset.
  pub readonly pair: Pair,
  pub readonly event: Event,
  pub readonly counts: Counts,
  // The pairs that were searched, and the runs on each side of each in the search's first round.
  // A recheck has just its one pair, and its own runs.
  pub readonly pairs_tried: Int,
  pub readonly runs_each: Int,
  // The position of the caller's earliest dataset that gave the pair, if any did.
  pub readonly source: Int?,
  // Whether that dataset is the pair's second.
  is_swapped: Bool,
}
  claim (@verdict is :violation) == (@lower_bound > @claimed.epsilon)
  claim 0.0 <= @claimed.delta < 1.0 and 0.0 < @confidence < 1.0
  claim identical(@lower_bound, leakage.lower_bound(@counts, @claimed.delta, @confidence))
  claim identical(
    @detection_limit,
    leakage.lower_bound(
      Counts { runs: @counts.runs, first_hits: @counts.runs, second_hits: 0 },
      @claimed.delta,
      @confidence,
    ),
  )

// Callers can compare reports, though one field is private.
pub Report is Equal

// The pairs that an audit or a recheck tried, and the fewest runs that each of their datasets got.
pub data Tried { pairs: Int, runs_each: Int }

// Judges a claim by the counts of the confirming runs.
pub fn judge(
  claimed: Privacy,
  confidence: F64,
  take candidate: Candidate,
  counts: Counts,
  tried: Tried,
) -> Report {
  require 0.0 <= claimed.delta < 1.0, 0.0 < confidence < 1.0

  lower_bound = leakage.lower_bound(counts, claimed.delta, confidence)
  verdict: Verdict = if lower_bound > claimed.epsilon { :violation } else { :no_violation_found }
  detection_limit = leakage.detection_limit(counts.runs, claimed.delta, confidence)
  Candidate { pair, event, source, is_swapped } = take candidate
  Report {
    verdict,
    lower_bound,
    confidence,
    claimed,
    detection_limit,
    pair,
    event,
    counts,
    pairs_tried: tried.pairs,
    runs_each: tried.runs_each,
    source,
    is_swapped,
  }
}

// Judges an earlier report's claim by new counts of its pair and event, and not the old ones.
pub fn judge_again(earlier: Report, counts: Counts) -> Report {
  candidate = Candidate {
    pair: earlier.pair,
    event: earlier.event,
    source: earlier.source,
    is_swapped: earlier.is_swapped,
  }

  tried = Tried { pairs: 1, runs_each: counts.runs }
  judge(earlier.claimed, earlier.confidence, candidate, counts, tried)
}

pub Report is Shown {
  fn text(self) -> Text {
    claim if @verdict is :no_violation_found {
      result.starts_with("No violation found. This is not proof that the claim holds.")
    }

    claim if @verdict is :violation { result.starts_with("Violation:") }

    headline = match @verdict {
      :violation => "Violation: the confidence bound exceeds the claim."
      :no_violation_found => "No violation found. This is not proof that the claim holds."
    }

    "{headline}\n{@evidence()}"
  }
}

fn Report.evidence(self) -> Text {
  (first, second) = @dataset_texts()
  runs = @counts.runs.with_commas()
  (pairs, runs_each) = (@pairs_tried.with_noun("pair"), @runs_each.with_noun("run"))
  """
    Claimed:        epsilon = {@claimed.epsilon}, delta = {@claimed.delta}
    Lower bound:    epsilon >= {bound_text(@lower_bound, @claimed)}, with confidence {@confidence}
    Event:          {@event}
    First dataset:  {first}
                    {@counts.first_hits.with_commas()} of {runs} fresh runs gave the event
    Second dataset: {second}
                    {@counts.second_hits.with_commas()} of {runs} fresh runs gave the event
    Tried:          {pairs}, with at least {runs_each} on each dataset
    """
}

// A bound that only just exceeds the claim keeps all its digits, or it would seem not to.
fn bound_text(bound: F64, claimed: Privacy) -> Text {
  rounded = rounded_down(bound)
  if rounded <= claimed.epsilon < bound { "{bound}" } else { "{rounded}" }
}

// Rounds a bound down to three places, so that a text doesn't overstate it.
pub fn rounded_down(bound: F64) -> F64 {
  var thousandths = (bound * 1000.0).floor()

  // The product may itself have been rounded up.
  if thousandths / 1000.0 > bound { thousandths -= 1.0 }
  thousandths / 1000.0
}

// A caller's dataset may be long, so it's named and not listed.
fn Report.dataset_texts(self) -> (Text, Text) {
  source = @source else return (dataset_text(@pair.first), dataset_text(@pair.second))
  name = "datasets[{source}]"
  if @is_swapped {
    ("{name} {change_text(@pair.second, @pair.first)}", name)
  } else {
    (name, "{name} {change_text(@pair.first, @pair.second)}")
  }
}

// Says how to make a neighbor from a dataset. Among equal records, several positions may fit. The
// lowest is just before the longest ending that the two share.
fn change_text(dataset: [F64], neighbor: [F64]) -> Text {
  var shared = 0
  while shared < min(dataset.size, neighbor.size) {
    if dataset[dataset.size - 1 - shared] != neighbor[neighbor.size - 1 - shared] { break }
    shared += 1
  }

  at = max(dataset.size, neighbor.size) - 1 - shared
  if neighbor.size < dataset.size { return "without {dataset[at]} at position {at}" }
  if neighbor.size > dataset.size { return "with {neighbor[at]} added at position {at}" }
  "with {neighbor[at]} in place of {dataset[at]} at position {at}"
}

// Writes the records in order, with a repeated one as in "0 (9 times)".
fn dataset_text(records: [F64]) -> Text {
  groups = records.chunks_by(record => record.bits()).map(group => {
    if group.size == 1 { "{group[0]}" } else { "{group[0]} ({group.size} times)" }
  })

  "[{groups.join(", ")}]"
}
