// Looks for evidence that a noisy statistic reveals more than its privacy claim allows.
//
//     var rng = random.new(seed)
//     report = audit(noisy_sum, Privacy { epsilon: 1.0 }, Limits { low: 0.0, high: 100.0 }, edit rng)
//     if report.verdict is :violation { Console.print("{report}") }
//
// An audit can show that a claim is wrong. It can never show that one is right. `recheck` tries
// a repair, or more runs, on the pair and the range that an audit reported.

pub module

import random { Rng }
import ./dataset_pairs
import ./events
import ./leakage
import ./memory
import ./neighboring { can_differ }
import ./origins { PlannedPair }
import ./plan
import ./ranges { Goal }
import ./record_limits { is_within }
import ./report { Tried }
import ./runs { Runner }
import ./search
import ./trial { trial_values }

pub type Privacy = report.Privacy
pub type Limits = record_limits.Limits
pub type Neighbors = neighboring.Neighbors
pub type Report = report.Report
pub type Verdict = report.Verdict
pub type Pair = neighboring.Pair
pub type Event = events.Event
pub type Counts = leakage.Counts

pub data Options {
  neighbors: Neighbors = :add_or_remove,
  // A function that keeps its claim is accused with a probability of at most 1 - confidence.
  confidence: F64 = 0.99,
  // The sizes of dataset to try. Each counts the records of a pair's larger dataset.
  sizes: List<Int> = [1, 2, 10, 100],
  // The most calls to spend, in all, on choosing a pair and an event.
  search_runs: Int = 2_000_000,
  // The calls on each of the chosen pair's two datasets that the bound comes from.
  confirming_runs: Int = 250_000,
  // An audit is refused if its datasets and its search might need more bytes than this.
  memory_limit: Int = 8_000_000_000,
  // The record that differs is tried as each of these, as well as at the limits and halfway.
  values: List<F64> = [],
  // Each of these is tried against its neighbors. If there are any, `sizes` may be empty.
  datasets: List<List<F64>> = [],
}

// Which of the options' lists aren't empty.
pub data FilledLists { sizes: Bool, values: Bool, datasets: Bool }

fn FilledLists.names(self) -> Text {
  [(@sizes, "sizes"), (@values, "values"), (@datasets, "datasets")]
    .filter(((is_filled, _)) => is_filled)
    .map(((_, name)) => name)
    .join(", ")
}

pub type SettingError =
  | epsilon
  | delta
  | limits
  | confidence
  | sizes
  | confirming_runs
  // This holds the position of the first of `values` that the limits don't allow.
  | bad_value(Int)
  // This holds the position of one of `datasets`, and that of the record in it.
  | bad_record(Int, Int)
  // The dataset at this position has no record to replace.
  | empty_dataset(Int)
  | nothing_to_replace
  // This holds the fewest that would do.
  | too_few_search_runs(Int)
  // This holds the bytes that the audit might need, and the lists that those depend on.
  | too_much_memory(i128, FilledLists)
  // No function could fail the audit. This holds the fewest that would do, and the detection limit
  // of those that were asked for.
  | too_few_confirming_runs(Int, F64)
  // No function could fail the audit, even with 10^12 confirming runs.
  | too_large_to_test

pub SettingError is Shown {
  fn text(self) -> Text {
    match self {
      :epsilon => "epsilon has to be finite, and at least 0"
      :delta => "delta has to be at least 0, and less than 1"
      :limits => "the limits have to be finite, in order, and whole if the records are"
      :confidence => "confidence has to be more than 0, and less than 1"
      :sizes => "sizes needs at least one size, and each has to be at least 1"
      :confirming_runs => "confirming_runs has to be at least 1"
      :bad_value(at) => "values[{at}] isn't a record that the limits allow"
      :bad_record(source, at) => "datasets[{source}][{at}] isn't a record that the limits allow"
      :empty_dataset(source) => "datasets[{source}] is empty, so it has no record to replace"
      :nothing_to_replace => "a record can't be replaced, since the limits allow only one value"
      :too_few_search_runs(fewest) => "search_runs has to be at least {fewest} for these datasets"
      :too_much_memory(bytes, filled) => {
        "these {filled.names()} and search_runs might need {bytes} bytes, which is more than "
          + "memory_limit"
      }
      :too_few_confirming_runs(fewest, limit) => {
        "confirming_runs has to be at least {fewest.with_commas()} for this claim, since the runs "
          + "that were asked for can't show an epsilon above {report.rounded_down(limit)}"
      }
      :too_large_to_test => "the claim is too large to test, so no function could fail this audit"
    }
  }
}

// Searches for neighboring datasets and a range of outputs that tells them apart, and then bounds
// the leakage by running `noisy` afresh on just that pair.
//
// The bound assumes that the calls of `noisy` are independent, so it should keep nothing from one
// to the next. If it fails, the audit stops with its failure.
pub fn audit<E>(
  noisy: fn([F64], edit Rng) -> F64 fails E,
  claimed: Privacy,
  limits: Limits,
  edit rng: Rng,
  options: Options = Options {},
) -> Report fails SettingError | E {
  // Bad settings are refused before any run. Good ones give a report, unless the function fails.
  claim if are_usable(claimed, limits, options) {
    fails == (runs.run failed _)
  } else {
    fails and runs.run never called
  }

  // Whenever there's a report, a perfect split of its runs would have been a violation.
  claim if succeeds { result.detection_limit > claimed.epsilon }

  // The confirming runs that a refusal names are accepted, and one fewer isn't.
  claim if fails SettingError.too_few_confirming_runs(fewest, limit) {
    are_usable(claimed, limits, Options { ..options, confirming_runs: fewest })
      and not are_usable(claimed, limits, Options { ..options, confirming_runs: fewest - 1 })
      and fewest <= 1_000_000_000_000
      and identical(limit, perfect_bound(claimed, options.confidence, options.confirming_runs))
  }

  claim if fails SettingError.too_large_to_test {
    not are_usable(claimed, limits, Options { ..options, confirming_runs: 1_000_000_000_000 })
  }

  // The function only sees datasets from pairs that differ by one record and keep to the limits.
  claim before search.best_candidate(_, tried, _, _, _) {
    every planned in tried { planned.pair.is_fair(options.neighbors, limits) }
  }

  claim before runs.run(_, dataset, _, _) { is_within(dataset, limits) }
  claim if succeeds { result.pair.is_fair(options.neighbors, limits) }

  // No two runs have the same stream of random numbers.
  claim Runner.new.calls.size <= 1
  claim before runs.run(_, _, seed, number) {
    number == runs.run.calls.size and any Runner.new returned made { seed == made.seed }
  }

  // The seed is used up, so that the caller's next audit doesn't repeat this one's runs.
  claim every Runner.new returned made { made.seed == runs.first_draw(old rng).number }
  claim identical(rng, if Runner.new called { runs.first_draw(old rng).rest } else { old rng })

  // The search aims at the caller's own claim, with the caller's own pairs, budget and confidence.
  claim before search.best_candidate(_, tried, budget, goal, _) {
    identical(
      tried,
      plan.all_pairs(options.neighbors, limits, options.sizes, options.values, options.datasets),
    )
      and budget == options.search_runs
      and goal.runs == options.confirming_runs
      and identical(goal.delta, claimed.delta)
      and identical(goal.confidence, options.confidence)
  }

  claim if succeeds {
    runs.run.calls.size <= options.search_runs + 2 * options.confirming_runs
  }

  // The search never gets as far as a recheck's streams, since no memory could hold so many runs.
  claim before search.best_candidate(_, _, budget, _, _) { budget <= runs.first_recheck_number }

  // The search is over before confirming starts, and only what it chose is confirmed, once.
  claim Runner.count.calls.size <= 1
  claim before Runner.sample { Runner.count never called }
  claim before Runner.count(_, _, pair, event, _) {
    last search.best_candidate returned chosen
      and identical(chosen.pair, pair)
      and identical(chosen.event, event)
  }

  // The report holds what was confirmed, and judges the caller's own claim.
  claim if succeeds {
    last Runner.count(_, _, pair, event, _) returned counts
      and identical(result.pair, pair)
      and identical(result.event, event)
      and result.counts == counts
  }

  claim if succeeds {
    identical(result.claimed, claimed)
      and identical(result.confidence, options.confidence)
      and result.counts.runs == options.confirming_runs
  }

  // The report's source is on one side of its pair, exactly as the caller gave it.
  claim if succeeds and result.source is some(source) {
    0 <= source < options.datasets.size
      and (identical(result.pair.first, options.datasets[source])
        or identical(result.pair.second, options.datasets[source]))
  }

  // The report counts the pairs that were searched, and the runs that the search proves each got.
  claim if succeeds {
    last search.best_candidate(_, tried, _, _, _) returned _
      and result.pairs_tried == tried.size
      and result.runs_each >= 1
      and result.runs_each == search.first_round_runs(tried.size, options.search_runs)
  }

  check_settings(claimed, limits, options)
  pairs = plan_for(limits, options)
  if pairs.is_empty() { fail SettingError.nothing_to_replace }
  fewest = search.fewest_runs(pairs.size)
  if options.search_runs < fewest { fail SettingError.too_few_search_runs(fewest) }

  // This comes last, so that an audit with the runs that it names is accepted.
  check_refutable(claimed, options.confidence, options.confirming_runs)
  prove are_usable(claimed, limits, options)

  var runner = Runner.new(edit rng)
  goal = Goal {
    runs: options.confirming_runs,
    delta: claimed.delta,
    confidence: options.confidence,
  }

  chosen = search.best_candidate(noisy, pairs, options.search_runs, goal, edit runner)
  prove chosen.pair.is_fair(options.neighbors, limits)

  // Only one candidate is confirmed. Keeping the best of several would multiply the false alarms.
  counts = runner.count(noisy, chosen.pair, chosen.event, options.confirming_runs)
  tried = Tried {
    pairs: pairs.size,
    runs_each: search.first_round_runs(pairs.size, options.search_runs),
  }

  report.judge(claimed, options.confidence, chosen, counts, tried)
}

// Runs `noisy` afresh on an earlier report's two datasets, with no search, and judges the same
// claim by how often it gives the same event. Finding nothing speaks only for that pair and event.
//
// `noisy` needn't be the function that was audited. It gets `confirming_runs` calls on each
// dataset, or by default as many as the report had. If it fails, the recheck stops with its
// failure.
pub fn recheck<E>(
  noisy: fn([F64], edit Rng) -> F64 fails E,
  earlier: Report,
  edit rng: Rng,
  confirming_runs: Int? = none,
) -> Report fails SettingError | E {
  spec asked = confirming_runs else earlier.counts.runs

  // Too few runs are refused before any is made. Enough give a report, unless the function fails.
  claim if are_enough(asked, earlier) {
    fails == (runs.run failed _)
  } else {
    fails and runs.run never called
  }

  claim if succeeds { result.detection_limit > earlier.claimed.epsilon }

  // The runs that a refusal names are accepted, and one fewer isn't.
  claim if fails SettingError.too_few_confirming_runs(fewest, _) {
    are_enough(fewest, earlier) and not are_enough(fewest - 1, earlier)
  }

  // The only runs are those that were asked for, on each of the report's datasets in turn.
  claim before runs.run(_, dataset, _, _) {
    identical(
      dataset,
      if runs.run.calls.size < asked { earlier.pair.first } else { earlier.pair.second },
    )
  }

  claim if succeeds { runs.run.calls.size == 2 * asked }

  // The counts are of those runs alone, and of the report's event.
  claim if succeeds {
    result.counts.runs == asked
      and result.counts.first_hits == runs.hits_among(runs.run.calls[..asked], earlier.event)
      and result.counts.second_hits == runs.hits_among(runs.run.calls[asked..], earlier.event)
  }

  claim if succeeds {
    identical(result.claimed, earlier.claimed)
      and identical(result.confidence, earlier.confidence)
      and identical(result.pair, earlier.pair)
      and identical(result.event, earlier.event)
      and result.source == earlier.source
      and result.pairs_tried == 1
      and result.runs_each == asked
  }

  // Each run has its own stream, which no search uses. Their seed is all that's taken from `rng`.
  claim before runs.run(_, _, seed, number) {
    number == runs.first_recheck_number + runs.run.calls.size
      and any Runner.for_recheck returned made { seed == made.seed }
  }

  claim every Runner.for_recheck returned made { made.seed == runs.first_draw(old rng).number }
  claim identical(
    rng,
    if are_enough(asked, earlier) { runs.first_draw(old rng).rest } else { old rng },
  )

  runs_each = confirming_runs else earlier.counts.runs
  if runs_each < 1 { fail SettingError.confirming_runs }
  check_refutable(earlier.claimed, earlier.confidence, runs_each)

  var runner = Runner.for_recheck(edit rng)
  report.judge_again(earlier, runner.count(noisy, earlier.pair, earlier.event, runs_each))
}

// Whether a perfect split of this many runs would refute the report's claim.
spec fn are_enough(runs: Int, earlier: Report) -> Bool {
  0 < runs <= Int.max_value()
    and perfect_bound(earlier.claimed, earlier.confidence, runs) > earlier.claimed.epsilon
}

spec fn are_usable(claimed: Privacy, limits: Limits, options: Options) -> Bool {
  claimed.epsilon.is_finite()
    and claimed.epsilon >= 0.0
    and claimed.delta >= 0.0
    and claimed.delta < 1.0
    and options.confidence > 0.0
    and options.confidence < 1.0
    and limits.is_valid()
    and can_differ(options.neighbors, limits)
    and (options.sizes.size > 0 or options.datasets.size > 0)
    and (every size in options.sizes { size > 0 })
    and are_records_usable(limits, options)
    and options.confirming_runs > 0
    and perfect_bound(claimed, options.confidence, options.confirming_runs) > claimed.epsilon
    and most_bytes(limits, options) <= options.memory_limit
    and options.search_runs >= search.fewest_runs(plan_for(limits, options).size)
}

spec fn are_records_usable(limits: Limits, options: Options) -> Bool {
  is_within(options.values, limits) and every dataset in options.datasets {
    dataset_pairs.is_usable(dataset, options.neighbors, limits)
  }
}

// The bound of a function that gives the event in every run on one dataset, and none on the other.
spec fn perfect_bound(claimed: Privacy, confidence: F64, runs: Int) -> F64 {
  require 0 < runs <= Int.max_value(), 0.0 <= claimed.delta < 1.0, 0.0 < confidence < 1.0

  counts = Counts { runs, first_hits: runs, second_hits: 0 }
  leakage.lower_bound(counts, claimed.delta, confidence)
}

// Each test is written so that NaN fails it.
fn check_settings(claimed: Privacy, limits: Limits, options: Options) fails SettingError {
  if not (0.0 <= claimed.epsilon < F64.infinity()) { fail :epsilon }
  if not (0.0 <= claimed.delta < 1.0) { fail :delta }
  if not limits.is_valid() { fail :limits }
  if not (0.0 < options.confidence < 1.0) { fail :confidence }
  if options.sizes.is_empty() and options.datasets.is_empty() { fail :sizes }
  if not options.sizes.all(size => size >= 1) { fail :sizes }
  if options.confirming_runs < 1 { fail :confirming_runs }
  check_records(limits, options)

  bytes = most_bytes(limits, options)
  if bytes > options.memory_limit {
    fail :too_much_memory(bytes, FilledLists {
      sizes: not options.sizes.is_empty(),
      values: not options.values.is_empty(),
      datasets: not options.datasets.is_empty(),
    })
  }
}

fn check_records(limits: Limits, options: Options) fails SettingError {
  claim succeeds == are_records_usable(limits, options)
  claim not fails SettingError.too_large_to_test
    and not fails SettingError.too_few_confirming_runs(_, _)

  if limits.find_disallowed(options.values) is some(at) { fail :bad_value(at) }
  for source, dataset in options.datasets {
    if limits.find_disallowed(dataset) is some(at) { fail :bad_record(source, at) }
    if dataset.is_empty() and options.neighbors is :replace { fail :empty_dataset(source) }
  }
}

fn plan_for(limits: Limits, options: Options) -> List<PlannedPair> {
  claim if are_records_usable(limits, options) {
    every planned in result { planned.pair.is_fair(options.neighbors, limits) }
  }

  plan.all_pairs(options.neighbors, limits, options.sizes, options.values, options.datasets)
}

// Refuses an audit that no function could fail, since its verdict would look like a pass.
fn check_refutable(claimed: Privacy, confidence: F64, runs: Int) fails SettingError {
  Privacy { epsilon, delta } = claimed
  if leakage.can_refute(runs, epsilon, delta, confidence) { return }

  fewest = leakage.fewest_runs_to_refute(epsilon, delta, confidence) else fail :too_large_to_test
  fail :too_few_confirming_runs(fewest, leakage.detection_limit(runs, delta, confidence))
}

fn most_bytes(limits: Limits, options: Options) -> i128 {
  trials = trial_values(limits, options.values)
  memory.most_bytes(
    options.neighbors, options.sizes, trials.size, options.datasets, options.search_runs,
  )
}
