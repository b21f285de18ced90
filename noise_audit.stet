// Looks for evidence that a noisy statistic reveals more than its privacy claim allows.
//
//     var rng = random.new(seed)
//     report = audit(noisy_sum, Privacy { epsilon: 1.0 }, Limits { low: 0.0, high: 100.0 }, edit rng)
//     if report.verdict is :violation { Console.print("{report}") }
//
// An audit can show that a claim is wrong. It can never show that one is right. `recheck` tries
// a repair, or more runs, on the pair and the range that an audit reported.

pub module

import random { Rng }
import ./audit_options
import ./checks { are_enough, are_fewest, are_usable, perfect_bound }
import ./events
import ./leakage
import ./neighboring
import ./ranges { Goal }
import ./record_limits
import ./report { Tried }
import ./runs { Runner }
import ./search
import ./setting_errors

// What a caller gives.
pub type Privacy = report.Privacy
pub type Limits = record_limits.Limits
pub type Options = audit_options.Options
pub type Neighbors = neighboring.Neighbors

// What a caller gets back.
pub type Report = report.Report
pub type Verdict = report.Verdict
pub type Pair = neighboring.Pair
pub type Event = events.Event
pub type Counts = leakage.Counts
pub type SettingError = setting_errors.SettingError
pub type FilledLists = setting_errors.FilledLists

// Searches for neighboring datasets and a range of outputs that tells them apart, and then bounds
// the leakage by running `noisy` afresh on just that pair.
//
// The bound assumes that the calls of `noisy` are independent, so it should keep nothing from one
// to the next. If it fails, the audit stops with its failure.
//
// These claims are about what a caller gets. Those about the steps in between are in proved.stet.
pub fn audit<E>(
  noisy: fn([F64], edit Rng) -> F64 fails E,
  claimed: Privacy,
  limits: Limits,
  edit rng: Rng,
  options: Options = Options {},
) -> Report fails SettingError | E {
  // Bad settings are refused before any run. Good ones give a report, unless the function fails.
  claim if are_usable(claimed, limits, options) {
    fails == (runs.run failed _)
  } else {
    fails and runs.run never called
  }

  // The confirming runs that a refusal names are accepted, and one fewer isn't.
  claim if fails SettingError.too_few_confirming_runs(fewest, limit) {
    are_fewest(fewest, claimed, limits, options)
      and identical(limit, perfect_bound(claimed, options.confidence, options.confirming_runs))
  }

  claim if fails SettingError.too_large_to_test {
    not are_usable(claimed, limits, Options { ..options, confirming_runs: 1_000_000_000_000 })
  }

  // The report judges the caller's own claim, which a perfect split of its runs would have refuted.
  claim if succeeds { result.detection_limit > claimed.epsilon }
  claim if succeeds {
    identical(result.claimed, claimed)
      and identical(result.confidence, options.confidence)
      and result.counts.runs == options.confirming_runs
  }

  // Its pair is fair, and its source is on one side, exactly as the caller gave it.
  claim if succeeds { result.pair.is_fair(options.neighbors, limits) }
  claim if succeeds and result.source is some(source) {
    0 <= source < options.datasets.size
      and (identical(result.pair.first, options.datasets[source])
        or identical(result.pair.second, options.datasets[source]))
  }

  // It keeps to the caller's runs, and uses up one number, so that the next audit's runs are new.
  claim if succeeds {
    runs.run.calls.size <= options.search_runs + 2 * options.confirming_runs
  }

  claim identical(
    rng,
    if are_usable(claimed, limits, options) { runs.first_draw(old rng).rest } else { old rng },
  )

  pairs = checks.check_audit(claimed, limits, options)
  var runner = Runner.new(edit rng)
  goal = Goal {
    runs: options.confirming_runs,
    delta: claimed.delta,
    confidence: options.confidence,
  }

  chosen = search.best_candidate(noisy, pairs, options.search_runs, goal, edit runner)
  prove chosen.pair.is_fair(options.neighbors, limits)

  // Only one candidate is confirmed. Keeping the best of several would multiply the false alarms.
  counts = runner.count(noisy, chosen.pair, chosen.event, options.confirming_runs)
  tried = Tried {
    pairs: pairs.size,
    runs_each: search.first_round_runs(pairs.size, options.search_runs),
  }

  report.judge(claimed, options.confidence, chosen, counts, tried)
}

// Runs `noisy` afresh on an earlier report's two datasets, with no search, and judges the same
// claim by how often it gives the same event. Finding nothing speaks only for that pair and event.
//
// `noisy` needn't be the function that was audited. It gets `confirming_runs` calls on each
// dataset, or by default as many as the report had. If it fails, the recheck stops with its
// failure.
pub fn recheck<E>(
  noisy: fn([F64], edit Rng) -> F64 fails E,
  earlier: Report,
  edit rng: Rng,
  confirming_runs: Int? = none,
) -> Report fails SettingError | E {
  spec asked = confirming_runs else earlier.counts.runs

  // Too few runs are refused before any is made. Enough give a report, unless the function fails.
  claim if are_enough(asked, earlier) {
    fails == (runs.run failed _)
  } else {
    fails and runs.run never called
  }

  claim if succeeds { result.detection_limit > earlier.claimed.epsilon }

  // The runs that a refusal names are accepted, and one fewer isn't.
  claim if fails SettingError.too_few_confirming_runs(fewest, _) {
    are_enough(fewest, earlier) and not are_enough(fewest - 1, earlier)
  }

  // The only runs are those that were asked for, on each of the report's datasets in turn.
  claim before runs.run(_, dataset, _, _) {
    identical(
      dataset,
      if runs.run.calls.size < asked { earlier.pair.first } else { earlier.pair.second },
    )
  }

  claim if succeeds { runs.run.calls.size == 2 * asked }

  // The counts are of those runs alone, and of the report's event.
  claim if succeeds {
    result.counts.runs == asked
      and result.counts.first_hits == runs.hits_among(runs.run.calls[..asked], earlier.event)
      and result.counts.second_hits == runs.hits_among(runs.run.calls[asked..], earlier.event)
  }

  claim if succeeds {
    identical(result.claimed, earlier.claimed)
      and identical(result.confidence, earlier.confidence)
      and identical(result.pair, earlier.pair)
      and identical(result.event, earlier.event)
      and result.source == earlier.source
      and result.pairs_tried == 1
      and result.runs_each == asked
  }

  // Each run has its own stream, which no search uses. Their seed is all that's taken from `rng`.
  claim before runs.run(_, _, seed, number) {
    number == runs.first_recheck_number + runs.run.calls.size
      and any Runner.for_recheck returned made { seed == made.seed }
  }

  claim every Runner.for_recheck returned made { made.seed == runs.first_draw(old rng).number }
  claim identical(
    rng,
    if are_enough(asked, earlier) { runs.first_draw(old rng).rest } else { old rng },
  )

  runs_each = confirming_runs else earlier.counts.runs
  checks.check_recheck(earlier, runs_each)

  var runner = Runner.for_recheck(edit rng)
  report.judge_again(earlier, runner.count(noisy, earlier.pair, earlier.event, runs_each))
}
