// Refuses bad settings, before an audit or a recheck makes any run or takes any random number.

import ./audit_options { Options }
import ./dataset_pairs
import ./leakage { Counts }
import ./memory
import ./neighboring { can_differ }
import ./origins { PlannedPair }
import ./plan
import ./record_limits { Limits, is_within }
import ./report { Privacy, Report }
import ./search
import ./setting_errors { FilledLists, SettingError }
import ./trial { trial_values }

// Returns the pairs that an audit is to try, since some of its settings are checked against those.
pub fn check_audit(claimed: Privacy, limits: Limits, options: Options) -> List<PlannedPair>
    fails SettingError {
  claim succeeds == are_usable(claimed, limits, options)
  claim if fails SettingError.too_few_confirming_runs(fewest, limit) {
    are_fewest(fewest, claimed, limits, options)
      and identical(limit, perfect_bound(claimed, options.confidence, options.confirming_runs))
  }

  check_ranges(claimed, limits, options)
  check_records(limits, options)
  check_memory(limits, options)

  pairs = plan_for(limits, options)
  if pairs.is_empty() { fail :nothing_to_replace }
  fewest = search.fewest_runs(pairs.size)
  if options.search_runs < fewest { fail :too_few_search_runs(fewest) }

  // This comes last, so that an audit with the runs that it names is accepted.
  check_refutable(claimed, options.confidence, options.confirming_runs)
  pairs
}

pub fn check_recheck(earlier: Report, runs: Int) fails SettingError {
  if runs < 1 { fail :confirming_runs }
  check_refutable(earlier.claimed, earlier.confidence, runs)
}

// Each test is written so that NaN fails it.
fn check_ranges(claimed: Privacy, limits: Limits, options: Options) fails SettingError {
  if not (0.0 <= claimed.epsilon < F64.infinity()) { fail :epsilon }
  if not (0.0 <= claimed.delta < 1.0) { fail :delta }
  if not limits.is_valid() { fail :limits }
  if not (0.0 < options.confidence < 1.0) { fail :confidence }
  if options.sizes.is_empty() and options.datasets.is_empty() { fail :sizes }
  if not options.sizes.all(size => size >= 1) { fail :sizes }
  if options.confirming_runs < 1 { fail :confirming_runs }
}

fn check_records(limits: Limits, options: Options) fails SettingError {
  claim succeeds == are_records_usable(limits, options)
  claim not fails SettingError.too_large_to_test
    and not fails SettingError.too_few_confirming_runs(_, _)

  if limits.find_disallowed(options.values) is some(at) { fail :bad_value(at) }
  for source, dataset in options.datasets {
    if limits.find_disallowed(dataset) is some(at) { fail :bad_record(source, at) }
    if dataset.is_empty() and options.neighbors is :replace { fail :empty_dataset(source) }
  }
}

fn check_memory(limits: Limits, options: Options) fails SettingError {
  bytes = most_bytes(limits, options)
  if bytes <= options.memory_limit { return }

  fail :too_much_memory(bytes, FilledLists {
    sizes: not options.sizes.is_empty(),
    values: not options.values.is_empty(),
    datasets: not options.datasets.is_empty(),
  })
}

// Refuses an audit that no function could fail, since its verdict would look like a pass.
fn check_refutable(claimed: Privacy, confidence: F64, runs: Int) fails SettingError {
  Privacy { epsilon, delta } = claimed
  if leakage.can_refute(runs, epsilon, delta, confidence) { return }

  fewest = leakage.fewest_runs_to_refute(epsilon, delta, confidence) else fail :too_large_to_test
  fail :too_few_confirming_runs(fewest, leakage.detection_limit(runs, delta, confidence))
}

fn plan_for(limits: Limits, options: Options) -> List<PlannedPair> {
  claim if are_records_usable(limits, options) {
    every planned in result { planned.pair.is_fair(options.neighbors, limits) }
  }

  plan.all_pairs(options.neighbors, limits, options.sizes, options.values, options.datasets)
}

fn most_bytes(limits: Limits, options: Options) -> i128 {
  trials = trial_values(limits, options.values)
  memory.most_bytes(
    options.neighbors, options.sizes, trials.size, options.datasets, options.search_runs,
  )
}

// From here on, the settings that are accepted are described for the claims. The checks above are
// restated on purpose, so that a slip in one can't change the claims too.
pub spec fn are_usable(claimed: Privacy, limits: Limits, options: Options) -> Bool {
  claimed.epsilon.is_finite()
    and claimed.epsilon >= 0.0
    and claimed.delta >= 0.0
    and claimed.delta < 1.0
    and options.confidence > 0.0
    and options.confidence < 1.0
    and limits.is_valid()
    and can_differ(options.neighbors, limits)
    and (options.sizes.size > 0 or options.datasets.size > 0)
    and (every size in options.sizes { size > 0 })
    and are_records_usable(limits, options)
    and options.confirming_runs > 0
    and perfect_bound(claimed, options.confidence, options.confirming_runs) > claimed.epsilon
    and most_bytes(limits, options) <= options.memory_limit
    and options.search_runs >= search.fewest_runs(plan_for(limits, options).size)
}

// Whether these confirming runs would be accepted with the other settings, and one fewer wouldn't.
pub spec fn are_fewest(runs: Int, claimed: Privacy, limits: Limits, options: Options) -> Bool {
  1 <= runs <= 1_000_000_000_000
    and are_usable(claimed, limits, Options { ..options, confirming_runs: runs })
    and not are_usable(claimed, limits, Options { ..options, confirming_runs: runs - 1 })
}

spec fn are_records_usable(limits: Limits, options: Options) -> Bool {
  is_within(options.values, limits) and every dataset in options.datasets {
    dataset_pairs.is_usable(dataset, options.neighbors, limits)
  }
}

// Whether a perfect split of this many runs would refute the report's claim.
pub spec fn are_enough(runs: Int, earlier: Report) -> Bool {
  0 < runs <= Int.max_value()
    and perfect_bound(earlier.claimed, earlier.confidence, runs) > earlier.claimed.epsilon
}

// The bound of a function that gives the event in every run on one dataset, and none on the other.
pub spec fn perfect_bound(claimed: Privacy, confidence: F64, runs: Int) -> F64 {
  require 0 < runs <= Int.max_value(), 0.0 <= claimed.delta < 1.0, 0.0 < confidence < 1.0

  counts = Counts { runs, first_hits: runs, second_hits: 0 }
  leakage.lower_bound(counts, claimed.delta, confidence)
}
