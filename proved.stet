// Proves how an audit's steps fit together, and what the audited function really sees. The claims
// in the other modules stop at the arguments of `runs.run`, since a claim can't name the calls of a
// function parameter. So here the function hands each call to a port, whose calls a claim can name.
//
// This file is only here for its proofs, and the package's users can't import it.

import random { Rng }
import ./events { Event }
import ./noise_audit { Limits, Options, Privacy, Report }
import ./plan
import ./record_limits { is_within }
import ./runs { Runner }
import ./search

// The prover assumes nothing of a port's answers, so this stands for any function, even one that
// keeps state from call to call. An answer of none makes the function fail.
pub port Audited {
  call(records: [F64], rng: Rng) -> Answer?
}

// The function may leave its generator in any state.
pub data Answer { output: F64, rng: Rng }

pub type Failed {}

fn any_function(records: [F64], edit rng: Rng) -> F64 {
  answer = Audited.call(records, rng) else fail Failed {}
  rng = answer.rng
  answer.output
}

// A run is one call, on the whole dataset and the stream with its number, and gives that call's
// output. So what's proved of `runs.run`'s calls is true of the function's own.
pub fn run_any_function(dataset: [F64], seed: u64, number: Int) -> F64 {
  claim Audited.call.calls.size == 1
  claim before Audited.call(records, stream) {
    identical(records, dataset) and identical(stream, random.stream(seed, number))
  }

  claim last Audited.call returned reply and match reply {
    some(answer) => succeeds and identical(result, answer.output)
    none => fails
  }

  runs.run(any_function, dataset, seed, number)
}

// What goes into each step of an audit, and what comes out in its report.
pub fn audit_steps(claimed: Privacy, limits: Limits, edit rng: Rng, options: Options) -> Report {
  // The search aims at the caller's own claim, with the caller's own pairs, budget and confidence.
  claim before search.best_candidate(_, tried, budget, goal, _) {
    identical(
      tried,
      plan.all_pairs(options.neighbors, limits, options.sizes, options.values, options.datasets),
    )
      and budget == options.search_runs
      and goal.runs == options.confirming_runs
      and identical(goal.delta, claimed.delta)
      and identical(goal.confidence, options.confidence)
  }

  // The search is over before confirming starts, and only what it chose is confirmed, once.
  claim Runner.count.calls.size <= 1
  claim before Runner.sample { Runner.count never called }
  claim before Runner.count(_, _, pair, event, _) {
    last search.best_candidate returned chosen
      and identical(chosen.pair, pair)
      and identical(chosen.event, event)
  }

  // The report holds what was confirmed.
  claim if succeeds {
    last Runner.count(_, _, pair, event, _) returned counts
      and identical(result.pair, pair)
      and identical(result.event, event)
      and result.counts == counts
  }

  // It counts the pairs that were searched, and the runs that the search proves each got.
  claim if succeeds {
    last search.best_candidate(_, tried, _, _, _) returned _
      and result.pairs_tried == tried.size
      and result.runs_each >= 1
      and result.runs_each == search.first_round_runs(tried.size, options.search_runs)
  }

  noise_audit.audit(any_function, claimed, limits, edit rng, options)
}

// Which random numbers an audit's runs get.
pub fn audit_streams(claimed: Privacy, limits: Limits, edit rng: Rng, options: Options) -> Report {
  // No two runs have the same stream of random numbers. Their seed is the caller's next number.
  claim Runner.new.calls.size <= 1
  claim every Runner.new returned made { made.seed == runs.first_draw(old rng).number }
  claim before runs.run(_, _, seed, number) {
    number == runs.run.calls.size and any Runner.new returned made { seed == made.seed }
  }

  // The search never gets as far as a recheck's streams, since no memory could hold so many runs.
  claim before search.best_candidate(_, _, budget, _, _) { budget <= runs.first_recheck_number }

  noise_audit.audit(any_function, claimed, limits, edit rng, options)
}

// Which datasets an audit's runs get.
pub fn audit_pairs(claimed: Privacy, limits: Limits, edit rng: Rng, options: Options) -> Report {
  // The function only sees datasets from pairs that differ by one record and keep to the limits.
  claim before search.best_candidate(_, tried, _, _, _) {
    every planned in tried { planned.pair.is_fair(options.neighbors, limits) }
  }

  claim before runs.run(_, dataset, _, _) { is_within(dataset, limits) }

  noise_audit.audit(any_function, claimed, limits, edit rng, options)
}

// This also has `audit`'s own claims proved for any function, and not just for those in the demo
// and the scripts.
pub fn audit_any_function(
  claimed: Privacy,
  limits: Limits,
  edit rng: Rng,
  options: Options,
) -> Report {
  claim before Audited.call(records, _) { is_within(records, limits) }

  // Those claims don't say which function `audit` hands to the runs. It could be a wrapper that
  // makes calls of its own, or cuts a dataset short, so these rule that out.
  claim Audited.call.calls.size == runs.run.calls.size
  claim before Audited.call(records, _) {
    any plan.all_pairs returned pairs {
      any planned in pairs {
        identical(records, planned.pair.first) or identical(records, planned.pair.second)
      }
    }
  }

  // Nor can a wrapper swap a dataset, or change a stream or an output. These are the two places
  // where an output is used: in a sample for the search, and in a count of the event.
  claim before runs.add_output(_, output) { is_from_latest_run(output) }
  claim before Event.has(_, output) { is_from_latest_run(output) }

  noise_audit.audit(any_function, claimed, limits, edit rng, options)
}

// Likewise for `recheck`.
pub fn recheck_any_function(earlier: Report, edit rng: Rng, confirming_runs: Int?) -> Report {
  claim Audited.call.calls.size == runs.run.calls.size
  claim before Audited.call(records, _) {
    identical(records, earlier.pair.first) or identical(records, earlier.pair.second)
  }

  claim before Event.has(_, output) { is_from_latest_run(output) }

  noise_audit.recheck(any_function, earlier, edit rng, confirming_runs)
}

// Whether the function has just given this output, for the latest run's own dataset and stream.
spec fn is_from_latest_run(output: F64) -> Bool {
  last runs.run(_, dataset, seed, number) returned _
    and last Audited.call(records, stream) returned some(answer)
    and identical(records, dataset)
    and identical(stream, random.stream(seed, number))
    and identical(output, answer.output)
}
