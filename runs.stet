// Runs the function that's being audited.
//
// The runs of an audit are numbered, and each gets the stream of random numbers with its number. So
// no run replays an earlier one, even if the function works on a copy of its generator.

import random { Rng }
import ./events { Event }
import ./leakage { Counts }
import ./neighboring { Pair }

// An audit numbers its runs from 0, and a recheck from here. Otherwise a recheck with the audit's
// seed would count the very runs that chose its event. `random.stream` only keeps numbers apart if
// they differ by less than 2^62, so each gets half of that.
pub const first_recheck_number = 1 << 61

// A copy would repeat the numbers of the original.
pub unique type Runner { pub readonly seed: u64, pub readonly next_number: Int }

pub fn Runner.new(edit rng: Rng) -> Runner { Runner { seed: rng.next(), next_number: 0 } }

pub fn Runner.for_recheck(edit rng: Rng) -> Runner {
  Runner { seed: rng.next(), next_number: first_recheck_number }
}

// Returns the random numbers that break the search's ties. No run has this stream's number.
pub fn Runner.tie_stream(self) -> Rng { random.stream(@seed, -1) }

// A generator's next number, and the generator once it has given that.
pub spec data Draw { number: u64, rest: Rng }

pub spec fn first_draw(rng: Rng) -> Draw {
  var rest = copy rng
  number = rest.next()
  Draw { number, rest }
}

// Whether this is the earlier runner, after that many more runs.
pub spec fn Runner.has_counted(self, earlier: Runner, runs: Int) -> Bool {
  @seed == earlier.seed and @next_number == earlier.next_number + runs
}

// Returns the outputs of new runs on one dataset.
pub fn Runner.sample<E>(
  edit self,
  noisy: fn([F64], edit Rng) -> F64 fails E,
  dataset: [F64],
  runs: Int,
) -> List<F64> fails E {
  claim fails == (run failed _)
  claim if succeeds { @has_counted(old self, run.calls.size) }
  claim if succeeds {
    run.calls.size == max(runs, 0) and result.size == run.calls.size
  }

  claim before run(_, records, _, _) { identical(records, dataset) }
  claim before run(_, _, seed, number) {
    seed == old @seed and number == old @next_number + run.calls.size
  }

  var outputs = List<F64>()
  for _ in 0..runs { add_output(edit outputs, @run_next(noisy, dataset)) }

  outputs
}

// This is a function so that proved.stet can name its calls, as it can't those of `push`.
fn add_output(edit outputs: List<F64>, output: F64) { outputs.push(output) }

// Counts how often the event happens in new runs on each dataset.
pub fn Runner.count<E>(
  edit self,
  noisy: fn([F64], edit Rng) -> F64 fails E,
  pair: Pair,
  event: Event,
  runs: Int,
) -> Counts fails E {
  require runs >= 1
  claim fails == (run failed _)

  // The counts are of runs that this call made, and of nothing else.
  claim if succeeds {
    result.runs == runs
      and run.calls.size == 2 * runs
      and result.first_hits == hits_among(run.calls[..runs], event)
      and result.second_hits == hits_among(run.calls[runs..], event)
  }

  claim before run(_, dataset, _, _) {
    identical(dataset, if run.calls.size < runs { pair.first } else { pair.second })
  }

  claim before run(_, _, seed, number) {
    seed == old @seed and number == old @next_number + run.calls.size
  }

  first_hits = @hits(noisy, pair.first, event, runs)
  second_hits = @hits(noisy, pair.second, event, runs)
  Counts { runs, first_hits, second_hits }
}

pub spec fn hits_among(calls: [CallOf<run>], event: Event) -> Int {
  calls.count(call => call.result is some(output) and event.has(output))
}

fn Runner.hits<E>(
  edit self,
  noisy: fn([F64], edit Rng) -> F64 fails E,
  dataset: [F64],
  event: Event,
  runs: Int,
) -> Int fails E {
  claim fails == (run failed _)
  claim if succeeds {
    run.calls.size == max(runs, 0) and result == hits_among(run.calls, event)
  }

  var hits = 0
  for _ in 0..runs {
    if event.has(@run_next(noisy, dataset)) { hits += 1 }
  }

  hits
}

fn Runner.run_next<E>(edit self, noisy: fn([F64], edit Rng) -> F64 fails E, dataset: [F64]) -> F64
    fails E {
  number = @next_number
  @next_number += 1
  run(noisy, dataset, @seed, number)
}

// Every run goes through here, so that claims can speak of the runs as this function's calls.
pub fn run<E>(
  noisy: fn([F64], edit Rng) -> F64 fails E,
  dataset: [F64],
  seed: u64,
  number: Int,
) -> F64 fails E {
  var rng = random.stream(seed, number)
  noisy(dataset, edit rng)
}
