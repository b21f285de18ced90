// Rechecks README.md's noisy sum at its full size, and counts the false alarms of many small
// rechecks.
import noise_audit { Limits, Options, Privacy, Report, audit, recheck }
import random { Rng }
import ./helpers { confirm, laplace }

fn noisy_sum(records: [F64], scale: F64, edit rng: Rng) -> F64 {
  records.sum() + laplace(scale, edit rng)
}

fn audit_sum(edit rng: Rng, options: Options = Options {}) -> Report {
  audit(
    (records, edit noise) => noisy_sum(records, 50.0, edit noise),
    Privacy { epsilon: 1.0 },
    Limits { low: 0.0, high: 100.0 },
    edit rng,
    options,
  )
}

fn recheck_sum(scale: F64, earlier: Report, edit rng: Rng, runs: Int? = none) -> Report {
  recheck((records, edit noise) => noisy_sum(records, scale, edit noise), earlier, edit rng, runs)
}

fn try_same_function(found: Report, edit rng: Rng) {
  var on_first = 0, on_second = 0
  again = recheck((records, edit noise) => {
    if records == found.pair.first {
      on_first += 1
    } else {
      confirm(records == found.pair.second, "only the report's datasets are tried")
      on_second += 1
    }

    noisy_sum(records, 50.0, edit noise)
  }, found, edit rng)

  Console.print("{again}\n")
  confirm(on_first == 250_000 and on_second == 250_000, "each dataset had 250,000 calls")
  confirm(again.verdict is :violation and 1.94 < again.lower_bound <= 2.0, "it's caught again")
  confirm(again.pair == found.pair and again.event == found.event, "the pair and event are kept")
  confirm(
    "{again}".ends_with("\nTried:          1 pair, with at least 250,000 runs on each dataset"),
    "the text says what was tried",
  )
}

// The true epsilon is 100 / scale, so a scale of 98 only just breaks the claim.
fn try_repairs(found: Report, edit rng: Rng) {
  repaired = recheck_sum(100.0, found, edit rng)
  Console.print("{repaired}\n")
  confirm(repaired.verdict is :no_violation_found, "the repair isn't accused")
  confirm(0.96 < repaired.lower_bound <= 1.0, "its bound is about 0.98")
  confirm("{repaired}".contains("This is not proof"), "that isn't called proof")

  nearly = recheck_sum(98.0, repaired, edit rng, 4_000_000)
  Console.print("{nearly}\n")
  confirm(nearly.verdict is :violation, "more runs catch a small excess")
  confirm(1.011 < nearly.lower_bound <= 100.0 / 98.0, "its bound is about 1.016")
}

fn try_seeds(found: Report) {
  var one = random.new(7), other = random.new(7), expected = random.new(7)
  first = recheck_sum(50.0, found, edit one)
  confirm(recheck_sum(50.0, found, edit other) == first, "a seed repeats a recheck")

  _ = expected.next()
  next = expected.next()
  confirm(one.next() == next and other.next() == next, "each took one number")

  one = random.new(7)
  _ = recheck_sum(50.0, found, edit one)
  confirm(recheck_sum(50.0, found, edit one).counts != first.counts, "two in a row differ")

  one = random.new(7)
  other = random.new(8)
  confirm(recheck_sum(50.0, first, edit one) == first, "a seed repeats it from its own report too")
  confirm(recheck_sum(50.0, first, edit other).counts != first.counts, "another seed differs")
}

// The audit has just the memory that it needs, and the recheck makes ten times its search's runs.
fn try_memory_limit() {
  var rng = random.new(2027)
  found = audit_sum(edit rng, Options { memory_limit: 64_079_100 })
  again = recheck_sum(50.0, found, edit rng, 10_000_000)
  confirm(again.verdict is :violation, "a recheck isn't held to memory_limit")
  confirm(again.counts.runs == 10_000_000, "it made all its runs")
}

// The function leaks nothing, so the search picks a range by luck. There's one pair, and as many
// runs as the search made, so a recheck that repeated those would be wrong about half the time.
fn count_false_alarms() {
  options = Options { confidence: 0.8, sizes: [1], search_runs: 1_000, confirming_runs: 500 }
  (claimed, limits) = (Privacy { epsilon: 0.0 }, Limits { low: 1.0, high: 1.0 })
  var alarms = 0
  for seed in 0..2_000 {
    var rng = random.new(seed)
    found = audit((_, edit noise) => noise.float(), claimed, limits, edit rng, options)
    rng = random.new(seed)
    again = recheck((_, edit noise) => noise.float(), found, edit rng)
    if again.verdict is :violation { alarms += 1 }
  }

  Console.print("{alarms} false alarms in 2,000 rechecks, each with its audit's seed")
  confirm(0 < alarms <= 400, "there are some false alarms, and no more than the confidence allows")
}

fn main() {
  var rng = random.new(2027)
  found = audit_sum(edit rng)

  // Each gets the generator as the audit left it.
  var twin = copy rng
  try_same_function(found, edit rng)
  try_repairs(found, edit twin)
  try_seeds(found)
  try_memory_limit()
  count_false_alarms()
}
