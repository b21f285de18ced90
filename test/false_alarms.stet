// Audits functions that exactly meet their claims, many times over, and counts the accusations.
import noise_audit { Limits, Options, Privacy, audit }
import random { Rng }

const audits = 1000

// A low confidence makes false alarms common enough to count.
const options = Options {
  confidence: 0.8,
  sizes: [1, 3],
  search_runs: 10_000,
  confirming_runs: 500,
}

const most_allowed = audits / 5

fn laplace(edit rng: Rng) -> F64 { (1.0 - rng.float()).ln() - (1.0 - rng.float()).ln() }

fn false_alarms(epsilon: F64, edit rng: Rng) -> Int {
  limits = Limits { low: 0.0, high: 1.0 }
  var alarms = 0
  for _ in 0..audits {
    report = audit(
      (records, edit noise) => { epsilon * records.sum() + laplace(edit noise) },
      Privacy { epsilon },
      limits,
      edit rng,
      options,
    )

    if report.verdict is :violation { alarms += 1 }
  }

  alarms
}

fn main() -> u8 {
  var rng = random.new(1)
  for epsilon in [0.0, 1.0, 3.0] {
    alarms = false_alarms(epsilon, edit rng)
    Console.print("epsilon {epsilon}: {alarms} false alarms in {audits} audits")
    if alarms > most_allowed { return 1 }
  }

  0
}
