// Audits functions that exactly meet their claims, many times over, and counts the accusations.
import noise_audit { Limits, Options, Privacy, audit }
import random { Rng }
import ./helpers { confirm, laplace }

const audits = 1000

// A low confidence makes false alarms common enough to count.
const options = Options {
  confidence: 0.8,
  sizes: [1, 3],
  search_runs: 10_000,
  confirming_runs: 500,
}

const most_allowed = audits / 5

const claims = [
  Privacy { epsilon: 0.0 },
  Privacy { epsilon: 1.0 },
  Privacy { epsilon: 3.0 },
  Privacy { epsilon: 1.0, delta: 0.2 },
]

// An audit is told apart from the others by the last output that it saw.
data Outcome { alarms: Int, distinct_audits: Int }

// With a chance of delta, the output gives away whether the dataset's size is odd.
fn as_leaky_as_claimed(claimed: Privacy, records: [F64], edit rng: Rng) -> F64 {
  giveaway = if records.size % 2 == 1 { 1000.0 } else { -1000.0 }
  shift = if rng.chance(claimed.delta) { giveaway } else { claimed.epsilon * records.sum() }
  shift + laplace(1.0, edit rng)
}

fn audit_many_times(claimed: Privacy, edit rng: Rng) -> Outcome {
  limits = Limits { low: 0.0, high: 1.0 }
  var alarms = 0, last_outputs = Set<u64>()
  for _ in 0..audits {
    var output = 0.0
    report = audit((records, edit noise) => {
      output = as_leaky_as_claimed(claimed, records, edit noise)
      output
    }, claimed, limits, edit rng, options)

    if report.verdict is :violation { alarms += 1 }
    last_outputs.add(output.bits())
  }

  Outcome { alarms, distinct_audits: last_outputs.size }
}

fn main() {
  var rng = random.new(1)
  for claimed in claims {
    Outcome { alarms, distinct_audits } = audit_many_times(claimed, edit rng)
    Console.print("{claimed}: {alarms} false alarms in {distinct_audits} distinct audits")
    confirm(alarms <= most_allowed, "there are no more false alarms than the confidence allows")
    confirm(distinct_audits == audits, "no audit repeated another")

    // With no alarms at all, the audits weren't near enough to the claim to test the bound.
    confirm(alarms > 0, "there are some false alarms")
  }
}
