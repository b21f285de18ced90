// Audits two versions of a noisy payroll total. Both claim an epsilon of 1, for adjustments that
// are each between -500 and 100.
import noise_audit { Limits, Privacy, audit }
import random { Rng }

const claimed = Privacy { epsilon: 1.0 }
const limits = Limits { low: -500.0, high: 100.0 }

fn laplace(scale: F64, edit rng: Rng) -> F64 {
  scale * ((1.0 - rng.float()).ln() - (1.0 - rng.float()).ln())
}

// This forgets that a large deduction moves the total further than the largest bonus does.
fn careless_total(adjustments: [F64], edit rng: Rng) -> F64 {
  adjustments.sum() + laplace(limits.high / claimed.epsilon, edit rng)
}

fn careful_total(adjustments: [F64], edit rng: Rng) -> F64 {
  sensitivity = max(limits.low.abs(), limits.high.abs())
  adjustments.sum() + laplace(sensitivity / claimed.epsilon, edit rng)
}

fn main() {
  var rng = random.new(2027)

  Console.print("Noise scaled to the upper limit\n")
  Console.print("{audit(careless_total, claimed, limits, edit rng)}\n")

  Console.print("Noise scaled to the larger limit\n")
  Console.print("{audit(careful_total, claimed, limits, edit rng)}")
}
