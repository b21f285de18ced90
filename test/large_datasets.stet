// Audits sums of 1,000 records, which is more than any default dataset has. If those runs shared
// their random numbers, the sound sum would be accused. If they were given each other's datasets,
// the leaky one would pass.
import noise_audit { Limits, Options, Privacy, Report, audit }
import random { Rng }
import ./helpers { laplace }
import ./seeds { Target }

const options = Options { sizes: [1_000], search_runs: 200_000, confirming_runs: 20_000 }

// The true epsilon is 1 / scale.
const scales = [1.0, 0.5]

fn audited(scale: F64, edit rng: Rng) -> Report {
  audit(
    (records, edit noise) => records.sum() + laplace(scale, edit noise),
    Privacy { epsilon: 1.0 },
    Limits { low: 0.0, high: 1.0 },
    edit rng,
    options,
  )
}

fn main() {
  targets =
    scales.map(scale => Target { name: "scale {scale}", useful: 0.9 / scale, truth: 1.0 / scale })
  seeds.try_all(targets, (at, edit rng) => audited(scales[at], edit rng))
}
