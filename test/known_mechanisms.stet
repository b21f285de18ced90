// Audits mechanisms whose true epsilon is known, at the default settings. Each bound has to be
// under the truth, and near enough to it to be useful. The search was tuned on these.
import noise_audit { Limits, Options, Privacy, Report, audit }
import random { Rng }
import ./helpers { geometric, laplace }
import ./seeds { Target }

const unbounded = F64.infinity()

// Each mechanism claims an epsilon of 1, and its true one is at most `truth`.
table Mechanism     | delta: F64 | useful: F64 | truth: F64 {
  laplace_sum       | 0.0        | 0.95        | 1.0
  ten_percent_short | 0.0        | 1.05        | 1.1
  faint_laplace     | 0.0        | 0.01        | 0.05
  geometric_count   | 0.0        | 0.95        | 1.0
  randomized_bit    | 0.0        | 0.95        | 1.0
  ignores_data      | 0.0        | 0.0         | 0.0
  gaussian_sum      | 1e-5       | 0.35        | 1.0
  thin_gaussian     | 1e-5       | 1.5         | 3.3
  clipped_noise     | 0.0        | 5.5         | unbounded
  barely_clipped    | 0.0        | 2.5         | unbounded
  rarely_exact      | 0.0        | 3.0         | unbounded
  unguarded_mean    | 0.0        | 10.0        | unbounded
  noisy_median      | 0.0        | 8.0         | 10.0
  first_ten_only    | 0.0        | 1.9         | 2.0
  noise_from_data   | 0.0        | 3.0         | unbounded
}

fn Mechanism.run(self, records: [F64], edit rng: Rng) -> F64 {
  size = F64(records.size)
  match self {
    :laplace_sum => records.sum() + laplace(1.0, edit rng)
    :ten_percent_short => records.sum() + laplace(1.0 / 1.1, edit rng)
    :faint_laplace => records.sum() + laplace(20.0, edit rng)
    :geometric_count => size + geometric(1.0, edit rng) - geometric(1.0, edit rng)
    :randomized_bit => {
      is_truthful = rng.chance(1.0 / (1.0 + F64(-1.0).exp()))
      if is_truthful { records[0] } else { 1.0 - records[0] }
    }
    :ignores_data => rng.float()
    // The textbook deviation for a delta of 1e-5 is 4.85.
    :gaussian_sum => records.sum() + 4.85 * rng.normal()
    :thin_gaussian => records.sum() + 1.5 * rng.normal()
    :clipped_noise => records.sum() + laplace(1.0, edit rng).clamp(-5.0, 5.0)
    :barely_clipped => records.sum() + laplace(1.0, edit rng).clamp(-7.0, 7.0)
    :rarely_exact => records.sum() + if rng.chance(0.001) { 0.0 } else { laplace(1.0, edit rng) }
    // The mean of no records is NaN.
    :unguarded_mean => records.sum() / size + laplace(1.0, edit rng)
    // The noise would do for the mean of ten, but one record can move a median all the way.
    :noisy_median => records.sorted()[records.size / 2] + laplace(0.1, edit rng)
    // A record that's added at the front pushes another out.
    :first_ten_only => {
      records.first_items(10).sum(record => 2.0 * record - 1.0) + laplace(1.0, edit rng)
    }
    :noise_from_data => laplace(1.0 + records.sum(), edit rng)
  }
}

fn Mechanism.options(self) -> Options {
  match self {
    :randomized_bit => Options { neighbors: :replace, sizes: [1] }
    :noisy_median => Options { neighbors: :replace, sizes: [10] }
    else => Options {}
  }
}

fn Mechanism.audited(self, edit rng: Rng) -> Report {
  claimed = Privacy { epsilon: 1.0, delta: @delta }
  limits = Limits { low: 0.0, high: 1.0, whole_numbers: self is :randomized_bit }
  audit((records, edit noise) => @run(records, edit noise), claimed, limits, edit rng, @options())
}

fn main() {
  targets =
    Mechanism.all.map(each => Target { name: each.name, useful: each.useful, truth: each.truth })
  seeds.try_all(targets, (at, edit rng) => Mechanism.all[at].audited(edit rng))
}
