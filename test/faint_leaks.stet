// Audits a function that leaks twice what it claims, but too faintly for the search's first round
// to be sure of. Only the largest datasets leak much, so they have to get through that round
// wherever their size is listed.
import noise_audit { Limits, Options, Privacy, Report, audit }
import random { Rng }
import ./helpers { laplace }
import ./seeds { Target }

const claimed = Privacy { epsilon: 0.05 }
const true_epsilon = 0.1
const orders = [[1, 2, 10, 100], [100, 10, 2, 1]]

// The weight of a record grows with the dataset's size, up to `true_epsilon` at 100 records.
fn weighted_sum(records: [F64], edit rng: Rng) -> F64 {
  weight = true_epsilon * F64(records.size) / 100.0
  weight * records.sum() + laplace(1.0, edit rng)
}

fn audited(sizes: [Int], edit rng: Rng) -> Report {
  options = Options { neighbors: :replace, sizes: copy sizes }
  audit(weighted_sum, claimed, Limits { low: 0.0, high: 1.0 }, edit rng, options)
}

fn main() {
  targets =
    orders.map(sizes => Target { name: "sizes {sizes}", useful: 0.075, truth: true_epsilon })
  seeds.try_all(targets, (at, edit rng) => audited(orders[at], edit rng))
}
