// Checks the bound on counts that the tests can't afford.
//
// A confidence limit's work grows with the square root of the fewer of its hits and misses. Once
// both are in the millions, a generated call of `lower_bound` can run out of steps before its
// claims are tried, which `stet test --thorough` reports as runs that ended early. A test of such
// counts would use up the steps of the other generated calls too, so they're tried here.
import /leakage { Counts, lower_bound }
import ./helpers { confirm }

const million = 1_000_000
const billion = 1_000 * million

// Each exact bound was worked out to 60 digits. The tolerance grows with the runs, as the code's
// allowance for rounding does.
const references = [
  // (runs, first hits, second hits), delta, confidence, exact bound, tolerance
  ((1_000, 300, 100), 0.0, 0.95, 0.8148878776007988, 1e-10),
  ((250_000, 127_974, 17_402), 0.0, 0.99, 1.9713912969381481, 1e-9),
  ((250_000, 2_000, 150), 1e-3, 0.99, 2.182959181253055, 1e-8),
  ((250_000, 40, 0), 1e-5, 0.99, 1.4718759371501929, 1e-7),
  ((250_000, 127_974, 17_402), 0.0, 1.0 - 1e-15, 1.9213599809818053, 1e-9),
  ((10 * million, 5 * million, 2_500_000), 0.0, 0.99, 0.6909216798707515, 1e-9),
  ((billion, 600 * million, 200 * million), 0.1, 0.99, 0.9160480114717649, 1e-8),
  ((1_000 * billion, 500 * billion, 250 * billion), 0.0, 0.999999, 0.6931338163597401, 1e-7),
  ((Int.max_value(), 1 << 62, 1 << 61), 0.0, 0.99, 0.6931471782427588, 1e-5),
]

// Equal counts show no leakage, and twice the hits show a little less than ln 2. A confidence of
// almost 0 leaves the least room for rounding.
fn follows_the_ratio(runs: Int, hits: Int) -> Bool {
  equal = lower_bound(Counts { runs, first_hits: hits, second_hits: hits }, 0.0, 1e-300)
  doubled = lower_bound(Counts { runs, first_hits: hits, second_hits: hits / 2 }, 0.0, 1e-300)
  Console.print("{hits} of {runs}: {equal} against as many, and {doubled} against half")
  equal == 0.0 and 0.693 < doubled < F64(2.0).ln()
}

fn main() {
  for ((runs, first_hits, second_hits), delta, confidence, exact, tolerance) in references {
    bound = lower_bound(Counts { runs, first_hits, second_hits }, delta, confidence)
    Console.print("{runs} runs: {bound}, wanted just under {exact}")
    confirm(exact - tolerance <= bound <= exact, "the bound is just under the exact one")
  }

  for runs in [30 * million, 1 << 32, 1 << 40, Int.max_value()] {
    for hits in [runs / 100, runs / 2, runs - runs / 100] {
      confirm(follows_the_ratio(runs, hits), "the bound follows the ratio of the hits")
    }
  }
}
