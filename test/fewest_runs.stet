// The number of runs that a refusal names comes from bisection, so it's only the fewest if the
// detection limit never falls as the runs grow. That isn't a given, since the allowance for
// rounding grows too. A test with this many bounds would use up the steps of the generated calls.
import /leakage { detection_limit }
import ./helpers { confirm }

const trillion = 1_000_000_000_000

// Every number up to 2,000, and then pairs of adjacent numbers, 1% apart, up to a trillion.
fn rising_runs() -> List<Int> {
  var all = List.filled_by(2_000, at => at + 1), runs = 2_001
  while runs < trillion - 2 {
    all += [runs, runs + 1]
    runs += runs / 100
  }

  all + [trillion - 1, trillion]
}

fn never_falls(delta: F64, confidence: F64) -> Bool {
  limits = rising_runs().map(runs => detection_limit(runs, delta, confidence))
  every at in 1..limits.size { limits[at - 1] <= limits[at] }
}

// Far beyond a trillion runs, the limit does fall a little. If it fell below a trillion's, a caller
// could be refused for too few runs, and be told to use fewer.
fn stays_high(delta: F64, confidence: F64) -> Bool {
  at_a_trillion = detection_limit(trillion, delta, confidence)
  beyond = [trillion + 1, 1 << 40, 1 << 45, 1 << 50, 1 << 55, Int.max_value()]
  beyond.all(runs => detection_limit(runs, delta, confidence) >= at_a_trillion)
}

fn main() {
  for delta in [0.0, 1e-9, 0.5, 0.999_999] {
    for confidence in [1e-300, 0.5, 0.99, F64(1.0).nextafter(0.0)] {
      settings = "a delta of {delta} and a confidence of {confidence}"
      confirm(never_falls(delta, confidence), "the limit never falls, with {settings}")
      confirm(stays_high(delta, confidence), "the limit stays high, with {settings}")
    }
  }
}
