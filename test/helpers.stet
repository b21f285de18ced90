// What the tests and the scripts share. This isn't a script itself.
import random { Rng }

// Every script fails through this, as does a test's helper.
pub fn confirm(holds: Bool, expected: Str) {
  if not holds { panic("expected that {expected}") }
}

// The same draw as in README.md's examples, so a seed gives the numbers that they show.
pub fn laplace(scale: F64, edit rng: Rng) -> F64 {
  scale * ((1.0 - rng.float()).ln() - (1.0 - rng.float()).ln())
}

pub fn exponential(edit rng: Rng) -> F64 { -(1.0 - rng.float()).ln() }

// The difference of two of these is just enough noise for a count that claims this epsilon.
pub fn geometric(epsilon: F64, edit rng: Rng) -> F64 { (exponential(edit rng) / epsilon).floor() }

// Both ends are included.
pub fn whole_numbers(low: Int, high: Int) -> List<F64> {
  List.filled_by(high - low + 1, at => F64(low + at))
}
