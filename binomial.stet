// Exact (Clopper-Pearson) confidence limits on the chance of an event, from how often it happened.

// This narrows a limit to well under the rounding of any that an F64's risk can give.
const bisection_steps = 120

// Returns a lower limit on the event's chance. It's too high with a probability of at most `risk`.
pub fn lowest_chance(hits: Int, runs: Int, risk: F64) -> F64 {
  require 0 <= hits <= runs, runs >= 1, 0.0 < risk <= 0.5

  if hits == 0 { return 0.0 }

  // Rounding may only widen the limit, so the target is lowered by more than the tail's error.
  target = risk.ln() - rounding_allowance(runs)
  var ruled_out = 0.0, possible = F64(hits) / F64(runs)
  for _ in 0..bisection_steps {
    middle = (ruled_out + possible) / 2.0
    if middle == possible { break }
    if log_tail(hits, runs, middle) <= target { ruled_out = middle } else { possible = middle }
  }

  ruled_out
}

// Returns an upper limit on the event's chance. It's too low with a probability of at most `risk`.
pub fn highest_chance(hits: Int, runs: Int, risk: F64) -> F64 {
  require 0 <= hits <= runs, runs >= 1, 0.0 < risk <= 0.5

  1.0 - lowest_chance(runs - hits, runs, risk)
}

// Returns the logarithm of the probability of at least `hits` hits. The chance has to be between 0
// and hits / runs, where each term of the sum is smaller than the one before it.
fn log_tail(hits: Int, runs: Int, chance: F64) -> F64 {
  require 0 <= hits <= runs

  misses = runs - hits
  log_ways = log_factorial(runs) - log_factorial(hits) - log_factorial(misses)
  log_first_term = log_ways + F64(hits) * chance.ln() + F64(misses) * (-chance).log1p()

  // Each term is taken relative to the first, which may be too small for an F64.
  odds = chance / (1.0 - chance)
  var term = 1.0, total = 1.0
  for count in hits..runs {
    term *= F64(runs - count) / F64(count + 1) * odds
    if total + term == total { break }
    total += term
  }

  log_first_term + total.ln()
}

// The error of `log_tail` comes mostly from subtracting factorials that nearly cancel.
fn rounding_allowance(runs: Int) -> F64 { 1e-12 + 16.0 * F64.epsilon() * log_factorial(runs) }

fn log_factorial(n: Int) -> F64 { (F64(n) + 1.0).ln_gamma() }
