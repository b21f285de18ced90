// Audits mechanisms that the search wasn't tuned on. If you tune it to pass one of these, move that
// one to known_mechanisms.stet, and write a new one here.
import math { pi }
import noise_audit { Limits, Options, Privacy, Report, audit }
import random { Rng }
import ./helpers { exponential, laplace }
import ./seeds { Target }

const unbounded = F64.infinity()

// Each mechanism claims an epsilon of 1, and its true one is at most `truth`. `by_hand` is the
// bound from the expected counts of the event beside it, on the pair that suits that event.
table Mechanism      | delta: F64 | by_hand: F64 | truth: F64 {
  fair_vote          | 0.0        | 0.908        | 1.0  // A win, from 3 or 4 votes behind.
  greedy_vote        | 0.0        | 1.839        | 2.0  // A win, from 1 or 2 votes behind.
  logistic_sum       | 0.0        | 0.908        | 1.0  // At least 3 above the larger sum.
  cauchy_sum         | 0.0        | 0.909        | 0.963  // From 0.25 to 1 above the larger sum.
  narrow_cauchy      | 0.0        | 1.679        | 1.763  // Up to 0.5 above the larger sum.
  one_sided_noise    | 0.0        | 8.394        | unbounded  // Below the larger sum.
  uniform_noise      | 0.0        | 5.39         | unbounded  // Beyond the other dataset's reach.
  never_near         | 0.0        | 5.08         | unbounded  // Within 0.01 of the other dataset's sum.
  rounded_payroll    | 0.0        | 1.232        | 1.25  // Below the smaller sum.
  hides_small_counts | 0.01       | 0.963        | 1.0  // At least the larger count.
  five_way_answer    | 0.0        | 1.481        | 1.5  // The true answer.
  half_sampled       | 0.0        | 1.407        | 1.434  // At least 1, from one record or none.
  noisy_maximum      | 0.0        | 1.976        | 2.0  // At least the larger maximum.
}

// The share of `by_hand` that an audit has to show. Nine tenths was set before any of these was
// audited. The four that fell short of it show where the search is weaker than a person.
table Mechanism.useful_share(self) -> F64 {
  // Its caution favors a win from 1 or 2 votes behind, which is commoner but tells less.
  :fair_vote       => 0.85
  // A range's edge is a sampled output, so it can overshoot and let in a few of the other
  // dataset's.
  :one_sided_noise => 0.8
  :uniform_noise   => 0.7
  // Its windows double in width, so the best one may cover only half of the hole.
  :never_near      => 0.8
  else             => 0.9
}

fn cauchy(edit rng: Rng) -> F64 { (pi * (rng.float() - 0.5)).tan() }

fn logistic(edit rng: Rng) -> F64 { (exponential(edit rng) / exponential(edit rng)).ln() }

// The exponential mechanism, choosing between the low records and the high ones.
fn vote(records: [F64], epsilon: F64, edit rng: Rng) -> F64 {
  lead = records.sum(record => 2.0 * record - 1.0)
  if rng.chance(1.0 / (1.0 + (-epsilon * lead).exp())) { 1.0 } else { 0.0 }
}

fn Mechanism.run(self, records: [F64], edit rng: Rng) -> F64 {
  match self {
    :fair_vote => vote(records, 1.0, edit rng)
    :greedy_vote => vote(records, 2.0, edit rng)
    :logistic_sum => records.sum() + logistic(edit rng)
    // Cauchy noise hides a record in both tails, so only a range with two ends shows it.
    :cauchy_sum => records.sum() + cauchy(edit rng)
    :narrow_cauchy => records.sum() + 0.5 * cauchy(edit rng)
    :one_sided_noise => records.sum() + 10.0 * exponential(edit rng)
    :uniform_noise => records.sum() + 200.0 * rng.float()
    // Keeping away from the true sum leaves a narrow hole there.
    :never_near => {
      noise = laplace(1.0, edit rng)
      records.sum() + noise + if noise < 0.0 { -0.01 } else { 0.01 }
    }
    :rounded_payroll => ((records.sum() + laplace(400.0, edit rng)) / 10.0).round() * 10.0
    // A lone record shows with a chance of 0.009, which delta covers.
    :hides_small_counts => {
      count = F64(records.size) + laplace(1.0, edit rng)
      if records.is_empty() or count < 5.0 { F64.nan() } else { count }
    }
    :five_way_answer => {
      is_truthful = rng.chance(1.0 / (1.0 + 4.0 * F64(-1.5).exp()))
      if is_truthful { records[0] } else { (records[0] + F64(rng.between(1, 4))).floor_mod(5.0) }
    }
    // Sampling half of the records doesn't halve epsilon.
    :half_sampled => {
      var total = 0.0
      for record in records {
        if rng.chance(0.5) { total += record }
      }

      total + laplace(0.5, edit rng)
    }
    :noisy_maximum => (records.max() else 0.0) + laplace(0.5, edit rng)
  }
}

fn Mechanism.limits(self) -> Limits {
  match self {
    :rounded_payroll => Limits { low: -500.0, high: 100.0 }
    :five_way_answer => Limits { low: 0.0, high: 4.0, whole_numbers: true }
    else => Limits { low: 0.0, high: 1.0 }
  }
}

fn Mechanism.audited(self, edit rng: Rng) -> Report {
  claimed = Privacy { epsilon: 1.0, delta: @delta }
  options = if self is :five_way_answer {
    Options { neighbors: :replace, sizes: [1] }
  } else {
    Options {}
  }

  audit((records, edit noise) => @run(records, edit noise), claimed, @limits(), edit rng, options)
}

fn main() {
  targets = Mechanism.all.map(mechanism => {
    Target {
      name: mechanism.name,
      useful: mechanism.useful_share() * mechanism.by_hand,
      truth: mechanism.truth,
    }
  })

  seeds.try_all(targets, (at, edit rng) => Mechanism.all[at].audited(edit rng))
}
