test "a perfect split gives the bound of the closed formula" {
  counts = Counts { runs: 1000, first_hits: 1000, second_hits: 0 }
  chance = F64(0.025).pow(0.001)
  expect lower_bound(counts, 0.0, 0.95).is_near((chance / (1.0 - chance)).ln(), 1e-9)
  expect lower_bound(counts, 0.5, 0.95).is_near(((chance - 0.5) / (1.0 - chance)).ln(), 1e-9)
}

test "an event that delta accounts for shows no leakage" {
  counts = Counts { runs: 10_000, first_hits: 100, second_hits: 0 }
  expect lower_bound(counts, 0.0, 0.95) > 3.0
  expect lower_bound(counts, 0.01, 0.95) == 0.0
}

test "no counts give a bound above the detection limit" {
  counts = Counts { runs: 12, first_hits: each(0..=12), second_hits: each(0..=12) }
  expect lower_bound(counts, 0.1, 0.8) <= detection_limit(12, 0.1, 0.8)
}

// Returns the probability of each number of hits, by adding one run at a time.
fn hit_probabilities(runs: Size, chance: F64) -> List<F64> {
  var probabilities = List.filled(runs + 1, 0.0)
  probabilities[0] = 1.0
  for _ in 0..runs {
    for hits in reverse 0..=runs {
      from_fewer = if hits == 0 { 0.0 } else { probabilities[hits - 1] * chance }
      probabilities[hits] = probabilities[hits] * (1.0 - chance) + from_fewer
    }
  }

  probabilities
}

// This adds up every possible outcome, so no luck is involved.
test "the bound is above the true epsilon no more often than the confidence allows" {
  runs = 30
  delta = each(0.0, 0.1)
  confidence = each(0.5, 0.95)
  bounds = List.filled_by(runs + 1, first_hits => List.filled_by(runs + 1, second_hits => {
    lower_bound(Counts { runs, first_hits, second_hits }, delta, confidence)
  }))

  for first_percent in 0..=100 by 5 {
    first_chance = F64(first_percent) / 100.0
    on_first = hit_probabilities(runs, first_chance)
    for second_percent in [1, 2, 5, 10, 20, 35, 50, 75, 90, 100] {
      second_chance = F64(second_percent) / 100.0
      on_second = hit_probabilities(runs, second_chance)
      epsilon = max((first_chance - delta) / second_chance, 1.0).ln()
      var too_high = 0.0
      for first_hits, row in bounds {
        for second_hits, bound in row {
          if bound > epsilon { too_high += on_first[first_hits] * on_second[second_hits] }
        }
      }

      expect too_high <= 1.0 - confidence
    }
  }
}

test fewest_runs_to_refute {
  0.0, 0.0, 0.99     => 8
  1.0, 0.0, 0.99     => 17
  3.0, 0.0, 0.99     => 110
  10.77, 0.0, 0.99   => 252_055
  12.0, 0.0, 0.99    => 862_330
  1.0, 0.5, 0.99     => 37
  1.0, 0.0, 0.999999 => 47
  50.0, 0.0, 0.99    => none
  1e308, 0.0, 0.99   => none
}

test "the fewest runs are those that counting up from 1 finds" {
  (epsilon, delta) = (each(0.0, 0.1, 1.0, 2.0), each(0.0, 0.3, 0.9))
  confidence = each(1e-300, 0.5, 0.99)
  var runs = 1
  while lower_bound(Counts { runs, first_hits: runs, second_hits: 0 }, delta, confidence)
      <= epsilon {
    runs += 1
  }

  expect fewest_runs_to_refute(epsilon, delta, confidence) == runs
}

const trillion = 1_000_000_000_000

test "a claim is too large to test just when a trillion runs couldn't refute it" {
  highest = detection_limit(trillion, 0.0, 0.99)
  expect fewest_runs_to_refute(highest, 0.0, 0.99) is none
  expect fewest_runs_to_refute(highest.nextafter(0.0), 0.0, 0.99) is some(runs)
    and trillion - trillion / 10_000 < runs <= trillion
}

test "a delta of almost 1 makes even an epsilon of 0 too large to test" {
  expect fewest_runs_to_refute(0.0, F64(1.0).nextafter(0.0), 0.99) is none
}
