const ample = Goal { runs: 100_000, delta: 0.0, confidence: 0.99 }

// Makes a sample from each value and how many times it came up.
fn sample(parts: [(F64, Size)]) -> List<F64> {
  parts.flat_map(((value, times)) => List.filled(times, value))
}

test "a shift is found in a tail, on whichever dataset it favors" {
  shifted = sample([(1.0, 300), (2.0, 400), (3.0, 300)])
  plain = sample([(1.0, 600), (2.0, 350), (3.0, 50)])
  pick = best_event(shifted, plain, ample)
  expect pick.event == :range(3.0, F64.infinity()) and pick.is_likelier_on_first
  expect best_event(plain, shifted, ample) == Pick { ..pick, is_likelier_on_first: false }
}

test "one rare value is found in the middle of a spread" {
  spread = List.filled_by(2000, at => F64(at))
  pick =
    best_event(spread.map(x => if x.floor_mod(40.0) == 0.0 { 777.5 } else { x }), spread, ample)
  expect pick.event == :range(777.5, 777.5) and pick.is_likelier_on_first
}

test "a gap in one dataset's outputs is found" {
  spread = List.filled_by(2000, at => F64(at))
  gapped = spread.map(x => if 900.0 <= x < 1100.0 { (x - 900.0) * 4.0 } else { x })
  pick = best_event(gapped, spread, ample)
  expect pick.event is :range(low, high) and 900.0 <= low and low + 60.0 < high < 1100.0
  expect not pick.is_likelier_on_first
}

test "NaN can be the event, and so can any number" {
  rarely_nan = sample([(F64.nan(), 100), (1.0, 900)])
  expect best_event(rarely_nan, sample([(1.0, 1000)]), ample).event == :not_a_number

  pick = best_event(sample([(F64.nan(), 1000)]), sample([(F64.nan(), 900), (1.0, 100)]), ample)
  expect pick.event == :range(-F64.infinity(), F64.infinity()) and not pick.is_likelier_on_first
}

test "a rare event is passed over if delta covers it, or if too few runs will confirm it" {
  first = sample([(1.0, 3000), (2.0, 6900), (3.0, 100)])
  second = sample([(1.0, 9000), (2.0, 1000)])
  expect best_event(first, second, ample).event == :range(3.0, F64.infinity())

  goal = each(Goal { ..ample, delta: 0.02 }, Goal { ..ample, runs: 100 })
  expect best_event(first, second, goal).event == :range(2.0, F64.infinity())
}

const odd_outputs = [-F64.infinity(), -1.0, -0.0, 0.0, 0.5, 2.0, F64.infinity(), F64.nan()]

test "the tally's counts are those of a plain scan" (draws: List<(u8, u8)>) {
  first = draws.map(draw => odd_outputs[draw.0 % 8])
  second = draws.map(draw => odd_outputs[draw.1 % 8])
  tally = Tally.of(sorted_numbers(first), sorted_numbers(second))
  for end in 1..=tally.values.size {
    for start in 0..end {
      event = tally.event(start, end)
      expect tally.hits(start, end)
        == Hits { first: first.count(x => event.has(x)), second: second.count(x => event.has(x)) }
    }
  }
}

test "every span is at least a third filled by one that's visited" {
  size = each(1, 2, 3, 16, 37)
  var visited = List<(Int, Int)>()
  for_each_span(size, (start, end) => visited.push((start, end)))
  expect visited.all(((start, end)) => start < end <= size)
  for end in 1..=size {
    for start in 0..end {
      expect visited.any(
        ((from, to)) => start <= from and to <= end and 3 * (to - from) >= end - start
      )
    }
  }
}

fn surplus(event: Event, likelier: [F64], rarer: [F64]) -> Int {
  likelier.count(x => event.has(x)) - rarer.count(x => event.has(x))
}

test "however slight a difference is, it's picked, and it outscores none" (
  draws: List<(u8, u8)>,
  more_runs: u8,
) {
  first = [0.0] + draws.map(draw => odd_outputs[draw.0 % 8])
  second = [0.0] + draws.map(draw => odd_outputs[draw.1 % 8])
  goal = Goal { ..ample, runs: 1 + Int(more_runs) }
  pick = best_event(first, second, goal)
  if odd_outputs.any(x => surplus(:range(x, x), first, second) != 0) {
    sign = if pick.is_likelier_on_first { 1 } else { -1 }
    expect sign * surplus(pick.event, first, second) > 0
    expect pick.score > best_event(first, first, goal).score
  }
}

// An event and its opposite differ by as many hits, so the rarer one has the higher ratio.
test "of two opposite events, the rarer is picked" (ones: u8, other_ones: u8) {
  size = each(255, 2_000)
  first = sample([(1.0, ones), (0.0, size - ones)])
  second = sample([(1.0, other_ones), (0.0, size - other_ones)])
  event = best_event(first, second, ample).event
  expect (first + second).count(output => event.has(output)) <= size
}
