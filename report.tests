const tried = Tried { pairs: 4_334, runs_each: 2_083 }

fn made_up(pair: Pair, event: Event) -> Candidate {
  Candidate { pair, event, source: none, is_swapped: false }
}

fn report_of(claimed: Privacy, first_hits: Int, second_hits: Int) -> Report {
  pair = Pair { first: [0.0, 0.0, 2.5], second: [0.0, 0.0] }
  counts = Counts { runs: 1000, first_hits, second_hits }
  judge(claimed, 0.95, made_up(pair, :range(2.0, F64.infinity())), counts, tried)
}

test "a violation is reported with its evidence" {
  expect "{report_of(Privacy { epsilon: 1.0 }, 1000, 0)}" == """
    Violation: the confidence bound exceeds the claim.
    Claimed:        epsilon = 1, delta = 0
    Lower bound:    epsilon >= 5.6, with confidence 0.95
    Event:          output >= 2
    First dataset:  [0 (2 times), 2.5]
                    1,000 of 1,000 fresh runs gave the event
    Second dataset: [0 (2 times)]
                    0 of 1,000 fresh runs gave the event
    Tried:          4,334 pairs, with at least 2,083 runs on each dataset
    """
}

test "an observed ratio above the claim isn't enough for a violation" {
  report = report_of(Privacy { epsilon: 1.0 }, 300, 100)
  expect report.verdict is :no_violation_found
  expect "{report}".starts_with("No violation found. This is not proof that the claim holds.\n")
}

test "a bound that equals the claim is no violation, and one just above it shows its digits" {
  bound = report_of(Privacy { epsilon: 1.0 }, 300, 100).lower_bound
  expect report_of(Privacy { epsilon: bound }, 300, 100).verdict is :no_violation_found

  report = report_of(Privacy { epsilon: bound.nextafter(0.0) }, 300, 100)
  expect report.verdict is :violation
  expect "{report}".contains("epsilon >= {bound},")
}

// No two of these numbers are alike, so none can be printed in place of another. The bounds were
// worked out separately, and the detection limit would be 4.89 with a delta of 0.
test "a report with no violation shows each of its own numbers" {
  pair = Pair { first: [-1.5, 7.0, 7.0, 7.0, -1.5], second: [7.0, 7.0, 7.0, -1.5] }
  counts = Counts { runs: 400, first_hits: 390, second_hits: 12 }
  candidate = made_up(pair, :range(-8.0, 6.5))
  report = judge(Privacy { epsilon: 4.6, delta: 0.25 }, 0.9, candidate, counts, tried)
  expect "{report}" == """
    No violation found. This is not proof that the claim holds.
    Claimed:        epsilon = 4.6, delta = 0.25
    Lower bound:    epsilon >= 2.687, with confidence 0.9
    Event:          -8 <= output <= 6.5
    First dataset:  [-1.5, 7 (3 times), -1.5]
                    390 of 400 fresh runs gave the event
    Second dataset: [7 (3 times), -1.5]
                    12 of 400 fresh runs gave the event
    Tried:          4,334 pairs, with at least 2,083 runs on each dataset
    """

  expect rounded_down(report.detection_limit) == 4.6
}

test "the detection limit is the bound of a perfect split, whatever the counts" {
  claimed = Privacy { epsilon: 0.0, delta: each(0.0, 1e-5, 0.5, 0.999) }
  expect report_of(claimed, 300, 100).detection_limit == report_of(claimed, 1000, 0).lower_bound
}

// Multiplying by 1,000 can round a bound such as 0.11699999999999999 up to a whole number.
test "a bound that's just under a thousandth is still rounded down" {
  for thousandths in 1..=12_000 {
    bound = (F64(thousandths) / 1000.0).nextafter(0.0)
    expect bound_text(bound, Privacy { epsilon: bound }) == "{F64(thousandths - 1) / 1000.0}"
  }
}

test "a printed bound is never overstated, and exceeds the claim just when the bound does" (
  draw: u32,
) {
  bound = F64(draw) / 1e8
  epsilon = each(0.0, 1.0, bound, bound.nextafter(0.0), max(bound - 0.0005, 0.0))
  printed = bound_text(bound, Privacy { epsilon }).to_float() else panic("it's a number")
  expect bound - 0.0011 < printed <= bound
  expect (printed > epsilon) == (bound > epsilon)
}

test "a default audit that sees nothing at all says no more than that" {
  pair = Pair { first: [1.0], second: [] }
  counts = Counts { runs: 250_000, first_hits: 250_000, second_hits: 250_000 }
  everything = made_up(pair, :range(-F64.infinity(), F64.infinity()))
  least = Tried { pairs: 1, runs_each: 1 }
  report = judge(Privacy { epsilon: 1.0, delta: 1e-9 }, 0.99, everything, counts, least)
  expect "{report}" == """
    No violation found. This is not proof that the claim holds.
    Claimed:        epsilon = 1, delta = 1e-9
    Lower bound:    epsilon >= 0, with confidence 0.99
    Event:          output isn't NaN
    First dataset:  [1]
                    250,000 of 250,000 fresh runs gave the event
    Second dataset: []
                    250,000 of 250,000 fresh runs gave the event
    Tried:          1 pair, with at least 1 run on each dataset
    """
}

type Record = F64 where it.is_finite()

fn read_dataset(text: Str) -> List<F64> {
  var records = List<F64>()
  for group in text.trim_prefix("[").trim_suffix("]").split(',') {
    if group.is_empty() { continue }
    (value, repeats) = group.trim().cut_text(" (")
    times = (repeats else "1").trim_suffix(" times)").to_int() else panic("it's a count")
    records.grow_by(times, value.to_float() else panic("it's a number"))
  }

  records
}

test "a dataset can be read back from its text" (groups: List<(Record, u8)>) {
  records = groups.flat_map(((record, times)) => List<F64>.filled(times, record))
  expect read_dataset(dataset_text(records)) == records
}

test change_text {
  [3.0, 3.0, 7.0], [3.0, 7.0]             => "without 3 at position 0"
  [3.0, 7.0, 3.0], [3.0, 7.0]             => "without 3 at position 2"
  [2.5], []                               => "without 2.5 at position 0"
  [], [2.5]                               => "with 2.5 added at position 0"
  [3.0, 7.0, 7.0], [3.0, 7.0, 7.0, 7.0]   => "with 7 added at position 1"
  [1.0, 0.0, -0.0], [1.0, 0.0, -0.0, 0.0] => "with 0 added at position 1"
  [3.0, 3.0, 7.0], [3.0, 5.0, 7.0]        => "with 5 in place of 3 at position 1"
}

test "a change is given at the lowest position that fits" (bits: List<Bool>) {
  larger = bits.map(bit => if bit { 1.0 } else { 0.0 })
  smaller = List.filled_by(larger.size, at => copy larger[..at] + copy larger[at + 1..])
  for at, records in smaller {
    lowest = smaller.find(records) else panic("it's one of them")
    expect change_text(larger, records) == "without {larger[at]} at position {lowest}"
    expect change_text(records, larger) == "with {larger[at]} added at position {lowest}"
  }
}
