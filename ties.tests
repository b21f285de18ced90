import ./neighboring { Pair }

// Whether neither of two kinds is ever more than a turn ahead, unless the other has run out.
fn are_taking_turns(
  order: [Origin],
  is_one: fn(Origin) -> Bool,
  is_other: fn(Origin) -> Bool,
) -> Bool {
  var lead = 0, others_left = order.count(is_other)
  for origin in order {
    if is_one(origin) { lead += 1 }
    if is_other(origin) {
      lead -= 1
      others_left -= 1
    }

    if lead > 1 and others_left > 0 { return false }
  }

  true
}

// A dataset's fingerprint may happen to equal a size.
const choices = [
  Origin.made_up(1),
  Origin.made_up(2),
  Origin.made_up(10),
  Origin { source: 0, group: 1 },
  Origin { source: 1, group: 2 },
]

test "wherever a tie is cut, the two sides and each side's groups have had equal shares" (
  picks: List<u8>,
  seed: u64,
) {
  var order = picks.map(pick => choices[pick % 5]), rng = random.new(seed)
  share_out(edit order, origin => origin, edit rng)
  for at, one in choices {
    expect order.count(origin => origin == one) == picks.count(pick => pick % 5 == at)
    expect are_taking_turns(
      order,
      origin => origin.is_made_up() == one.is_made_up(),
      origin => origin.is_made_up() != one.is_made_up(),
    )

    for other in choices.filter(other => other.is_made_up() == one.is_made_up()) {
      expect are_taking_turns(order, origin => origin == one, origin => origin == other)
    }
  }
}

test "outputs are compared as numbers when looking for noise" {
  expect not has_noise([0.0, -0.0]) and not has_noise([F64.nan(), -F64.nan()])
  expect has_noise([1.0, 1.0, 2.0]) and has_noise([1.0, F64.nan()]) and has_noise([F64.nan(), 1.0])
}

test "with no noise, my shortest pair goes first, and the others keep their turns" (seed: u64) {
  pairs = List.filled_by(10, at => PlannedPair {
    pair: Pair { first: List.filled(at + 1, 0.0), second: List.filled(at, 0.0) },
    origin: choices[at % 5],
  })

  var drawn = List<Size>.filled_by(10, at => at), favored = copy drawn
  var noisy = TieBreaker.new(random.new(seed)), exact = TieBreaker.new(random.new(seed))
  noisy.watch([0.0, 1.0])
  noisy.order(edit drawn, pairs, at => at)
  exact.order(edit favored, pairs, at => at)
  expect favored[0] == 3 and favored[1..] == drawn.filter(at => at != 3)
}
