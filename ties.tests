import ./neighboring { Neighbors }
import ./plan { Plan }
import ./record_limits { Limits }

type Bits = List<Bool> where it.size <= 3
type Datasets = List<Bits> where it.size <= 5

// Datasets this short are often each other's neighbors, or given twice.
test "a pair has the same origin however the sizes and datasets are listed" (
  neighbors: Neighbors,
  drawn: Datasets,
  seed: u64,
) {
  limits = Limits { low: 0.0, high: 1.0, whole_numbers: true }
  var datasets = drawn.map(bits => bits.map(bit => if bit { 1.0 } else { 0.0 }))
  var sizes: List<Int> = [1, 2, 3], rng = random.new(seed)
  listed = Plan.of(neighbors, limits, sizes, [], datasets)
  expected = origins(listed.pairs, listed.sources.size, datasets)

  rng.shuffle(edit sizes)
  rng.shuffle(edit datasets)
  shuffled = Plan.of(neighbors, limits, sizes, [], datasets)
  expect shuffled.pairs.size == listed.pairs.size
  for at, origin in origins(shuffled.pairs, shuffled.sources.size, datasets) {
    pair = shuffled.pairs[at]
    expect (listed.pairs.find(pair) else listed.pairs.find(pair.swapped())) is some(before)
      and expected[before] == origin
  }
}

// Whether neither of two kinds is ever more than a turn ahead, unless the other has run out.
fn are_taking_turns(
  order: [Origin],
  is_one: fn(Origin) -> Bool,
  is_other: fn(Origin) -> Bool,
) -> Bool {
  var lead = 0, others_left = order.count(is_other)
  for origin in order {
    if is_one(origin) { lead += 1 }
    if is_other(origin) {
      lead -= 1
      others_left -= 1
    }

    if lead > 1 and others_left > 0 { return false }
  }

  true
}

const choices: List<Origin> = [:made_up(1), :made_up(2), :made_up(10), :supplied(1), :supplied(2)]

fn is_supplied(origin: Origin) -> Bool { origin is :supplied(_) }

test "wherever a tie is cut, the two sides and each side's origins have had equal shares" (
  picks: List<u8>,
  seed: u64,
) {
  var order = picks.map(pick => choices[pick % 5]), rng = random.new(seed)
  share_out(edit order, origin => origin, edit rng)
  for at, one in choices {
    expect order.count(origin => origin == one) == picks.count(pick => pick % 5 == at)
    expect are_taking_turns(
      order,
      origin => is_supplied(origin) == is_supplied(one),
      origin => is_supplied(origin) != is_supplied(one),
    )

    for other in choices.filter(other => is_supplied(other) == is_supplied(one)) {
      expect are_taking_turns(order, origin => origin == one, origin => origin == other)
    }
  }
}
