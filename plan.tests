import random
import ./neighboring { Pair }

const tens = Limits { low: 0.0, high: 10.0, whole_numbers: true }

fn pair_count(neighbors: Neighbors, values: [F64], datasets: [List<F64>]) -> Int {
  all_pairs(neighbors, tens, [], values, datasets).size
}

test "a pair that comes up twice is tried once" {
  dataset: List<F64> = [3.0, 3.0, 7.0]
  expect pair_count(:add_or_remove, [], [dataset]) == 8
  expect pair_count(:add_or_remove, [], [dataset, dataset]) == 8
  expect pair_count(:replace, [], [dataset]) == 9
  expect pair_count(each(Neighbors.all), [3.0, 5.0, 3.0], [dataset]) == 10
  expect pair_count(:add_or_remove, [3.0], [dataset, [3.0, 7.0]]) == 19
  expect pair_count(:add_or_remove, [], [[]]) == 3
}

test "a pair that's also made up has the caller's dataset, exactly as it was given" {
  pairs = all_pairs(:add_or_remove, tens, [1], [], [[-0.0]]).map(planned => planned.pair)
  matching = pairs.filter(pair => pair.first == [0.0] and pair.second.is_empty())
  expect matching.size == 1 and matching[0].first[0].bits() == F64(-0.0).bits()
}

// What follows is a slow model of the rules, for short datasets. It shares no code with a plan.
fn is_neighbor(mine: [F64], other: [F64], neighbors: Neighbors, trials: [F64]) -> Bool {
  for at in 0..mine.size {
    (before, after) = (copy mine[..at], copy mine[at + 1..])
    is_match = match neighbors {
      :add_or_remove => other == before + after
      :replace => other != mine and trials.any(value => other == before + [value] + after)
    }

    if is_match { return true }
  }

  neighbors is :add_or_remove
    and trials.any(value => other == [value] + copy mine or other == copy mine + [value])
}

const records = [0.0, 3.0, 5.0, 7.0, 10.0]

fn lists_of_size(size: Int) -> List<List<F64>> {
  if size < 0 { return [] }
  if size == 0 { return [[]] }
  lists_of_size(size - 1).flat_map(shorter => records.map(record => shorter + [record]))
}

type Pick = Int where 0 <= it <= 4
type Picks = List<Pick> where it.size <= 2
type Datasets = List<Picks> where it.size <= 3

test "a plan agrees with the model" (
  neighbors: Neighbors,
  has_sizes: Bool,
  value_picks: Picks,
  dataset_picks: Datasets,
) {
  values = value_picks.map(pick => records[pick])
  datasets = dataset_picks.map(picks => picks.map(pick => records[pick]))
  sizes: List<Int> = if has_sizes { [1, 2] } else { [] }
  pairs = all_pairs(neighbors, tens, sizes, values, datasets)

  var expected = List<Pair>(), sources = List<Size>()
  for source, mine in datasets {
    for other in [-1, 0, 1].flat_map(change => lists_of_size(mine.size + change)) {
      if not is_neighbor(mine, other, neighbors, values + [0.0, 5.0, 10.0]) { continue }
      pair = Pair { first: mine, second: other }
      if expected.has(pair) or expected.has(pair.swapped()) { continue }
      expected.push(pair)
      sources.push(source)
      expect pairs.first_where(planned => planned.pair == pair)?.origin.source == source
    }
  }

  made_up = made_up_pairs.neighboring_pairs(neighbors, tens, sizes, values)
    .filter(planned => not expected.has(planned.pair) and not expected.has(planned.pair.swapped()))

  expect pairs.filter_map(planned => planned.origin.source) == sources
  expect pairs[sources.size..] == made_up
}

type Bits = List<Bool> where it.size <= 3
type BitDatasets = List<Bits> where it.size <= 5

// Datasets this short are often each other's neighbors, or given twice.
test "a pair is in the same group however the sizes and datasets are listed" (
  neighbors: Neighbors,
  drawn: BitDatasets,
  seed: u64,
) {
  limits = Limits { low: 0.0, high: 1.0, whole_numbers: true }
  var datasets = drawn.map(bits => bits.map(bit => if bit { 1.0 } else { 0.0 }))
  var sizes: List<Int> = [1, 2, 3], rng = random.new(seed)
  listed = all_pairs(neighbors, limits, sizes, [], datasets)

  rng.shuffle(edit sizes)
  rng.shuffle(edit datasets)
  shuffled = all_pairs(neighbors, limits, sizes, [], datasets)
  expect shuffled.size == listed.size
  for PlannedPair { pair, origin } in shuffled {
    before = listed.first_where(planned => planned.pair == pair or planned.pair == pair.swapped())
    expect before?.origin.group == origin.group
    expect before?.origin.is_made_up() == origin.is_made_up()
  }
}
