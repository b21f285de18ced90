// Decides which pairs go on when the search scores more of them alike than it has places for.
//
// With few runs, a pair with a little noise scores just like one with none. The order of the list
// can't decide between them, or a leak would be missed because of where its size or its dataset was
// listed. A plain draw would usually drop a size that has few pairs, so the groups take turns.

import random { Rng }
import ./origins { Origin, PlannedPair }

pub type TieBreaker { rng: Rng, has_seen_noise: Bool }

pub fn TieBreaker.new(take rng: Rng) -> TieBreaker { TieBreaker { rng, has_seen_noise: false } }

// The search shows it the outputs of every sample, since a function with no noise is a special
// case.
pub fn TieBreaker.watch(edit self, outputs: [F64]) {
  @has_seen_noise = @has_seen_noise or has_noise(outputs)
}

// Puts the tied items in the order in which they get places. Each stands for one of `pairs`.
pub fn TieBreaker.order<T: Plain>(
  edit self,
  edit tied: [T],
  pairs: [PlannedPair],
  position_of: fn(T) -> Size,
) {
  share_out(edit tied, item => pairs[position_of(item)].origin, edit @rng)
  if @has_seen_noise { return }

  // With no noise, the tied pairs really are as good as each other, so the first place goes to the
  // one that makes the most telling report.
  if tied.find_min_by(item => report_rank(pairs[position_of(item)])) is some(favorite) {
    move_to_front(edit tied, favorite)
  }
}

// Whether one dataset's outputs differ. All NaNs are one output.
fn has_noise(outputs: [F64]) -> Bool {
  outputs.any(output => output != outputs[0] and not (output.is_nan() and outputs[0].is_nan()))
}

// Puts tied pairs in a random order. Wherever that's cut, the caller's pairs and the made-up ones
// have had equal shares, and so have the groups on each of those two sides, until one runs out.
fn share_out<T: Plain>(edit tied: [T], origin_of: fn(T) -> Origin, edit rng: Rng) {
  rng.shuffle(edit tied)

  // The sides have to come last. Interleaving them keeps the order within each, so its groups still
  // take turns. If the groups came last, the side with more groups would get more of the places.
  take_turns(edit tied, item => (origin_of(item).is_made_up(), origin_of(item).group))
  take_turns(edit tied, item => origin_of(item).is_made_up())
}

// Puts the first item with each key first, then the second with each key, and so on.
fn take_turns<T: Plain, K: Key + Plain>(edit items: [T], key_of: fn(T) -> K) {
  var taken = Map<K, Int>()
  var turns = items.map(item => {
    edit turn = taken.get_or_insert(key_of(item), 0)
    turn += 1
    (turn, item)
  })

  turns.sort_by_int(((turn, _)) => turn)
  for at, (_, item) in turns { items[at] = item }
}

// A lower rank is more telling: first the caller's own data, and then the fewest records.
fn report_rank(planned: PlannedPair) -> (Bool, Int) {
  (planned.origin.is_made_up(), planned.pair.first.size + planned.pair.second.size)
}

// The items before it each move back one place. A swap would take the first of them out of its
// turn.
fn move_to_front<T: Plain>(edit items: [T], at: Size) { items[..at + 1].rotate_right(1) }
