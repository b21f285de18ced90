// Decides which pairs go on when the search scores more of them alike than it has places for.
//
// With few runs, a pair with a little noise scores just like one with none. The order of the list
// can't decide between them, or a leak would be missed because of where its size or its dataset was
// listed. A plain draw would usually drop a size that has few pairs, so the origins take turns.

import random { Rng }
import ./neighboring { Pair }
import ./pair_set { fingerprint }

// The size that a pair was made up for, or the fingerprint of the caller's dataset that gave it.
pub type Origin = made_up(Size) | supplied(u64)

// Returns the origin of each of a plan's pairs. Those before `supplied_count` came from `datasets`.
pub fn origins(pairs: [Pair], supplied_count: Size, datasets: [List<F64>]) -> List<Origin> {
  known = Set.of(datasets.map(dataset => fingerprint(dataset)))
  List<Origin>.filled_by(pairs.size, at => {
    if at >= supplied_count { return :made_up(pairs[at].first.size) }

    // If the caller gave both datasets, which of them is first depends on how they were listed.
    (first, second) = (fingerprint(pairs[at].first), fingerprint(pairs[at].second))
    :supplied(if known.has(second) { min(first, second) } else { first })
  })
}

// Puts tied pairs in a random order, in which the caller's pairs take turns with the made-up ones,
// and each of those sides takes its origins in turn.
pub fn share_out<T: Plain>(edit tied: [T], origin_of: fn(T) -> Origin, edit rng: Rng) {
  rng.shuffle(edit tied)
  take_turns(edit tied, origin_of)
  take_turns(edit tied, item => origin_of(item) is :supplied(_))
}

// Puts the first item of every group first, then the second of every group, and so on.
fn take_turns<T: Plain, Group: Key + Plain>(edit items: [T], group_of: fn(T) -> Group) {
  var taken = Map<Group, Int>()
  var turns = items.map(item => {
    edit turn = taken.get_or_insert(group_of(item), 0)
    turn += 1
    (turn, item)
  })

  turns.sort_by_int(((turn, _)) => turn)
  for at, (_, item) in turns { items[at] = item }
}
