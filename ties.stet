// Decides which pairs go on when the search scores more of them alike than it has places for.
//
// With few runs, a pair with a little noise scores just like one with none. The order of the list
// can't decide between them, or a leak would be missed because of where its size or its dataset was
// listed. A plain draw would usually drop a size that has few pairs, so the groups take turns.

import random { Rng }
import ./origins { Origin }

// Puts tied pairs in a random order, in which the caller's pairs take turns with the made-up ones,
// and each of those sides takes its groups in turn.
pub fn share_out<T: Plain>(edit tied: [T], origin_of: fn(T) -> Origin, edit rng: Rng) {
  rng.shuffle(edit tied)
  take_turns(edit tied, item => (origin_of(item).is_made_up(), origin_of(item).group))
  take_turns(edit tied, item => origin_of(item).is_made_up())
}

// Puts the first item of every group first, then the second of every group, and so on.
fn take_turns<T: Plain, Group: Key + Plain>(edit items: [T], group_of: fn(T) -> Group) {
  var taken = Map<Group, Int>()
  var turns = items.map(item => {
    edit turn = taken.get_or_insert(group_of(item), 0)
    turn += 1
    (turn, item)
  })

  turns.sort_by_int(((turn, _)) => turn)
  for at, (_, item) in turns { items[at] = item }
}
