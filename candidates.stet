// What a search chooses, and an audit or a recheck confirms.

import ./events { Event }
import ./neighboring { Pair }

// The event seems likelier on the pair's first dataset. There are no counts here, so that none of
// the search's runs can reach the bound.
pub data Candidate {
  pair: Pair,
  event: Event,
  // The source of the pair as it was planned, and whether its datasets are now in the other order.
  source: Int?,
  is_swapped: Bool,
}
