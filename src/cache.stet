// Remembers every score. This is the only module that calls the user's score function.

import ./mask { Mask }
import ./roster { Roster }
import ./subset { Subset }

pub type Cache { pub readonly scores: Map<Mask, Int> }

pub fn Cache.new() -> Cache { Cache { scores: Map() } }

// Returns a subset's score, and only calls `score` if it isn't known yet. Returns none if that
// would make more than `max_scores` in all.
pub fn Cache.score<E>(
  edit self,
  roster: Roster,
  mask: Mask,
  max_scores: Size?,
  score: fn(Subset) -> Int fails E,
) -> Int? fails E {
  if @scores.get(mask) is some(known) { return known }
  if max_scores is some(limit) and @scores.size >= limit { return none }

  value = score(Subset.new(roster, mask))
  @scores[mask] = value
  value
}
