// Words for claims about the user's score function.

import ./cache { Cache, gives }
import ./roster { Roster }
import ./subset { Subset }

// Says whether the contributor never changes the score, whichever subset it joins.
pub spec fn is_idle<E>(roster: Roster, score: fn(Subset) -> Int fails E, contributor: Int) -> Bool {
  every others: Subset {
    every joined: Subset {
      if others.is_from(roster)
          and joined.is_from(roster)
          and (every index: Int {
            joined.holds(index) == (others.holds(index) or index == contributor)
          })
          and score(others) returns before
          and score(joined) returns after {
        before == after
      }
    }
  }
}

// Says whether `score` gives `empty` for the subset with nobody, and `full` for the one with
// everyone.
pub spec fn has_ends<E>(
  roster: Roster,
  score: fn(Subset) -> Int fails E,
  empty: Int,
  full: Int,
) -> Bool {
  gives(score, Subset.new(roster, roster.nobody), empty)
    and gives(score, Subset.new(roster, roster.everyone), full)
}

// A contributor that never changes the score doesn't change it among the cached subsets either.
pub proof fn cache_speaks_for_score<E>(
  cache: Cache,
  roster: Roster,
  score: fn(Subset) -> Int fails E,
) {
  claim if cache.agrees_with(roster, score) {
    every contributor: Int {
      if is_idle(roster, score, contributor) { cache.shows_idle(contributor) }
    }
  }
}
