// Scores the subsets that begin some allowed order. In each team, such a subset splits at most one
// part, and has all or none of every other.

import ./cache as caches { Cache }
import ./mask { Mask }
import ./pricing
import ./roster { Node, Roster }
import ./subset { Subset }

// Scores those that the cache lacks.
pub fn score_all<E>(roster: Roster, edit cache: Cache, score: fn(Subset) -> Int fails E) fails E {
  score_from(roster.nobody, [pricing.tree_of(roster)], [], roster, edit cache, score)
}

// Scores each subset that adds some of `parts` to `chosen`. If a team beside those has been picked
// as the one to split, `inner` is its parts. The subsets are never listed, since a score may fail
// long before a high price is paid.
fn score_from<E>(
  chosen: Mask,
  parts: [Node],
  inner: [Node],
  roster: Roster,
  edit cache: Cache,
  score: fn(Subset) -> Int fails E,
) fails E {
  if parts.first() is some(part) {
    rest = parts[1..]
    score_from(chosen, rest, inner, roster, edit cache, score)
    score_from(part.added_to(chosen), rest, inner, roster, edit cache, score)
    if inner.is_empty() and part is :team(split) {
      score_from(chosen, rest, split, roster, edit cache, score)
    }
  } else if not inner.is_empty() {
    score_from(chosen, inner, [], roster, edit cache, score)
  } else {
    // This needs no limit, since the run was refused unless its budget covers the price.
    _ = cache.score(roster, chosen, none, score)
  }
}
