// Walks through one order, and finds what each contributor adds on joining.

import ./cache { Cache }
import ./mask { Mask }
import ./roster { Roster }
import ./subset { Subset }

// Returns the gains by contributor's index, or none if the budget ends before the order does.
pub fn along<E>(
  order: [Size],
  roster: Roster,
  edit cache: Cache,
  max_scores: Size?,
  score: fn(Subset) -> Int fails E,
) -> List<i128>? fails E {
  var gains = List.filled(roster.size(), i128(0))
  var joined = Mask.empty(roster.size())
  var previous = try cache.score(roster, joined, max_scores, score)
  for contributor in order {
    joined.add(contributor)
    current = try cache.score(roster, joined, max_scores, score)
    gains[contributor] = i128(current) - previous
    previous = current
  }

  gains
}
