// Walks through one order, and finds what each contributor adds on joining.

import ./beginnings { allowed_order_has_only_beginnings, has_every_beginning, has_only_beginnings }
import ./cache as caches { Cache }
import ./mask { Mask, same_members_are_equal }
import ./orders { has_everyone_once, has_first }
import ./roster { Roster }
import ./subset { Subset }

// Returns the gains by contributor's index, or none if the budget ends before the order does.
pub fn along<E>(
  order: [Size],
  roster: Roster,
  edit cache: Cache,
  max_scores: Size?,
  score: fn(Subset) -> Int fails E,
) -> List<i128>? fails E {
  proved require orders.is_allowed(roster, order)
  claim cache.extends(old cache) and cache.kept_budget(old cache, max_scores)
  claim if has_only_beginnings(old cache, roster) { has_only_beginnings(cache, roster) }
  claim if (old cache).agrees_with(roster, score) { cache.agrees_with(roster, score) }
  claim if succeeds and result is none { max_scores is some(limit) and cache.scores.size >= limit }
  claim if succeeds and result is some(found) {
    found.size == roster.size() and cache.explains(roster, 1, found.sum())
  }

  claim if succeeds and result is some(found) {
    every index, gain in found {
      if cache.shows_idle(index) { gain == 0 }
    }
  }

  // No subset is scored twice.
  claim before caches.ask(_, asked, _) { (old cache).has_yet_to_score(asked) } except [score]
  claim cache.has_recorded_each_score(old cache, succeeds) except [score]

  // Contributors join in this order and no other.
  claim before caches.ask(_, asked, _) {
    any count in 0..=order.size { has_first(asked, order, count) }
  } except [score]

  proof has_everyone_once(order, roster.size())

  var gains = List.filled(roster.size(), i128(0))
  var joined = copy roster.nobody
  proof allowed_order_has_only_beginnings(roster, order, joined, 0)
  var previous = try cache.score(roster, joined, max_scores, score)
  spec empty = previous
  for done, contributor in order {
    invariant cache.extends(old cache) and cache.has_every_answer()
    invariant cache.scores.size == old cache.scores.size + caches.ask.calls.size
    invariant cache.scores.get(joined) == previous
    invariant has_first(joined, order, done)
    invariant if has_only_beginnings(old cache, roster) { has_only_beginnings(cache, roster) }

    // The gains telescope, and none is overwritten, since nobody joins twice.
    invariant gains.size == roster.size() and gains.sum() == previous - empty
    invariant every at in done..order.size { gains[order[at]] == 0 }

    joined.add(contributor)
    prove has_first(joined, order, done + 1)
    proof allowed_order_has_only_beginnings(roster, order, joined, done + 1)
    current = try cache.score(roster, joined, max_scores, score)
    gains[contributor] = i128(current) - previous
    previous = current
  }

  proof same_members_are_equal(joined, roster.everyone)
  gains
}

// Returns how many scores the cache lacks, for an order that isn't empty and its reverse.
pub fn missing_for_pair(order: [Size], roster: Roster, cache: Cache) -> Int {
  proved require orders.is_allowed(roster, order)
  claim if has_every_beginning(cache, roster) { result == 0 }

  spec reversed = order.reversed()
  proof orders.reverse_is_allowed(roster, order)

  var forward = copy roster.nobody, backward = copy roster.nobody, missing = 0
  for done, contributor in order {
    invariant has_first(forward, order, done) and has_first(backward, reversed, done)

    // A finished exact run has scored every subset that an order can need.
    invariant if has_every_beginning(cache, roster) { missing == 0 }

    // The two share their ends, so one counts the empty subset, and the other the full one.
    if not cache.scores.has(forward) { missing += 1 }
    forward.add(contributor)
    backward.add(order[order.size - 1 - done])
    proof allowed_order_has_only_beginnings(roster, reversed, backward, done + 1)
    if not cache.scores.has(backward) { missing += 1 }
  }

  missing
}
