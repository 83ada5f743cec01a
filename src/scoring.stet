// Words for claims about the user's score function.

import ./beginnings { has_every_beginning }
import ./cache { Cache, gives }
import ./means
import ./orders
import ./pruning
import ./report { Report }
import ./roster { Roster }
import ./subset { Subset }
import ./weights

// Says whether the contributor never changes the score, whichever subset it joins.
pub spec fn is_idle<E>(roster: Roster, score: fn(Subset) -> Int fails E, contributor: Int) -> Bool {
  every others: Subset {
    every joined: Subset {
      if others.is_from(roster)
          and joined.is_from(roster)
          and (every index: Int {
            joined.holds(index) == (others.holds(index) or index == contributor)
          })
          and score(others) returns before
          and score(joined) returns after {
        before == after
      }
    }
  }
}

// Says whether `score` gives `empty` for the subset with nobody, and `full` for the one with
// everyone.
pub spec fn has_ends<E>(
  roster: Roster,
  score: fn(Subset) -> Int fails E,
  empty: Int,
  full: Int,
) -> Bool {
  gives(score, Subset.new(roster, roster.nobody), empty)
    and gives(score, Subset.new(roster, roster.everyone), full)
}

// Says whether the report has `score`'s end scores, and gives zero to each contributor that never
// changes it.
pub spec fn backs<E>(roster: Roster, score: fn(Subset) -> Int fails E, report: Report) -> Bool {
  has_ends(roster, score, report.empty_score, report.full_score)
    and every index, share in report.shares {
      if is_idle(roster, score, index) { share.total == 0 }
    }
}

// Says whether `total / denominator` is the mean of what the contributor adds on joining, over
// every allowed order.
pub spec fn is_exact_share<E>(
  roster: Roster,
  score: fn(Subset) -> Int fails E,
  contributor: Int,
  total: Int,
  denominator: Int,
) -> Bool {
  opaque
  allowed = means.orders_of(pruning.pruned_root(roster))
  gains = allowed.sum(order => gain(roster, score, contributor, order))
  allowed.size > 0 and denominator > 0 and total * allowed.size == denominator * gains
}

spec fn gain<E>(
  roster: Roster,
  score: fn(Subset) -> Int fails E,
  contributor: Int,
  order: [Int],
) -> Int {
  at = order.find_where(index => index == contributor) else return 0
  score_of(roster, score, order[..at + 1]) - score_of(roster, score, order[..at])
}

// This is never the 0 for a subset that's cached, as `cache_speaks_for_gain` shows.
spec fn score_of<E>(roster: Roster, score: fn(Subset) -> Int fails E, members: [Int]) -> Int {
  mask = roster.nobody.plus(members)
  if roster.fits(mask) and score(Subset.new(roster, mask)) returns value { value } else { 0 }
}

// A contributor that never changes the score doesn't change it among the cached subsets either.
pub proof fn cache_speaks_for_score<E>(
  cache: Cache,
  roster: Roster,
  score: fn(Subset) -> Int fails E,
) {
  claim if cache.agrees_with(roster, score) {
    every contributor: Int {
      if is_idle(roster, score, contributor) { cache.shows_idle(contributor) }
    }
  }
}

// A mean over the cached scores is the mean over the score function's.
pub proof fn cache_speaks_for_mean<E>(
  cache: Cache,
  roster: Roster,
  score: fn(Subset) -> Int fails E,
  contributor: Int,
  total: Int,
  denominator: Int,
) {
  require cache.agrees_with(roster, score), has_every_beginning(cache, roster)
  require 0 <= contributor < roster.names.size, denominator > 0
  require weights.is_mean_gain(roster, cache, contributor, total, denominator)
  claim is_exact_share(roster, score, contributor, total, denominator)

  allowed = means.orders_of(pruning.pruned_root(roster))
  means.orders_have_everyone(pruning.pruned_root(roster))
  prove every order in allowed {
    gain(roster, score, contributor, order) == means.gain(cache, contributor, roster.nobody, order)
  } by {
    means.lists_each_allowed_order_once(roster, order)
    cache_speaks_for_gain(cache, roster, score, contributor, order)
  }
}

proof fn cache_speaks_for_gain<E>(
  cache: Cache,
  roster: Roster,
  score: fn(Subset) -> Int fails E,
  contributor: Int,
  order: [Int],
) {
  require cache.agrees_with(roster, score), has_every_beginning(cache, roster)
  require 0 <= contributor < roster.names.size, orders.is_allowed(roster, order)
  claim gain(roster, score, contributor, order)
    == means.gain(cache, contributor, roster.nobody, order)

  orders.has_everyone_once(order, roster.names.size)
  prove every count in 0..=order.size {
    cache.scores.get(roster.nobody.plus(order[..count])) == score_of(roster, score, order[..count])
  } by {
    beginnings.allowed_order_has_only_beginnings(
      roster,
      order,
      roster.nobody.plus(order[..count]),
      count,
    )
  }

  if order.find_where(index => index == contributor) is some(at) {
    means.gain_on_joining(cache, roster.nobody, order, at)
  }
}
