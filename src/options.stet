// What a caller can ask of a run.

import ./pricing
import ./roster { Roster }

pub type PairLimit = Int where it >= 1
pub type RangeWidth = F64 where it > 0.0 and it.is_finite()

// How to find the shares. `sampled` walks random orders. `exact` gives the mean over every order,
// or refuses before it scores anything. `auto` is `exact` unless that would be refused, and then
// `sampled`. If there's no limit on scores, it chooses as if there were the default one.
pub type Method = sampled | exact | auto

pub const default_max_scores = 2_000_000

pub data Options {
  // The most subsets to score, or none for no limit. Each one stays in memory. The default covers
  // 1,000 pairs of 1,000 contributors.
  max_scores: Size? = default_max_scores,
  // The most pairs to count. A pair is an order and its reverse.
  max_pairs: PairLimit = 1_000,
  // How many standard errors an error range reaches on each side of its share. The default is wide
  // because the leaders are checked after every pair, which gives luck many chances.
  range_width: RangeWidth = 4.0,
  // Stop once this many contributors have error ranges wholly above all the others'. With 0, the
  // run always goes on until its budget is spent.
  leaders: Size = 1,
  // The pairs to count before stopping for that, since a few may agree by luck, or miss a rare
  // gain. With none, it's five for each contributor, or 30 if that's more. It isn't cut down to fit
  // the budget, so a roster of more than 200 needs a larger budget to be separated.
  min_pairs: Size? = none,
  // An exact run needs `max_scores` to cover the roster's `price()`, and ignores the other options.
  method: Method = :sampled,
}

// Says whether a new sampler refuses these options with BudgetTooSmall. `max_scores` has to cover
// an exact run's price, or for another method, one pair's.
pub spec fn Options.is_too_small_for(self, roster: Roster) -> Bool {
  limit = @max_scores else return false
  if @method is :exact { return limit < roster.beginning_count() <= Int.max_value() }
  limit < pricing.subsets_in_a_pair(roster)
}
