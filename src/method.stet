// Chooses between an exact run and a sampled one, and refuses an exact run that can't be made.

import ./options as choices { Options, default_max_scores }
import ./pricing
import ./pruning
import ./roster { Roster }
import ./sampler { BudgetTooSmall }

// No budget would do for an exact run, since an Int can't hold the roster's price or its shares'
// denominator.
pub data TooLargeForExact {}

TooLargeForExact is Shown {
  fn text(self) -> Text { "the roster is too large for exact shares" }
}

// Returns the shares' denominator if the run is to be exact, or none if it's to be sampled.
pub fn choose_exact(roster: Roster, options: Options) -> Int?
    fails BudgetTooSmall | TooLargeForExact {
  claim (fails BudgetTooSmall) == (options.method is :exact and options.is_too_small_for(roster))
  claim if options.method is :exact { fails or result is not none } else { succeeds }
  claim if succeeds and result is some(denominator) {
    options.method is not :sampled
      and not options.is_too_small_for(roster)
      and roster.beginning_count() <= (options.max_scores else Int.max_value())
      and denominator > 0
      and pricing.divides_evenly(pruning.pruned_root(roster), denominator)
  }

  proof pricing.price_covers_a_pair(roster)
  match options.method {
    :sampled => none
    :exact => accept_exact(roster, options.max_scores)
    :auto => accept_exact(roster, options.max_scores else default_max_scores) catch _ { none }
  }
}

// Returns the denominator of the roster's exact shares, or fails with the reason to refuse them.
fn accept_exact(roster: Roster, max_scores: Size?) -> Int fails BudgetTooSmall | TooLargeForExact {
  price = roster.price() else fail TooLargeForExact {}
  if max_scores is some(limit) and limit < price { fail BudgetTooSmall { needed: price } }

  pricing.denominator(pruning.tree_of(roster)) else fail TooLargeForExact {}
}
