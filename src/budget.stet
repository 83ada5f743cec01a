// When a sampler refuses a run because `max_scores` is too small.

part of sampler

// `max_scores` has to be `needed`, to cover an exact run's price, or the first order and its
// reverse on top of any other scores so far. The same sampler and options aren't refused with that
// limit.
pub data BudgetTooSmall { needed: Int }

BudgetTooSmall is Shown {
  fn text(self) -> Text { "max_scores has to be at least {@needed} for this roster" }
}

// Says whether two scores for each contributor are sure to be enough for a sampled report. Only a
// score that fails can make this false.
pub spec fn has_room_for_a_pair(sampler: Sampler) -> Bool {
  sampler.tally.pairs > 0
    or sampler.cache.scores.size == 0
    or beginnings.has_every_beginning(sampler.cache, sampler.roster)
}

// Says whether a run with this limit and method is sure not to be refused for its budget.
spec fn Sampler.is_enough(self, limit: Int, method: Method) -> Bool {
  if method is :exact { limit >= @roster.beginning_count() } else { @is_sure_to_accept(limit) }
}

// Says whether a sampled run with this limit gets past `check_budget`, whatever numbers it's given.
spec fn Sampler.is_sure_to_accept(self, limit: Int) -> Bool {
  opaque

  scored = @cache.scores.size
  if @tally.pairs == 0 and scored > 0 and scored != @roster.beginning_count() {
    order = @unfinished else return false
    missing = gains.missing_for_pair(order, @roster, @cache)
    if missing > 0 { return limit >= scored + missing }
  }

  limit >= max(2 * @roster.size(), 1)
}

// Refuses a limit that would leave a sampled run with no pair to report, or that's below a pair's
// subsets. What it says is needed doesn't depend on the limit, so a retry with that gets through.
fn Sampler.check_budget(edit self, limit: Size, below: fn(Int) -> Int)
    fails BudgetTooSmall | BadRandomNumber {
  claim identical(self, Sampler { ..old self, unfinished: @unfinished })
  claim if orders.are_in_range(below) { never fails BadRandomNumber }
  claim if has_room_for_a_pair(old self) {
    (fails BudgetTooSmall) == (limit < max(2 * @roster.size(), 1))
  } by {
    beginnings.price_counts_the_beginnings(@cache, @roster)
  }

  claim if (old self).is_sure_to_accept(limit) { succeeds }
  claim if fails BudgetTooSmall { needed } { @is_sure_to_accept(needed) }

  // An order and its reverse have only the empty and the full subset in common.
  one_pair = max(2 * @roster.size(), 1)
  scored = @cache.scores.size
  if scored + one_pair <= limit { return }

  // With no scores or all of them, every order needs the same, so none is drawn.
  var needed = one_pair
  if @tally.pairs == 0 and scored > 0 and @roster.price() != scored {
    order = @next_order(below)
    missing = gains.missing_for_pair(order, @roster, @cache)
    if missing > 0 { needed = scored + missing }
  }

  if limit < needed { fail BudgetTooSmall { needed } }
}
