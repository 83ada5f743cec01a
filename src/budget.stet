// When a sampled run is refused because `max_scores` is too small. An exact run's refusals are in
// method.stet.

part of sampler

// `max_scores` has to be `needed`, to cover an exact run's price, or the first order and its
// reverse on top of any other scores so far. The same sampler and options aren't refused for their
// budget with that limit.
pub data BudgetTooSmall { needed: Int }

BudgetTooSmall is Shown {
  fn text(self) -> Text { "max_scores has to be at least {@needed} for this roster" }
}

// Says whether a failed score has left the sampler with some of the price scored, and no pair to
// report. What its first pair needs then depends on the order. Any other sampler refuses the same
// limits as a new one, which `Options.is_too_small_for` gives.
pub spec fn is_half_started(sampler: Sampler) -> Bool {
  scored = sampler.cache.scores.size
  sampler.tally.pairs == 0 and scored > 0 and scored != sampler.roster.beginning_count()
}

// Says whether a run with this limit and method gets no BudgetTooSmall, whatever random numbers
// it's given.
spec fn Sampler.is_sure_to_accept(self, limit: Int, method: Method) -> Bool {
  opaque

  if method is :exact { return limit >= @roster.beginning_count() }
  if is_half_started(self) {
    order = @pending_order else return false
    missing = gains.missing_for_pair(order, @roster, @cache)
    if missing > 0 { return limit >= @cache.scores.size + missing }
  }

  limit >= pricing.subsets_in_a_pair(@roster)
}

// Refuses a limit that would leave a sampled run with no pair to report, or that's below a pair's
// subsets. What it says is needed doesn't depend on the limit, so a retry with that gets through.
fn Sampler.check_budget_drawing_if_needed(edit self, limit: Size, below: fn(Int) -> Int)
    fails BudgetTooSmall | BadRandomNumber {
  claim identical(self, Sampler { ..old self, pending_order: @pending_order })
  claim if orders.are_in_range(below) { never fails BadRandomNumber }
  claim if not is_half_started(old self) {
    (fails BudgetTooSmall) == (limit < pricing.subsets_in_a_pair(@roster))
  }

  claim if (old self).is_sure_to_accept(limit, :sampled) { succeeds }
  claim if fails BudgetTooSmall { needed } { @is_sure_to_accept(needed, :sampled) }

  one_pair = max(2 * @roster.size(), 1)
  scored = @cache.scores.size

  // This covers a pair that has nothing cached, so most runs can skip the work below.
  if scored + one_pair <= limit { return }

  // With no scores or all of them, every order needs the same. Otherwise this draws the order that
  // the first pair will use, and keeps it, so that `needed` is right for the retry too.
  var needed = one_pair
  if @tally.pairs == 0 and scored > 0 and @roster.price() != scored {
    order = @pending_or_drawn_order(below)
    missing = gains.missing_for_pair(order, @roster, @cache)
    if missing > 0 { needed = scored + missing }
  }

  if limit < needed { fail BudgetTooSmall { needed } }
}
