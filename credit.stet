// Estimates each contributor's share of a joint result, by adding the contributors in random orders
// and averaging what each one adds on joining. If the budget allows, it can give the exact mean
// over every order instead.
//
//     roster = credit.Roster.flat(["tv", "search", "email"])
//     var rng = random.new(1)
//     report = credit.estimate(roster, subset => sales(subset), n => rng.below(n))
//     for share in report.shares { Console.print("{share}") }

pub module

import ./src/beginnings
import ./src/cache { Cache }
import ./src/gains
import ./src/leaders
import ./src/options as choices { default_max_scores }
import ./src/orders
import ./src/pricing
import ./src/pruning
import ./src/report as reports
import ./src/roster as rosters
import ./src/scoring
import ./src/share as shares
import ./src/subset as subsets
import ./src/sums
import ./src/tally { Tally }
import ./src/weights

pub type Member = rosters.Member
pub type Roster = rosters.Roster
pub type Team = rosters.Team
pub type Span = rosters.Span
pub type Subset = subsets.Subset
pub type Options = choices.Options
pub type Method = choices.Method
pub type PairLimit = choices.PairLimit
pub type RangeWidth = choices.RangeWidth
pub type Report = reports.Report
pub type Stop = reports.Stop
pub type Share = shares.Share
pub type WholeShare = reports.WholeShare
pub type WholeShares = reports.WholeShares
pub type DuplicateName = rosters.DuplicateName
pub type BadRandomNumber = orders.BadRandomNumber

// `max_scores` has to be `needed`, to cover an exact run's price, or the first order and its
// reverse on top of any other scores so far. The same sampler and options aren't refused with that
// limit.
pub data BudgetTooSmall { needed: Int }

BudgetTooSmall is Shown {
  fn text(self) -> Text { "max_scores has to be at least {@needed} for this roster" }
}

// No budget would do for an exact run, since an Int can't hold the roster's price or its shares'
// denominator.
pub data TooLargeForExact {}

TooLargeForExact is Shown {
  fn text(self) -> Text { "the roster is too large for exact shares" }
}

// Samples orders until the options say to stop, or takes the exact mean if they ask for that, and
// returns the shares.
//
// `score` gives a subset's score, and is never asked for one that it has already given. `below(n)`
// gives a random number from 0 to `n - 1`.
pub fn estimate<E>(
  roster: Roster,
  score: fn(Subset) -> Int fails E,
  below: fn(Int) -> Int,
  options: Options = Options {},
) -> Report fails BudgetTooSmall | TooLargeForExact | BadRandomNumber | E {
  claim if succeeds { result.adds_up() and result.shares.size == roster.size() }
  claim if succeeds { result.sums_teams(roster) }
  claim if succeeds {
    every index, share in result.shares { share.name == roster.names[index] }
  }

  claim if succeeds and options.max_scores is some(limit) { result.subsets_scored <= limit }
  claim if succeeds and result.stop is not :exact { result.orders <= 2 * options.max_pairs }
  claim if succeeds { result.has_width(options.range_width) }
  claim if succeeds { result.stopped_rightly(options) }
  claim if succeeds and result.stop is :exact { result.subsets_scored == roster.beginning_count() }

  // These two are about `score` itself, so they only cover one that has no effects.
  claim if succeeds {
    scoring.has_ends(roster, score, result.empty_score, result.full_score)
  }

  claim if succeeds {
    every index, share in result.shares {
      if scoring.is_idle(roster, score, index) { share.total == 0 }
    }
  }

  // No subset is scored twice, and the report counts every one that was scored.
  claim before cache.ask(_, asked, _) { cache.ask(mask: asked) never returned _ } except [score]
  claim if succeeds { result.subsets_scored == cache.ask.calls.size } except [score]
  claim never uses subsets.Subset.new except [cache.ask, score, below]

  var sampler = Sampler.new(roster)
  sampler.run(score, below, options)
}

// An estimate that can be continued, with a larger budget or after the score function has failed.
pub type Sampler {
  roster: Roster,
  cache: Cache,
  tally: Tally,
  // An order whose pair was interrupted. The next run finishes it, since drawing another would
  // favor the orders that are cheap to score.
  unfinished: List<Size>?,
}
  claim if @unfinished is some(order) { orders.is_allowed(@roster, order) }
  claim beginnings.has_only_beginnings(@cache, @roster)
  claim @tally.contributors.size == @roster.size()
  claim @tally.sums_teams(@roster)
  claim every index, series in @tally.contributors {
    if @cache.shows_idle(index) { series.total == 0 }
  }
  claim if @tally.pairs == 0 {
    @tally.total() == 0
  } else {
    @cache.explains(@roster, 2 * @tally.pairs, @tally.total())
  }

// Says whether each score that this has kept is the one that `score` gives. That's so for a new
// sampler, and for one that has only been run with `score`.
pub spec fn Sampler.agrees_with<E>(self, score: fn(Subset) -> Int fails E) -> Bool {
  @cache.agrees_with(@roster, score)
}

// Says whether this has each score that the score function has given during the current call.
internal spec fn Sampler.has_every_answer(self) -> Bool { @cache.has_every_answer() }

// Says whether two scores for each contributor are sure to be enough for a sampled report. Only a
// score that fails can make this false.
internal spec fn Sampler.has_room_for_a_pair(self) -> Bool {
  @tally.pairs > 0 or @cache.scores.size == 0 or beginnings.has_every_beginning(@cache, @roster)
}

// Says whether a run with this limit and method is sure not to be refused for its budget.
internal spec fn Sampler.is_enough(self, limit: Int, method: Method) -> Bool {
  if method is :exact { limit >= @roster.beginning_count() } else { @is_sure_to_accept(limit) }
}

// Says whether a sampled run with this limit gets past `check_budget`, whatever numbers it's given.
internal spec fn Sampler.is_sure_to_accept(self, limit: Int) -> Bool {
  opaque

  scored = @cache.scores.size
  if @tally.pairs == 0 and scored > 0 and scored != @roster.beginning_count() {
    order = @unfinished else return false
    missing = gains.missing_for_pair(order, @roster, @cache)
    if missing > 0 { return limit >= scored + missing }
  }

  limit >= max(2 * @roster.size(), 1)
}

// Says whether the report has each contributor's mean gain over every allowed order, going by the
// scores here, which are just those that the price counts.
pub spec fn Sampler.confirms_exact(self, report: Report) -> Bool {
  beginnings.has_every_beginning(@cache, @roster)
    and report.subsets_scored == @roster.beginning_count()
    and every index, share in report.shares {
      weights.is_mean_gain(@roster, @cache, index, share.total, report.orders)
    }
}

// If a sampler that's only been given `score` confirms a report, it has that function's mean gains.
internal proof fn exact_report_follows_score<E>(
  sampler: Sampler,
  report: Report,
  score: fn(Subset) -> Int fails E,
) {
  require sampler.agrees_with(score), report.adds_up(), report.sums_teams(sampler.roster)
  claim every index, share in report.shares {
    if sampler.confirms_exact(report) {
      scoring.is_exact_share(sampler.roster, score, index, share.total, share.orders)
    }
  } by {
    scoring.cache_speaks_for_mean(
      sampler.cache, sampler.roster, score, index, share.total, share.orders,
    )
  }
}

pub fn Sampler.new(take roster: Roster) -> Sampler {
  claim identical(result.roster, old roster)

  Sampler { tally: Tally.new(roster), roster, cache: Cache.new(), unfinished: none }
}

// Like `estimate`, but carries on from this sampler's earlier runs, so `score` has to be the same
// function each time. The limits in `options` are for all the runs together.
pub fn Sampler.run<E>(
  edit self,
  score: fn(Subset) -> Int fails E,
  below: fn(Int) -> Int,
  options: Options = Options {},
) -> Report fails BudgetTooSmall | TooLargeForExact | BadRandomNumber | E {
  claim identical(@roster, old @roster)
  claim if succeeds { result.adds_up() and result.shares.size == @roster.size() }
  claim if succeeds { result.sums_teams(@roster) }
  claim if succeeds {
    every index, share in result.shares {
      share.name == @roster.names[index] and if @cache.shows_idle(index) { share.total == 0 }
    }
  }

  claim if succeeds { result.subsets_scored == @cache.scores.size }
  claim if succeeds and result.stop is not :exact { result.orders == 2 * @tally.pairs }
  claim if succeeds {
    @cache.has_end_scores(@roster, result.empty_score, result.full_score)
  }

  claim if (old self).agrees_with(score) { @agrees_with(score) }
  claim if succeeds and (old self).agrees_with(score) {
    scoring.has_ends(@roster, score, result.empty_score, result.full_score)
  }

  claim if succeeds and (old self).agrees_with(score) {
    every index, share in result.shares {
      if scoring.is_idle(@roster, score, index) { share.total == 0 }
    }
  } by {
    scoring.cache_speaks_for_score(@cache, @roster, score)
  }

  claim if succeeds { result.has_width(options.range_width) }
  claim if succeeds { result.stopped_rightly(options) }
  claim @cache.extends(old @cache) and @cache.kept_budget(old @cache, options.max_scores)
  claim @tally.pairs <= max(options.max_pairs, old @tally.pairs)
  claim if succeeds and result.stop is :exact { @confirms_exact(result) }
  claim if succeeds and options.method is :exact { result.stop is :exact }

  claim if (old self).has_room_for_a_pair() {
    (fails BudgetTooSmall) == options.is_too_small_for(@roster)
  }

  // What a refusal says is needed is enough for the next run.
  claim if options.max_scores is some(limit) and (old self).is_enough(limit, options.method) {
    never fails BudgetTooSmall
  }

  claim if fails BudgetTooSmall { needed } { @is_enough(needed, options.method) }

  spec no_score_failed =
    succeeds or fails BudgetTooSmall or fails TooLargeForExact or fails BadRandomNumber
  claim if (old self).has_room_for_a_pair() and no_score_failed { @has_room_for_a_pair() }
  claim if fails TooLargeForExact(_) { options.method is :exact }
  claim if orders.are_in_range(below) { never fails BadRandomNumber }

  // An exact run leaves the sampled orders alone, and one that's refused does nothing at all.
  spec is_exact = options.method is :exact or (succeeds and result.stop is :exact)
  spec is_refused = options.method is :exact and (fails BudgetTooSmall or fails TooLargeForExact)
  claim if is_exact {
    identical(@tally, old @tally) and @unfinished == old @unfinished
  }

  claim if is_exact { orders.draw never called } except [score]
  claim if is_refused { identical(self, old self) }
  claim if is_refused { cache.ask never called } except [score]

  // No subset is scored twice, in this run or a later one, and each one counts toward the budget.
  claim before cache.ask(_, asked, _) { (old @cache).has_yet_to_score(asked) } except [score]
  claim @cache.has_every_answer() except [score]
  claim if succeeds {
    @cache.scores.size == old @cache.scores.size + cache.ask.calls.size
  } except [score]

  // `score` takes a Subset, so it can't be called behind the cache's back.
  claim never uses subsets.Subset.new except [cache.ask, score, below]

  if choose_exact(@roster, options) is some(denominator) { return @run_exact(denominator, score) }

  if options.max_scores is some(limit) { @check_budget(limit, below) }

  loop {
    invariant @cache.extends(old @cache) and @cache.has_every_answer()
    invariant if (old self).has_room_for_a_pair() { @has_room_for_a_pair() }

    if @has_clear_leaders(options) {
      report = @report(:separated, options)
      proof leaders.shares_split_alike(
        @tally.contributors, report.shares, options.leaders, options.range_width,
      )
      return report
    }

    if @tally.pairs >= options.max_pairs { return @report(:pairs_spent, options) }
    if not @sample_pair(score, below, options.max_scores) { return @report(:scores_spent, options) }
  }
}

// Returns the shares' denominator if the run is to be exact, or none if it's to be sampled.
fn choose_exact(roster: Roster, options: Options) -> Int? fails BudgetTooSmall | TooLargeForExact {
  claim (fails BudgetTooSmall) == (options.method is :exact and options.is_too_small_for(roster))
  claim if options.method is :exact { fails or result is not none } else { succeeds }
  claim if succeeds and result is some(denominator) {
    options.method is not :sampled
      and not options.is_too_small_for(roster)
      and roster.beginning_count() <= (options.max_scores else Int.max_value())
      and denominator > 0
      and pricing.divides_evenly(pruning.pruned_root(roster), denominator)
  }

  proof pricing.price_covers_a_pair(roster)
  match options.method {
    :sampled => none
    :exact => accept_exact(roster, options.max_scores)
    :auto => accept_exact(roster, options.max_scores else default_max_scores) catch _ { none }
  }
}

// Returns the denominator of the roster's exact shares, or fails with the reason to refuse them.
fn accept_exact(roster: Roster, max_scores: Size?) -> Int fails BudgetTooSmall | TooLargeForExact {
  price = roster.price() else fail TooLargeForExact {}
  if max_scores is some(limit) and limit < price { fail BudgetTooSmall { needed: price } }

  pricing.denominator(pruning.tree_of(roster)) else fail TooLargeForExact {}
}

fn Sampler.run_exact<E>(edit self, denominator: Int, score: fn(Subset) -> Int fails E) -> Report
    fails E {
  proved require denominator > 0, pricing.divides_evenly(pruning.pruned_root(@roster), denominator)
  claim @cache.scores.size <= @roster.beginning_count() by {
    beginnings.price_counts_the_beginnings(@cache, @roster)
  }

  claim @cache.extends(old @cache)
  claim if (old self).agrees_with(score) { @agrees_with(score) }
  claim if succeeds {
    @cache.has_end_scores(@roster, result.empty_score, result.full_score)
  }

  claim if succeeds {
    result.adds_up() and result.sums_teams(@roster) and @confirms_exact(result)
  }

  claim if succeeds {
    every index, share in result.shares {
      share.name == @roster.names[index] and if @cache.shows_idle(index) { share.total == 0 }
    }
  }

  claim if succeeds { result.stop is :exact and result.has_no_errors() }
  claim if succeeds { result.subsets_scored == @cache.scores.size }
  claim before cache.ask(_, asked, _) { (old @cache).has_yet_to_score(asked) } except [score]
  claim @cache.has_every_answer() except [score]
  claim if succeeds {
    @cache.scores.size == old @cache.scores.size + cache.ask.calls.size
  } except [score]

  beginnings.score_all(@roster, edit @cache, score)
  proof beginnings.price_counts_the_beginnings(@cache, @roster)
  @exact_report(weights.totals(@roster, denominator, @cache), denominator)
}

fn Sampler.exact_report(self, totals: [i128], denominator: Int) -> Report {
  require totals.size == @roster.size()
  claim result.sums_teams(@roster)
  claim result.shares.sum(share => share.total) == totals.sum()

  (empty_score, full_score) = @cache.end_scores(@roster)
  team_totals = sums.by_team(@roster, totals)
  Report {
    shares: List.filled_by(@roster.size(), at => {
      shares.exact(@roster.names[at], totals[at], denominator)
    }),
    teams: List.filled_by(@roster.teams.size, at => {
      shares.exact(@roster.teams[at].name, team_totals[at], denominator)
    }),
    stop: :exact,
    empty_score,
    full_score,
    orders: denominator,
    subsets_scored: @cache.scores.size,
    team_spans: @roster.team_spans(),
  }
}

// Refuses a limit that would leave a sampled run with no pair to report, or that's below a pair's
// subsets. What it says is needed doesn't depend on the limit, so a retry with that gets through.
fn Sampler.check_budget(edit self, limit: Size, below: fn(Int) -> Int)
    fails BudgetTooSmall | BadRandomNumber {
  claim identical(self, Sampler { ..old self, unfinished: @unfinished })
  claim if orders.are_in_range(below) { never fails BadRandomNumber }
  claim if (old self).has_room_for_a_pair() {
    (fails BudgetTooSmall) == (limit < max(2 * @roster.size(), 1))
  } by {
    beginnings.price_counts_the_beginnings(@cache, @roster)
  }

  claim if (old self).is_sure_to_accept(limit) { succeeds }
  claim if fails BudgetTooSmall { needed } { @is_sure_to_accept(needed) }

  // An order and its reverse have only the empty and the full subset in common.
  one_pair = max(2 * @roster.size(), 1)
  scored = @cache.scores.size
  if scored + one_pair <= limit { return }

  // With no scores or all of them, every order needs the same, so none is drawn.
  var needed = one_pair
  if @tally.pairs == 0 and scored > 0 and @roster.price() != scored {
    order = @next_order(below)
    missing = gains.missing_for_pair(order, @roster, @cache)
    if missing > 0 { needed = scored + missing }
  }

  if limit < needed { fail BudgetTooSmall { needed } }
}

fn Sampler.has_clear_leaders(self, options: Options) -> Bool {
  // Without teams, five pairs for each contributor put each one first ten times, on average.
  min_pairs = options.min_pairs else max(5 * @roster.size(), 30)

  // It takes two pairs to measure an error at all.
  @tally.pairs >= max(min_pairs, 2)
    and leaders.are_separated(@tally.contributors, options.leaders, options.range_width)
}

// Counts one more order and its reverse. Returns false, and counts neither, if the budget ends
// first.
fn Sampler.sample_pair<E>(
  edit self,
  score: fn(Subset) -> Int fails E,
  below: fn(Int) -> Int,
  max_scores: Size?,
) -> Bool fails BadRandomNumber | E {
  claim @cache.extends(old @cache) and @cache.kept_budget(old @cache, max_scores)
  claim if (old self).agrees_with(score) { @agrees_with(score) }
  claim @tally.pairs == old @tally.pairs + if succeeds and result { 1 } else { 0 }
  claim if fails BadRandomNumber(_) { identical(@cache, old @cache) }
  claim if orders.are_in_range(below) { never fails BadRandomNumber }
  claim if succeeds and not result { max_scores is some(limit) and @cache.scores.size >= limit }
  claim before cache.ask(_, asked, _) { (old @cache).has_yet_to_score(asked) } except [score]
  claim @cache.has_every_answer() except [score]
  claim if succeeds {
    @cache.scores.size == old @cache.scores.size + cache.ask.calls.size
  } except [score]

  order = @next_order(below)
  proof orders.reverse_is_allowed(@roster, order)

  forward = gains.along(order, @roster, edit @cache, max_scores, score) else return false
  backward =
    gains.along(order.reversed(), @roster, edit @cache, max_scores, score) else return false
  @tally.add_pair(@roster, forward, backward)
  @unfinished = none
  true
}

// Returns the order whose pair is to be counted next, and only draws it if it hasn't been drawn.
fn Sampler.next_order(edit self, below: fn(Int) -> Int) -> List<Size> fails BadRandomNumber {
  order = @unfinished.take() else orders.draw(@roster, below)
  @unfinished = order
  order
}

fn Sampler.report(self, stop: Stop, options: Options) -> Report {
  require @tally.pairs > 0
  claim result.adds_up() and result.shares.size == @roster.size()
  claim result.sums_teams(@roster)
  claim result.has_width(options.range_width)
  claim result.subsets_scored == @cache.scores.size and result.orders == 2 * @tally.pairs
  claim every index, share in result.shares {
    share.name == @roster.names[index]
      and shares.reports(share, @tally.contributors[index], options.range_width)
  }

  (empty_score, full_score) = @cache.end_scores(@roster)
  width = options.range_width
  Report {
    shares: List.filled_by(@roster.size(), at => {
      shares.from_series(@roster.names[at], @tally.contributors[at], width)
    }),
    teams: List.filled_by(@roster.teams.size, at => {
      shares.from_series(@roster.teams[at].name, @tally.teams[at], width)
    }),
    stop,
    empty_score,
    full_score,
    orders: 2 * @tally.pairs,
    subsets_scored: @cache.scores.size,
    team_spans: @roster.team_spans(),
  }
}
