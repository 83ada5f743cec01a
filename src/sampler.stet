// Makes the runs of both methods, and keeps their scores and orders for the next.

part budget

import ./beginnings
import ./cache { Cache }
import ./gains
import ./leaders
import ./method { TooLargeForExact, choose_exact }
import ./options as choices { Method, Options }
import ./orders { BadRandomNumber }
import ./pricing
import ./pruning
import ./report as reports { Report, Stop }
import ./roster { Roster }
import ./scoring
import ./share as shares { Share }
import ./subset as subsets { Subset }
import ./sums
import ./tally { Tally }
import ./weights

// An estimate that can be continued, with a larger budget or after the score function has failed.
pub type Sampler {
  roster: Roster,
  cache: Cache,
  tally: Tally,
  // An order that has been drawn, and whose pair hasn't been counted. A run leaves one here if it's
  // interrupted, or if it's refused after drawing one to see what it needs. The next run uses it,
  // since drawing another would favor the orders that are cheap to score.
  pending_order: List<Size>?,
}
  claim if @pending_order is some(order) { orders.is_allowed(@roster, order) }
  claim beginnings.has_only_beginnings(@cache, @roster)
  claim @tally.contributors.size == @roster.size()
  claim @tally.sums_teams(@roster)
  claim every index, series in @tally.contributors {
    if @cache.shows_idle(index) { series.total == 0 }
  }
  claim if @tally.pairs == 0 {
    @tally.total() == 0
  } else {
    @cache.explains(@roster, 2 * @tally.pairs, @tally.total())
  }

// Says whether each score that this has kept is the one that `score` gives. That's so for a new
// sampler, and for one that has only been run with `score`.
pub spec fn Sampler.agrees_with<E>(self, score: fn(Subset) -> Int fails E) -> Bool {
  @cache.agrees_with(@roster, score)
}

// Says whether the sampler has each score that the score function has given during the current
// call. It's for proved.stet, and isn't a method, since a `pub` method would be exported.
pub spec fn has_every_answer(sampler: Sampler) -> Bool { sampler.cache.has_every_answer() }

// Says whether the report has each contributor's mean gain over every allowed order, going by the
// scores here, which are just those that the price counts.
pub spec fn Sampler.confirms_exact(self, report: Report) -> Bool {
  beginnings.has_every_beginning(@cache, @roster)
    and report.subsets_scored == @roster.beginning_count()
    and every index, share in report.shares {
      weights.is_mean_gain(@roster, @cache, index, share.total, report.orders)
    }
}

// Says whether the report's counts, end scores, zeros and any exact means are this sampler's.
spec fn Sampler.backs(self, report: Report) -> Bool {
  report.subsets_scored == @cache.scores.size
    and @cache.has_end_scores(@roster, report.empty_score, report.full_score)
    and (every index, share in report.shares {
      if @cache.shows_idle(index) { share.total == 0 }
    })
    and if report.stop is :exact {
      @confirms_exact(report)
    } else {
      report.orders == 2 * @tally.pairs
    }
}

// If a sampler that's only been given `score` confirms a report, it has that function's mean gains.
pub proof fn exact_report_follows_score<E>(
  sampler: Sampler,
  report: Report,
  score: fn(Subset) -> Int fails E,
) {
  require sampler.agrees_with(score), report.adds_up(), report.sums_teams(sampler.roster)
  claim every index, share in report.shares {
    if sampler.confirms_exact(report) {
      scoring.is_exact_share(sampler.roster, score, index, share.total, share.orders)
    }
  } by {
    scoring.cache_speaks_for_mean(
      sampler.cache, sampler.roster, score, index, share.total, share.orders,
    )
  }
}

pub fn Sampler.new(take roster: Roster) -> Sampler {
  claim identical(result.roster, old roster)

  Sampler { tally: Tally.new(roster), roster, cache: Cache.new(), pending_order: none }
}

// Like `estimate`, but carries on from this sampler's earlier runs, so `score` has to be the same
// function each time. The limits in `options` are for all the runs together.
pub fn Sampler.run<E>(
  edit self,
  score: fn(Subset) -> Int fails E,
  below: fn(Int) -> Int,
  options: Options = Options {},
) -> Report fails BudgetTooSmall | TooLargeForExact | BadRandomNumber | E {
  // The report adds up, and says what the sampler holds.
  claim identical(@roster, old @roster)
  claim if succeeds { result.describes(@roster) }
  claim if succeeds { @backs(result) }

  // If the sampler has only had this score function, the report is true of that too.
  claim if (old self).agrees_with(score) { @agrees_with(score) }
  claim if succeeds and (old self).agrees_with(score) { scoring.backs(@roster, score, result) } by {
    scoring.cache_speaks_for_score(@cache, @roster, score)
  }

  // The run keeps its budget, and stops for the reason that it gives.
  claim @cache.extends(old @cache) and @cache.kept_budget(old @cache, options.max_scores)
  claim @tally.pairs <= max(options.max_pairs, old @tally.pairs)
  claim if succeeds { result.stopped_rightly(options) }
  claim if succeeds { result.has_width(options.range_width) }

  // No subset is scored twice. `score` takes a Subset, so it's only called through the cache.
  claim before cache.ask(_, asked, _) { (old @cache).has_yet_to_score(asked) } except [score]
  claim @cache.has_recorded_each_score(old @cache, succeeds) except [score]
  claim never uses subsets.Subset.new except [cache.ask, score, below]

  // Valid input isn't refused, as long as no score has failed.
  spec is_refused = fails BudgetTooSmall or fails TooLargeForExact
  claim if fails TooLargeForExact(_) { options.method is :exact }
  claim if orders.are_in_range(below) { never fails BadRandomNumber }
  claim if not is_half_started(old self) {
    (fails BudgetTooSmall) == options.is_too_small_for(@roster)
  }

  spec no_score_failed = succeeds or is_refused or fails BadRandomNumber
  claim if no_score_failed and not is_half_started(old self) { not is_half_started(self) }

  // What a refusal says is needed is enough for the next run.
  claim if fails BudgetTooSmall { needed } { @is_sure_to_accept(needed, options.method) }
  claim if options.max_scores is some(limit)
      and (old self).is_sure_to_accept(limit, options.method) {
    never fails BudgetTooSmall
  }

  // An exact run leaves the sampled orders alone, and one that's refused does nothing at all.
  spec is_exact = options.method is :exact or (succeeds and result.stop is :exact)
  claim if is_exact and succeeds { result.stop is :exact }
  claim if is_exact {
    identical(@tally, old @tally) and @pending_order == old @pending_order
  }

  claim if is_exact { orders.draw never called } except [score]
  claim if is_exact and is_refused { identical(self, old self) }
  claim if is_exact and is_refused { cache.ask never called } except [score]

  if choose_exact(@roster, options) is some(denominator) { return @run_exact(denominator, score) }

  if options.max_scores is some(limit) { @check_budget_drawing_if_needed(limit, below) }

  loop {
    invariant @cache.extends(old @cache) and @cache.has_every_answer()
    invariant if not is_half_started(old self) { not is_half_started(self) }

    if @has_clear_leaders(options) {
      report = @sampled_report(:separated, options)
      proof leaders.shares_split_alike(
        @tally.contributors, report.shares, options.leaders, options.range_width,
      )
      return report
    }

    if @tally.pairs >= options.max_pairs { return @sampled_report(:pairs_spent, options) }
    if not @sample_pair(score, below, options.max_scores) {
      return @sampled_report(:scores_spent, options)
    }
  }
}

fn Sampler.run_exact<E>(edit self, denominator: Int, score: fn(Subset) -> Int fails E) -> Report
    fails E {
  proved require denominator > 0, pricing.divides_evenly(pruning.pruned_root(@roster), denominator)
  claim @cache.scores.size <= @roster.beginning_count() by {
    beginnings.price_counts_the_beginnings(@cache, @roster)
  }

  claim @cache.extends(old @cache)
  claim if (old self).agrees_with(score) { @agrees_with(score) }
  claim if succeeds { result.describes(@roster) and @backs(result) }
  claim if succeeds { result.stop is :exact and result.has_no_errors() }

  // No subset is scored twice.
  claim before cache.ask(_, asked, _) { (old @cache).has_yet_to_score(asked) } except [score]
  claim @cache.has_recorded_each_score(old @cache, succeeds) except [score]

  beginnings.score_all(@roster, edit @cache, score)
  proof beginnings.price_counts_the_beginnings(@cache, @roster)
  @exact_report(weights.totals(@roster, denominator, @cache), denominator)
}

fn Sampler.has_clear_leaders(self, options: Options) -> Bool {
  // Without teams, five pairs for each contributor put each one first ten times, on average.
  min_pairs = options.min_pairs else max(5 * @roster.size(), 30)

  // It takes two pairs to measure an error at all.
  @tally.pairs >= max(min_pairs, 2)
    and leaders.are_separated(@tally.contributors, options.leaders, options.range_width)
}

// Counts one more order and its reverse. Returns false, and counts neither, if the budget ends
// first.
fn Sampler.sample_pair<E>(
  edit self,
  score: fn(Subset) -> Int fails E,
  below: fn(Int) -> Int,
  max_scores: Size?,
) -> Bool fails BadRandomNumber | E {
  claim @cache.extends(old @cache) and @cache.kept_budget(old @cache, max_scores)
  claim if (old self).agrees_with(score) { @agrees_with(score) }
  claim @tally.pairs == old @tally.pairs + if succeeds and result { 1 } else { 0 }
  claim if fails BadRandomNumber(_) { identical(@cache, old @cache) }
  claim if orders.are_in_range(below) { never fails BadRandomNumber }
  claim if succeeds and not result { max_scores is some(limit) and @cache.scores.size >= limit }

  // No subset is scored twice.
  claim before cache.ask(_, asked, _) { (old @cache).has_yet_to_score(asked) } except [score]
  claim @cache.has_recorded_each_score(old @cache, succeeds) except [score]

  order = @pending_or_drawn_order(below)
  proof orders.reverse_is_allowed(@roster, order)

  forward = gains.along(order, @roster, edit @cache, max_scores, score) else return false
  backward =
    gains.along(order.reversed(), @roster, edit @cache, max_scores, score) else return false
  @tally.add_pair(@roster, forward, backward)
  @pending_order = none
  true
}

// Returns the order whose pair is to be counted next. It stays pending until that's done, so it
// isn't lost however the run ends.
fn Sampler.pending_or_drawn_order(edit self, below: fn(Int) -> Int) -> List<Size>
    fails BadRandomNumber {
  if @pending_order is some(pending) { return pending }

  drawn = orders.draw(@roster, below)
  @pending_order = drawn
  drawn
}

fn Sampler.sampled_report(self, stop: Stop, options: Options) -> Report {
  require @tally.pairs > 0
  proved require stop is not :exact

  // `run` could prove this for itself, but takes minutes longer to.
  claim result.describes(@roster) and @backs(result)
  claim result.has_width(options.range_width)
  claim result.subsets_scored == @cache.scores.size and result.orders == 2 * @tally.pairs
  claim every index, share in result.shares {
    shares.reports(share, @tally.contributors[index], options.range_width)
  }

  contributors = List.filled_by(@roster.size(), at => {
    shares.from_series(@roster.names[at], @tally.contributors[at], options.range_width)
  })

  teams = List.filled_by(@roster.teams.size, at => {
    shares.from_series(@roster.teams[at].name, @tally.teams[at], options.range_width)
  })

  @report_of(contributors, teams, stop, 2 * @tally.pairs)
}

fn Sampler.exact_report(self, totals: [i128], denominator: Int) -> Report {
  require totals.size == @roster.size()
  claim result.sums_teams(@roster)
  claim result.shares.sum(share => share.total) == totals.sum()

  team_totals = sums.by_team(@roster, totals)
  contributors = List.filled_by(@roster.size(), at => {
    shares.exact(@roster.names[at], totals[at], denominator)
  })

  teams = List.filled_by(@roster.teams.size, at => {
    shares.exact(@roster.teams[at].name, team_totals[at], denominator)
  })

  @report_of(contributors, teams, :exact, denominator)
}

// Adds what a report has whatever the method.
fn Sampler.report_of(
  self,
  take contributors: List<Share>,
  take teams: List<Share>,
  stop: Stop,
  order_count: Int,
) -> Report {
  (empty_score, full_score) = @cache.end_scores(@roster)
  Report {
    shares: contributors,
    teams,
    stop,
    empty_score,
    full_score,
    orders: order_count,
    subsets_scored: @cache.scores.size,
    team_spans: @roster.team_spans(),
  }
}
