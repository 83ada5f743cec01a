// Estimates each contributor's share of a joint result, by adding the contributors in random orders
// and averaging what each one adds on joining. If the budget allows, it can give the exact mean
// over every order instead.
//
//     roster = credit.Roster.flat(["tv", "search", "email"])
//     var rng = random.new(1)
//     report = credit.estimate(roster, subset => sales(subset), n => rng.below(n))
//     for share in report.shares { Console.print("{share}") }

pub module

import ./src/cache
import ./src/method
import ./src/options as choices
import ./src/orders
import ./src/report as reports
import ./src/roster as rosters
import ./src/sampler as samplers
import ./src/scoring
import ./src/share as shares
import ./src/subset as subsets

// Who the contributors are, and the subsets of them that a score function is given.
pub type Roster = rosters.Roster
pub type Member = rosters.Member
pub type Team = rosters.Team
pub type Subset = subsets.Subset

// A run's budget, method and rule for stopping.
pub type Options = choices.Options
pub type Method = choices.Method
pub type PairLimit = choices.PairLimit
pub type RangeWidth = choices.RangeWidth

// What a run returns, and its shares as whole numbers.
pub type Report = reports.Report
pub type Share = shares.Share
pub type Stop = reports.Stop
pub type Span = rosters.Span
pub type WholeShares = reports.WholeShares
pub type WholeShare = reports.WholeShare

// An estimate that can be continued, with a larger budget or after the score function has failed.
pub type Sampler = samplers.Sampler

// What making a roster or a run can fail with.
pub type DuplicateName = rosters.DuplicateName
pub type BudgetTooSmall = samplers.BudgetTooSmall
pub type TooLargeForExact = method.TooLargeForExact
pub type BadRandomNumber = orders.BadRandomNumber

// Samples orders until the options say to stop, or takes the exact mean if they ask for that, and
// returns the shares.
//
// `score` gives a subset's score, and is never asked for one that it has already given. `below(n)`
// gives a random number from 0 to `n - 1`.
pub fn estimate<E>(
  roster: Roster,
  score: fn(Subset) -> Int fails E,
  below: fn(Int) -> Int,
  options: Options = Options {},
) -> Report fails BudgetTooSmall | TooLargeForExact | BadRandomNumber | E {
  claim if succeeds { result.adds_up() and result.shares.size == roster.size() }
  claim if succeeds { result.sums_teams(roster) }
  claim if succeeds {
    every index, share in result.shares { share.name == roster.names[index] }
  }

  claim if succeeds and options.max_scores is some(limit) { result.subsets_scored <= limit }
  claim if succeeds and result.stop is not :exact { result.orders <= 2 * options.max_pairs }
  claim if succeeds { result.has_width(options.range_width) }
  claim if succeeds { result.stopped_rightly(options) }
  claim if succeeds and result.stop is :exact { result.subsets_scored == roster.beginning_count() }

  // These two are about `score` itself, so they only cover one that has no effects.
  claim if succeeds {
    scoring.has_ends(roster, score, result.empty_score, result.full_score)
  }

  claim if succeeds {
    every index, share in result.shares {
      if scoring.is_idle(roster, score, index) { share.total == 0 }
    }
  }

  // No subset is scored twice, and the report counts every one that was scored.
  claim before cache.ask(_, asked, _) { cache.ask(mask: asked) never returned _ } except [score]
  claim if succeeds { result.subsets_scored == cache.ask.calls.size } except [score]
  claim never uses subsets.Subset.new except [cache.ask, score, below]

  var sampler = Sampler.new(roster)
  sampler.run(score, below, options)
}
