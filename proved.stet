// Callers of the package, for the claims that are about several runs or a particular kind of score
// function. They're only here to be proved.

import ./credit {
  BadRandomNumber, BudgetTooSmall, Options, Report, Roster, Sampler, Subset, TooLargeForExact,
  WholeShares,
}
import ./src/cache
import ./src/orders
import ./src/sampler as samplers
import ./src/scoring

data NoScore {}

// Stands in for any score function and random numbers, in one run. The score function gives
// `answers` in turn, and fails at a none. The random numbers are `numbers`, in range or not.
pub data StandIns { answers: List<Int?>, numbers: List<Int> }

fn run_with(edit sampler: Sampler, options: Options, stand_ins: StandIns) -> Report {
  var answered = 0, drawn = 0
  sampler.run(
    _ => {
      answered += 1
      stand_ins.answers[answered - 1] else fail NoScore {}
    },
    _ => {
      drawn += 1
      stand_ins.numbers[drawn - 1]
    },
    options,
  )
}

// Continues one sampler for any number of runs, however each of them ends.
pub fn keep_running(roster: Roster, runs: [(Options, StandIns)]) {
  // No subset is scored twice, in all of the runs together.
  claim before cache.ask(_, asked, _) { cache.ask(mask: asked) never returned _ }

  var sampler = Sampler.new(roster)
  for (options, stand_ins) in runs {
    invariant samplers.has_every_answer(sampler)

    _ = run_with(edit sampler, options, stand_ins) catch _ { continue }
  }
}

// Returns the report of a run that follows any number of others, however those ended.
pub fn run_after<E>(
  roster: Roster,
  earlier_runs: [Options],
  last_run: Options,
  score: fn(Subset) -> Int fails E,
  below: fn(Int) -> Int,
) -> Report fails BudgetTooSmall | TooLargeForExact | BadRandomNumber | E {
  claim if succeeds {
    scoring.has_ends(roster, score, result.empty_score, result.full_score)
  }

  claim if succeeds {
    every index, share in result.shares {
      if scoring.is_idle(roster, score, index) { share.total == 0 }
    }
  }

  claim if succeeds and result.stop is :exact {
    every index, share in result.shares {
      scoring.is_exact_share(roster, score, index, share.total, share.orders)
    }
  }

  claim if succeeds and result.stop is :exact { roster.price() == result.subsets_scored }

  var sampler = Sampler.new(roster)
  for options in earlier_runs {
    // Even a run that fails keeps only true scores.
    invariant sampler.agrees_with(score)

    _ = sampler.run(score, below, options) catch _ { continue }
  }

  report = sampler.run(score, below, last_run)
  proof samplers.exact_report_follows_score(sampler, report, score)
  report
}

// A run's report is only ever billed with a roster that has that run's contributors and teams, in
// the same order, and the same contributors in each team.
pub fn billed_with<E>(
  other: Roster,
  roster: Roster,
  earlier_runs: [Options],
  last_run: Options,
  score: fn(Subset) -> Int fails E,
  below: fn(Int) -> Int,
) -> WholeShares fails BudgetTooSmall | TooLargeForExact | BadRandomNumber | E {
  claim if succeeds {
    other.names == roster.names and other.teams.size == roster.teams.size
  }

  claim if succeeds {
    every at, team in roster.teams {
      other.teams[at].name == team.name
        and other.names[other.teams[at].from..other.teams[at].to]
          == roster.names[team.from..team.to]
    }
  }

  run_after(roster, earlier_runs, last_run, score, below).whole_shares(other)
}

// A whole example, which shows that a real score function can meet the conditions of those claims.
pub fn only_one_matters(roster: Roster, name: Str, below: fn(Int) -> Int) -> Report
    fails BudgetTooSmall | TooLargeForExact | BadRandomNumber {
  require roster.index_of(name) is not none
  claim if succeeds { result.empty_score == 3 and result.full_score == 10 }
  claim if succeeds {
    every share in result.shares { share.name == name or share.total == 0 }
  }

  credit.estimate(roster, subset => if subset.has(name) { 10 } else { 3 }, below)
}

// With a score function that can't fail and numbers that are in range, only a budget that's too
// small for one pair is refused. For the method `exact`, it's one below the price, or a roster
// that's too large.
pub fn with_valid_input(
  roster: Roster,
  score: fn(Subset) -> Int,
  below: fn(Int) -> Int,
  options: Options,
) -> Report fails BudgetTooSmall | TooLargeForExact | BadRandomNumber {
  claim (fails BudgetTooSmall) == options.is_too_small_for(roster)
  claim if orders.are_in_range(below) and not options.is_too_small_for(roster) {
    succeeds or (options.method is :exact and fails TooLargeForExact)
  }

  credit.estimate(roster, score, below, options)
}

// The same goes for a run that follows any number of others, however those ended.
pub fn continued_with_valid_input(
  roster: Roster,
  earlier_runs: [Options],
  last_run: Options,
  score: fn(Subset) -> Int,
  below: fn(Int) -> Int,
) -> Report fails BudgetTooSmall | TooLargeForExact | BadRandomNumber {
  claim (fails BudgetTooSmall) == last_run.is_too_small_for(roster)
  claim if orders.are_in_range(below) and not last_run.is_too_small_for(roster) {
    succeeds or (last_run.method is :exact and fails TooLargeForExact)
  }

  var sampler = Sampler.new(roster)
  for options in earlier_runs {
    // Only a failed score can leave a sampler half started.
    invariant not samplers.is_half_started(sampler)

    _ = sampler.run(score, below, options) catch _ { continue }
  }

  sampler.run(score, below, last_run)
}

// Retries once with the budget that a refusal names, which is then never refused, whatever the
// sampler has been through.
pub fn retry_with_needed(
  edit sampler: Sampler,
  options: Options,
  first: StandIns,
  second: StandIns,
) -> Report fails BudgetTooSmall | TooLargeForExact | BadRandomNumber | NoScore {
  claim never fails BudgetTooSmall

  run_with(edit sampler, options, first) catch BudgetTooSmall { needed } {
    run_with(edit sampler, Options { ..options, max_scores: needed }, second)
  }
}

// With `min_pairs` left out, no run is separated before it has 30 pairs, and five for each
// contributor, whatever its other options and the runs before it.
pub fn with_default_minimum<E>(
  roster: Roster,
  earlier_runs: [Options],
  others: Options,
  score: fn(Subset) -> Int fails E,
  below: fn(Int) -> Int,
) -> Report fails BudgetTooSmall | TooLargeForExact | BadRandomNumber | E {
  claim if succeeds and result.stop is :separated {
    result.orders / 2 >= 30 and result.orders / 2 >= 5 * roster.names.size
  }

  last_run = Options { ..others, min_pairs: Options {}.min_pairs }
  run_after(roster, earlier_runs, last_run, score, below)
}

// With `max_scores` left out, no run takes a sampler past 2,000,000 subsets, whatever its other
// options. One that's already past that scores no more.
pub fn with_default_limit<E>(
  edit sampler: Sampler,
  others: Options,
  score: fn(Subset) -> Int fails E,
  below: fn(Int) -> Int,
) -> Report fails BudgetTooSmall | TooLargeForExact | BadRandomNumber | E {
  claim if succeeds {
    result.subsets_scored <= 2_000_000 or cache.ask.calls.size == 0
  } except [score]

  claim if succeeds and result.stop is :scores_spent { result.subsets_scored >= 2_000_000 }

  sampler.run(score, below, Options { ..others, max_scores: Options {}.max_scores })
}
