// MixedRuns of different methods on one sampler.

import credit { BudgetTooSmall, Method, Options, Report, Roster, Sampler, Stop, Subset }
import random
import ../src/helpers { Offline, Shape }
import ./games { exactly, numbered, patternless, seeded, unseeded, vote }
import ./listing { beginnings, small_roster }

// A sampler, with its random numbers and the subsets that it has been given scores for.
data Session { sampler: Sampler, rng: random.Rng = random.new(1), scored: Set<List<Size>> = Set() }

// The score fails after `good_calls`, if that's given.
fn Session.run(
  edit self,
  options: Options,
  score: fn(Subset) -> Int,
  good_calls: Int? = none,
) -> Report {
  earlier = @scored.size
  @sampler.run(
    subset => {
      if good_calls == @scored.size - earlier { fail Offline {} }
      is_new = @scored.add(subset.indexes())
      expect is_new
      if options.max_scores is some(limit) { expect @scored.size <= limit }
      score(subset)
    },
    n => @rng.below(n),
    options,
  )
}

fn six_votes(subset: Subset) -> Int { vote(subset, [4, 4, 4, 2, 2, 1], 12, 60) }

test "sampled and exact runs share their scores, and nothing else" {
  var session = Session { sampler: Sampler.new(numbered(6)) }
  _ = session.run(Options { max_pairs: 3 }, six_votes)
  options = Options { method: each(Method.exact, Method.auto) }
  expect session.run(options, six_votes, good_calls: 4) fails Offline {}

  exact = session.run(options, six_votes)
  expect exact.shares.map(share => share.value()) == [14.0, 14.0, 14.0, 9.0, 9.0, 0.0]
  expect exact == unseeded(numbered(6), exactly, six_votes) and session.scored.size == 64

  later = session.run(Options { max_pairs: 10 }, _ => panic("scored"))
  expect later.stop == :pairs_spent and later.orders == 20 and later.subsets_scored == 64
  expect later.shares == seeded(numbered(6), 1, Options { max_pairs: 10 }, six_votes).shares
}

test "an exact run keeps an interrupted order" {
  var session = Session { sampler: Sampler.new(numbered(6)) }
  options = Options { max_pairs: 3 }
  expect session.run(options, six_votes, good_calls: each(3, 15)) fails Offline {}
  _ = session.run(exactly, six_votes)
  later = session.run(options, six_votes)
  expect later == Report { ..seeded(numbered(6), 1, options, six_votes), subsets_scored: 64 }
}

test "a price over the budget is refused, even if it's all cached" {
  var session = Session { sampler: Sampler.new(numbered(6)) }
  _ = session.run(exactly, six_votes)
  too_few = Options { ..exactly, max_scores: 63 }
  expect session.run(too_few, six_votes) fails BudgetTooSmall { needed: 64 }

  // A sampled run goes on for as long as it needs only cached subsets.
  sampled = session.run(Options { method: :auto, max_scores: 12, max_pairs: 5 }, six_votes)
  expect sampled.stop == :pairs_spent and sampled.orders == 10
}

test "a first pair is refused if a failed exact run has spent its budget" {
  var session = Session { sampler: Sampler.new(numbered(6)) }
  expect session.run(exactly, six_votes, good_calls: 14) fails Offline {}

  options = Options { max_scores: each(12, 14, 15), max_pairs: 1 }
  _ = session.run(options, six_votes) catch BudgetTooSmall { needed } {
    expect session.run(Options { max_scores: needed - 1 }, six_votes) fails BudgetTooSmall { .. }
    expect session.scored.size == 14

    report = session.run(Options { ..options, max_scores: needed }, six_votes)
    expect report.subsets_scored == needed
    expect report.shares == seeded(numbered(6), 1, options, six_votes).shares
    return
  }

  panic("it wasn't refused")
}

fn headcount(subset: Subset) -> Int { subset.size() }

fn after_failed_exact_run(count: Size, answers: Int) -> Session {
  var session = Session { sampler: Sampler.new(numbered(count)) }
  expect session.run(exactly, headcount, good_calls: answers) fails Offline {}
  session
}

// Returns what a run that's refused before any score says that it needs.
fn Session.needed(edit self, options: Options) -> Int {
  _ = @run(options, _ => panic("scored")) catch BudgetTooSmall { needed } { return needed }
  panic("it wasn't refused")
}

// Returns a run's stop, orders and subsets.
fn Session.outcome(edit self, options: Options) -> (Stop, Int, Int) {
  report = @run(options, headcount)
  (report.stop, report.orders, report.subsets_scored)
}

test "after a failed exact run, even a tiny limit is told what the first pair needs" {
  method = each(Method.sampled, Method.auto)
  var session = after_failed_exact_run(6, 14)
  expect session.needed(Options { method, max_scores: each(11, 0) }) == 22
  expect session.outcome(Options { method, max_scores: 22 }) == (:scores_spent, 2, 22)
}

test "each refusal of a first pair names the same budget" {
  var session = after_failed_exact_run(4, 10)
  expect session.needed(Options { max_scores: 7 }) == 13
  expect session.needed(Options { max_scores: 12 }) == 13
  expect session.outcome(Options { max_scores: 13 }) == (:scores_spent, 2, 13)
}

test "a first pair that lacks one subset needs every score so far too" {
  var session = after_failed_exact_run(6, 63)
  expect session.needed(Options { max_scores: 11 }) == 64
  expect session.outcome(Options { max_scores: 64 }) == (:pairs_spent, 2_000, 64)
}

test "a new sampler needs two scores for each contributor, and draws nothing to say so" {
  var session = Session { sampler: Sampler.new(numbered(6)) }
  expect session.sampler.run(_ => panic("scored"), _ => panic("drew"), Options {
    max_scores: 11,
  }) fails BudgetTooSmall { needed: 12 }

  expect session.outcome(Options { max_scores: 12 }) == (:scores_spent, 2, 12)
}

test "after a finished exact run, sampling needs two scores each, and draws nothing to say so" {
  var session = Session { sampler: Sampler.new(numbered(6)) }
  _ = session.run(exactly, headcount)
  expect session.sampler.run(_ => panic("scored"), _ => panic("drew"), Options {
    max_scores: 11,
  }) fails BudgetTooSmall { needed: 12 }

  report = session.run(Options { max_scores: 12 }, _ => panic("scored"))
  expect (report.stop, report.orders, report.subsets_scored) == (:pairs_spent, 2_000, 64)
}

type UpToTwenty = Int where 0 <= it <= 20
type Budget = Int where 0 <= it <= 70

data MixedRun {
  method: Method,
  max_scores: Budget?,
  spare_pairs: UpToTwenty,
  good_calls: UpToTwenty?,
}

type MixedRuns = List<MixedRun> where it.size <= 8

test "in any mix of runs, each report is that of a new sampler" (
  shapes: List<Shape>,
  runs: MixedRuns,
) {
  roster = small_roster(shapes + List.filled(3, Shape.one))
  price = try roster.price()
  var session = Session { sampler: Sampler.new(roster) }
  for run in runs {
    options = Options {
      method: run.method,
      max_scores: run.max_scores,
      max_pairs: 1 + run.spare_pairs,
    }

    can_pay = price <= (run.max_scores else price)
    earlier = session.scored.size
    report = session.run(options, patternless, run.good_calls) catch failure {
      if failure is Offline(_) { continue }
      expect failure is BudgetTooSmall { needed } and needed > try run.max_scores
      expect not can_pay and session.scored.size == earlier
      continue
    }

    expect report.subsets_scored == session.scored.size
    if run.method is not :sampled and can_pay {
      expect report == unseeded(roster, exactly, patternless) and report.subsets_scored == price
    } else {
      unbroken = seeded(roster, 1, Options { max_pairs: report.orders / 2 }, patternless)
      expect run.method is not :exact and report.stop is not :exact
      expect report.shares == unbroken.shares and report.teams == unbroken.teams
    }
  }
}

// The subsets of the first order that a session draws, and of its reverse.
fn first_pair(roster: Roster) -> Set<List<Size>> {
  var session = Session { sampler: Sampler.new(roster) }
  _ = session.run(Options { max_pairs: 1 }, patternless)
  session.scored
}

// The least limit that a run needs, in the words of NOTES.md. Once a pair has been counted, the
// first one lacks nothing.
fn Session.least_limit(self, roster: Roster, method: Method) -> Int {
  if method is :exact { return beginnings(roster).size }
  lacking = first_pair(roster).difference(@scored).size
  if lacking > 0 { @scored.size + lacking } else { max(2 * roster.size(), 1) }
}

test "after any runs, a limit is refused just if it's too small, and told one that's enough" (
  shapes: List<Shape>,
  exact_answers: Budget,
  runs: MixedRuns,
) {
  roster = small_roster(shapes)
  var session = Session { sampler: Sampler.new(roster) }
  _ = session.run(exactly, patternless, exact_answers) catch Offline(_) {}

  for run in runs {
    options = Options { method: run.method, max_pairs: 1 + run.spare_pairs }
    least = session.least_limit(roster, run.method)
    for limit in [0, least / 2, least - 1] {
      var retrying = copy session
      expect retrying.needed(Options { ..options, max_scores: limit }) == least
      _ = retrying.run(Options { ..options, max_scores: least }, patternless)
    }

    _ = session.run(
      Options { ..options, max_scores: run.max_scores },
      patternless,
      run.good_calls,
    ) catch failure {
      if failure is not Offline(_) { expect run.max_scores is some(limit) and limit < least }
    }
  }
}
