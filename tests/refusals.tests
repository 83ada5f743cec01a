// The runs that are refused before any score, and what they say is needed.

import credit {
  BadRandomNumber, BudgetTooSmall, Method, Options, Roster, Sampler, Stop, TooLargeForExact,
}
import random
import ../src/helpers { Offline, Shape }
import ./games { exactly, headcount, numbered, patternless, seeded, six_votes, unseeded }
import ./listing { beginnings, small_roster }
import ./sessions { Budget, MixedRuns, Session }

// Returns what a run that's refused before any score says that it needs.
fn needed_by(edit session: Session, options: Options) -> Int {
  _ = session.run(options, _ => panic("scored")) catch BudgetTooSmall { needed } { return needed }
  panic("it wasn't refused")
}

// Returns a run's stop, orders and subsets.
fn outcome(edit session: Session, options: Options) -> (Stop, Int, Int) {
  report = session.run(options, headcount)
  (report.stop, report.orders, report.subsets_scored)
}

// A sampled run on a new sampler.

test "a budget that can't cover one pair is refused before anything is scored" {
  (size, needed) = each((0, 1), (1, 2), (2, 4), (5, 10), (64, 128), (65, 130))
  expect seeded(
    numbered(size),
    1,
    Options { max_scores: needed - 1 },
    _ => panic("scored"),
  ) fails BudgetTooSmall { needed: asked_for } and asked_for == needed
  expect seeded(numbered(size), 1, Options { max_scores: needed }, _ => 0).orders >= 2
}

test "a new sampler needs two scores for each contributor, and draws nothing to say so" {
  var session = Session { sampler: Sampler.new(numbered(6)) }
  expect session.sampler.run(_ => panic("scored"), _ => panic("drew"), Options {
    max_scores: 11,
  }) fails BudgetTooSmall { needed: 12 }

  expect outcome(edit session, Options { max_scores: 12 }) == (:scores_spent, 2, 12)
}

test "a roster whose first pair is over the default limit is refused" {
  set_time_limit(120s)
  roster = numbered(1_000_001)
  expect seeded(roster, 1, Options {}, _ => panic("scored")) fails BudgetTooSmall {
    needed: 2_000_002,
  }
}

test "auto is only refused as a sampled run would be" {
  options = Options { method: :auto, max_scores: 7 }
  expect unseeded(numbered(4), options, _ => panic("scored")) fails BudgetTooSmall { needed: 8 }
}

// An exact run.

test "an exact run whose budget is one short of the price is refused" {
  too_few = Options { ..exactly, max_scores: 15 }
  expect unseeded(numbered(4), too_few, _ => panic("scored")) fails BudgetTooSmall { needed: 16 }
}

test "a price over the budget is refused, before fractions that are too large" {
  size = each(21, 43, 62)
  expect unseeded(numbered(size), exactly, _ => panic("scored")) fails BudgetTooSmall { needed }
    and needed == 1 << size
}

test "a price over the budget is refused, even if it's all cached" {
  var session = Session { sampler: Sampler.new(numbered(6)) }
  _ = session.run(exactly, six_votes)
  too_few = Options { ..exactly, max_scores: 63 }
  expect session.run(too_few, six_votes) fails BudgetTooSmall { needed: 64 }

  // A sampled run goes on for as long as it needs only cached subsets.
  sampled = session.run(Options { method: :auto, max_scores: 12, max_pairs: 5 }, six_votes)
  expect sampled.stop == :pairs_spent and sampled.orders == 10
}

test "an exact run's `needed` may be too large for exact shares, or for `max_scores` to hold" {
  needed = 72_057_594_037_927_936
  expect unseeded(numbered(56), exactly, _ => panic("scored")) fails BudgetTooSmall {
    needed: asked_for,
  } and asked_for == needed

  retry = Options { ..exactly, max_scores: needed }
  expect unseeded(numbered(56), retry, _ => panic("scored")) fails TooLargeForExact {}

  expect unseeded(numbered(57), exactly, _ => panic("scored")) fails BudgetTooSmall {
    needed: 144_115_188_075_855_872,
  }

  expect Size.of(144_115_188_075_855_872) is none
}

test "a roster with no price is too large for any budget" {
  options = Options { ..exactly, max_scores: each(none, 0, 2_000_000) }
  roster = numbered(each(63, 10_000))
  expect unseeded(roster, options, _ => panic("scored")) fails TooLargeForExact {}
  expect "{TooLargeForExact {}}" == "the roster is too large for exact shares"
}

test "with no limit, an exact run starts unless its fractions are too large" {
  options = Options { ..exactly, max_scores: none }
  expect unseeded(numbered(each(43, 62)), options, _ => panic("scored")) fails TooLargeForExact {}
  expect credit.estimate(numbered(42), _ => fail Offline {}, _ => 0, options) fails Offline {}
}

// A sampled run after other runs.

fn after_failed_exact_run(count: Size, answers: Int) -> Session {
  var session = Session { sampler: Sampler.new(numbered(count)) }
  expect session.run(exactly, headcount, good_calls: answers) fails Offline {}
  session
}

test "a first pair is refused if a failed exact run has spent its budget" {
  var session = Session { sampler: Sampler.new(numbered(6)) }
  expect session.run(exactly, six_votes, good_calls: 14) fails Offline {}

  options = Options { max_scores: each(12, 14, 15), max_pairs: 1 }
  _ = session.run(options, six_votes) catch BudgetTooSmall { needed } {
    expect session.run(Options { max_scores: needed - 1 }, six_votes) fails BudgetTooSmall { .. }
    expect session.scored.size == 14

    report = session.run(Options { ..options, max_scores: needed }, six_votes)
    expect report.subsets_scored == needed
    expect report.shares == seeded(numbered(6), 1, options, six_votes).shares
    return
  }

  panic("it wasn't refused")
}

test "after a failed exact run, even a tiny limit is told what the first pair needs" {
  method = each(Method.sampled, Method.auto)
  var session = after_failed_exact_run(6, 14)
  expect needed_by(edit session, Options { method, max_scores: each(11, 0) }) == 22
  expect outcome(edit session, Options { method, max_scores: 22 }) == (:scores_spent, 2, 22)
}

test "each refusal of a first pair names the same budget" {
  var session = after_failed_exact_run(4, 10)
  expect needed_by(edit session, Options { max_scores: 7 }) == 13
  expect needed_by(edit session, Options { max_scores: 12 }) == 13
  expect outcome(edit session, Options { max_scores: 13 }) == (:scores_spent, 2, 13)
}

test "a refusal draws the first pair's order just once, and reports a bad random number" {
  var sampler = after_failed_exact_run(6, 14).sampler
  eleven = Options { max_scores: 11 }
  expect sampler.run(headcount, _ => -1, eleven) fails BadRandomNumber(failure)
    and "{failure}" == "asked for a random number below 2, and got -1"

  var rng = random.new(1), drawn = 0
  expect sampler.run(headcount, n => {
    drawn += 1
    rng.below(n)
  }, eleven) fails BudgetTooSmall(refusal)
    and refusal.needed == 22
    and "{refusal}" == "max_scores has to be at least 22 for this roster"
  expect drawn == 5
  expect sampler.run(headcount, _ => panic("drew"), Options {
    max_scores: 21,
  }) fails BudgetTooSmall { needed: 22 }

  var scored = 0
  report = sampler.run(
    subset => {
      scored += 1
      headcount(subset)
    },
    n => rng.below(n),
    Options { max_scores: 22 },
  )
  expect (scored, report.stop, report.orders) == (8, :scores_spent, 2)
}

test "a first pair that lacks one subset needs every score so far too" {
  var session = after_failed_exact_run(6, 63)
  expect needed_by(edit session, Options { max_scores: 11 }) == 64
  expect outcome(edit session, Options { max_scores: 64 }) == (:pairs_spent, 2_000, 64)
}

test "after a finished exact run, sampling needs two scores each, and draws nothing to say so" {
  var session = Session { sampler: Sampler.new(numbered(6)) }
  _ = session.run(exactly, headcount)
  expect session.sampler.run(_ => panic("scored"), _ => panic("drew"), Options {
    max_scores: 11,
  }) fails BudgetTooSmall { needed: 12 }

  report = session.run(Options { max_scores: 12 }, _ => panic("scored"))
  expect (report.stop, report.orders, report.subsets_scored) == (:pairs_spent, 2_000, 64)
}

// The subsets of the first order that a session draws, and of its reverse.
fn first_pair(roster: Roster) -> Set<List<Size>> {
  var session = Session { sampler: Sampler.new(roster) }
  _ = session.run(Options { max_pairs: 1 }, patternless)
  session.scored
}

// The least limit that a run needs, in the words of NOTES.md. Once a pair has been counted, the
// first one lacks nothing.
fn least_limit(session: Session, roster: Roster, method: Method) -> Int {
  if method is :exact { return beginnings(roster).size }
  lacking = first_pair(roster).difference(session.scored).size
  if lacking > 0 { session.scored.size + lacking } else { max(2 * roster.size(), 1) }
}

test "after any runs, a limit is refused just if it's too small, and told one that's enough" (
  shapes: List<Shape>,
  exact_answers: Budget,
  runs: MixedRuns,
) {
  roster = small_roster(shapes)
  var session = Session { sampler: Sampler.new(roster) }
  _ = session.run(exactly, patternless, exact_answers) catch Offline(_) {}

  for run in runs {
    options = Options { method: run.method, max_pairs: 1 + run.spare_pairs }
    least = least_limit(session, roster, run.method)
    for limit in [0, least / 2, least - 1] {
      var retrying = copy session
      expect needed_by(edit retrying, Options { ..options, max_scores: limit }) == least
      _ = retrying.run(Options { ..options, max_scores: least }, patternless)
    }

    _ = session.run(
      Options { ..options, max_scores: run.max_scores },
      patternless,
      run.good_calls,
    ) catch failure {
      if failure is not Offline(_) { expect run.max_scores is some(limit) and limit < least }
    }
  }
}
