// MixedRuns of different methods on one sampler.

import credit { BudgetTooSmall, Method, Options, Report, Sampler }
import ../src/helpers { Offline, Shape }
import ./games { exactly, numbered, patternless, seeded, six_votes, unseeded }
import ./listing { small_roster }
import ./sessions { MixedRuns, Session }

test "sampled and exact runs share their scores, and nothing else" {
  var session = Session { sampler: Sampler.new(numbered(6)) }
  _ = session.run(Options { max_pairs: 3 }, six_votes)
  options = Options { method: each(Method.exact, Method.auto) }
  expect session.run(options, six_votes, good_calls: 4) fails Offline {}

  exact = session.run(options, six_votes)
  expect exact.shares.map(share => share.value()) == [14.0, 14.0, 14.0, 9.0, 9.0, 0.0]
  expect exact == unseeded(numbered(6), exactly, six_votes) and session.scored.size == 64

  later = session.run(Options { max_pairs: 10 }, _ => panic("scored"))
  expect later.stop == :pairs_spent and later.orders == 20 and later.subsets_scored == 64
  expect later.shares == seeded(numbered(6), 1, Options { max_pairs: 10 }, six_votes).shares
}

test "an exact run keeps an interrupted order" {
  var session = Session { sampler: Sampler.new(numbered(6)) }
  options = Options { max_pairs: 3 }
  expect session.run(options, six_votes, good_calls: each(3, 15)) fails Offline {}
  _ = session.run(exactly, six_votes)
  later = session.run(options, six_votes)
  expect later == Report { ..seeded(numbered(6), 1, options, six_votes), subsets_scored: 64 }
}

test "in any mix of runs, each report is that of a new sampler" (
  shapes: List<Shape>,
  runs: MixedRuns,
) {
  roster = small_roster(shapes + List.filled(3, Shape.one))
  price = try roster.price()
  var session = Session { sampler: Sampler.new(roster) }
  for run in runs {
    options = Options {
      method: run.method,
      max_scores: run.max_scores,
      max_pairs: 1 + run.spare_pairs,
    }

    can_pay = price <= (run.max_scores else price)
    earlier = session.scored.size
    report = session.run(options, patternless, run.good_calls) catch failure {
      if failure is Offline(_) { continue }
      expect failure is BudgetTooSmall { needed } and needed > try run.max_scores
      expect not can_pay and session.scored.size == earlier
      continue
    }

    expect report.subsets_scored == session.scored.size
    if run.method is not :sampled and can_pay {
      expect report == unseeded(roster, exactly, patternless) and report.subsets_scored == price
    } else {
      unbroken = seeded(roster, 1, Options { max_pairs: report.orders / 2 }, patternless)
      expect run.method is not :exact and report.stop is not :exact
      expect report.shares == unbroken.shares and report.teams == unbroken.teams
    }
  }
}
