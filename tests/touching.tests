// Error ranges that just touch, where rounding mustn't decide whether the leader is separated.

import credit { Options, Report, Roster }
import ./games { vote }

const options = Options { min_pairs: 0, max_pairs: 50 }

// a, b and c have 1, 1 and 2 votes, and three votes win a point. Each also adds `base` by joining.
fn run_vote(seed: Int, base: Int, limits: Options) -> Report {
  var state = seed
  credit.estimate(
    Roster.flat(["a", "b", "c"]),
    subset => base * subset.size() + vote(subset, [1, 1, 2], 3, 1),
    n => {
      state = state * 48271 % 2147483647
      state % n
    },
    limits,
  )
}

test "a run goes on past ranges that just touch" {
  touching = run_vote(575689346, 0, Options { ..options, max_pairs: 16 })
  expect touching.shares[0].high() == 0.4375 and touching.shares[2].low() == 0.4375
  expect touching.stop == :pairs_spent

  report = run_vote(575689346, 0, options)
  expect report.stop == :separated and report.orders > 32
  expect report.shares[..2].all(other => other.high() < report.shares[2].low())
}

test "the reported ranges are apart, even where large shares round their ends" {
  base = 1 << each(40, 46, 48, 49)
  for seed in 1..=200 {
    report = run_vote(seed, base, Options { min_pairs: 0 })
    expect report.stop == :separated
    expect report.shares[..2].all(other => other.high() < report.shares[2].low())
  }
}

test "shares that round to the same float stop where small ones would" {
  seed = each(575689346, 1, 2, 3)
  huge = run_vote(seed, 1 << 60, options)
  expect huge.shares[0].value() == huge.shares[2].value()

  small = run_vote(seed, 0, options)
  expect huge.stop == small.stop and huge.orders == small.orders
}
