// When a run stops because its leaders are separated, and when it goes on.

import credit { Options }
import ./games { noisy_ladder, numbered, seeded, unseeded }

test "a clear leader stops the run as soon as that's allowed" {
  (min_pairs, orders) = each((0, 4), (1, 4), (30, 60))
  report = seeded(numbered(8), 1, Options { min_pairs }, s => noisy_ladder(s, 10_000, 1))
  expect report.stop == :separated and report.orders == orders
  expect report.ranked()[..2].map(share => share.name) == ["c7", "c6"]
}

test "leaders that separate on the last pair are reported as separated" {
  report = seeded(numbered(8), 1, Options { max_pairs: 40 }, s => noisy_ladder(s, 10_000, 1))
  expect report.stop == :separated
}

test "a tie runs to the end of the budget, even when every score is cached" {
  report = seeded(numbered(3), 1, Options {}, subset => subset.size())
  expect report.stop == :pairs_spent and report.orders == 2_000 and report.subsets_scored == 8
  expect report.ranked() == report.shares
}

test "with no leaders, or nobody else, the whole budget is used" {
  options = Options { leaders: each(0, 4, 5), max_pairs: 40 }
  report = seeded(numbered(4), 1, options, s => noisy_ladder(s, 10_000, 1))
  expect report.stop == :pairs_spent and report.orders == 80
}

test "a roster of one or of nobody uses its whole budget, and draws no random number" {
  empty = unseeded(numbered(0), Options {}, _ => 3)
  expect (empty.stop, empty.orders, empty.subsets_scored) == (:pairs_spent, 2_000, 1)

  lone = unseeded(numbered(1), Options {}, subset => if subset.has("c0") { 7 } else { 3 })
  expect (lone.stop, lone.orders, lone.subsets_scored) == (:pairs_spent, 2_000, 2)
  expect "{lone.shares[0]}" == "c0: 4.00 ± 0.00"
}

test "a run stops at the first pair where the reported ranges are apart" {
  seed = each(0..10)
  options = Options { leaders: each(1, 3), min_pairs: 0 }
  report = seeded(numbered(8), seed, options, s => noisy_ladder(s, 90, seed))
  expect report.stop == :separated and are_apart(report, options.leaders)

  shorter = Options { ..options, max_pairs: report.orders / 2 - 1 }
  earlier = seeded(numbered(8), seed, shorter, s => noisy_ladder(s, 90, seed))
  expect earlier.stop == :pairs_spent and not are_apart(earlier, options.leaders)
}

fn are_apart(report: credit.Report, leaders: Size) -> Bool {
  ranked = report.ranked()
  ranked[..leaders].all(leader => ranked[leaders..].all(other => other.high() < leader.low()))
}
