// Which method `:auto` chooses.

import credit { Options }
import ./games { departments, exactly, highest_member, numbered, seeded, steady_gain, unseeded }

test "auto is exact if the budget covers the price" {
  options = Options { method: :auto, max_scores: each(14_800, none) }
  expect unseeded(departments(), options, highest_member)
    == unseeded(departments(), exactly, highest_member)
}

test "auto samples if the budget is one short" {
  options = Options { max_scores: 14_799 }
  expect seeded(departments(), 1, Options { ..options, method: :auto }, highest_member)
    == seeded(departments(), 1, options, highest_member)
}

test "auto samples above the default limit, even if there's no limit" {
  roster = numbered(each(21, 63, 10_000))
  options = Options { max_scores: each(none, 2_000_000), max_pairs: 2 }
  report = seeded(roster, 1, Options { ..options, method: :auto }, steady_gain)
  expect report.stop == :pairs_spent and report == seeded(roster, 1, options, steady_gain)
}

test "auto samples if the budget covers the price, but the fractions are too large" {
  options = Options { method: :auto, max_scores: 1 << 43, max_pairs: 2 }
  expect seeded(numbered(43), 1, options, steady_gain).stop == :pairs_spent
}

test "with no limit, auto's sampling has none" {
  set_time_limit(120s)
  report = seeded(numbered(1_100), 1, Options { method: :auto, max_scores: none }, steady_gain)
  expect report.stop == :pairs_spent and report.subsets_scored > 2_000_000
}
