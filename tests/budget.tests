// How far a run gets on its budget, with `max_scores` given or left out.

import credit { Options, Sampler }
import random
import ../src/helpers { Shape, roster_of }
import ./games { arbitrary_score, ending_partway, numbered, seeded, steady_gain }

test "no subset is scored twice, or over budget" (shapes: List<Shape>, seed: Int, spare: u8) {
  roster = roster_of(shapes)
  options = ending_partway(roster, spare)
  var scored = Set<List<Text>>()
  report = seeded(roster, seed, options, subset => {
    is_new = scored.add(subset.names())
    expect is_new
    arbitrary_score(subset.indexes(), seed)
  })

  limit = try options.max_scores
  expect scored.size == report.subsets_scored
  expect scored.size <= limit and report.orders <= 2 * options.max_pairs
  if report.stop is :scores_spent { expect scored.size == limit }
  if report.stop is :pairs_spent { expect report.orders == 2 * options.max_pairs }
}

test "an order doesn't count until its reverse is complete" {
  // With 40 contributors and this seed, the second pair takes 78 more scores than the first's 80.
  expect seeded(numbered(40), 1, Options { max_scores: 157 }, _ => 0).orders == 2
  expect seeded(numbered(40), 1, Options { max_scores: 158 }, _ => 0).orders == 4
}

test "a default run stops at 2,000,000 subsets, and goes on if the limit is lifted" {
  set_time_limit(120s)
  var sampler = Sampler.new(numbered(2_000)), rng = random.new(1), scored = 0
  first = sampler.run(
    subset => {
      scored += 1
      expect scored <= 2_000_000
      steady_gain(subset)
    },
    n => rng.below(n),
  )
  expect first.stop == :scores_spent and first.orders == 1_000
  expect first.subsets_scored == 2_000_000 and scored == 2_000_000
  expect first.shares[0].total == 100 * first.orders

  second = sampler.run(steady_gain, n => rng.below(n), Options { max_scores: none, max_pairs: 510 })
  expect second.stop == :pairs_spent and second.orders == 1_020
  expect second.subsets_scored > 2_000_000
}

test "a limit that's given is used, even above the default" {
  set_time_limit(120s)
  report = seeded(numbered(1_100), 1, Options { max_scores: 2_000_001 }, steady_gain)
  expect report.stop == :scores_spent and report.subsets_scored == 2_000_001
}

test "the default limit doesn't cut short 1,000 pairs of 1,000 contributors" {
  set_time_limit(120s)
  report = seeded(numbered(1_000), 1, Options {}, steady_gain)
  expect report.stop == :pairs_spent and report.orders == 2_000
}

test "500 contributors need a larger limit too, to reach their minimum of pairs" {
  set_time_limit(120s)
  more_pairs = Options { max_pairs: 5 * 500 }
  expect seeded(numbered(500), 1, more_pairs, steady_gain).stop == :scores_spent

  more_scores = Options { ..more_pairs, max_scores: 10 * 500 * 500 }
  expect seeded(numbered(500), 1, more_scores, steady_gain).stop == :separated
}
