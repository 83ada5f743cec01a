// The limit on the subsets that a run scores, when `max_scores` is left out.

import credit { Options, Sampler }
import random
import ./games { numbered, steady_gain }

test "a default run stops at 2,000,000 subsets, and goes on if the limit is lifted" {
  set_time_limit(120s)
  var sampler = Sampler.new(numbered(2_000)), rng = random.new(1), scored = 0
  first = sampler.run(
    subset => {
      scored += 1
      expect scored <= 2_000_000
      steady_gain(subset)
    },
    n => rng.below(n),
  )
  expect first.stop == :scores_spent and first.orders == 1_000
  expect first.subsets_scored == 2_000_000 and scored == 2_000_000
  expect first.shares[0].total == 100 * first.orders

  second = sampler.run(steady_gain, n => rng.below(n), Options { max_scores: none, max_pairs: 510 })
  expect second.stop == :pairs_spent and second.orders == 1_020
  expect second.subsets_scored > 2_000_000
}
