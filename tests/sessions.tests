// Several runs on one sampler, for the tests of mixed methods and of refusals.

import credit { Method, Options, Report, Sampler, Subset }
import random
import ../src/helpers { Offline }

// A sampler, with its random numbers and the subsets that it has been given scores for.
pub data Session {
  sampler: Sampler,
  rng: random.Rng = random.new(1),
  scored: Set<List<Size>> = Set(),
}

// The score fails after `good_calls`, if that's given.
pub fn Session.run(
  edit self,
  options: Options,
  score: fn(Subset) -> Int,
  good_calls: Int? = none,
) -> Report {
  earlier = @scored.size
  @sampler.run(
    subset => {
      if good_calls == @scored.size - earlier { fail Offline {} }
      is_new = @scored.add(subset.indexes())
      expect is_new
      if options.max_scores is some(limit) { expect @scored.size <= limit }
      score(subset)
    },
    n => @rng.below(n),
    options,
  )
}

type UpToTwenty = Int where 0 <= it <= 20
pub type Budget = Int where 0 <= it <= 70

pub data MixedRun {
  method: Method,
  max_scores: Budget?,
  spare_pairs: UpToTwenty,
  good_calls: UpToTwenty?,
}

pub type MixedRuns = List<MixedRun> where it.size <= 8
