import credit { Options, Sampler, Subset }
import random
import ./games { arbitrary_score, numbered, seeded }

data Offline {}

const whole_run = Options { max_pairs: 12 }

fn score(subset: Subset) -> Int { arbitrary_score(subset.indexes(), 7) }

test "raising the budget a score at a time gives the same as one run" {
  var sampler = Sampler.new(numbered(6)), rng = random.new(1)
  for limit in 12..=64 {
    options = Options { ..whole_run, max_scores: limit }
    report = sampler.run(score, n => rng.below(n), options)
    expect report == seeded(numbered(6), 1, options, score)
  }
}

test "a failed score loses no work, and repeats none" {
  expected = seeded(numbered(5), 1, whole_run, score)
  failing_call = each(0..expected.subsets_scored)

  var sampler = Sampler.new(numbered(5)), rng = random.new(1), scored = 0
  expect sampler.run(
    subset => {
      if scored == failing_call { fail Offline {} }
      scored += 1
      score(subset)
    },
    n => rng.below(n),
    whole_run,
  ) fails Offline {}

  report = sampler.run(
    subset => {
      scored += 1
      score(subset)
    },
    n => rng.below(n),
    whole_run,
  )
  expect report == expected and scored == expected.subsets_scored
}

test "a budget that's already spent returns what's known" {
  var sampler = Sampler.new(numbered(6)), rng = random.new(1)
  first = sampler.run(score, n => rng.below(n), whole_run)
  again = sampler.run(_ => panic("scored"), _ => panic("drew"), Options { max_pairs: 1 })
  expect again == first
}
