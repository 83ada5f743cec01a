// The pairs that a run counts before it may say that the leaders are separated.

import credit { Options, Sampler, Stop, Subset }
import random
import ../src/helpers { Shape, roster_of }
import ./games { numbered, seeded, steady_gain }

// Among 100 contributors, c1's share is 1,000 and c0's is about 89.90. But c1 only gains when it
// joins first, which is in one pair of 50.
fn hidden_leader(subset: Subset) -> Int {
  if subset.has("c0") { return 100 }
  if subset.size() == 1 and subset.has("c1") { 100_000 } else { 0 }
}

test "a default run finds a leader that only gains when it joins first" {
  report = seeded(numbered(100), 3, Options {}, hidden_leader)
  expect report.ranked()[0].name == "c1"
  expect report.stop == :separated and report.orders == 1_844
}

test "no default run separates the rival of a leader that only gains when it joins first" {
  report = seeded(numbered(100), each(1..=100), Options {}, hidden_leader)
  expect report.stop != :separated or report.ranked()[0].name == "c1"
}

test "a minimum that's given is used, even if it's too few to find a hidden leader" {
  report = seeded(numbered(100), 3, Options { min_pairs: 30 }, hidden_leader)
  expect report.stop == :separated and report.orders == 60 and report.ranked()[0].name == "c0"
}

// The leader's share is 1,000 and its rival's is below 100. The seeds are fixed, since up to one
// run in 20,000 still never has the leader first.
test "at any size, a default run isn't fooled by a leader that only gains when it joins first" {
  seed = each(0..60)
  var rng = random.new(seed)
  size = 3 + rng.below(150)
  leader = rng.below(size)
  rival = (leader + 1 + rng.below(size - 1)) % size

  report = seeded(numbered(size), seed, Options {}, subset => {
    if subset.has_index(rival) { return 100 }
    if subset.size() == 1 and subset.has_index(leader) { 1_000 * size } else { 0 }
  })

  expect report.stop != :separated or report.ranked()[0].name == "c{leader}"
}

test "the default minimum is five pairs for each contributor, and isn't cut to fit the budget" {
  (size, stop, orders) = each(
    (2, Stop.separated, 60),
    (6, Stop.separated, 60),
    (7, Stop.separated, 70),
    (200, Stop.separated, 2_000),
    (201, Stop.pairs_spent, 2_000),
  )
  report = seeded(numbered(size), 1, Options {}, steady_gain)
  expect report.stop == stop and report.orders == orders
}

test "a larger budget or a smaller minimum separates more than 200 contributors" {
  (options, orders) = each((Options { max_pairs: 1_005 }, 2_010), (Options { min_pairs: 30 }, 60))
  report = seeded(numbered(201), 1, options, steady_gain)
  expect report.stop == :separated and report.orders == orders
}

test "contributors inside teams count toward the minimum, and teams don't" {
  five = Shape.team(List.filled(5, Shape.one))
  (options, orders) = each((Options {}, 100), (Options { min_pairs: 0 }, 4))
  report = seeded(roster_of([five, five, :team([])]), 1, options, steady_gain)
  expect report.stop == :separated and report.orders == orders
}

test "the pairs of all a sampler's runs count toward the minimum" {
  var sampler = Sampler.new(numbered(100)), rng = random.new(1)
  first = sampler.run(steady_gain, n => rng.below(n), Options { max_pairs: 100 })
  expect first.stop == :pairs_spent and first.orders == 200

  second = sampler.run(steady_gain, n => rng.below(n))
  expect second.stop == :separated and second.orders == 1_000
}

type Pairs = Int where 1 <= it <= 80
data PairLimits { min_pairs: u8?, max_pairs: Pairs }
type SomePairLimits = List<PairLimits> where it.size <= 4

test "each run stops just at its own minimum or budget" (
  shapes: List<Shape>,
  runs: SomePairLimits,
) {
  roster = roster_of([Shape.one, :one] + shapes)
  var sampler = Sampler.new(roster), rng = random.new(1), pairs = 0
  for run in runs {
    options = if run.min_pairs is some(given) { Options { min_pairs: given } } else { Options {} }
    report =
      sampler.run(steady_gain, n => rng.below(n), Options { ..options, max_pairs: run.max_pairs })

    needed = match run.min_pairs {
      some(given) => max(Int(given), 2)
      none => if roster.size() <= 6 { 30 } else { 5 * roster.size() }
    }

    pairs = max(pairs, min(needed, run.max_pairs))
    expect report.orders == 2 * pairs
    expect report.stop == if pairs >= needed { Stop.separated } else { Stop.pairs_spent }
  }
}
