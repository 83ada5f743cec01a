// The pairs that a run counts before it may say that the leaders are separated.

import credit { Options, Subset }
import random
import ./games { numbered, seeded }

// Among 100 contributors, c1's share is 1,000 and c0's is about 89.90. But c1 only gains when it
// joins first, which is in one pair of 50.
fn hidden_leader(subset: Subset) -> Int {
  if subset.has("c0") { return 100 }
  if subset.size() == 1 and subset.has("c1") { 100_000 } else { 0 }
}

test "a default run finds a leader that only gains when it joins first" {
  report = seeded(numbered(100), 3, Options {}, hidden_leader)
  expect report.ranked()[0].name == "c1"
  expect report.stop == :separated and report.orders == 1_844
}

test "no default run calls that leader's rival separated" {
  report = seeded(numbered(100), each(1..=100), Options {}, hidden_leader)
  expect report.stop != :separated or report.ranked()[0].name == "c1"
}

test "a minimum that's given is used, even if it's too few to find that leader" {
  report = seeded(numbered(100), 3, Options { min_pairs: 30 }, hidden_leader)
  expect report.stop == :separated and report.orders == 60 and report.ranked()[0].name == "c0"
}

// The leader's share is 1,000 and its rival's is below 100. The seeds are fixed, since up to one
// run in 20,000 still never has the leader first.
test "at any size, a default run isn't fooled by a leader that only gains when it joins first" {
  seed = each(0..60)
  var rng = random.new(seed)
  size = 3 + rng.below(150)
  leader = rng.below(size)
  rival = (leader + 1 + rng.below(size - 1)) % size

  report = seeded(numbered(size), seed, Options {}, subset => {
    if subset.has_index(rival) { return 100 }
    if subset.size() == 1 and subset.has_index(leader) { 1_000 * size } else { 0 }
  })

  expect report.stop != :separated or report.ranked()[0].name == "c{leader}"
}
