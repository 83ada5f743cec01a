// The pairs that a run counts before it may say that the leaders are separated.

import credit { Options, Subset }
import ./games { numbered, seeded }

// Among 100 contributors, c1's share is 1,000 and c0's is about 89.90. But c1 only gains when it
// joins first, which is in one pair of 50.
fn hidden_leader(subset: Subset) -> Int {
  if subset.has("c0") { return 100 }
  if subset.size() == 1 and subset.has("c1") { 100_000 } else { 0 }
}

test "a default run finds a leader that only gains when it joins first" {
  report = seeded(numbered(100), 3, Options {}, hidden_leader)
  expect report.ranked()[0].name == "c1"
  expect report.stop == :separated and report.orders == 1_844
}

test "no default run calls that leader's rival separated" {
  report = seeded(numbered(100), each(1..=100), Options {}, hidden_leader)
  expect report.stop != :separated or report.ranked()[0].name == "c1"
}

test "a minimum that's given is used, even if it's too few to find that leader" {
  report = seeded(numbered(100), 3, Options { min_pairs: 30 }, hidden_leader)
  expect report.stop == :separated and report.orders == 60 and report.ranked()[0].name == "c0"
}
