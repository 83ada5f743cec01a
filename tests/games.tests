// Rosters and score functions for the other tests.

import credit { Options, Report, Roster, Subset }
import random

pub fn numbered(count: Size) -> Roster { Roster.flat(List.filled_by(count, index => "c{index}")) }

// A score with no pattern, anywhere in Int's range.
pub fn arbitrary_score(indexes: [Size], seed: Int) -> Int {
  var state = random.new(seed)
  for index in indexes { state = random.stream(state.next(), index) }
  Int.wrap(state.next())
}

// Contributor i adds `step * i`, and every subset has up to 100 of noise either way.
pub fn noisy_ladder(subset: Subset, step: Int, seed: Int) -> Int {
  indexes = subset.indexes()
  indexes.sum(index => step * index) + arbitrary_score(indexes, seed) % 101
}

// The first contributor always adds 100, so it's clear of the rest from the second pair on.
pub fn steady_gain(subset: Subset) -> Int {
  if subset.has_index(0) { 100 } else { 0 }
}

pub fn seeded(roster: Roster, seed: Int, options: Options, score: fn(Subset) -> Int) -> Report {
  var rng = random.new(seed)
  credit.estimate(roster, score, n => rng.below(n), options)
}
