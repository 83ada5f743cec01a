// Rosters, score functions and single runs, for the other tests.

import credit { Member, Options, Report, Roster, Subset }
import random

pub fn numbered(count: Size) -> Roster { Roster.flat(List.filled_by(count, index => "c{index}")) }

// The demo's roster.
pub fn campaigns() -> Roster {
  Roster.new([
    :team("offline", [:one("tv"), :one("billboard")]),
    :team("online", [:team("paid", [:one("search"), :one("social")]), :one("email")]),
  ])
}

// c0 to c63, in the departments d0 to d3, each of four teams of four.
pub fn departments() -> Roster {
  people = List.filled_by(64, at => Member.one("c{at}"))
  Roster.new(in_fours(in_fours(people, "t"), "d"))
}

fn in_fours(members: [Member], prefix: Str) -> List<Member> {
  List.filled_by(members.size / 4, at => Member.team("{prefix}{at}", members[4 * at..4 * at + 4]))
}

// A score with no pattern, anywhere in Int's range.
pub fn arbitrary_score(indexes: [Size], seed: Int) -> Int {
  var state = random.new(seed)
  for index in indexes { state = random.stream(state.next(), index) }
  Int.wrap(state.next())
}

// One such score, for a test that doesn't vary it.
pub fn patternless(subset: Subset) -> Int { arbitrary_score(subset.indexes(), 7) }

// Contributor i adds `step * i`, and every subset has up to 100 of noise either way.
pub fn noisy_ladder(subset: Subset, step: Int, seed: Int) -> Int {
  indexes = subset.indexes()
  indexes.sum(index => step * index) + arbitrary_score(indexes, seed) % 101
}

// A subset scores `prize` if its members have `quota` votes between them.
pub fn vote(subset: Subset, votes: [Int], quota: Int, prize: Int) -> Int {
  if subset.indexes().sum(index => votes[index]) >= quota { prize } else { 0 }
}

pub fn six_votes(subset: Subset) -> Int { vote(subset, [4, 4, 4, 2, 2, 1], 12, 60) }

pub fn headcount(subset: Subset) -> Int { subset.size() }

// The largest need among a subset's members, or 0 for nobody.
pub fn runway(subset: Subset, needs: [Int]) -> Int {
  subset.indexes().map(index => needs[index]).max() else 0
}

// One more than the highest member's index, or 0 for nobody.
pub fn highest_member(subset: Subset) -> Int {
  subset.indexes().last().map(index => index + 1) else 0
}

// The first contributor always adds 100, so it's clear of the rest from the second pair on.
pub fn steady_gain(subset: Subset) -> Int {
  if subset.has_index(0) { 100 } else { 0 }
}

pub const exactly = Options { method: :exact }

// A budget that usually ends partway through an order.
pub fn ending_partway(roster: Roster, spare: u8) -> Options {
  Options { max_scores: 2 * roster.size() + 1 + spare, max_pairs: 10 }
}

// A run that mustn't draw a random number.
pub fn unseeded(roster: Roster, options: Options, score: fn(Subset) -> Int) -> Report {
  credit.estimate(roster, score, _ => panic("drew"), options)
}

pub fn seeded(roster: Roster, seed: Int, options: Options, score: fn(Subset) -> Int) -> Report {
  var rng = random.new(seed)
  credit.estimate(roster, score, n => rng.below(n), options)
}

// Says whether the named share is exactly `numerator / denominator`.
pub fn has_share(report: Report, name: Str, numerator: i128, denominator: Int = 1) -> Bool {
  report.share(name) is some(share) and share.total * denominator == numerator * share.orders
}
