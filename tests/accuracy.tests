// Compares the estimates and their errors with exact answers.

import credit { Options, Roster, Subset }
import ../src/helpers { roster_of }
import ./games { arbitrary_score, numbered, seeded }
import ./listing { allowed_orders, mean_gain }

fn score(indexes: [Size]) -> Int { arbitrary_score(indexes, 5) % 1_000 }

test "the exact share is within two standard errors about 95% of the time" {
  roster = if each(false, true) {
    roster_of([:one, :team([:one, :team([:one, :one]), :one]), :one])
  } else {
    roster_of([:one, :one, :one, :one, :one])
  }

  // These gains are skewed, so it takes this many pairs for their mean to be close to normal.
  options = Options { max_pairs: 200, leaders: 0, range_width: 2.0 }
  reports = List.filled_by(400, seed => seeded(roster, seed, options, s => score(s.indexes())))
  for name in roster.names + roster.teams.map(team => team.name) {
    (total, orders) = mean_gain(roster, allowed_orders(roster), name, score)
    exact = F64(total) / F64(orders)
    hits = reports.count(report => report.share(name) is some(s) and s.low() <= exact <= s.high())

    // 380 are expected, give or take 4.4.
    expect 365 <= hits <= 395
  }
}

test "teaming up changes the shares of a majority vote" {
  options = Options { max_pairs: 2_000, leaders: 0 }
  apart = seeded(numbered(3), 1, options, s => if s.size() >= 2 { 60 } else { 0 })
  expect apart.shares.all(share => share.value().is_near(20.0, 2.0))

  // The outsider can't be second, so it never casts the deciding vote.
  bloc = Roster.new([:team("bloc", [:one("a"), :one("b")]), :one("c")])
  together = seeded(bloc, 1, options, s => if s.size() >= 2 { 60 } else { 0 })
  expect together.share("bloc")?.value() == 60.0 and together.share("c")?.total == 0
  expect together.share("nobody") is none
}

test "reversing makes one pair exact, if contributors only interact in twos" (seed: Int) {
  report = seeded(Roster.flat(["a", "b", "c"]), seed, Options { max_pairs: 1 }, s => {
    (if s.has("a") { 10 } else { 0 }) + (if s.has("a") and s.has("c") { -5 } else { 0 })
  })

  expect report.shares.map(share => share.value()) == [7.5, 0.0, -2.5]
}

test "after one pair the error ranges are infinite, and there are still whole shares" {
  roster = Roster.new([:team("t", [:one("a")]), :one("b")])
  report = seeded(roster, 1, Options { max_pairs: 1 }, s => if s.size() == 2 { 5 } else { 0 })
  expect (report.stop, report.orders, report.subsets_scored) == (:pairs_spent, 2, 4)

  first = report.shares[0]
  expect "{first}" == "a: 2.50 ± Infinity"
  expect first.low() == -F64.infinity() and first.high() == F64.infinity()

  whole = report.whole_shares(roster)
  expect (whole.shares + whole.teams).map(share => "{share}") == ["a: 2", "b: 3", "t: 2"]
}

// Looking after every pair gives luck many chances, and here whatever one of the two gains, the
// other loses.
test "with the default options, two equal leaders are seldom told apart" {
  roster = Roster.new([:team("bloc", [:one("a"), :one("b")]), :one("c")])
  var mistakes = 0
  for seed in 0..200 {
    report = seeded(roster, seed, Options {}, s => if s.size() >= 2 { 60 } else { 0 })
    if report.stop is :separated { mistakes += 1 }
  }

  expect mistakes <= 3
}

// c0's share is 100. c1's is 1,000, but it only gains when it's first, which is in one pair of ten.
fn rare_gain(subset: Subset) -> Int {
  (if subset.has("c0") { 100 } else { 0 }) + (if subset.names() == ["c1"] { 20_000 } else { 0 })
}

test "five pairs for each contributor find a leader that only gains when it's first" {
  for seed in 0..50 {
    report = seeded(numbered(20), seed, Options { min_pairs: 100 }, rare_gain)
    expect report.stop == :separated and report.ranked()[0].name == "c1"
  }
}
