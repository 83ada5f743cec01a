// Exact shares, against a list of every order and on games whose answers are known.

import credit { Member, Roster }
import ../src/helpers { Shape, chain, finest_fractions, roster_of }
import ./games { arbitrary_score, departments, exactly, has_share, numbered, unseeded, vote }
import ./listing { allowed_orders, beginnings, mean_gain, small_roster }

fn compare_with_every_order(roster: Roster, seed: Int) {
  var scored = List<List<Size>>()
  report = unseeded(roster, exactly, subset => {
    scored.push(subset.indexes())
    arbitrary_score(subset.indexes(), seed)
  })

  expect report.stop == :exact and report.orders > 0
  expect report.orders == unseeded(roster, exactly, _ => 0).orders
  expect scored.sorted() == beginnings(roster).keys().sorted()
  expect report.subsets_scored == scored.size

  allowed = allowed_orders(roster)
  expect report.empty_score == arbitrary_score([], seed)
  expect report.full_score == arbitrary_score(allowed[0].sorted(), seed)
  for name in roster.names + roster.teams.map(team => team.name) {
    (total, orders) = mean_gain(roster, allowed, name, indexes => arbitrary_score(indexes, seed))
    expect has_share(report, name, total, orders)
    share = report.share(name) else never
    expect (share.orders, share.standard_error, share.margin) == (report.orders, 0.0, 0.0)
  }
}

test "an exact share is the mean gain over every allowed order" (shapes: List<Shape>, seed: Int) {
  compare_with_every_order(small_roster(shapes), seed)
}

test "exact shares are the mean gains with uneven teams, and with no teams" {
  uneven: List<Shape> = [chain(2, 2), :team([]), :team([:one, :team([:one]), chain(2, 1)]), :one]
  compare_with_every_order(roster_of(uneven), 1)
  compare_with_every_order(roster_of(List.filled(7, Shape.one)), 1)
}

test "every member of the Security Council matters" {
  votes = List.filled(5, 7) + List.filled(10, 1)
  report = unseeded(numbered(15), exactly, subset => vote(subset, votes, 39, 2_145))
  expect report.subsets_scored == 32_768
  for at in 0..15 {
    expect has_share(report, "c{at}", if at < 5 { 421 } else { 4 })
  }
}

test "64 contributors in teams of four take 14,800 scores" {
  report = unseeded(departments(), exactly, games.highest_member)
  expect report.subsets_scored == 14_800
  expect has_share(report, "c0", 1, 64) and has_share(report, "c63", 17, 4)
  expect has_share(report, "d0", 4) and has_share(report, "d3", 100, 3)
}

test "the exact shares of twenty contributors can have the widest scores" {
  set_time_limit(120s)
  report = unseeded(numbered(20), exactly, subset => {
    if subset.size() == 20 { Int.max_value() } else { Int.min_value() }
  })

  expect report.subsets_scored == 1_048_576
  for at in 0..20 {
    expect "{report.shares[at]}" == "c{at}: 922337203685477580.75 ± 0.00"
  }
}

test "the finest fractions that the default budget pays for can have the widest scores" {
  set_time_limit(120s)
  roster = roster_of(finest_fractions())
  last = roster.size() - 1
  report = unseeded(roster, exactly, subset => {
    if subset.has_index(last) { Int.min_value() } else { Int.max_value() }
  })

  expect last >= 64 and report.subsets_scored == 1_900_484
  expect "{report.ranked()[last]}" == "/1/18/: -18446744073709551615.00 ± 0.00"
  expect has_share(report, "/0/", 0) and has_share(report, "/1/", -i128(u64.max_value()))
}

test "an empty roster has no shares, and takes one score" {
  report = unseeded(numbered(0), exactly, _ => 7)
  expect report.stop == :exact and report.shares.is_empty() and report.orders == 1
  expect (report.subsets_scored, report.empty_score, report.full_score) == (1, 7, 7)
}

test "empty teams get nothing, and teams of one change nothing" {
  var nested = Member.one("a")
  depth = each(0, 100)
  for level in 0..depth { nested = :team("level {level}", [nested]) }

  empty_teams = List.filled_by(100, at => Member.team("empty {at}", []))
  roster = Roster.new(empty_teams + [nested, Member.one("b")])
  report = unseeded(roster, exactly, subset => vote(subset, [1, 1], 2, 5))
  expect report.subsets_scored == 4
    and has_share(report, "a", 5, 2)
    and has_share(report, "b", 5, 2)
  for at in 0..100 { expect has_share(report, "empty {at}", 0) }
  for level in 0..depth { expect has_share(report, "level {level}", 5, 2) }
}
