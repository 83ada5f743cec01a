// Examples of whole shares.

import credit { Member, Options, Report, Roster, Subset, WholeShare, WholeShares }
import random
import runtime
import sim
import tasks
import ./games { arbitrary_score, exactly, has_share, numbered, runway, seeded, unseeded }

fn exact_whole(roster: Roster, score: fn(Subset) -> Int) -> WholeShares {
  unseeded(roster, exactly, score).whole_shares(roster)
}

fn amounts(whole: WholeShares) -> List<i128> { whole.shares.map(share => share.amount) }

fn first_alone(subset: Subset, alone: Int, otherwise: Int) -> Int {
  if subset.indexes() == [0] { alone } else { otherwise }
}

test "a runway's shares go to their nearest whole numbers" {
  roster = Roster.flat(["a", "b", "c", "d"])
  report = unseeded(roster, exactly, subset => runway(subset, [1_001, 2_001, 3_002, 5_000]))
  for at, twelfths in [3_003, 7_003, 13_009, 36_985] {
    expect has_share(report, roster.names[at], twelfths, 12)
  }

  expect amounts(report.whole_shares(roster)) == [250, 584, 1_084, 3_082]
}

test "nested teams get whole shares too" {
  roster = Roster.new([
    :team("north", [:one("a"), :team("inner", [:one("b"), :one("c")])]),
    :team("south", [:one("d"), :one("e")]),
    :one("f"),
  ])

  report = unseeded(roster, exactly, subset => runway(subset, [20, 90, 70, 80, 40, 60]))
  for at, sixths in [20, 155, 65, 140, 40, 120] {
    expect has_share(report, roster.names[at], sixths, 6)
  }

  whole = report.whole_shares(roster)
  expect amounts(whole) == [3, 26, 11, 23, 7, 20]
  expect whole.teams.map(team => "{team}") == ["north: 40", "inner: 37", "south: 30"]
  expect whole.share("inner") == WholeShare { name: "inner", amount: 37 }
}

test "a whole share takes a tie away from zero" {
  report = unseeded(numbered(2), exactly, subset => first_alone(subset, 105, 100))
  expect has_share(report, "c0", 5, 2) and has_share(report, "c1", -5, 2)
  expect amounts(report.whole_shares(numbered(2))) == [3, -3]
}

test "a large share keeps its last digits, and a small one is zero" {
  expect amounts(exact_whole(numbered(3), subset => first_alone(subset, Int.max_value(), 0)))
    == [3_074_457_345_618_258_602, -1_537_228_672_809_129_301, -1_537_228_672_809_129_301]
  expect amounts(exact_whole(numbered(3), subset => first_alone(subset, 1, 0))) == [0, 0, 0]
}

test "a whole share can be the whole span of Int" {
  (most, least) = (Int.max_value(), Int.min_value())
  span: i128 = 18_446_744_073_709_551_615
  expect amounts(exact_whole(numbered(1), subset => first_alone(subset, most, least))) == [span]
  expect amounts(exact_whole(numbered(1), subset => first_alone(subset, least, most))) == [-span]
}

test "an empty roster has no whole shares, and an empty team gets zero" {
  expect exact_whole(numbered(0), _ => 7) == WholeShares { shares: [], teams: [] }
  expect exact_whole(Roster.new([:team("idle", [])]), _ => 7)
    == WholeShares { shares: [], teams: [WholeShare { name: "idle", amount: 0 }] }
}

test "no cent is lost or made up where the nearest numbers don't add up" {
  expect amounts(exact_whole(numbered(3), subset => runway(subset, [100; 3]))) == [34, 33, 33]
  expect amounts(exact_whole(numbered(3), subset => runway(subset, [200; 3]))) == [66, 67, 67]
  expect amounts(exact_whole(numbered(2), subset => runway(subset, [1, 1]))) == [0, 1]
}

test "a team's bill is the sum of its members', even if the nearest numbers have the right total" {
  roster = Roster.new([
    :team("east", [:one("a"), :one("b"), :one("c")]),
    :team("west", [:one("d"), :one("e"), :one("f")]),
  ])

  whole = exact_whole(roster, subset => {
    runway(subset, [100, 100, 100, 0, 0, 0]) + runway(subset, [0, 0, 0, 200, 200, 200])
  })

  expect amounts(whole) == [34, 33, 33, 66, 67, 67]
  expect whole.teams.map(team => "{team}") == ["east: 100", "west: 200"]
}

fn is_refused(report: Report, roster: Roster) -> Bool {
  sim.allow_panics(1)
  _ = tasks.isolated(() => report.whole_shares(roster)) catch _ {
    return runtime.last_stop() is some(stop) and stop.message.contains("this roster gave")
  }

  false
}

test "a roster that doesn't fit the report panics" {
  roster = Roster.new([:team("t", [:one("a")]), :one("b")])
  report = unseeded(roster, exactly, subset => runway(subset, [10, 30]))
  other = each(
    Roster.flat(["a", "b"]),
    Roster.new([:team("t", [:one("a")])]),
    Roster.new([:team("t", [:one("b")]), :one("a")]),
    Roster.new([:team("u", [:one("a")]), :one("b")]),
    Roster.new([:team("t", [:one("a"), :one("b")])]),
  )

  expect is_refused(report, other)
}

// It's 101 if a or b is in, and 101 more if c or d is.
fn two_halves(subset: Subset) -> Int {
  runway(subset, [101, 101, 0, 0]) + runway(subset, [0, 0, 101, 101])
}

test "a roster whose team has other members is refused, though its sums fit" {
  roster = Roster.new([:team("t", [:one("a"), :one("b")]), :one("c"), :one("d")])
  afresh = Roster.new([:team("t", [:one("a"), :one("b")]), :one("c"), :one("d")])
  report = unseeded(roster, exactly, two_halves)
  whole = report.whole_shares(roster)
  expect amounts(whole) == [50, 51, 50, 51] and whole.teams.map(team => "{team}") == ["t: 101"]
  expect report.whole_shares(afresh) == whole

  rearranged = Roster.new([:one("a"), :team("t", [:one("b"), :one("c")]), :one("d")])
  expect is_refused(report, rearranged)
}

test "a roster whose inner team has other members is refused, though its sums fit" {
  roster = Roster.new([:team("all", [:team("t", [:one("a"), :one("b")]), :one("c"), :one("d")])])
  report = unseeded(roster, exactly, two_halves)
  whole = report.whole_shares(roster)
  expect amounts(whole) == [50, 51, 50, 51]
  expect whole.teams.map(team => "{team}") == ["all: 202", "t: 101"]

  rearranged =
    Roster.new([:team("all", [:one("a"), :one("b"), :team("t", [:one("c"), :one("d")])])])
  expect is_refused(report, rearranged)
}

test "a rearranged roster is refused even if no amount would change" {
  roster = Roster.new([:team("t", [:one("a")]), :one("b")])
  report = seeded(roster, 1, Options {}, subset => runway(subset, [10, 0]))
  expect report.stop == :separated and report.orders == 60

  whole = report.whole_shares(roster)
  expect (whole.shares + whole.teams).map(share => "{share}") == ["a: 10", "b: 0", "t: 10"]
  expect is_refused(report, Roster.new([:team("t", [:one("a"), :one("b")])]))
}

// Puts c0, c1 and so on in the teams t0, t1 and so on, at random, with both kinds of name in order.
// Returns the roster, and the contributors in each team.
fn arranged(count: Size, team_count: Size, edit rng: random.Rng) -> (Roster, List<List<Text>>) {
  var parts = List.filled_by(count, at => Member.one("c{at}"))
  var in_teams = List<List<Text>>(), from = count

  // Each new team starts no later than the last, so it's listed before that one.
  for team in reverse 0..team_count {
    from = rng.below(from + 1)
    to = from + rng.below(parts.size - from + 1)
    in_teams.insert(0, contributors_in(parts[from..to]))
    parts = parts[..from] + [Member.team("t{team}", parts[from..to])] + parts[to..]
  }

  (Roster.new(parts), in_teams)
}

fn contributors_in(members: [Member]) -> List<Text> {
  members.flat_map(member => match member {
    :one(name) => List.filled(1, name)
    :team(_, inner) => contributors_in(inner)
  })
}

type Handful = Int where 0 <= it <= 4

test "a roster gets the report's whole shares if its teams match, and is refused if not" (
  count: Handful,
  team_count: Handful,
  method: credit.Method,
  seed: Int,
) {
  var rng = random.new(seed)
  (roster, in_teams) = arranged(count, team_count, edit rng)

  // Small scores make ties, and sums that fit other teams. With 1, every sum fits.
  spread = 1 + rng.below(3)
  report = seeded(roster, seed, Options { method, max_pairs: 3 }, subset => {
    arbitrary_score(subset.indexes(), seed) % spread
  })

  for _ in 0..20 {
    (other, in_others) = arranged(count, team_count, edit rng)
    if in_others == in_teams {
      expect report.whole_shares(other) == report.whole_shares(roster)
    } else {
      expect is_refused(report, other)
    }
  }
}

test "a roster fits a report wherever an empty team is listed among the contributors" {
  roster = Roster.new([:team("idle", []), :one("a"), :one("b")])
  moved = Roster.new([:one("a"), :team("idle", []), :one("b")])
  report = unseeded(roster, exactly, subset => runway(subset, [1, 1]))
  expect report == unseeded(moved, exactly, subset => runway(subset, [1, 1]))
  expect report.whole_shares(moved) == report.whole_shares(roster)
}

test "an empty team may move inside another team, but the teams have to keep their order" {
  team = Member.team("t", [:one("a"), :one("b")])
  roster = Roster.new([team, :team("x", []), :team("y", [])])
  report = unseeded(roster, exactly, subset => runway(subset, [1, 1]))
  whole = report.whole_shares(roster)
  expect (whole.shares + whole.teams).map(share => "{share}")
    == ["a: 0", "b: 1", "t: 1", "x: 0", "y: 0"]

  inside = Roster.new([:team("t", [:one("a"), :team("x", []), :one("b")]), :team("y", [])])
  expect report.whole_shares(inside) == whole
  expect is_refused(report, Roster.new([team, :team("y", []), :team("x", [])]))
}

test "a report that's built by hand has to say who is in its teams" {
  roster = Roster.new([:team("t", [:one("a")]), :one("b")])
  Report { shares, teams, stop, empty_score, full_score, orders, subsets_scored, .. } =
    unseeded(roster, exactly, subset => runway(subset, [10, 30]))
  by_hand = Report {
    shares,
    teams,
    stop,
    empty_score,
    full_score,
    orders,
    subsets_scored,
    team_spans: [],
  }

  expect is_refused(by_hand, roster)

  complete = Report { ..by_hand, team_spans: roster.team_spans() }
  expect amounts(complete.whole_shares(roster)) == [5, 25]
}

test "a report that was edited so that it doesn't add up panics" {
  report = unseeded(numbered(2), exactly, subset => runway(subset, [10, 30]))
  edited = each(Report { ..report, full_score: 31 }, Report { ..report, orders: 0 })
  expect is_refused(edited, numbered(2))
}

test "a report whose team is edited to overflow gets the same panic as a wrong roster" {
  roster = Roster.new([:team("t", [:one("a"), :one("b")]), :one("c"), :one("d")])
  var report = unseeded(roster, exactly, _ => 0)
  for at, sign in [1, 1, -1, -1] { report.shares[at].total = sign * i128.max_value() }
  expect is_refused(report, roster)
}
