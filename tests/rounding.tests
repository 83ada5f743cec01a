// Whole shares on generated teams and scores, against the rules and a search of every rounding.

import credit { Options, Report, Roster, Share, Stop }
import random
import ../src/helpers { Shape, roster_of }
import ./games { arbitrary_score, exactly, noisy_ladder, seeded }
import ./listing { small_roster }

// How far `amount` is from the share, times its `orders`.
fn miss(share: Share, amount: i128) -> i128 { (amount * share.orders - share.total).abs() }

// The whole numbers that are less than one away.
fn neighbors(share: Share) -> List<i128> {
  cut = share.total / share.orders
  [cut - 1, cut, cut + 1].filter(amount => miss(share, amount) < share.orders)
}

fn nearest(share: Share) -> i128 {
  neighbors(share).sorted_by(amount => (miss(share, amount), -amount.abs()))[0]
}

fn indexes(report: Report) -> List<Int> { List.filled_by(report.shares.size, at => at) }

fn members(team: Share, report: Report) -> List<Int> {
  indexes(report).filter(at => report.shares[at].name.starts_with(team.name))
}

fn sum_in(team: Share, report: Report, amounts: [i128]) -> i128 {
  members(team, report).sum(at => amounts[at])
}

fn keeps_the_rules(report: Report, amounts: [i128]) -> Bool {
  amounts.sum() == i128(report.full_score) - report.empty_score
    and indexes(report).all(at => neighbors(report.shares[at]).has(amounts[at]))
    and report.teams.all(team => neighbors(team).has(sum_in(team, report, amounts)))
}

// The contributors' whole shares, in the words of NOTES.md.
fn best_of_every_rounding(report: Report) -> List<i128> {
  var roundings: List<List<i128>> = [[]]
  for share in report.shares {
    roundings = roundings.flat_map(start => neighbors(share).map(amount => start + [amount]))
  }

  allowed = roundings.filter(amounts => keeps_the_rules(report, amounts))
  allowed.sorted_by(amounts => {
    moved = indexes(report).filter(at => amounts[at] != nearest(report.shares[at]))
    moved_teams = report.teams
      .filter(team => sum_in(team, report, amounts) != nearest(team))
      .map(team => members(team, report))
      .filter(team => team.size > 1)
    distance = indexes(report).sum(at => miss(report.shares[at], amounts[at]))
    (moved.size, Set.of(moved_teams).size, distance, moved)
  })[0]
}

// Returns the contributors' whole shares, once they and the teams' are seen to keep the rules.
fn checked_amounts(report: Report, roster: Roster) -> List<i128> {
  whole = report.whole_shares(roster)
  amounts = whole.shares.map(share => share.amount)
  expect whole.shares.map(share => share.name) == roster.names
  expect keeps_the_rules(report, amounts)
  expect whole.teams.map(team => (team.name, team.amount))
    == report.teams.map(team => (team.name, sum_in(team, report, amounts)))
  amounts
}

// Puts `count` contributors in teams at random, some of them empty or of one part.
fn random_teams(count: Size, edit rng: random.Rng) -> Roster {
  var shapes = List.filled(count, Shape.one)
  for _ in 0..rng.below(7) {
    from = rng.below(shapes.size)
    to = min(from + rng.below(5), shapes.size)
    shapes = shapes[..from] + [Shape.team(shapes[from..to])] + shapes[to..]
  }

  roster_of(shapes)
}

test "whole shares are the best of the roundings that add up" (seed: Int) {
  var rng = random.new(seed)
  for count in 2..=8 {
    roster = random_teams(count, edit rng)

    // Few pairs and small scores make many ties, of both signs.
    options = Options { max_pairs: 1 + rng.below(6) }
    report = seeded(roster, seed, options, subset => arbitrary_score(subset.indexes(), seed) % 5)
    expect checked_amounts(report, roster) == best_of_every_rounding(report)
  }
}

test "exact shares of any size get the best of the roundings" (shapes: List<Shape>, seed: Int) {
  roster = small_roster(shapes)
  report = seeded(roster, seed, exactly, subset => arbitrary_score(subset.indexes(), seed))
  expect checked_amounts(report, roster) == best_of_every_rounding(report)
}

test "whole shares add up for any roster, and bill an idle contributor nothing" (
  shapes: List<Shape>,
  seed: Int,
) {
  roster = roster_of(shapes + [Shape.one])
  idle = seed.floor_mod(roster.size())
  report = seeded(roster, seed, Options { max_pairs: 3 }, subset => {
    arbitrary_score(subset.indexes().filter(index => index != idle), seed)
  })

  expect checked_amounts(report, roster)[idle] == 0
}

test "a report has whole shares whatever stopped it" {
  (stop, options) = each(
    (Stop.separated, Options {}),
    (Stop.scores_spent, Options { max_scores: 12 }),
    (Stop.pairs_spent, Options { max_pairs: 1 }),
    (Stop.exact, Options { method: :auto }),
  )

  roster = roster_of([:team([:one, :team([:one, :one])]), :one, :one])
  report = seeded(roster, 1, options, subset => noisy_ladder(subset, 1_000, 1))
  expect report.stop == stop
  expect checked_amounts(report, roster) == best_of_every_rounding(report)
}
