// The rules in NOTES.md, on generated teams, scores and budgets.

import credit { BudgetTooSmall, Options, Roster }
import ../src/helpers { Shape, roster_of }
import ./games { arbitrary_score, numbered, seeded }

// A budget that usually ends partway through an order.
fn budget(roster: Roster, spare: u8) -> Options {
  Options { max_scores: 2 * roster.size() + 1 + spare, max_pairs: 10 }
}

test "shares add up exactly, overall and in each team" (shapes: List<Shape>, seed: Int, spare: u8) {
  roster = roster_of(shapes)
  report = seeded(roster, seed, budget(roster, spare), s => arbitrary_score(s.indexes(), seed))

  expect report.empty_score == arbitrary_score([], seed)
  expect report.full_score == arbitrary_score(List.filled_by(roster.size(), at => Size(at)), seed)
  expect report.orders >= 2
  expect (report.shares + report.teams).all(share => share.orders == report.orders)
  expect report.shares.sum(share => share.total)
    == (i128(report.full_score) - report.empty_score) * report.orders

  for team in report.teams {
    members = report.shares.filter(share => share.name.starts_with(team.name))
    expect team.total == members.sum(share => share.total)
  }
}

test "an idle contributor gets exactly zero" (shapes: List<Shape>, seed: Int, spare: u8, pick: u8) {
  roster = roster_of(shapes + [Shape.one])
  idle = Int(pick) % roster.size()
  report = seeded(roster, seed, budget(roster, spare), subset => {
    arbitrary_score(subset.indexes().filter(index => index != idle), seed)
  })

  share = report.shares[idle]
  expect share.total == 0 and share.value() == 0.0

  // One pair says nothing about the error.
  expect share.standard_error == if report.orders == 2 { F64.infinity() } else { 0.0 }
}

test "no subset is scored twice, or over budget" (shapes: List<Shape>, seed: Int, spare: u8) {
  roster = roster_of(shapes)
  options = budget(roster, spare)
  var scored = Set<List<Text>>()
  report = seeded(roster, seed, options, subset => {
    is_new = scored.add(subset.names())
    expect is_new
    arbitrary_score(subset.indexes(), seed)
  })

  limit = try options.max_scores
  expect scored.size == report.subsets_scored
  expect scored.size <= limit and report.orders <= 2 * options.max_pairs
  if report.stop is :scores_spent { expect scored.size == limit }
  if report.stop is :pairs_spent { expect report.orders == 2 * options.max_pairs }
}

test "a budget that can't cover one pair is refused before anything is scored" {
  (size, needed) = each((0, 1), (1, 2), (2, 4), (5, 10), (64, 128), (65, 130))
  expect seeded(
    numbered(size),
    1,
    Options { max_scores: needed - 1 },
    _ => panic("scored"),
  ) fails BudgetTooSmall { needed: asked_for } and asked_for == needed
  expect seeded(numbered(size), 1, Options { max_scores: needed }, _ => 0).orders >= 2
}

test "an order doesn't count until its reverse is complete" {
  // With 40 contributors and this seed, the second pair takes 78 more scores than the first's 80.
  expect seeded(numbered(40), 1, Options { max_scores: 157 }, _ => 0).orders == 2
  expect seeded(numbered(40), 1, Options { max_scores: 158 }, _ => 0).orders == 4
}

test "the widest scores don't overflow" {
  report = seeded(numbered(3), 1, Options {}, subset => {
    if subset.size() % 2 == 0 { Int.min_value() } else { Int.max_value() }
  })

  expect report.shares.sum(share => share.total) == i128(u64.max_value()) * report.orders
}
