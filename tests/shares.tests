// That sampled shares add up and give an idle contributor zero, on generated teams, scores and
// budgets.

import ../src/helpers { Shape, roster_of }
import ./games { arbitrary_score, ending_partway, seeded }

test "shares add up exactly, overall and in each team" (shapes: List<Shape>, seed: Int, spare: u8) {
  roster = roster_of(shapes)
  report =
    seeded(roster, seed, ending_partway(roster, spare), s => arbitrary_score(s.indexes(), seed))

  expect report.empty_score == arbitrary_score([], seed)
  expect report.full_score == arbitrary_score(List.filled_by(roster.size(), at => Size(at)), seed)
  expect report.orders >= 2
  expect (report.shares + report.teams).all(share => share.orders == report.orders)
  expect report.shares.sum(share => share.total)
    == (i128(report.full_score) - report.empty_score) * report.orders

  for team in report.teams {
    members = report.shares.filter(share => share.name.starts_with(team.name))
    expect team.total == members.sum(share => share.total)
  }
}

test "an idle contributor gets exactly zero" (shapes: List<Shape>, seed: Int, spare: u8, pick: u8) {
  roster = roster_of(shapes + [Shape.one])
  idle = Int(pick) % roster.size()
  report = seeded(roster, seed, ending_partway(roster, spare), subset => {
    arbitrary_score(subset.indexes().filter(index => index != idle), seed)
  })

  share = report.shares[idle]
  expect share.total == 0 and share.value() == 0.0

  // One pair says nothing about the error.
  expect share.standard_error == if report.orders == 2 { F64.infinity() } else { 0.0 }
}
