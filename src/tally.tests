test "a team can be certain while its members aren't" {
  roster = Roster.new([:one("a"), :team("t", [:one("b"), :one("c")])])
  var tally = Tally.new(roster)
  tally.add_pair(roster, [1, 10, 0], [2, 10, 0])
  tally.add_pair(roster, [3, 0, 10], [4, 4, 6])

  expect tally.pairs == 2
  expect tally.contributors.map(series => series.total) == [10, 24, 16]
  expect tally.contributors[1].standard_error() == 4.0
  expect tally.teams[0].total == 40 and tally.teams[0].standard_error() == 0.0
}
