import ./helpers { roster_of }

test "a team's total is found, even if a sum of some of its members' is too large for an i128" {
  most = i128.max_value()
  roster = roster_of([:one, :team([:one, :one, :one]), :team([])])
  expect by_team(roster, [-5, most, most, -most]) == [most, 0]
}
