// How many subsets an exact run scores.

import credit { Member, Roster }
import ../src/helpers { Shape, roster_of }
import ./games { campaigns, departments, numbered }
import ./listing { beginnings, small_roster }

test "the price is the number of subsets that begin some order" (shapes: List<Shape>) {
  roster = small_roster(shapes)
  expect roster.price() == beginnings(roster).size
}

test "without teams, each contributor doubles the price" {
  (size, price) = each((0, 1), (1, 2), (4, 16), (15, 32_768), (20, 1_048_576), (21, 2_097_152))
  expect numbered(size).price() == price
}

test "teams make the price far smaller" {
  expect campaigns().price() == 20
  expect departments().price() == 14_800

  var pairs = Shape.one
  for _ in 0..10 { pairs = :team([pairs, pairs]) }
  expect roster_of([pairs]).price() == 699_052
}

test "empty teams and teams of one add nothing to the price" {
  var nested = Member.one("a")
  for level in 0..each(0, 100) { nested = :team("level {level}", [nested]) }

  empty_teams = List.filled_by(100, at => Member.team("empty {at}", []))
  expect Roster.new(empty_teams + [nested, Member.one("b")]).price() == 4
}

test "there's no price if an Int can't hold it" {
  expect numbered(62).price() == 4_611_686_018_427_387_904
  expect numbered(each(63, 64, 10_000)).price() is none
  expect roster_of([:one, :team(List.filled(each(62, 63), Shape.one))]).price() is none
}

test "a price just under the largest Int is given" {
  team = Shape.team(List.filled(61, Shape.one))
  expect roster_of([team, team]).price() == Int.max_value() - 3
}
