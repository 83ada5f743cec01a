test "contributors and teams are numbered as they were listed" {
  roster = Roster.new([
    :one("tv"),
    :team("online", [:team("paid", [:one("search"), :one("social")]), :one("email")]),
  ])

  expect roster.names == ["tv", "search", "social", "email"]
  expect roster.teams
    == [Team { name: "online", from: 1, to: 4 }, Team { name: "paid", from: 1, to: 3 }]
  expect roster.root == :team([:one(0), :team([:team([:one(1), :one(2)]), :one(3)])])
  expect roster.index_of("email") == 3 and roster.index_of("online") is none
}

test "a name is used once, whether by a contributor or a team" {
  expect Roster.flat(["a", "b", "a"]) fails DuplicateName { name: "a" }
  expect Roster.new([:one("a"), :team("t", [:one("a")])]) fails DuplicateName { name: "a" }
  expect Roster.new([:team("t", [:one("t")])]) fails DuplicateName { name: "t" }
  expect Roster.new([:team("t", []), :team("t", [])]) fails DuplicateName { name: "t" }
}

test "a roster or a team may be empty" {
  expect Roster.flat([]).size() == 0
  expect Roster.new([:one("a"), :team("t", [])]).teams == [Team { name: "t", from: 1, to: 1 }]
}
