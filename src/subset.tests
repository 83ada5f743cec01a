test "a subset can be read by name or by index, and hides who joined first" {
  roster = Roster.flat(List.filled_by(70, index => "c{index}"))
  var mask = Mask.empty(70)
  mask.add(69)
  mask.add(2)
  subset = Subset.new(roster, mask)

  expect subset.has("c69") and not subset.has("c5")
  expect subset.has_index(2) and not subset.has_index(66)
  expect subset.indexes() == [2, 69]
  expect subset.names() == ["c2", "c69"]
  expect subset.size() == 2
}
