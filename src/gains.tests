fn squared_size(subset: Subset) -> Int { 100 + subset.size() * subset.size() }

test "each contributor is credited with what it adds to those before it" {
  var cache = Cache.new()
  gains = along([2, 0, 1], Roster.flat(["a", "b", "c"]), edit cache, 4, squared_size)
  expect gains == [3, 5, 1]
}

test "an order that's cut short gives no gains" {
  var cache = Cache.new()
  gains = along([2, 0, 1], Roster.flat(["a", "b", "c"]), edit cache, each(0..4), squared_size)
  expect gains is none
}
