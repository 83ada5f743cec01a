import ./helpers { Offline }

test "a known score is reused, even once the budget is spent" {
  roster = Roster.flat(["a", "b"])
  var cache = Cache.new()
  expect cache.score(roster, Mask.full(2), 1, _ => 7) == 7
  expect cache.score(roster, Mask.full(2), 1, _ => panic("scored twice")) == 7
  expect cache.score(roster, Mask.empty(2), 1, _ => panic("over budget")) is none
  expect cache.score(roster, Mask.empty(2), none, _ => 3) == 3
}

test "a score that fails isn't remembered, and spends nothing" {
  roster = Roster.flat(["a"])
  var cache = Cache.new()
  expect cache.score(roster, Mask.full(1), 1, _ => fail Offline {}) fails Offline {}
  expect cache.score(roster, Mask.full(1), 1, _ => 7) == 7
}
