// The names in a roster, and what a score function may ask about.

import credit { DuplicateName, Roster, Subset }
import sim
import tasks
import ./games { exactly, unseeded }

test "a roster's failure says which name is repeated" {
  expect Roster.flat(["a", "a"]) fails DuplicateName(failure)
    and "{failure}" == `more than one contributor or team is named "a"`
}

test "names that differ only in case or encoding are different contributors, as is no name" {
  roster = Roster.flat(["e", "E", "\u{e9}", "e\u{301}", ""])
  report = unseeded(roster, exactly, subset => if subset.has("\u{e9}") { 7 } else { 0 })
  expect report.subsets_scored == 32
  expect report.whole_shares(roster).shares.map(share => share.amount) == [0, 0, 7, 0, 0]
}

// Says whether a score function that asks this question panics, where team t holds a, and b is in
// no team.
fn panics_on(question: pure fn(Subset) -> Bool) -> Bool {
  roster = Roster.new([:team("t", [:one("a")]), :one("b")])
  sim.allow_panics(1)
  _ = tasks.isolated(() => unseeded(roster, exactly, subset => Int(question(subset)))) catch _ {
    return true
  }

  false
}

test "a score function panics if it asks about someone who isn't a contributor" {
  expect panics_on(subset => subset.has("t"))
  expect panics_on(subset => subset.has("A"))
  expect panics_on(subset => subset.has_index(2))
  expect not panics_on(subset => subset.has("a") and subset.has_index(1))
}
