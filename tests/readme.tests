// The first example in README.md.

import credit { Options, Roster, Subset }
import ./games { seeded }

fn output(running: Subset) -> Int {
  cut = (if running.has("laser") { 90 } else { 0 }) + (if running.has("saw") { 40 } else { 0 })
  if running.has("press") { min(cut, 100) } else { 0 }
}

test "the first example prints what README.md shows" {
  roster = Roster.flat(["laser", "saw", "press", "radio"])
  report = seeded(roster, 1, Options { max_scores: 500 }, output)

  expect "{report.stop} after {report.orders} orders" == "separated after 60 orders"
  expect report.ranked().map(share => "{share}")
    == ["press: 55.00 ± 5.25", "laser: 32.50 ± 4.15", "saw: 12.50 ± 5.57", "radio: 0.00 ± 0.00"]
}
