// The shop in README.md.

import credit { BudgetTooSmall, Options, Roster, Subset }
import ./games { exactly, seeded, unseeded }

fn output(running: Subset) -> Int {
  cut = (if running.has("laser") { 90 } else { 0 }) + (if running.has("saw") { 40 } else { 0 })
  if running.has("press") { min(cut, 100) } else { 0 }
}

test "the first example prints what README.md shows" {
  roster = Roster.flat(["laser", "saw", "press", "radio"])
  report = seeded(roster, 1, Options { max_scores: 500 }, output)

  expect "{report.stop} after {report.orders} orders" == "separated after 60 orders"
  expect report.ranked().map(share => "{share}")
    == ["press: 55.00 ± 5.25", "laser: 32.50 ± 4.15", "saw: 12.50 ± 5.57", "radio: 0.00 ± 0.00"]
}

test "the shop's exact shares take 16 scores" {
  roster = Roster.flat(["laser", "saw", "press", "radio"])
  report = unseeded(roster, exactly, output)

  expect roster.price() == 16
  expect "{report.stop} after {report.subsets_scored} scores" == "exact after 16 scores"
  expect report.ranked().map(share => "{share}")
    == ["press: 55.00 ± 0.00", "laser: 35.00 ± 0.00", "saw: 10.00 ± 0.00", "radio: 0.00 ± 0.00"]

  expect unseeded(roster, Options { ..exactly, max_pairs: 1 }, output) == report
  expect unseeded(roster, Options { ..exactly, min_pairs: 0, leaders: 2 }, output) == report
  expect unseeded(roster, Options { ..exactly, max_scores: 16 }, output) == report

  too_few = Options { ..exactly, max_scores: 15 }
  expect unseeded(roster, too_few, _ => panic("scored")) fails BudgetTooSmall { needed: 16 }
}
