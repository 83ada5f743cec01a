// The shop and the taxi in README.md.

import credit { Options, Roster, Subset }
import random
import ./games { exactly, runway, seeded, unseeded }

fn output(running: Subset) -> Int {
  cut = (if running.has("laser") { 90 } else { 0 }) + (if running.has("saw") { 40 } else { 0 })
  if running.has("press") { min(cut, 100) } else { 0 }
}

test "the first example prints what README.md shows" {
  roster = Roster.flat(["laser", "saw", "press", "radio"])
  report = seeded(roster, 1, Options { max_scores: 500 }, output)

  expect "{report.stop} after {report.orders} orders" == "separated after 60 orders"
  expect report.ranked().map(share => "{share}")
    == ["press: 55.00 ± 5.25", "laser: 32.50 ± 4.15", "saw: 12.50 ± 5.57", "radio: 0.00 ± 0.00"]
}

test "the shop's exact shares take 16 scores" {
  roster = Roster.flat(["laser", "saw", "press", "radio"])
  report = unseeded(roster, exactly, output)

  expect roster.price() == 16
  expect "{report.stop} after {report.subsets_scored} scores" == "exact after 16 scores"
  expect report.ranked().map(share => "{share}")
    == ["press: 55.00 ± 0.00", "laser: 35.00 ± 0.00", "saw: 10.00 ± 0.00", "radio: 0.00 ± 0.00"]

  expect unseeded(roster, Options { ..exactly, max_pairs: 1 }, output) == report
  expect unseeded(roster, Options { ..exactly, min_pairs: 0, leaders: 2 }, output) == report
  expect unseeded(roster, Options { ..exactly, max_scores: 16 }, output) == report
}

test "the shop's whole shares are its exact ones" {
  roster = Roster.flat(["laser", "saw", "press", "radio"])
  whole = unseeded(roster, exactly, output).whole_shares(roster)

  expect whole.shares.map(share => "{share}") == ["laser: 35", "saw: 10", "press: 55", "radio: 0"]
  expect whole.teams.is_empty()
  expect whole.share("saw")?.amount == 10 and whole.share("drill") is none
}

test "a sampled report gives the same whole shares each time, with no score or random number" {
  roster = Roster.flat(["laser", "saw", "press", "radio"])
  var rng = random.new(1), scored = 0, drawn = 0
  report = credit.estimate(
    roster,
    subset => {
      scored += 1
      output(subset)
    },
    n => {
      drawn += 1
      rng.below(n)
    },
    Options { max_scores: 500, max_pairs: 11 },
  )

  calls = (scored, drawn)
  whole = report.whole_shares(roster)
  expect whole.shares.map(share => share.amount) == [33, 12, 55, 0]
  expect report.whole_shares(roster) == whole and (scored, drawn) == calls
  expect report.orders == 22 and report.shares.map(share => share.total) == [720, 260, 1_220, 0]
  expect "{report.shares[0]}" == "laser: 32.73 ± 7.32"
}

test "the taxi's whole cents pay the whole fare" {
  roster = Roster.flat(["ana", "ben", "cy"])
  report = unseeded(roster, exactly, riders => runway(riders, [1_000, 1_600, 2_500]))

  expect report.shares.map(share => "{share}")
    == ["ana: 333.33 ± 0.00", "ben: 633.33 ± 0.00", "cy: 1533.33 ± 0.00"]
  expect report.whole_shares(roster).shares.map(bill => "{bill}")
    == ["ana: 334", "ben: 633", "cy: 1533"]
}
