// Sampled runs that carry on after a spent budget or a failure.

import credit { BadRandomNumber, Options, Sampler, Subset }
import random
import ../src/helpers { Offline, roster_of }
import ./games { arbitrary_score, noisy_ladder, numbered, patternless, seeded }

const whole_run = Options { max_pairs: 12 }

test "raising the budget a score at a time gives the same as one run" {
  var sampler = Sampler.new(numbered(6)), rng = random.new(1)
  for limit in 12..=64 {
    options = Options { ..whole_run, max_scores: limit }
    report = sampler.run(patternless, n => rng.below(n), options)
    expect report == seeded(numbered(6), 1, options, patternless)
  }
}

test "a failed score loses no work, and repeats none" {
  expected = seeded(numbered(5), 1, whole_run, patternless)
  failing_call = each(0..expected.subsets_scored)

  var sampler = Sampler.new(numbered(5)), rng = random.new(1), scored = 0
  expect sampler.run(
    subset => {
      if scored == failing_call { fail Offline {} }
      scored += 1
      patternless(subset)
    },
    n => rng.below(n),
    whole_run,
  ) fails Offline {}

  report = sampler.run(
    subset => {
      scored += 1
      patternless(subset)
    },
    n => rng.below(n),
    whole_run,
  )
  expect report == expected and scored == expected.subsets_scored
}

test "a budget that's already spent returns what's known" {
  var sampler = Sampler.new(numbered(6)), rng = random.new(1)
  first = sampler.run(patternless, n => rng.below(n), whole_run)
  again = sampler.run(_ => panic("scored"), _ => panic("drew"), Options { max_pairs: 1 })
  expect again == first
}

test "a bad random number loses only the order that was being drawn" {
  roster = roster_of([:one, :team([:one, :team([:one, :one]), :one]), :team([]), :one])
  numbers_per_order = 6
  bad_call = each(0..numbers_per_order * whole_run.max_pairs)

  var sampler = Sampler.new(roster), call = -1
  expect sampler.run(patternless, n => {
    call += 1
    if call == bad_call { n } else { number_at(call, n) }
  }, whole_run) fails BadRandomNumber { .. }

  continued = run_from(edit sampler, bad_call - bad_call % numbers_per_order)
  var unbroken = Sampler.new(roster)
  expected = run_from(edit unbroken, 0)
  expect continued == expected
}

// Random numbers that can be replayed from any call.
fn number_at(call: Int, limit: Int) -> Int { arbitrary_score([], call).floor_mod(limit) }

fn run_from(edit sampler: Sampler, first_call: Int) -> credit.Report {
  var call = first_call - 1
  sampler.run(patternless, n => {
    call += 1
    number_at(call, n)
  }, whole_run)
}

test "separated leaders are judged again by the next run's options" {
  roster = roster_of([:team([:one, :one]), :team([:one, :team([:one, :one])]), :one])
  seed = each(0..10)
  var sampler = Sampler.new(roster), rng = random.new(seed), orders = 0, range_width = 1.0
  for _ in 0..4 {
    options = Options { range_width, min_pairs: 5 }
    report = sampler.run(s => noisy_ladder(s, 200, seed), n => rng.below(n), options)
    expect report == seeded(roster, seed, options, s => noisy_ladder(s, 200, seed))
    expect report.stop == :separated and report.orders > orders
    orders = report.orders

    // The next run's ranges are just wide enough for the top two to touch.
    [first, second, ..] = report.ranked() else never
    range_width = (first.value() - second.value()) / (first.standard_error + second.standard_error)
  }
}
