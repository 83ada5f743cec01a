// A program that uses the package. It splits a shop's weekly sales among its campaigns.

import credit { Options, Report, Roster, Sampler, Subset }
import random

// The sales in a week when only these campaigns run. The billboard makes no difference.
fn sales(running: Subset) -> Int {
  var visitors = 10_000
  if running.has("tv") { visitors += 9_000 }
  if running.has("search") {
    visitors += if running.has("tv") { 11_000 } else { 7_000 }
  }

  if running.has("social") { visitors += 6_000 }

  percent_who_buy = if running.has("email") { 5 } else { 4 }
  stock = 1_400
  min(visitors * percent_who_buy / 100, stock)
}

fn print_report(report: Report) {
  reason = match report.stop {
    :separated => "The leader is clear"
    :scores_spent | :pairs_spent => "The budget is spent"
    :exact => "The shares are exact"
  }

  Console.print("{reason} after {report.orders} orders and {report.subsets_scored} scores.")
  for share in report.ranked() { Console.print("  {share}") }
  for team in report.teams { Console.print("  team {team}") }
}

fn main() {
  roster = Roster.new([
    :team("offline", [:one("tv"), :one("billboard")]),
    :team("online", [:team("paid", [:one("search"), :one("social")]), :one("email")]),
  ])

  var sampler = Sampler.new(roster), rng = random.new(1)
  rough = sampler.run(sales, n => rng.below(n), Options { max_pairs: 5 })
  Console.print("The campaigns add {rough.full_score - rough.empty_score} sales.")
  print_report(rough)

  // This run keeps the first one's orders and scores.
  print_report(sampler.run(sales, n => rng.below(n)))
}
