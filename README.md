# credit

A Stet package that estimates each contributor's share of a joint result. It adds the contributors in random orders and their reverses, and averages what each one adds on joining, which estimates its Shapley value. It stops when the leaders are clearly separated or the budget is spent.

Add it to your program with `stet add PATH/TO/credit local/credit`.

```stet
import local/credit { Options, Roster, Subset }
import random

// Parts made in an hour. The slower stage sets the pace.
fn output(running: Subset) -> Int {
  cut = (if running.has("laser") { 90 } else { 0 }) + (if running.has("saw") { 40 } else { 0 })
  if running.has("press") { min(cut, 100) } else { 0 }
}

fn main() {
  roster = Roster.flat(["laser", "saw", "press", "radio"])
  var rng = random.new(1)
  report = credit.estimate(roster, output, n => rng.below(n), Options { max_scores: 500 })

  Console.print("{report.stop} after {report.orders} orders")
  for share in report.ranked() { Console.print("{share}") }
}
```
```text
separated after 60 orders
press: 55.00 ± 5.25
laser: 32.50 ± 4.15
saw: 12.50 ± 5.57
radio: 0.00 ± 0.00
```

demo/main.stet is a longer example, with nested teams and a run that's continued.

## What you supply
- **Contributors,** by `Roster.flat(names)`, or in teams by `Roster.new([:one("tv"), :team("online", [:one("search"), :one("email")])])`. Teams can hold teams. A repeated name fails with `DuplicateName`.
- **A score,** which is any Int, for a `Subset`. That has `has(name)`, `names()` and `size()`, and for speed `has_index(i)` and `indexes()`, which go by position in `roster.names`. Asking about someone who isn't a contributor panics. The function may use ports, and its failures come back to you.
- **Random numbers,** as a function that returns one from 0 to `n - 1`. Any other number fails with `BadRandomNumber`. The same numbers give the same report.

| Option | Default | Meaning |
|-|-|-|
| `max_scores` | none | The most subsets to score. The first pair takes two for each contributor, and a smaller budget fails with `BudgetTooSmall`. |
| `max_pairs` | 1,000 | The most pairs to count. A pair is an order and its reverse. |
| `range_width` | 4.0 | How many standard errors an error range reaches on each side. |
| `leaders` | 1 | Stop once this many contributors have ranges wholly above all the others'. With 0, the whole budget is used. |
| `min_pairs` | 30 | The pairs to count before stopping for that. |

## What you get
A `Report` has `shares` for the contributors and `teams` for the teams, with `ranked()` and `share(name)` to find them. `stop` is `:separated`, `:scores_spent` or `:pairs_spent`. It also has `empty_score`, `full_score`, `orders` and `subsets_scored`.

A `Share` is exactly `total / orders`, in whole numbers. `value()` rounds that to a float, `standard_error` is its uncertainty, and `low()` and `high()` are `margin` below and above it.

To go on with a larger budget, or after your score function has failed, make a `Sampler.new(roster)` and call its `run(score, below, options)` again with the same score function. It keeps every score and order. The limits count all its runs together.

## Reading the results
- **Teams change the answer.** Teammates join one after another, so the shares estimate the Owen value, which is the Shapley value among the teams and then within each.
- **Errors only reflect the orders that were seen.** A contributor that matters in very few orders can show an error of zero until one comes up, so raise `min_pairs` if you expect that. After just one pair, every error is infinite.
- **Separation is statistical.** With the defaults, two leaders that were really tied were told apart in 33 of 10,000 runs.
- **The cache never shrinks.** With a trivial score, 1,000 pairs of 1,000 contributors took a second and 350 MB for two million subsets. Each subset takes a bit for each contributor, plus the table's overhead, so `max_scores` also bounds memory.

## What's proved
These hold for any roster and budget, in every call that returns. They're checked for score and random functions that have no effects, and for the demo's.
- A report has a share for each contributor, and as fractions they add up to exactly the full score minus the empty score.
- A contributor gets exactly zero if adding it never changes the score, among the subsets that were scored.
- Every order that's walked, forward or reversed, has each contributor once and each of the roster's teams adjacent. That the roster has just the teams that you listed is only tested.
- The cache never asks for a score that it holds, keeps each one that it's given, and never grows past `max_scores`. That no call of your score function bypasses the cache is only tested.
- A run never takes the count of pairs past `max_pairs`.

## What's only tested
- That valid input gives a report, that a `Subset` shows the right members, and that a team's share is the sum of its members'.
- That every allowed order is equally likely, and that the shares and their errors agree with the exact values from listing every order.
- When a run stops for its leaders, and that a continued run gives the same report as an unbroken one.

Indexes and arithmetic are checked as it runs, where they aren't proved. Totals have 128 bits, so scores can span the whole of Int. Only the stack limits how deeply teams nest, and 10,000 levels have been run.
