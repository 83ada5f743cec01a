# credit

When features, machines or campaigns work together, it's hard to say how much each one added. This Stet package gives each contributor a share of the joint result.

You tell it what any subset of the contributors would score. It adds them one at a time, in random orders, and averages what each one adds on joining. That estimates its Shapley value. It stops when the leader is clear or the budget is spent, and it can also give exact shares and whole numbers that add up.

## A first run
Make a program with `stet new shop tool empty`, and in its folder run `stet add PATH/TO/credit local/credit`. Put this in src/main.stet, and run it with `stet run`.

```stet
import local/credit { Options, Roster, Subset }
import random

// Parts made in an hour. The slower stage sets the pace.
fn output(running: Subset) -> Int {
  cut = (if running.has("laser") { 90 } else { 0 }) + (if running.has("saw") { 40 } else { 0 })
  if running.has("press") { min(cut, 100) } else { 0 }
}

fn main() {
  roster = Roster.flat(["laser", "saw", "press", "radio"])
  var rng = random.new(1)
  report = credit.estimate(roster, output, n => rng.below(n), Options { max_scores: 500 })

  Console.print("{report.stop} after {report.orders} orders")
  for share in report.ranked() { Console.print("{share}") }
}
```
```text
separated after 60 orders
press: 55.00 ± 5.25
laser: 32.50 ± 4.15
saw: 12.50 ± 5.57
radio: 0.00 ± 0.00
```

The four shares add up to the 100 parts that the shop makes. The run says `separated` because the press's error range lies wholly above the others.

`estimate` needs three things from you:
- **A roster** names the contributors. To put them in teams, which can nest, write `Roster.new([:one("tv"), :team("online", [:one("search"), :one("email")])])`. A repeated name fails with `DuplicateName`.
- **A score function** returns any Int for a `Subset`, which has `has(name)`, `names()` and `size()`. `has_index(i)` and `indexes()` are faster, and go by position in `roster.names`. Asking about someone who isn't a contributor panics. Your function may use ports, and its failures come back to you.
- **A source of random numbers** returns one from 0 to `n - 1`, or the run fails with `BadRandomNumber`. The same numbers give the same report.

The report has `shares` for the contributors and `teams` for the teams, and `share(name)` finds either. Its `stop` is `:separated`, `:scores_spent`, `:pairs_spent` or `:exact`. Each share is exactly `total / orders`, and `value()` is the nearest float. Its error range runs from `low()` to `high()`. `stet doc credit` lists the rest.

## Options
Each order is walked forward and in reverse, and the two make a *pair*.

| Option | Default | Meaning |
|-|-|-|
| `max_scores` | 2,000,000 | The most subsets to score, or `none` for no limit. The default covers 1,000 pairs of 1,000 contributors. |
| `max_pairs` | 1,000 | The most pairs to count. |
| `range_width` | 4.0 | How many standard errors an error range reaches on each side. |
| `leaders` | 1 | The run stops once this many contributors have ranges wholly above all the others'. They may overlap each other. With 0, it uses the whole budget. |
| `min_pairs` | 5 for each contributor, and at least 30 | The pairs to count before stopping for the leaders. A number that you give is used as given. |
| `method` | `:sampled` | `:exact` gives exact shares or refuses. `:auto` is exact if it can be, and otherwise samples. |

## Continuing a run
To carry on with a larger budget, or after your score function has failed, make a `Sampler.new(roster)` and call its `run(score, below, options)` as often as you like. It keeps every score and order, so always give it the same score function. The limits count all its runs together, and the runs may mix methods. demo/main.stet shows one, with nested teams.

A run fails with `BudgetTooSmall`, before it scores anything, if `max_scores` can't cover its first pair or an exact run. A pair takes two scores for each contributor. One retry is enough: run that sampler again with `max_scores` set to the failure's `needed`. But for an exact run, the retry may then fail with `TooLargeForExact`, and a `needed` above 2^56 is too large for `max_scores` to hold. Without teams, the first happens from 43 contributors, and the second from 57.

## Exact shares
With `Options { method: :exact }`, each share is the mean over every order that keeps teammates adjacent. The run draws no random numbers, and its only limit is `max_scores`. The shop's exact shares are 55, 35, 10 and 0.

`roster.price()` says how many scores that takes. Without teams, each contributor doubles it, so the shop takes 16, and the default budget covers 20 contributors. Teams make it far cheaper: 64 contributors in four departments, each of four teams of four, take 14,800. If an Int can't hold the price, it's `none`. Then, or if an Int can't hold the shares' denominator, the run fails with `TooLargeForExact`.

## Whole shares
To bill or pay whole cents, call `report.whole_shares(roster)`. Each share goes to its nearest whole number, with a tie going away from zero. If those wouldn't add up, as few contributors as possible are rounded the other way. So a taxi fare of 2,500 cents whose shares are 333⅓, 633⅓ and 1,533⅓ is billed as 334, 633 and 1,533.

Pass the roster that the report came from, or an equal one. A roster with other contributors or teams panics, even if the amounts would be the same. If you store a report and rebuild it by hand, keep its `team_spans` too, which say who was in each team.

## Warnings and limits
- **Only the stop tells you that a share is exact.** A sampled share also prints ± 0.00 if its gains haven't varied yet, and sampled whole shares show no errors at all. If a bill mustn't depend on the seed, check for `:exact`, above all with `:auto`.
- **Teams change the answer.** Teammates join one after another, so the shares estimate the Owen value, which is the Shapley value among the teams and then within each.
- **A few pairs give ranges that are too narrow.** After one pair they're infinite, but in one game they held the true share in only 78% of runs after 2 pairs, 96% after 5 and 99.9% after 30.
- **`:separated` can be wrong.** Default runs told two tied leaders apart about 4 times in 1,000. Rare gains are worse, since no sample can rule out one that it hasn't seen. Among 100 contributors, the default minimum almost always finds a leader that only gains when it joins first. But 65% of runs were wrong when that leader was in a team of 50, and 82% when the gain needed two particular contributors to come first. Raise `min_pairs` and the budget for such gains, and only lower it if you know there are none.
- **Above 200 contributors, a default run never says `:separated`,** since its minimum is then over 1,000 pairs. Set `max_pairs` to at least five times the number of contributors. From about 450, also set `max_scores` to ten times the square of their number.
- **Memory grows with the roster,** since every subset that's scored is kept. A default run took 350 MB with 1,000 contributors, 2.1 GB with 8,000 and 8 GB with 32,000. An exact run of 24 without teams took 1 GB. Lower `max_scores` to use less.
- **Only the stack limits how deeply teams nest.** 100,000 levels worked, and a million panicked. `whole_shares` panicked at 350,000 levels that each added a contributor.

## What's proved
The compiler proves these for any roster, budget and mix of methods, however a sampler's earlier runs ended. They don't rule out a panic or a call that never ends.
- The shares add up to exactly the full score minus the empty score, and each team's is the sum of its members'.
- The report's full and empty scores are your function's, and a contributor that never changes the score gets exactly zero.
- A roster has just the contributors and teams that you listed. Every order has each contributor once, with teammates adjacent.
- No subset is scored twice, unless its score failed. The score function is only reached through one helper, and it's only tested that this calls it once.
- A run keeps to `max_scores` and `max_pairs`, and only says that one is spent if it is.
- A report that says `:exact` has precisely the mean gains, and has scored just the roster's price. An exact run is never stopped by its budget, and one that's refused has changed nothing.
- A report that says `:separated` has its minimum of pairs, and the leaders' ranges are apart from everyone else's. Each range reaches `range_width` of the reported standard errors. That doesn't say that they're the true leaders.
- A roster is refused just when it repeats a name. If your score function can't fail and your numbers are in range, a run fails only for a budget that's too small, or as too large for `:exact`.
- A retry with `needed`, and the other options the same, never fails with `BudgetTooSmall`.
- Whole shares add up, in all and in each team, and each is less than one away from its fraction. They're the nearest numbers whenever those add up. A run's report never gives them for a roster with other contributors or teams.
- A subset's `has`, `has_index` and `indexes` are right, `share(name)` finds the right share, and `ranked()` puts the largest first.

The proofs cover score and random functions that edit nothing and use no ports, the demo's functions, and stand-ins that give any sequence of scores, failures and numbers. To try proving a rule for your own, repeat its claim on the function that calls the package, as in `claim if succeeds { result.adds_up() }`. The prover may not find that proof, and for the shop above it doesn't.

If either function does edit something, as `n => rng.below(n)` does, or uses a port, less is proved. The end scores, the zeros and the exact means are then proved of the scores that the sampler kept, which are every answer that your function gave. That a number in range is never refused is then only tested.

## What's only tested
- Every allowed order is equally likely, a sampled share is the mean of its gains, and its standard error is right.
- A continued run has the same shares as an unbroken one.
- A run stops as soon as it may, rounding doesn't part ranges that touch, and the defaults do what this page says.
- `needed` is the least budget that would do, and pays for the whole first pair.
- `:auto` is exact whenever it can be. No roster whose price fits the default budget is too large for exact shares.
- When the nearest whole numbers don't add up, the right contributors are rounded the other way. Every run's report gives the same whole shares, without a panic, for any roster that matches.
- `value()`, `low()`, `high()`, printed shares, and a subset's `names()` and `size()` are right. Ties in `ranked()` keep the roster's order.

The options' ranges, and any indexes and arithmetic that aren't proved safe, are checked as the code runs. Totals have 128 bits, so scores can span the whole of Int.

NOTES.md has the finer rules, and AGENTS.md says where the code and tests are.
