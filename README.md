# credit

A Stet package that estimates each contributor's share of a joint result. It adds the contributors in random orders and their reverses, and averages what each one adds on joining, which estimates its Shapley value. It stops when the leaders are clearly separated or the budget is spent. If the budget can pay for them, it can give [exact shares](#exact-shares) instead. Either kind can be turned into [whole numbers](#whole-shares) that still add up.

Add it to your program with `stet add PATH/TO/credit local/credit`.

```stet
import local/credit { Options, Roster, Subset }
import random

// Parts made in an hour. The slower stage sets the pace.
fn output(running: Subset) -> Int {
  cut = (if running.has("laser") { 90 } else { 0 }) + (if running.has("saw") { 40 } else { 0 })
  if running.has("press") { min(cut, 100) } else { 0 }
}

fn main() {
  roster = Roster.flat(["laser", "saw", "press", "radio"])
  var rng = random.new(1)
  report = credit.estimate(roster, output, n => rng.below(n), Options { max_scores: 500 })

  Console.print("{report.stop} after {report.orders} orders")
  for share in report.ranked() { Console.print("{share}") }
}
```
```text
separated after 60 orders
press: 55.00 ± 5.25
laser: 32.50 ± 4.15
saw: 12.50 ± 5.57
radio: 0.00 ± 0.00
```

demo/main.stet is a longer example, with nested teams and a run that's continued.

## What you supply
- **Contributors,** by `Roster.flat(names)`, or in teams by `Roster.new([:one("tv"), :team("online", [:one("search"), :one("email")])])`. Teams can hold teams. A repeated name fails with `DuplicateName`.
- **A score,** which is any Int, for a `Subset`. That has `has(name)`, `names()` and `size()`, and for speed `has_index(i)` and `indexes()`, which go by position in `roster.names`. Asking about someone who isn't a contributor panics. The function may use ports, and its failures come back to you.
- **Random numbers,** as a function that returns one from 0 to `n - 1`. Any other number fails with `BadRandomNumber`. The same numbers give the same report.

| Option | Default | Meaning |
|-|-|-|
| `max_scores` | 2,000,000 | The most subsets to score, or `none` for no limit. The default never cuts short 1,000 pairs of up to 1,000 contributors. The first pair takes two for each contributor, and a smaller budget fails with `BudgetTooSmall`, as the default does above a million contributors. |
| `max_pairs` | 1,000 | The most pairs to count. A pair is an order and its reverse. |
| `range_width` | 4.0 | How many standard errors an error range reaches on each side. |
| `leaders` | 1 | Stop once this many contributors have ranges wholly above all the others'. With 0, the whole budget is used. |
| `min_pairs` | 5 for each contributor, or 30 if that's more | The pairs to count before stopping for that. Contributors inside teams count, and teams don't. A number that you give is used as given, and `none` means the default. |
| `method` | `:sampled` | `:sampled` walks random orders. `:exact` gives exact shares, or refuses. `:auto` acts as `:exact` if that wouldn't be refused, and otherwise as `:sampled`. With `max_scores: none`, it makes that choice as if the limit were 2,000,000. |

## What you get
A `Report` has `shares` for the contributors and `teams` for the teams, with `ranked()` and `share(name)` to find them. `stop` is `:separated`, `:scores_spent`, `:pairs_spent` or `:exact`. It also has `empty_score`, `full_score`, `orders` and `subsets_scored`, and `team_spans`, which records who was in each team.

A `Share` is exactly `total / orders`, in whole numbers. `value()` is the nearest float to that, `standard_error` is its uncertainty, and `low()` and `high()` are `margin` below and above it.

To go on with a larger budget, or after your score function has failed, make a `Sampler.new(roster)` and call its `run(score, below, options)` again with the same score function. It keeps every score and order. The limits count all its runs together.

**After `BudgetTooSmall`, one retry is enough.** Run that sampler again with `max_scores` set to `needed`, and the other options the same. The refused run scores nothing. For a sampled run, `needed` is one of these:
- If the sampler has counted no pair, and its first pair lacks some subsets, it's the scores so far plus those that the pair lacks, however small `max_scores` was. After a failed exact run, that depends on the order, so the refused run may draw one, and keeps it for the next run.
- Otherwise it's two scores for each contributor, and any limit below that is refused. A sampler with no scores is refused without drawing a random number.

## Exact shares
An exact share is a contributor's mean gain over every order that keeps teammates adjacent, so it doesn't change with the seed. For the shop above:

```stet
report = credit.estimate(roster, output, _ => 0, Options { method: :exact })

Console.print("{report.stop} after {report.subsets_scored} scores")
for share in report.ranked() { Console.print("{share}") }
```
```text
exact after 16 scores
press: 55.00 ± 0.00
laser: 35.00 ± 0.00
saw: 10.00 ± 0.00
radio: 0.00 ± 0.00
```

**Only the stop tells an exact ± 0.00 from a lucky one.** A sampled share prints the same if its gains haven't varied yet, so check for `:exact`, above all with `:auto`.

An exact run draws no random numbers, and ignores `max_pairs`, `min_pairs` and `leaders`. A share is still `total / orders`, but `orders` is a common denominator that depends only on the roster, and needn't be the number of orders.

It scores just the subsets that begin some allowed order, including nobody and everyone. Their number is the roster's *price*, which `roster.price()` gives without scoring, or `none` if an Int can't hold it. Empty teams and teams of one add nothing.

| Roster | Price |
|-|-:|
| The shop's 4, without teams | 16 |
| The demo's 5, in its teams | 20 |
| 15 without teams | 32,768 |
| 20 without teams | 1,048,576 |
| 21 without teams, which is over the default limit | 2,097,152 |
| 63 without teams | none |
| 64 in four departments, each of four teams of four | 14,800 |
| 1,024 in pairs, pairs of pairs, and so on | 699,052 |

With a trivial score, the 1,024 took a second, and the 20 took 5 seconds and under 100 MB. With no limit, 24 without teams took 84 seconds and 1 GB.

A refusal comes before any score, and leaves a sampler unchanged. You get the first of these that applies:
1. `TooLargeForExact`, if the roster has no price.
2. `BudgetTooSmall`, with the price as `needed`, if that's above `max_scores`, whatever is cached.
3. `TooLargeForExact`, if an Int can't hold the denominator. That never happens at a price of 2,000,000 or less. Without teams, it takes 43 contributors.

A `Sampler` can mix methods, with one cache and one budget of scores. An exact run pays only for the subsets that are missing, and its report is the same whatever ran before. If your score fails, the failure comes back, under `:auto` too, and the scores so far are kept. A later sampled run carries on from the sampled orders alone.

## Whole shares
To bill or pay whole cents, ask any report for its `whole_shares(roster)`, with the roster that it came from. That scores nothing, draws no random numbers and uses no floats.

```stet
import local/credit { Options, Roster, Subset }

// Three riders share a taxi along one road. The farthest stop sets the fare, in cents.
fn fare(riders: Subset) -> Int {
  alone = [1_000, 1_600, 2_500]
  riders.indexes().map(rider => alone[rider]).max() else 0
}

fn main() {
  roster = Roster.flat(["ana", "ben", "cy"])
  report = credit.estimate(roster, fare, _ => 0, Options { method: :exact })

  for bill in report.whole_shares(roster).shares { Console.print("{bill}") }
}
```
```text
ana: 334
ben: 633
cy: 1533
```

A `WholeShares` has `shares` and `teams`, in the report's order, and `share(name)`, which gives `none` for an unknown name. Each `WholeShare` has a `name` and an `amount`, which is an i128, since a share can be larger than any Int.

- **A share goes to the nearest whole number,** with a tie going away from zero, as long as those add up.
- **They always add up** to `full_score - empty_score`, and a team's is always the sum of its members'. Above, the fractions are 333⅓, 633⅓ and 1,533⅓, whose nearest numbers would leave a cent of the fare unpaid. In such a report, as few contributors as possible are rounded the other way, and then as few teams. After that it's those closest to halfway, and then those listed first.
- **Each is less than one away from its fraction,** for teams too. So a share that's already whole, such as zero, never changes.
- **A sampled report's whole shares are still estimates.** They're as uncertain as its fractions, though they show no errors, and another seed may give others. If a bill mustn't depend on the seed, check that the report says `:exact`.

**Any other roster panics,** even if the amounts would have been the same, so an old report can't be billed with rearranged teams. The roster has to have the run's contributors and teams, in the same order, and the same contributors in each team. An equal one that you build afresh will do. If you store a report and rebuild it by hand, store its `team_spans` too. For a report of your own, they're the roster's `team_spans()`.

Asking costs little beside the run: with 100,000 contributors, it took under a tenth of a second.

## Reading the results
- **Teams change the answer.** Teammates join one after another, so the shares estimate the Owen value, which is the Shapley value among the teams and then within each.
- **Errors only reflect the orders that were seen.** A contributor that matters in very few orders can show an error of zero until one comes up. After just one pair, every error is infinite. After a few, the ranges are too narrow: in one game, the default range held the true share in 78% of runs after 2 pairs, 96% after 5 and 99.9% after 30.
- **Separation is statistical, and rare gains can fool it.** With the defaults, two tied leaders whose gains vary in every few orders were told apart in about 4 of 1,000 runs. Without teams, the default `min_pairs` almost always sees a gain that only comes when a contributor joins first. With 100 contributors and such a leader, 240 of 1,000 runs separated it and the rest spent their budget, while with `min_pairs: 30`, 545 called another the separated leader. But no sample can rule out a gain that it hasn't seen. Where the gain needed two particular contributors to be the first two, 82% of default runs were wrong. For gains that rare, raise `min_pairs`, and the budget beyond it.
- **Teams can make a gain rarer,** and the default minimum doesn't allow for that. A contributor only joins first if its team does, and it's first in its team. With such a leader in a team of 50 of the 100, 65% of default runs were wrong.
- **To get `:separated` sooner,** give a smaller `min_pairs`, such as 30. That's only safe if you know that no large gain is rare.
- **Above 200 contributors, a default run spends its budget and never says `:separated`,** since the minimum is then more than 1,000 pairs, and is never cut down to fit. Set `max_pairs` to at least five times the number of contributors, and to more if the gains vary. From about 450 contributors, raise `max_scores` too, or set it to `none`: each pair takes up to two scores for each contributor, so the minimum takes up to ten times the square of their number. Or give a smaller `min_pairs`, at the risk above.
- **Memory still grows with the roster.** The cache never shrinks, and each subset in it takes a bit for each contributor, plus the table's overhead. The default `max_scores` bounds the number of subsets, and not their size. With a trivial score, a default run took a second and 350 MB with 1,000 contributors, 2.1 GB with 8,000, and 8 GB with 32,000. Lower `max_scores` to use less. With `none`, memory grows as the square of the roster: 8,000 contributors would take about 17 GB for 1,000 pairs.

## What's proved
These hold for any roster, budget and mix of methods. They cover each run of a `Sampler`, however its earlier runs ended, and so `estimate` too, which just runs a new one. They don't rule out a panic or a call that never ends, and the notes after the list say which score and random functions they cover. Most of the claims are in credit.stet, and those about several calls are in proved.stet.
- **The shares add up.** A report has a share for each contributor, and as fractions they add up to exactly `full_score - empty_score`. Each team's share is exactly the sum of its members'.
- **The end scores are yours.** `empty_score` and `full_score` are what your score function gives for nobody and for everyone.
- **A contributor that never changes the score gets exactly zero.**
- **Teammates stay adjacent.** A roster has just the contributors and teams that you listed. Every order that's walked, forward or reversed, has each contributor once, and each of those teams in one unbroken stretch.
- **No subset is scored twice,** in all of a sampler's runs together, though one whose score failed may be asked for again. The score function is only reached through the cache's one helper, `ask`. That `ask` calls it just once is only tested.
- **The budget is kept.** A run never takes the count of subsets scored past `max_scores`, or of pairs past `max_pairs`, and only says that one is spent if it is. If you leave `max_scores` out, that limit is 2,000,000.
- **Exact means exact.** If a report says `:exact`, each contributor's fraction is precisely its mean gain over all the orders that keep teammates adjacent, each counted once. Every error and margin is zero. A `:sampled` run never says `:exact`.
- **An exact run costs its price.** The price is the number of subsets that begin some allowed order, and is `none` just when an Int can't hold that. No run of any method scores another subset. An `:exact` run is never stopped by its budget, and when it finishes, the subsets scored number exactly the price. It draws no order and leaves the sampled ones alone, and if it's refused, it has scored nothing and changed nothing.
- **Separated means apart.** If a report says `:separated`, it has at least its minimum of pairs, whether you gave `min_pairs` or left it out, and each leader is ahead of everyone who isn't a leader by more than their two margins, as floats. Its `low()` is above their `high()` too, unless the two shares are so large that `value()` is the same for both. The leaders needn't be apart from each other. Each contributor's and team's margin is `range_width` times its reported `standard_error`. That those errors are right is only tested, and none of this says that the leaders are the true ones.
- **Valid input isn't refused.** A roster is refused just when it repeats a name. With a score function that can't fail and numbers that are in range, a `:sampled` or `:auto` run fails only if `max_scores` can't cover one pair. An `:exact` run fails with `BudgetTooSmall` just when it has a price above `max_scores`, and otherwise only as too large. Which rosters are too large is only tested.
- **`needed` is enough.** After `BudgetTooSmall`, a run of that sampler with `max_scores` set to `needed`, and the other options the same, never fails with `BudgetTooSmall`. That `needed` is the least that would do, and that it pays for the whole first pair, is only tested.
- **A `Subset` shows the right members,** by `has`, `has_index` and `indexes`.
- **Shares are found and ranked rightly.** `share(name)` gives the contributor or team with just that name, if there is one. `ranked()` has each contributor once, by exact total from the largest down.
- **Whole shares add up, and stay close.** There's one for each contributor and team, in the roster's order. The contributors' add up to exactly `full_score - empty_score`, and each team's is the sum of its members'. Each is less than one away from its fraction, so none has the opposite sign. If the nearest whole numbers already add up, in all and in each team, every contributor and team gets its nearest. `share(name)` finds them as it does in a report. The compiler checks that asking uses no port, so the same report and roster always give the same answer.
- **A report isn't billed with the wrong roster.** If a run's report gives whole shares for a roster, that roster has the run's contributors and teams, in the same order, and the same contributors in each team. That every such roster is accepted, and gets the same whole shares, is only tested.

The proofs cover score and random functions that edit nothing and use no ports, the demo's functions, and stand-ins that give any sequence of scores, failures and numbers. To prove a rule for your own functions, repeat its claim on the function that calls the package, as in `claim if succeeds { result.adds_up() }`.

Some rules speak of what your functions return. Those are only proved in full if both functions edit nothing and use no ports, and a sampler is always given the same score function. **A real source of random numbers doesn't qualify:** `n => rng.below(n)` edits `rng`. Where a function doesn't qualify:
- The end scores, the zero for a contributor that never changes the score, and the exact means are proved of the scores in the cache, which has every answer that your score function gave.
- That a random number in range is never refused is only tested.

## What's only tested
- That no roster at a price of 2,000,000 or less is too large for exact shares, by a search of every shape with a model of the denominator. That `:auto` is exact whenever it may be, and that an exact `orders` depends only on the roster.
- That in a mix of methods and failed scores, each report has the shares of an unbroken run, and a limit is refused just when it's below the `needed` that's described above.
- That each sampled share is the mean of what was added on joining. Continued runs are compared with a plain sampler, with nested teams, spent budgets, failed scores and bad random numbers, and with unbroken runs.
- That every allowed order is equally likely, and that the shares and their errors agree with the exact values from listing every order.
- That the default minimum finds a leader that only gains when it joins first, and that the default limit covers 1,000 pairs of 1,000 contributors.
- That a run stops as soon as it has its minimum of pairs and its leaders are separated, and that rounding in the errors doesn't part ranges that really touch, which is compared with exact arithmetic.
- What `low()`, `high()` and a subset's `names()` and `size()` return, and that ties in `ranked()` keep the roster's order.
- That `value()` is the nearest float to a share, and that a printed share is the nearest hundredth, at every size.
- Who is rounded the other way when the nearest whole numbers don't add up, which is compared with a search of every rounding. That every run's report gets its whole shares without a panic, with scores across the whole of Int.

## What's checked as it runs
The options' ranges are checked, and so are the names and positions that you ask a `Subset` about, and that a report adds up and fits the roster that you give `whole_shares`. So are indexes, lookups in the cache and arithmetic, where they aren't proved. Totals have 128 bits, so scores can span the whole of Int. A `Share` that you build yourself needs at least one order. Only the stack limits how deeply teams nest: 100,000 levels worked, and a million panicked. Where every level adds a contributor, `whole_shares` can run out of it before a run does: 300,000 levels worked and 350,000 panicked, though a run that deep would need about 30 GB.
