# Notes

## Open questions
None.

## Rules that must always hold
They cover every method, and any mix of methods on one sampler.
1. The shares add up to exactly the full score minus the empty score, wherever the run stopped. A team's share is exactly the sum of its members'. Both go for whole shares too.
2. A contributor that never changes the score gets exactly zero.
3. Every order has each contributor once, and teammates are next to each other at every level.
4. No subset is scored twice, in all of a sampler's runs together.
5. A run never spends more than its budget. It never scores more subsets than its limit, whether that was given or left out.
6. A run only says that the leaders are separated if nobody else's error range reaches theirs. One that just touches reaches.
7. A run never says that the leaders are separated before its minimum of pairs, whether that was given or left out.
8. A report that says `exact` gives everyone precisely their mean gain over all the orders that rule 3 allows, with no rounding.
9. An exact run is either refused before any score, or never stopped by its budget. Once it finishes, the subsets scored number exactly the roster's price.
10. Each contributor's and each team's whole share is less than one away from its exact fraction.
11. The same report always gives the same whole shares, whatever roster is passed. If it can't, it's refused.
12. After `BudgetTooSmall`, running that sampler again with `max_scores` set to `needed`, and the other options the same, never fails with `BudgetTooSmall`.

## Other rules
The owner has settled these:
- The leaders are the top `leaders` contributors, and they're clearly separated once each of their error ranges lies wholly above everyone else's. They needn't be separated from each other, and teams aren't ranked.
- Shares that are too large for a float to tell apart can be separated by their exact totals. So where `value()` is the same for both, which takes shares of about 2^53 times their gap, `low()` and `high()` needn't show the gap. Everywhere else they do.
- The budget counts both subsets scored and pairs of orders. Scores alone wouldn't do, since a small roster soon has every subset cached, and would never spend them.
- An order doesn't count if the budget ends during its reverse. The two count together, since the standard error is measured over pairs.
- The defaults of `min_pairs` and `max_scores` are those in README.md, with the limits that it gives: rarer gains can still fool a run, and memory still grows with the roster.
- Whole shares must add up, which comes before the nearest number. A whole share is the whole number nearest its fraction, with a tie going away from zero, unless a report's nearest numbers would break rule 1. Then, of the answers that keep rules 1 and 10, it gets the one that moves the fewest contributors off their nearest numbers, then the fewest teams, then leaves the contributors closest to their fractions in total, and then moves those listed first. Teams with the same members count once there, and a team of one contributor doesn't count.
- A run's report gives whole shares only for a roster with that run's contributors and teams, in the same order, and the same contributors in each team. It may have been built separately. Any other roster panics, even if the amounts would have been the same.
- A sampled run that can't afford its sampler's first pair fails with `BudgetTooSmall` before any score. If that pair lacks some subsets, `needed` is the scores so far plus those that it lacks, however small `max_scores` was. The run may draw its order, and then keeps it for the next.
- Otherwise, a limit below two scores for each contributor is refused, and `needed` is that many, or 1 for an empty roster. A sampler with no scores is refused without drawing a random number.

The rest:
- Names are compared byte for byte, and a team can't have a contributor's name.
- A roster or a team may be empty. An empty team's share is zero.
- A call of the score function that fails gave no score, so it spends no budget, and that subset may be asked for again.
- A run goes on after `max_scores` is reached for as long as its orders need only cached subsets.
- If `leaders` is the whole roster or more, there's nobody to separate them from, and the run uses its budget.
- Ranges count as touching if the space between them is at most a billionth of their two margins, since rounding could have made it.
- A bad random number loses only the order that was being drawn. The next run draws a new one from the start.
- A run that's refused for its budget only draws an order if a failed exact run has scored some of the price, and no order has been drawn yet. If it's then given a bad random number, it fails with `BadRandomNumber` instead.
- A share is printed to the nearest hundredth of its exact fraction. A tie goes away from zero, and 0.00 has no sign.
- An exact report's `orders` is 1 for a lone contributor or nobody. For a roster or team of k parts, it's the least common multiple of 1 to k, times the least common multiple of what its parts would have. Empty teams aren't counted as parts.
- A roster's fractions are too large for exact shares just when an Int can't hold that number.
- `auto` chooses by the roster and `max_scores` alone, whatever is cached. If it samples with `max_scores` `none`, it has no limit.
- Two rosters that differ only in where an empty team sits among the contributors, or inside which team, both fit a report, as long as the teams come in the same order.
- A report that was built or edited so that it doesn't add up gets the same panic as a wrong roster.
