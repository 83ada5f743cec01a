# Notes

## Open questions
None.

## Rules that must always hold
They cover every method, and any mix of methods on one sampler.
1. The shares add up to exactly the full score minus the empty score, wherever the run stopped. A team's share is exactly the sum of its members'. Both go for whole shares too.
2. A contributor that never changes the score gets exactly zero.
3. Every order has each contributor once, and teammates are next to each other at every level.
4. No subset is scored twice, in all of a sampler's runs together.
5. A run never spends more than its budget, whether its limits were given or left out.
6. A run only says that the leaders are separated if nobody else's error range reaches or touches theirs. Ranges touch if the space between them is at most a billionth of their two margins. `low()` and `high()` show the gap too, unless two shares are so large that `value()` is the same for both, and then their exact totals decide.
7. A run never says that the leaders are separated before its minimum of pairs, whether that was given or left out.
8. A report that says `exact` gives everyone precisely their mean gain over all the orders that rule 3 allows, with no rounding.
9. An exact run is either refused before any score, or never stopped by its budget. Once it finishes, the subsets scored number exactly the roster's price.
10. Each contributor's and each team's whole share is less than one away from its exact fraction.
11. A report gives the same whole shares with every roster that fits it, and panics with any other. A roster fits if it has the run's contributors and teams, in the same order, and the same contributors in each team, wherever that leaves an empty team. None fits a report that was built or edited so that it doesn't add up.
12. After `BudgetTooSmall`, running that sampler again with `max_scores` set to `needed`, and the other options the same, never fails with `BudgetTooSmall`. A limit is refused just when it's below `needed`, which doesn't depend on the limit:
    - For an exact run, it's the roster's price, whatever is cached.
    - If the sampler has counted no pair, and its first pair lacks some subsets, it's the scores so far plus those that the pair lacks.
    - Otherwise it's two scores for each contributor, or 1 for an empty roster.

## Other rules
Rosters:
- Names are compared byte for byte, and a team can't have a contributor's name.
- A roster or a team may be empty. An empty team's share is zero.

Sampled runs:
- An order doesn't count if the budget ends during its reverse, since the standard error is measured over pairs. The next run finishes that pair.
- A call of the score function that fails spends no budget.
- A run goes on after `max_scores` is reached for as long as its orders need only cached subsets.
- Teams are never leaders. If `leaders` is the whole roster or more, there's nobody to separate them from, and the run uses its budget.
- A bad random number loses only the order that was being drawn. The next run draws a new one from the start.
- A run that's refused for its budget only draws an order if a failed exact run has scored some of the price, and no order has been drawn yet. It keeps that order for the next run. If it's given a bad random number, it fails with `BadRandomNumber` instead.

Exact runs:
- An exact run is refused for the first of these that applies: `TooLargeForExact` if an Int can't hold the price, `BudgetTooSmall`, and `TooLargeForExact` if an Int can't hold the report's `orders`.
- An exact report's `orders` is 1 for a lone contributor or nobody. For a roster or team of k parts, it's the least common multiple of 1 to k, times the least common multiple of what its parts would have. Empty teams aren't counted as parts.
- Empty teams and teams of one add nothing to the price.
- An exact report is the same whatever ran before it on that sampler, and a later sampled run carries on from the sampled orders alone.
- `auto` chooses by the roster and `max_scores` alone, whatever is cached. With `max_scores: none`, it chooses as if the limit were the default, and then has no limit. A score that fails in its exact run fails the run, and doesn't make it sample.

Shares:
- A share is printed to the nearest hundredth of its exact fraction. A tie goes away from zero, and 0.00 has no sign.
- A `Share` that's built by hand needs at least one order.
- Where the nearest whole numbers don't add up, the whole shares are those that keep rules 1 and 10 and move the fewest contributors off their nearest numbers, then the fewest teams, then leave the contributors closest to their fractions in total, and then move those listed first. Teams with the same members count once there, and a team of one contributor doesn't count.
