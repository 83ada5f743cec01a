# Reviews

## 2027-01-08, at e9277dd

### Bugs
1. **After a failed exact run, `BudgetTooSmall` can name a budget that's still too small.**
   - *Input:* Make a `Sampler` for six contributors without teams. Run it with `method: :exact` and a score that gives 14 answers and then fails. Then run it with `max_scores: 11`, the score `subset.size()`, and `below` from `random.new(1)`.
   - *Right answer:* `BudgetTooSmall { needed: 22 }`, for the 14 scores so far and the 8 that the first pair lacks. TICKET.md and NOTES.md say that `needed` "is the scores so far, plus those that the pair lacks", and README.md that it "covers that pair".
   - *What it did:* It failed with `needed: 12`, which is less than the 14 already scored. A retry with `max_scores: 12` was refused again, now with `needed: 22`, and one with 22 worked. `:auto` does the same. So do four contributors with 10 answers and a limit of 7, which are told 8 and then 13. Both first limits are below two scores for each contributor. No share was wrong and nothing was lost, but a caller that retries once with `needed` fails.

### For the owner to decide
README.md or NOTES.md names each of these gaps. I tried them, and they could hurt a user.
- **Whole shares aren't always the nearest numbers,** though the ticket says so. 100 cents among three equals gives 34, 33 and 33, so that the bills add up. This is the open question in NOTES.md.
- **A default run can name the wrong leader, with no error showing.** Of 100 contributors, the first 50 are a team. The first scores 1,000,000 when alone, and the last always adds 10, so their true shares are about 392 and 10. With 139 of 200 seeds, the run said `:separated` with the wrong leader, as in `10.00 ± 0.00` against `0.00 ± 0.00`.
- **With `:auto`, bills can depend on the seed, and whole shares don't show it.** Take 21 taxi riders, whose fares alone are 1,000, 2,000 and so on to 21,000 cents. That's one rider too many for a default exact run. Seeds 1 to 3 billed the last 3,668, 3,705 and 3,726, where the exact share is about 3,645. Only the report's `stop` tells.
- **A wrong roster that happens to fit changes the bills without warning,** though the ticket says that the same report always gives the same whole shares. Of a, b, c and d, let team t hold a and b. Score 101 if a or b is in, and 101 more if c or d is. The exact report gives 50, 51, 50 and 51. Asked with a roster whose t holds b and c, it gives 50, 50, 51 and 51, so the real team's members pay 100 of its 101.
- **A sampler that's given another score function answers from its old scores.** After an exact run with 10 for each member, one with 20 for each still reported 10, as `:exact`.
- **The default limit doesn't bound memory.** A default run took 2.1 GB with 8,000 contributors. With 100,000, a single pair took 3.2 GB, and the limit allows ten.
- **Very deep teams run out of stack,** though every report should get whole shares. With a contributor at each level, a hand-built report got them at 300,000 levels and panicked at 350,000. No real roster is likely to be that deep.

### What else I tried, and found right
I used a separate program that adds the package with `stet add`.
- 20,000 random games of up to seven contributors, against a model in exact fractions that lists every order and every rounding. They had nested, empty and one-member teams, many ties, scores at both ends of Int, and both methods. I compared shares, errors, `value()`, printed shares, prices, counts of scores, separated leaders and whole shares. In 5,564 of them, somebody had to leave their nearest number.
- README.md's shop and taxi programs, and names that are empty, hold a newline or differ only in how an accent is encoded.
- Whole shares from real runs: 20 contributors exactly, 100,000 sampled, 60,000 levels of teams inside tasks, and 600,000 levels of one-part teams. Also 5,000 tied leaders among 10,000, with huge scores. The timed runs took seconds at most.

## 2027-01-08, second review, at 8beafed

### Bugs
I found no new one. The code hasn't changed since the review above, so its bug is still open.

### For the owner to decide
README.md names both of these gaps. Each count is over `random.new(1)` to `random.new(1000)`.
- **A run that names the right leaders can still show a wrong share as ± 0.00.** Take the Security Council: five members have 7 votes, ten have 1, and 39 votes score 2,145. The ten are each owed 4. With `leaders: 5`, every run said `:separated` with the right five, and every one gave some member a wrong share with a margin of zero. With the defaults, 221 did. A small budget does the same in a game without rare gains: of six taxi riders whose fares alone are 1,000 to 6,000, with `max_pairs: 5` and `leaders: 0`, 261 runs had such a share. Someone who bills from these reports gets no warning but the `stop`.
- **A rare gain can fool a default run on a small roster too,** where an exact run would take just 64 scores. Of c0 to c5, c0 always adds 100, and the subset of just c1 and c2 scores 100,000. Seed 23 said `:separated` after 60 orders, with c0 first at `100.00 ± 0.00`. Its exact share is the lowest, -1,566.67, and c1 and c2 each have 3,333.33. 13 runs were wrongly separated, and 85 with ten contributors.

### What else I tried, and found right
I used separate programs that add the package with `stet add`.
- **Samplers with a history.** 12,300 random samplers had 55,768 runs in all, which mixed the three methods, failed scores, bad random numbers, and limits that rose and fell. Rosters had up to 13 contributors, or 63 to 65, or 127 to 129. A model in exact fractions agreed on every stop, failure, share, error, and count of scores and draws. Up to 13 contributors, a search agreed on every whole share. The model copies the package's shuffle, the order in which an exact run asks, and the early refusal behind the open bug, so it doesn't check those.
- **Scores with effects.** Scores that print, read a file or run an `estimate` of their own, four runs in tasks at once, and a copied sampler. A sampler that was cut off three times by a deadline ended with the report of an unbroken run.
- **Many ties.** 1,000 default runs each of majority, unanimity, two-key, glove and taxi games, with 3, 4, 6 and 12 contributors, against their exact shares. None separated tied leaders or named a wrong one.
- **A caller's release and proofs.** README.md's first example released in 23 seconds, and its advice to repeat `adds_up()` as a claim works. A caller with nine calls of `estimate` or `run` and three claims also released, but its first `stet prove` took five minutes on a busy machine.
- **Times.** Exact runs of eight shapes, at prices up to 1,673,900, took under 2 seconds each. Sampled runs with 2,000 levels of teams, 20,000 empty teams or ten million pairs took under 7. With 1,000 tied contributors, `leaders` made no difference. Two calls are slow on large rosters: a score that calls `names()` took a default run of 1,000 from 1 second to 21, and finding each of 100,000 whole shares by name took 20.
