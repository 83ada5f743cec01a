# Reviews

## 2027-01-08, at e9277dd

### Bugs
1. **After a failed exact run, `BudgetTooSmall` can name a budget that's still too small.**
   - *Input:* Make a `Sampler` for six contributors without teams. Run it with `method: :exact` and a score that gives 14 answers and then fails. Then run it with `max_scores: 11`, the score `subset.size()`, and `below` from `random.new(1)`.
   - *Right answer:* `BudgetTooSmall { needed: 22 }`, for the 14 scores so far and the 8 that the first pair lacks. TICKET.md and NOTES.md say that `needed` "is the scores so far, plus those that the pair lacks", and README.md that it "covers that pair".
   - *What it did:* It failed with `needed: 12`, which is less than the 14 already scored. A retry with `max_scores: 12` was refused again, now with `needed: 22`, and one with 22 worked. `:auto` does the same. So do four contributors with 10 answers and a limit of 7, which are told 8 and then 13. Both first limits are below two scores for each contributor. No share was wrong and nothing was lost, but a caller that retries once with `needed` fails.

### For the owner to decide
README.md or NOTES.md names each of these gaps. I tried them, and they could hurt a user.
- **Whole shares aren't always the nearest numbers,** though the ticket says so. 100 cents among three equals gives 34, 33 and 33, so that the bills add up. This is the open question in NOTES.md.
- **A default run can name the wrong leader, with no error showing.** Of 100 contributors, the first 50 are a team. The first scores 1,000,000 when alone, and the last always adds 10, so their true shares are about 392 and 10. With 139 of 200 seeds, the run said `:separated` with the wrong leader, as in `10.00 ± 0.00` against `0.00 ± 0.00`.
- **With `:auto`, bills can depend on the seed, and whole shares don't show it.** Take 21 taxi riders, whose fares alone are 1,000, 2,000 and so on to 21,000 cents. That's one rider too many for a default exact run. Seeds 1 to 3 billed the last 3,668, 3,705 and 3,726, where the exact share is about 3,645. Only the report's `stop` tells.
- **A wrong roster that happens to fit changes the bills without warning,** though the ticket says that the same report always gives the same whole shares. Of a, b, c and d, let team t hold a and b. Score 101 if a or b is in, and 101 more if c or d is. The exact report gives 50, 51, 50 and 51. Asked with a roster whose t holds b and c, it gives 50, 50, 51 and 51, so the real team's members pay 100 of its 101.
- **A sampler that's given another score function answers from its old scores.** After an exact run with 10 for each member, one with 20 for each still reported 10, as `:exact`.
- **The default limit doesn't bound memory.** A default run took 2.1 GB with 8,000 contributors. With 100,000, a single pair took 3.2 GB, and the limit allows ten.
- **Very deep teams run out of stack,** though every report should get whole shares. With a contributor at each level, a hand-built report got them at 300,000 levels and panicked at 350,000. No real roster is likely to be that deep.

### What else I tried, and found right
I used a separate program that adds the package with `stet add`.
- 20,000 random games of up to seven contributors, against a model in exact fractions that lists every order and every rounding. They had nested, empty and one-member teams, many ties, scores at both ends of Int, and both methods. I compared shares, errors, `value()`, printed shares, prices, counts of scores, separated leaders and whole shares. In 5,564 of them, somebody had to leave their nearest number.
- README.md's shop and taxi programs, and names that are empty, hold a newline or differ only in how an accent is encoded.
- Whole shares from real runs: 20 contributors exactly, 100,000 sampled, 60,000 levels of teams inside tasks, and 600,000 levels of one-part teams. Also 5,000 tied leaders among 10,000, with huge scores. The timed runs took seconds at most.
