# Notes

## Open questions
None.

## Rules that must always hold
1. Within a completed block of rounds, every candidate occupies every position equally often.
2. Calibration readings never enter the final estimate.
3. No winner is named while the ratio's interval includes a tie.
4. The planned number of rounds never depends on who is ahead. So it can't change once a measured reading has been recorded.
5. A change of blocks gives the batches and the report of a comparison that had that many from the start, given the same readings. One that's refused changes nothing.
6. No reading is counted twice, or for a batch that wasn't asked for.
7. A fixed overhead on each batch doesn't count toward the cost of a call.
8. No candidate is measured in batches that were too brief for the clock. If even one of its long batches or blocks turns out too brief after calibration, there's no report.
9. No batch exceeds `max_calls`, and every `max_calls` that's allowed lets each candidate's measured batches vary in size.
10. When all the candidates are within a factor of four of each other, in calibrated size and in time per call, they're measured at the same sizes. Sharing sizes never shrinks a candidate's own.
11. A candidate is called disturbed only if its work showed in over three quarters of the blocks, and no candidate is unmeasurable.
12. A check passes only if every cost was timed, and no candidate's range against the baseline reaches above 1 + margin.
13. A regressed candidate always loses its pair with the baseline, and an improved one always wins it.
14. Without a baseline there's no check, and the margin has no effect. With one, which candidate it is changes no batch, range, winner or refusal.
15. There's no forecast until every candidate is calibrated, and once there is one, it stays the same.

## Other rules
- At the start, too few candidates, a duplicate name and more rounds than an Int can count are refused first, then a baseline that isn't exactly a candidate's name, and then a margin that's too fine. A margin that's out of range is refused even without a baseline.
- A candidate that's unmeasurable in calibration ends the comparison at once. Its blocks can still be changed, and it stays ended.
- A trial at the largest sizes that `max_calls` allows is never an overrun.
- No candidate is calibrated again. One that speeds up more than tenfold after calibration may fall under 10 ticks, and be refused.
- The time per call that decides whether candidates are alike includes the batches' overhead, and a factor of exactly four is alike.
- The measured rounds take at most half as long again, on average, as they would with up to half a short batch of extra calls.
- The cost per call is the mean, and no reading is dropped as an outlier, since a rare slow call may be the candidate's own work. So a busy machine widens the ranges.
- In a report, a cost that noise made negative is 0. If both costs of a pair are 0, their ratio is 1, with a range from 0 to infinity. A candidate's ratio to itself is exactly 1.
- If several candidates are unmeasurable, the error names the first that had a brief batch or block, or else the first of them. If several are disturbed, it names the first.
- A printed pair has the costlier candidate on top, with enough digits to show that a winner's range excludes 1.
- A printed finding has the baseline as its divisor. Its numbers have three decimals, or the fewest more at which neither end rounds to the same number as 1 + margin does, unless it equals that limit. The margin is printed as a percentage with two decimals, and suggested blocks have no commas.
