# Notes

## Open questions
None.

## Rules that must always hold
1. Within a completed block of rounds, every candidate occupies every position equally often.
2. Calibration readings never enter the final estimate.
3. No winner is named while the ratio's interval includes a tie.
4. The planned number of rounds never depends on who is ahead. So it can't change once a measured reading has been recorded.
5. No candidate is measured in batches that were too brief for the clock. That goes for its measured batches as well as its calibration: if even one of its long batches or blocks turns out too brief, there's no report.
6. A fixed overhead on each batch doesn't count toward the cost of a call.
7. No reading is counted twice, or for a batch that wasn't asked for.
8. Every `max_calls` that's allowed lets each candidate's measured batches vary in size.
9. A candidate is called disturbed only if its work showed in over three quarters of the blocks, and no candidate is unmeasurable.
10. A check passes only if every cost was timed, and no candidate's range against the baseline reaches above 1 + margin.
11. A regressed candidate always loses its pair with the baseline, and an improved one always wins it.
12. Without a baseline there's no check, and the margin has no effect. With one, which candidate it is changes no batch, range, winner or refusal.
13. A comparison whose blocks were changed gets the same batches and the same report as one that had that many from the start, given the same readings.
14. A refused change of blocks leaves the comparison as it was.
15. There's no forecast until every candidate is calibrated, and once there is one, it stays the same.
16. When all the candidates are within a factor of four of each other, in calibrated size and in time per call, they're measured at the same sizes.
17. Sharing sizes never shrinks a candidate's own, and no batch exceeds `max_calls`.

## Other rules
- The cost per call is the mean, and no reading is dropped as an outlier, since a rare slow call may be the candidate's own work. So a busy machine widens the ranges.
- The time per call that decides whether candidates are alike includes the batches' overhead, and a factor of exactly four is alike.
- A candidate whose batches never outgrow the clock, or that has its sixth overrun, ends the comparison at once, with an error that names it. A trial at the largest sizes that `max_calls` allows is never an overrun, so those keep their five attempts.
- No candidate is calibrated again. One that speeds up more than tenfold after calibration may fall under 10 ticks, and be refused.
- A cost that noise makes negative is reported as 0, unless that candidate would win a pair, and then the report is refused. If both costs of a pair are 0, their ratio is 1, with a range from 0 to infinity.
- If several candidates are unmeasurable, the error names the first that had a brief batch or block, or else the first of them. If several are disturbed, it names the first.
- A candidate's ratio to itself is exactly 1.
- A printed pair has the costlier candidate on top, with enough digits to show that a winner's range excludes 1.
- A comparison is refused if an Int can't count its rounds.
- The measured rounds take at most half as long again, on average, as they would with up to half a short batch of extra calls. The owner accepts the false winners that remain for periodic slow calls in short batches of under eight calls.
- A baseline's name has to match exactly. At the start, too few candidates, a duplicate name and too many rounds are refused first, then an unknown baseline, and then a margin that's too fine.
- A margin that's out of range is refused even without a baseline.
- An untimed cost that would win a pair gets no report, and so no finding. Only one that wins no pair is found undecided.
- A printed finding has the baseline as its divisor. Its numbers have three decimals, or the fewest more at which neither end rounds to the same number as 1 + margin does, unless it equals that limit.
- The margin is printed as a percentage rounded to two decimals, and suggested blocks are printed without commas.
- Asking for the number of blocks that a comparison already has changes nothing, so it's never too late for that.
- A change of blocks that's both too large and too late is refused as too large.
- The blocks of a comparison that ended in calibration can still be changed, and it stays ended.
- A forecast is only too large to count if an Int can't hold the forecast itself, whatever its readings add up to.
