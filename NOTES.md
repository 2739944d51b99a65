# Notes

## Open questions
- Should batch sizes vary by more when they're small? With one or two calls in a short batch, a round adds at most one, and some periods of slow calls then stay nearly in step with the blocks. With the default options, a writer whose calls take 1 ms, and which flushes for 5 ms on every 11th, gets a false winner against its equal in up to 24% of comparisons, depending on its first flush. With a period of 22 it's up to 15%. It's left so, since a cure would change the batches and reports that callers get today.

## Rules that must always hold
1. Within a completed block of rounds, every candidate occupies every position equally often.
2. Calibration readings never enter the final estimate.
3. No winner is named while the ratio's interval includes a tie.
4. The planned number of rounds never depends on who is ahead.
5. No candidate is measured in batches that were too brief for the clock. That goes for its measured batches as well as its calibration: if even one of its long batches or blocks turns out too brief, there's no report.
6. A fixed overhead on each batch doesn't count toward the cost of a call.
7. No reading is counted twice, or for a batch that wasn't asked for.
8. Every `max_calls` that's allowed lets each candidate's measured batches vary in size.
9. A candidate is called disturbed only if its work showed in over three quarters of the blocks, and no candidate is unmeasurable.

## Other rules
- The cost per call is the mean, and no reading is dropped as an outlier, since a rare slow call may be the candidate's own work. So a busy machine widens the ranges.
- A candidate whose batches never outgrow the clock ends the comparison at once, with an error that names it.
- No candidate is calibrated again. One that speeds up more than tenfold after calibration may fall under 10 ticks, and be refused.
- A cost that noise makes negative is reported as 0, unless that candidate would win a pair, and then the report is refused. If both costs of a pair are 0, their ratio is 1, with a range from 0 to infinity.
- If several candidates are unmeasurable, the error names the first that had a brief batch or block, or else the first of them. If several are disturbed, it names the first.
- A candidate's ratio to itself is exactly 1.
- A printed pair has the costlier candidate on top, with enough digits to show that a winner's range excludes 1.
- A comparison is refused if an Int can't count its rounds.
