# Notes

## Open questions
- Is "cost per call" the mean or the typical cost? It's taken to be the mean, and no reading is dropped as an outlier, since a rare slow call may be the candidate's own work. So a busy machine widens the ranges.
- What should happen to a candidate whose batches never outgrow the clock? It ends the comparison with an error that names it. Its work was probably optimized away, and it would otherwise win.
- How brief is too brief, once calibration is over? It's taken to be under 10 ticks, a tenth of calibration's least, so that a candidate can speed up tenfold as it warms. One that speeds up more may get that same error, and isn't calibrated again. So, rarely, may a sound one, if stalls in its short batches would make it the winner at no cost.

## Rules that must always hold
1. Within a completed block of rounds, every candidate occupies every position equally often.
2. Calibration readings never enter the final estimate.
3. No winner is named while the ratio's interval includes a tie.
4. The planned number of rounds never depends on who is ahead.
5. No candidate is measured in batches that were too brief for the clock. That goes for its measured batches as well as its calibration: if they turn out too brief, there's no report.
6. A fixed overhead on each batch doesn't count toward the cost of a call.
7. No reading is counted twice, or for a batch that wasn't asked for.

## Other rules
- A cost that noise makes negative is reported as 0, unless that candidate would win a pair, and then the report is refused. If both costs of a pair are 0, their ratio is 1, with a range from 0 to infinity.
- A candidate's ratio to itself is exactly 1.
- A printed pair has the costlier candidate on top, with enough digits to show that a winner's range excludes 1.
- A comparison is refused if an Int can't count its rounds.
