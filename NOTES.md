# Notes

## Open questions
- Is "cost per call" the mean or the typical cost? It's taken to be the mean, and no reading is dropped as an outlier, since a rare slow call may be the candidate's own work. So a busy machine widens the ranges.
- What should happen to a candidate whose batches never outgrow the clock? It ends the comparison with an error that names it. Its work was probably optimized away, and it would otherwise win.
- How brief is too brief, once calibration is over? It's taken to be under 10 ticks, a tenth of calibration's least, so that a candidate can speed up tenfold as it warms. One that speeds up more may get that same error, and isn't calibrated again.
- Should a winner be reported if stalls have swamped its cost? It's refused, with that same error, since vanished work looks much the same. One stall in a short batch is enough, if it outlasts all of that candidate's measured work and the candidate still wins. With the defaults and a rival ten times as slow, a pause of 500 ms at a random batch loses about 1 report in 4. The alternative is to name it, with a cost of 0 and a wide range.
- Should one brief batch or block cost the whole report? Rule 5 says so. That also refuses up to 2% of comparisons with a sound candidate whose calls take under a tick or, at random, milliseconds. The alternative is to refuse only if most blocks are too brief, since the ranges already allow for the clock.
- How sure must it be that a winner's cost isn't only noise? Its range has to exclude 0, or its work has to show in over three quarters of the blocks. Vanished work gets past that in about 2% of noisy comparisons, or 11% with 3 blocks. A stricter test would refuse more sound candidates.
- Should `max_calls` have to be at least 5? It may be 4, and then batch sizes can't vary, so a slow call that comes every 5 or 10 calls can skew the cost and name a false winner.

## Rules that must always hold
1. Within a completed block of rounds, every candidate occupies every position equally often.
2. Calibration readings never enter the final estimate.
3. No winner is named while the ratio's interval includes a tie.
4. The planned number of rounds never depends on who is ahead.
5. No candidate is measured in batches that were too brief for the clock. That goes for its measured batches as well as its calibration: if they turn out too brief, there's no report.
6. A fixed overhead on each batch doesn't count toward the cost of a call.
7. No reading is counted twice, or for a batch that wasn't asked for.

## Other rules
- A cost that noise makes negative is reported as 0, unless that candidate would win a pair, and then the report is refused. If both costs of a pair are 0, their ratio is 1, with a range from 0 to infinity.
- A candidate's ratio to itself is exactly 1.
- A printed pair has the costlier candidate on top, with enough digits to show that a winner's range excludes 1.
- A comparison is refused if an Int can't count its rounds.
