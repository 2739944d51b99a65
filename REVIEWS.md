# Reviews

## 2027-01-08, at 812e2fc
Unless a case says otherwise, the tick is 100 ns, each batch has 25 ns of overhead, the options are the defaults, and the readings are exact. Rates are over seeds counted from 0.

### For the owner to decide
These fall within limits that README.md or NOTES.md names, but could hurt a user.
- **Work left for the next batch is charged to the rival.** The candidates are old and new, and the baseline is old. Both take 100 ns a call, but new leaves 50 ns a call for whichever batch runs next, as garbage might. new is named the fastest in 194 of 200, and every check passes. Seed 0 calls it improved, at 0.757 (0.649 to 0.887).
- **A slow call that's rarer than the run isn't seen.** new takes 1 ms, and 500 ms more on every 500th call, which is twice a baseline of 1 ms. It's "1.000 (1.000 to 1.000), equivalent", and passes. The report doesn't say that it measured only 352 calls.
- **Vanished work can pass a check.** Behind an overhead of 50 to 80 us, work that vanished after calibration won and passed in 182 of 1,000 with 2 blocks, 116 with 5, and 9 with 30.
- **A fixed overhead can cost the report.** Calls of 10 ns with a 5 ms flush on every 38th always get one behind 199 us of overhead. Behind 200 us, 72 of 200 are `:unmeasurable`. With 1% jitter, none is.

### Tried, and found sound
- README.md's three programs, built outside the package and run on the real clock.
- The forecast and a change of blocks: against starting with that many, too late, and with a forecast too large to count. Recording each batch twice.
- The least and largest confidence, margin, tick, seed and `min_batch_ns`, the largest `max_calls`, and readings near an Int's limit. Equal costs, a cost exactly at the margin, and an understated tick.
- Empty, long, duplicate and non-ASCII names, and one with a line break, which the report prints as it is.
- Student's t against an outside reference, from 1 to 2,000,000 degrees of freedom.
- 1,000,000 blocks, and 301 candidates, each in under a second.

## 2027-01-08, at 75bc188
The candidates are old and new, the baseline is old, and the other options are the defaults.

### For the owner to decide
- **Suggested blocks that can't help.** The tick is 1 ms, and readings have no overhead and are rounded down to a tick. Both candidates take 1,100 ns a call in calibration, and an eighth of that afterward, which NOTES.md allows. new reads "1.000 (0.929 to 1.077), undecided", and 277 blocks are suggested. That run gives the same range and suggests 2,552, which gives the same range and suggests 23,498. The suggestion follows the ticket's formula, but README.md says that calibration keeps the ticks from outweighing the margin.

### Tried, and found sound
- Equal candidates on simulated machines with steady drift, a long warm-up, a sudden halving of speed, throttling for 50 ms in every 100, stalls behind unequal batch sizes, and heavy-tailed noise. With 2, 3 and 12 candidates and 7 to 30 blocks, at most 58 of 1,000 got a false winner, whether the seed varied or stayed at its default.
- Identical arithmetic on the real clock, including a tick of 1 ns with `min_batch_ns` at 0 and at 20 us. Those got 1 and 8 false winners in 200.
