# Reviews

## 2027-01-09, at 7667b90
**No bug was found.**

### For the owner to decide
**The policy's own errors can reverse a verdict, and the report gives no warning.** README.md names this gap, and SPEC.md asks for a simple policy, so it isn't counted as a bug. But `--played` now tells a person that they blundered. These were checked against perfect play, worked out exactly, and more trials don't help.
- **The right play is called a mistake.** `1,0,0,2,0,1 2,0,1,2,0,0 3-1 --played 4/off` prints "which was a mistake and cost 2.11%". With perfect play it's the best play, and wins 68.15% against the top play's 66.33%. In 42 of 2,160 random close races with three to six checkers a side and a choice of plays, or about one in 50, the perfect play would be called a mistake.
- **The wrong side is called ahead.** `2,0,0,0,0,2 2,0,0,1,0,1 2-1` prints "The opponent is ahead, and wins 52.41% of the games", with a margin of ±0.78%. With perfect play the player is ahead, and wins 52.89%.
- **A share is far outside its margin.** `1,0,3,0,0,0 1,0,0,1,0,1 2-1` prints 33.41% ±0.10%, and perfect play gives 26.25%. No race with up to eight checkers a side has a larger error in its top play's chance. Larger races weren't compared with perfect play.

Should the report say that its verdicts assume the simple policy, or should the policy be stronger?

The open question in NOTES.md still stands. The program does as it says there.

### What was tried
- About 155,000 random commands with a roll, and 23,000 without, were checked against a separate model that works out the policy's exact chances. They had 1 to 15 checkers a side, 1 to 5,000,000 trials (including both sides of a batch, a block and the first round), and the lowest and highest seeds.
  - Every list of plays was right. Under the policy, the wrong side was never called ahead, and no play that was as good as the top one was called beaten by it.
  - The top play's exact chance was within its margin in 96.7% of 45,000 runs with random seeds and at least 1,000 trials.
  - The reports with and without a roll always agreed on that roll's play and its rivals.
- Each of those with a roll was run again with `--played`, once with a play from its table and once with random moves. The line agreed with the row, nothing above it changed, and just the right moves were accepted.
- The 16 given cases, badly written and oversized sides, rolls, plays and options, bytes that aren't UTF-8, repeated options, and a full disk.
- The longest race, lopsided races, and the most trials on clear and forced races. All were quick. One core printed the same as four.
- The other gaps that NOTES.md names, which do no harm. With 16 trials, even a certain win is too close to separate from a certain loss. `6/5 5/4 4/3 3/2 2/1` is accepted for a 4-1, but the line shows which play it was taken for.
