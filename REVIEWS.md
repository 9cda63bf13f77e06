# Reviews

## 2027-01-09, at 7667b90
**No bug was found.**

### For the owner to decide
**The policy's own errors can reverse a verdict, and the report gives no warning.** README.md names this gap, and SPEC.md asks for a simple policy, so it isn't counted as a bug. But `--played` now tells a person that they blundered. These were checked against perfect play, worked out exactly, and more trials don't help.
- **The right play is called a mistake.** `1,0,0,2,0,1 2,0,1,2,0,0 3-1 --played 4/off` prints "which was a mistake and cost 2.11%". With perfect play it's the best play, and wins 68.15% against the top play's 66.33%. In 42 of 2,160 random close races with three to six checkers a side and a choice of plays, or about one in 50, the perfect play would be called a mistake.
- **The wrong side is called ahead.** `2,0,0,0,0,2 2,0,0,1,0,1 2-1` prints "The opponent is ahead, and wins 52.41% of the games", with a margin of ±0.78%. With perfect play the player is ahead, and wins 52.89%.
- **A share is far outside its margin.** `1,0,3,0,0,0 1,0,0,1,0,1 2-1` prints 33.41% ±0.10%, and perfect play gives 26.25%. No race with up to eight checkers a side has a larger error in its top play's chance. Larger races weren't compared with perfect play.

Should the report say that its verdicts assume the simple policy, or should the policy be stronger?

The open question in NOTES.md still stands. The program does as it says there.

### What was tried
- About 155,000 random commands with a roll, and 23,000 without, were checked against a separate model that works out the policy's exact chances. They had 1 to 15 checkers a side, 1 to 5,000,000 trials (including both sides of a batch, a block and the first round), and the lowest and highest seeds.
  - Every list of plays was right. Under the policy, the wrong side was never called ahead, and no play that was as good as the top one was called beaten by it.
  - The top play's exact chance was within its margin in 96.7% of 45,000 runs with random seeds and at least 1,000 trials.
  - The reports with and without a roll always agreed on that roll's play and its rivals.
- Each of those with a roll was run again with `--played`, once with a play from its table and once with random moves. The line agreed with the row, nothing above it changed, and just the right moves were accepted.
- The 16 given cases, badly written and oversized sides, rolls, plays and options, bytes that aren't UTF-8, repeated options, and a full disk.
- The longest race, lopsided races, and the most trials on clear and forced races. All were quick. One core printed the same as four.
- The other gaps that NOTES.md names, which do no harm. With 16 trials, even a certain win is too close to separate from a certain loss. `6/5 5/4 4/3 3/2 2/1` is accepted for a 4-1, but the line shows which play it was taken for.

## 2027-01-09, a second review, at 3efafc7
**No bug was found.** This looked where the review above didn't.

### For the owner to decide
**The policy reverses verdicts more often in large races than in small ones.** This is the gap above, so it's the same question, and isn't counted as a bug. README.md only gives figures for up to eight checkers a side. Here 20,000 random races with 9 to 15 a side, and a chance of 20% to 80%, were compared with perfect play, which was worked out for every pair of positions.
- **The right play is called a mistake** in about one in 28 races with a choice of plays (678 of 18,801), even if it's the obvious one. `2,3,1,1,1,1 4,1,1,1,1,1 5-3 --played "5/off 3/off"` prints "which was a mistake and cost 0.20%". With perfect play, taking two checkers off is best, and wins 71.88% against 69.45% for the top play, `5/off 6/3`. More trials don't help.
- **The wrong side is called ahead** in about one in 110 of the races where a side is named (176 of 19,863). `3,10,2,0,0,0 0,0,4,1,1,4 5-2` prints "The player is ahead, and wins 50.38% of the games", with a margin of ±0.14%. With perfect play the player wins 46.74%. With no ROLL, it happened in 30 of 4,627 races.
- **Perfect play's chance is outside the top play's margin** in 39% of the races. The error was 0.6 percentage points on average, and 4 at worst.

The open question in NOTES.md still stands.

### What was tried
- **Every byte of the report.** A separate program threw the same dice, played one game at a time, and worked out each figure without floating point. It matched about 115,000 reports with a roll and `--played`, and 10,000 without a roll, with up to 2,500,000 trials. That covers the rounding of Wins, Margin, Behind, Luck and the cost, the order of the rows, and about 400 rounds in which a play came back. No case came up in which a play was held below one that had beaten it (rule 6), so that rests on its proof and tests.
- **Other builds.** Those reports came from the release that README.md says to build, and again from a build without AVX-512, on one to four cores. Four commands also printed the same in a development build, and under valgrind, which found nothing.
- **Billions of games.** In 32 races whose best two plays tie exactly under the policy but win different games, five billion trials never separated them, and the share was right to 0.01%. A race that's 50.005% before the roll was given to the right side after two billion games, though the line then reads "is ahead, and wins 50.00%".
- **The slowest input.** A search of about 15,000 commands for slow ones found 0.1 s with the usual trials. With a hundred million it found 0.3 s for a 1-1, and 2 s with no ROLL. Seven large commands each used under 4 MB.
- **While it runs.** Sixteen runs at once that were stopped and continued, Ctrl-C, and a slow reader on a full pipe that doesn't block.
- **Slips in typing.** A PLAY without quotes, `--played=`, `--`, a value left out, `1,000` and `1e6` trials, digits, dashes and spaces that aren't ASCII, and moves in an impossible order. Each was read rightly or refused with exit 2.
