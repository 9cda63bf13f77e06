# Notes

## Rules that always hold
1. Each side's checkers, on and off the board, total fifteen.
2. Every move is legal, whether it's listed or simulated, and no legal play is left off the list.
3. Every play is tried with the same fair dice, and its win count is exactly what playing those
   games one at a time gives.
4. Two plays are called too close to separate exactly when their games can't tell them apart.
5. A play that might still be the best gets as many games as the leader.
6. No play is listed above one that has been shown to beat it, if any could take its place.
7. The chance before the roll counts each of the 36 throws exactly once, and each roll's wins are
   exactly what playing its games one at a time gives.
8. The reports with and without a roll never disagree about that roll's play, or about whether it's
   too close to separate.
9. The race before the roll is called too close exactly when its games can't tell, and only once
   all the trials are used. If all 21 plays take off the last checker, the player is ahead.
10. `--played` accepts every play in the table as it's written there, and never gives a verdict on a
    position that the roll can't lead to.
11. Naming a play changes nothing above the line that gives its verdict.
12. No report gives a verdict that rests on the simple policy without saying so.
13. The line that calls a side ahead never gives it a share that reads as half or less.

## Other rules
- Two ways of playing a roll that leave the same position are one play.
- A side with no checkers left is refused, since that game is over.
- A play that takes off the last checker shows "certain" in place of a margin.
- A share is only printed as 0.00% or 100.00% if it's exactly that.
- A share that's halfway between two figures goes to the even one, so the two sides' total 100%.
- A margin is measured from the share as it's printed, and rounded up.
- A play that dropped out comes back, and catches up, if a new leader hasn't been shown to beat it.
- Plays that tie exactly are listed with the larger die and the farthest checker first.
- If luck makes plays beat each other in a circle, the one that's least behind is listed first.
- With 16 trials or fewer, even a race that no dice can change is too close, unless the last checker
  comes off.
- The wins before the roll aren't rounded, so they may be a fraction of a game. Their share, margin
  and verdict follow from them as a play's do. The margin is "certain" only if every roll's is.
- Rolls with equally many wins are listed by the higher large die, and then the higher small die.
- Luck is worked out from the counts, and its size is printed as a share is, after + or -. Exactly
  none is 0.00%, with no sign.
- An empty ROLL is a mistake, and isn't the same as leaving it out.
- PLAY may have extra spaces before, between and after its moves. A tab or a comma doesn't separate
  them, and `off` is only read in lower case.
- Only the position that PLAY leaves has to fit the roll, so `6/3 3/1` names `6/2 2/1` after a 4-1.
- `--played` is refused before any game is played. Having no ROLL is reported first, then a badly
  written move anywhere in PLAY, and then a play that isn't legal.
