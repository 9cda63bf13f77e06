# Notes

## Rules that always hold
1. Each side's checkers, on and off the board, total fifteen.
2. Every move is legal, whether it's listed or simulated, and no legal play is left off the list.
3. Every play is tried with the same fair dice. Its win count, in either report, is exactly what
   playing those games one at a time gives.
4. The chance before the roll counts each of the 36 throws exactly once.
5. Two plays, or the two sides, are called too close exactly when their games can't tell them apart,
   and a race only once all the trials are used. But the player is always ahead if a play of the
   roll takes off the last checker, or before the roll, if all 21 plays do.
6. A play that might still be the best gets as many games as the leader. So one that dropped out
   comes back, and catches up, if a new leader hasn't been shown to beat it.
7. No play is listed above one that has been shown to beat it, if any could take its place.
8. The reports with and without a roll never disagree about that roll's play, or about whether it's
   too close to separate.
9. `--played` accepts every play in the table as it's written there, never gives a verdict on a
   position that the roll can't lead to, and changes nothing above its own line.
10. No report gives a verdict that rests on the simple policy without saying so.
11. The line that calls a side ahead never gives it a share that reads as half or less.

## Other rules
- A side with no checkers left is refused, since that game is over. So is an empty ROLL, which isn't
  the same as leaving it out.
- Figures are worked out from the exact counts, in which the wins before the roll may be a fraction
  of a game, and are only rounded as they're printed. A share goes to the nearest hundredth of a
  percent, or the even one if it's halfway, so the two sides' total 100%. It's only printed as 0.00%
  or 100.00% if it's exactly that. Luck is printed as a share is, after + or -, and has no sign if
  there's exactly none. A margin is measured from the share as it's printed, and rounded up.
- Plays that tie exactly are listed with the larger die and the farthest checker first. If luck
  makes plays beat each other in a circle, the one that's least behind is listed first.
- Rolls with equally many wins are listed by the higher large die, and then the higher small die.
- With 16 trials or fewer, even a race that no dice can change is too close, unless the last checker
  comes off.
- PLAY may have extra spaces before, between and after its moves. A tab or a comma doesn't separate
  them, and `off` is only read in lower case.
- Only the position that PLAY leaves has to fit the roll, so `6/3 3/1` names `6/2 2/1` after a 4-1.
- `--played` is refused before any game is played. Having no ROLL is reported first, then a badly
  written move anywhere in PLAY, and then a play that isn't legal.
