# Notes

## Open questions
- The spec asks for "a simple move policy" and doesn't name one. The chances are those of two
  players who follow the policy in README.md, and not those of perfect play. Is that close enough?
  It can name the wrong side: `0,1,1,0,0,1 1,0,0,1,0,1 2-1` says that the player is ahead with
  50.92%, where perfect play gives 46.51%. A stronger policy would be slower.
- The spec doesn't mention the doubling cube or gammons, so a win is a win, and neither is counted.
- With 16 trials or fewer, a race that no dice can change is still called too close, unless the roll
  ends it. The spec has the trials decide. Should the program use what it knows, and say "certain"?

## Rules that always hold
1. Each side's checkers, on and off the board, total fifteen.
2. Every move is legal, whether it's listed or simulated, and no legal play is left off the list.
3. Every play is tried with the same fair dice, and its win count is exactly what playing those
   games one at a time gives.
4. Two plays are called too close to separate exactly when their games can't tell them apart.
5. A play that might still be the best gets as many games as the leader.
6. No play is listed above one that has been shown to beat it, if any could take its place.

## Other rules
- Two ways of playing a roll that leave the same position are one play.
- A side with no checkers left is refused, since that game is over.
- A play that takes off the last checker shows "certain" in place of a margin.
- A share is only printed as 0.00% or 100.00% if it's exactly that.
- A share that's halfway between two figures goes to the even one, so the two sides' total 100%.
- A margin is measured from the share as it's printed, and rounded up.
- A play that dropped out comes back, and catches up, if a new leader hasn't been shown to beat it.
- Plays that tie exactly are listed with the larger die and the farthest checker first.
- If luck makes plays beat each other in a circle, the one that's least behind is listed first.
