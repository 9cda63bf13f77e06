# bearoff

Settles a backgammon race in which both sides have all their checkers on their last six points. Give it the position and the roll. It lists the legal plays, finishes the game from each one thousands of times, and says which play is best and who's ahead.

Build it with `stet release -o out/bearoff`, and run `out/bearoff PLAYER OPPONENT ROLL`. Each side is six counts, from its own 1-point to its 6-point, and the rest of its fifteen checkers are off. The player is the side that rolled.

```text
$ out/bearoff 0,1,0,1,0,1 1,1,0,0,1,0 2-1
Point     1  2  3  4  5  6  Off  Pips
Player    0  1  0  1  0  1   12    12
Opponent  1  1  0  0  1  0   12     8

The player rolled 2-1, and has 6 legal plays.

#  Play         Wins  Margin      Games  Behind  Too close to separate from
1  2/off 4/3  26.33%  ±0.09%  1,000,000          2
2  2/off 6/5  26.29%  ±0.09%  1,000,000   0.04%  1
3  4/2 2/1    12.13%  ±0.52%     16,000  14.39%  4
4  6/4 4/3    12.13%  ±0.52%     16,000  14.40%  3
5  4/2 6/5    11.97%  ±0.52%     16,000  14.55%
6  6/4 2/1     9.61%  ±0.47%     16,000  16.91%

Too close to separate: 2/off 4/3 and 2/off 6/5.
The opponent is ahead, and wins 73.67% of the games.
```

- **Wins** is the share of its games that the play won, and **Margin** is the 95% margin of error.
- **Behind** is how far it trails the first play on the games that both played, and sets the order. Every play gets the same dice, so this is much surer than the margins suggest.
- Two plays are **too close to separate** unless one leads by over four standard deviations on those games. Saying who's ahead takes the same lead, which is about twice the margin.
- Every play gets 16,000 **games**. Those that are too close to the leader get more, doubling each round, until the best play and the race are both clear or they've had a million.

`--trials N` changes that million, and `--seed N` gives other dice. The same command always prints the same answer. A mistake in the command exits with 2.

## How the games are played
After the first play, both sides follow one policy. They play the larger die first. With each die, they take a checker off that die's point if they can, or else move the farthest checker that lands on an empty point, or else move the farthest checker.

**The margins cover the luck of the dice, and not the policy's mistakes.** In 1,500 random close races, the policy's chances differed from those of always playing for the fewest rolls by half a percentage point on average, and by five at worst.

## Speed
Games run 512 at a time, one in each SIMD lane. Each lane has a small count of the checkers on each point, kept as one bit in each of several vectors, so the policy is a circuit of about 120 instructions for all 512. Long rounds use all the cores.

A game is only played until its winner is certain, which never changes a count:
- If no dice can change a race's winner, its games are counted without being played (src/forced.stet).
- If a race is all but over, only the games that the favorite's first rolls leave in doubt are played (src/sieves.stet).
- The last few undecided games of each 512 are set aside, and played together with others (src/stragglers.stet).

On four cores with AVX-512, a usual position takes under 1 ms, over half of which is starting the program. Plays that tie take 0.02 to 0.3 s for a hundred million games, or about twice that with only AVX2. It needs 2 to 4 MB, however many games there are. `python3 bench/load.py PROGRAM` times 1,200 varied endings.

## What's proved, and what's tested
Proved, for every position:
- In a position that's read or that a listed play leads to, the side's checkers, on and off the board, total fifteen. The moves that lead to each listed play's position are legal.
- The policy, as it's written for one game, always chooses a legal move. That version finds the games that needn't be played, and the lanes have their own.
- Given how many games each of two plays alone won, they're called too close exactly when the lead is within four standard deviations, and the one that won fewer is never called better.

Only tested:
- In every lane, each die moves exactly one checker, legally, unless that side has finished, and the side's checkers total fifteen. The lanes are compared with the one-game policy for every die in all 54,264 positions.
- Win counts match a plain version that plays one game at a time with the same dice. That also covers the policy, which dice a roll gives, whose turn it is, and the games that aren't played to the end.
- The list of plays is complete, and the moves that are printed lead to the positions that are played out.
- The dice are fair, the games are counted correctly, and the margins are right.
- A play only stops getting games when the leader has been shown to beat it, or at the limit.
- Reading the command, and all that's printed.
