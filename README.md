# bearoff

Settles a backgammon race in which both sides have all their checkers on their last six points. Give it the position and the roll. It lists the legal plays, finishes the game from each one thousands of times, and says which play is best and who's ahead. Leave the roll out, and it says who was ahead before it.

Build it with `stet release -o out/bearoff`, and run `out/bearoff PLAYER OPPONENT ROLL`. Each side is six counts, from its own 1-point to its 6-point, and the rest of its fifteen checkers are off. The player is the side that rolled.

```text
$ out/bearoff 0,1,0,1,0,1 1,1,0,0,1,0 2-1
Point     1  2  3  4  5  6  Off  Pips
Player    0  1  0  1  0  1   12    12
Opponent  1  1  0  0  1  0   12     8

The player rolled 2-1, and has 6 legal plays.

#  Play         Wins  Margin      Games  Behind  Too close to separate from
1  2/off 4/3  26.33%  ±0.09%  1,000,000          2
2  2/off 6/5  26.29%  ±0.09%  1,000,000   0.04%  1
3  4/2 2/1    12.13%  ±0.52%     16,000  14.39%  4
4  6/4 4/3    12.12%  ±0.52%     16,000  14.40%  3
5  4/2 6/5    11.98%  ±0.52%     16,000  14.55%
6  6/4 2/1     9.61%  ±0.47%     16,000  16.91%

These games use a simple policy. Perfect play could reverse a close verdict.
Too close to separate: 2/off 4/3 and 2/off 6/5.
The opponent is ahead, and wins 73.67% of the games.
```

- Each row is one **Play**. Two ways of playing the roll that leave the same position are one play.
- **Wins** is the share of its games that the play won, and **Margin** is the 95% margin of error. A play that takes off the last checker has already won, so its margin reads "certain".
- **Behind** is how far it trails the first play on the games that both played. Every play gets the same dice, so this is much surer than the margins suggest. It sets the order, except that a play is listed below any that has been shown to beat it.
- Two plays are **too close to separate** unless one leads by over four standard deviations on those games. Saying who's ahead takes the same lead, which is about twice the margin, unless the roll takes off the last checker. If that side's share rounds to 50.00%, the line that says so gives `>50.00%`, with or without a ROLL.
- Every play gets 16,000 **games**. Those that are too close to the leader get more, doubling each round, until the best play and the race are both clear or they've had a million.
- The **warning** above the verdicts is about [the policy's limits](#how-the-games-are-played). With or without a ROLL, it's only left out if every row's margin is "certain", since nothing is then left to play.

`--trials N` changes that million, and `--seed N` gives other dice. The same command always prints the same answer. A bad command exits with 2.

## What the play that was made cost
Add `--played PLAY` to a command with a ROLL, and the same report ends with one more line.

```text
$ out/bearoff 2,0,3,1,0,4 1,2,2,2,1,2 4-1 --played 6/1
…
These games use a simple policy. Perfect play could reverse a close verdict.
The best play is 4/off 1/off.
The opponent is ahead, and wins 62.34% of the games.
The player played 6/2 2/1, which was a mistake and cost 13.92%.
```

PLAY is one or more moves, separated by spaces, as in `--played "6/2 4/off(3)"`. Each goes from a point to a lower point or `off`, and `(2)`, `(3)` or `(4)` repeats it. They're made in the order written, and each needs a checker on its point. A move may stand for several dice. PLAY names the listed play that leaves the same position, and the line writes it as the table does. It says that the play was:
- **the only play**
- **the best play**, if it has been shown to beat all the others
- **a mistake**, if the top play has been shown to beat it. The cost is its Behind figure.
- **too close to separate**, otherwise. The line names the top play, as in `which was too close to separate from 2/off 4/3`. For the top play itself, it counts the others, as in `from 1 other play`.

These verdicts rest on the simple policy, so a play that's called a mistake may be the best with perfect play. [The policy's limits](#how-the-games-are-played) say how often.

The command exits with 2, and prints no report, if there's no ROLL, or if PLAY is badly written or isn't a legal play of the roll.

## Who was ahead before the roll
Run `out/bearoff PLAYER OPPONENT`, with no ROLL. The player is then the side that's about to roll, and `--trials` and `--seed` work as above.

```text
$ out/bearoff 1,2,2,3,3,4 2,2,2,3,3,3
Point     1  2  3  4  5  6  Off  Pips
Player    1  2  2  3  3  4    0    62
Opponent  2  2  2  3  3  3    0    57

The player is about to roll. Each roll had 128,000 games.

Roll  Ways  Play                Wins  Margin     Luck  Too close to separate from
6-6      1  6/off(4)          89.50%  ±0.18%  +38.89%
5-5      1  6/1 5/off(3)      77.11%  ±0.24%  +26.50%
4-4      1  6/2 4/off(3)      67.35%  ±0.27%  +16.74%
3-3      1  6/3 3/off(3)      62.58%  ±0.27%  +11.97%
6-5      2  6/off 5/off       58.75%  ±0.28%   +8.14%
6-4      2  6/off 4/off       55.91%  ±0.28%   +5.30%
6-3      2  6/off 3/off       53.48%  ±0.28%   +2.87%
5-4      2  5/off 4/off       52.18%  ±0.28%   +1.57%
2-2      1  4/2 2/off(3)      51.42%  ±0.28%   +0.81%
6-2      2  6/off 2/off       51.33%  ±0.28%   +0.72%
5-3      2  5/off 3/off       49.87%  ±0.28%   -0.74%
6-1      2  6/off 1/off       48.23%  ±0.28%   -2.38%
5-2      2  5/off 2/off       47.59%  ±0.28%   -3.02%
4-3      2  4/off 3/off       47.38%  ±0.28%   -3.23%
4-2      2  4/off 2/off       45.22%  ±0.28%   -5.39%
5-1      2  5/off 1/off       44.56%  ±0.28%   -6.05%
3-2      2  3/off 2/off       42.88%  ±0.28%   -7.73%
4-1      2  4/off 1/off       42.08%  ±0.28%   -8.53%
1-1      1  6/5 2/1 1/off(2)  40.17%  ±0.28%  -10.44%
3-1      2  3/off 1/off       39.94%  ±0.28%  -10.67%
2-1      2  2/off 1/off       37.50%  ±0.28%  -13.11%
All     36                    50.61%  ±0.28%

These games use a simple policy. Perfect play could reverse a close verdict.
The player is ahead, and wins 50.61% of the games.
```

- **Play** is the one that's listed first when the command is given that roll, with the same trials and seed. If that report can't separate it from some other plays, the last column says how many.
- Those 21 plays then all get the same games, from the seed's first on: 16,000, or the trials if that's fewer. The games double, never past the trials, until it's clear who's ahead. Games that were spent on choosing the plays aren't added in, so a roll's share may differ a little from the one in its own report.
- **All** is the chance before the roll. It weighs each roll's wins by its **Ways** of coming up, out of 36. Its margin, and who's ahead, are worked out as for a play. It's only "certain" if all 21 plays take off the last checker, and the player is then ahead however few the games.
- **Luck** is the roll's share less the share before the roll.

The limits of the policy, below, apply here too.

## How the games are played
After the first play, both sides follow one policy. They play the larger die first. With each die, they take a checker off that die's point if they can, or else move the farthest checker that lands on an empty point, or else move the farthest checker. A win is a win: the doubling cube and gammons aren't counted.

**The margins cover the luck of the dice, and not the policy's mistakes.** In 10,000 random close races with up to eight checkers a side, its chances differed from those of perfect play by half a percentage point on average, and by seven at worst. Perfect play had a better move in one in 50 of the races where one was called the best, and the other side ahead in one in 200 of those where a side was named.

Verdicts are reversed more often in larger races. In close races with 9 to 15 checkers a side, the perfect play is called a mistake in about one in 28 of those with a choice of plays, and the wrong side is called ahead in about one in 110 of those where a side is named. More trials don't help.

## Speed
Games run 512 at a time, one in each SIMD lane. Each lane has a small count of the checkers on each point, kept as one bit in each of several vectors, so the policy is a circuit of about 120 instructions for all 512. Long rounds use all the cores.

A game is only played until its winner is certain, which never changes a count:
- If no dice can change a race's winner, its games are counted without being played (src/forced.stet).
- If a race is all but over, only the games that the favorite's first rolls leave in doubt are played (src/sieves.stet).
- The last few undecided games of each 512 are set aside, and played together with others (src/stragglers.stet).

On four cores with AVX-512, a usual position takes under 1 ms, over half of which is starting the program. Plays that tie take 0.02 to 0.3 s for a hundred million games, or about twice that with only AVX2. It needs 2 to 4 MB, however many games there are. `python3 bench/load.py PROGRAM` times 1,200 varied endings.

## What's proved, and what's tested
The proofs refer to a model that plays one game at a time. It's in src/model.stet (a side and the policy) and src/games.stet (the dice and a game). The claims on `contest.run`, `forecast.run` and `plays.legal_plays` are the ones to read first, and the longer lemmas are in src/proofs/.

**What's proved is that the answers follow from the games that were played.** Those use the simple policy above, so a play that's called a mistake may be the best with perfect play, and the other side may be ahead.

Below, a lead is *clear* if it's over four standard deviations. One play has *beaten* another if it has a clear lead on the games that both played. The *top play* is the one that's listed first.

Proved, for every position, roll, seed and number of trials:
- **Fifteen checkers.** A side's checkers, on and off the board, total fifteen at the start, after each listed play, and after every simulated move.
- **Legal moves.** Each simulated die moves exactly one checker, legally, unless that side has finished.
- **The list of plays.** Every position that the roll can legally lead to is listed, once. Each play's moves are legal, use the roll's dice, and lead to its position.
- **Win counts.** Each play wins exactly as many games as in the model with the same dice. The same goes for the games that one play won and another lost. Nothing under Speed changes a count.
- **Extra games.** A play gets all the trials unless the top play has beaten it. The top play gets them all unless it has beaten every other and it's clear who's ahead.
- **The order.** No play gets more games than the top play, or wins more of the games that they both played. No play is listed above one that has beaten it, unless plays beat each other in a circle.
- **Too close to separate.** Two plays are called that exactly when neither has beaten the other. The top play is called the best of several exactly when it has beaten all the others.
- **Who's ahead.** The player is called ahead if a play takes off the last checker. Otherwise a side is called ahead exactly when it has a clear lead in the top play's games.
- **The play that was made.** The moves that were read from PLAY name a listed play exactly when each has a checker and they leave that play's position. It's called:
  - "the only play" exactly when there's no other
  - "the best play" exactly when it's the top play of several, and has beaten all the others
  - "a mistake" exactly when the top play has beaten it
  - "too close to separate" otherwise
- **Each roll's play, before the roll.** It's that roll's top play with the same trials and seed, and the count of plays that are too close to it is exact.
- **The chance before the roll.** Each roll wins exactly as many games as in the model, and the total counts each of the 36 throws once.
- **Who's ahead before the roll.** The player is called ahead if all 21 plays take off the last checker. Otherwise a side is called ahead exactly when it has a clear lead. The games never go past the trials, and only stop short of them if the lead is clear.
- **The share of the side that's ahead.** With or without a roll, the line that calls a side ahead gives it `>50.00%`, `>99.99%`, or a figure from 50.01% to 100.00%. That it's the right one is only tested.
- **The warning.** With or without a roll, the report has the line about the simple policy if any play in its table leaves a checker on the board.

The proofs are about runs that finish. They don't rule out a panic: some indexes, sums and preconditions are checked as the program runs. Nor is the command as a whole proved to end.

Only tested:
- The model's dice are fair. It seeds its generators with the same library call as the program.
- The model follows the rules of the game, and the policy that's described above. The tests compare the program with a plain version, which shares no code with it (src/plain.tests and src/plain_dice.tests).
- Reading the command, including PLAY, and so that each play is accepted as the table writes it.
- `main` passes the right positions, plays and counts from one step to the next.
- Every figure that's worked out from the counts: Wins, Margin, Behind, Luck, and what a mistake cost.
- The rest of what's printed: how moves and tables are written, the order of the rolls and of plays that are too close to separate, and which other plays a verdict names. Tests read what the command prints, and check its wins and verdicts against the plain version's games, and each roll's row against that roll's own report.
- `--played` changes nothing above its line.
- The warning is printed once, straight above the verdicts, and is left out if every row is certain.
- Every play gets the whole first round. A clear result needs no more, the games before the roll double just until the race is clear, and a forced race isn't played. The proofs would also hold of a program that always played every game.

Only bench/load.py would notice if long rounds were no longer sifted or shared among the cores, or stragglers no longer set aside.
