# bearoff

bearoff settles arguments about backgammon endings in which both sides have all their checkers on their last six points, and are racing to take them off. You give it the position and the roll. It lists the legal plays, finishes the game from each one thousands of times, and says which play is best and who's ahead. It can also say what the play that was made cost, or who was ahead before the roll.

## Comparing the plays of a roll
Build the program with `stet release -o out/bearoff`, which takes a few minutes the first time. Then run `out/bearoff PLAYER OPPONENT ROLL`.

The player is the side that rolled. Each side is written as six counts of checkers, from its own 1-point to its 6-point, and the rest of its fifteen are off. In this example, the player has one checker on each of the 2-, 4- and 6-points, and has rolled a 2 and a 1.

```text
$ out/bearoff 0,1,0,1,0,1 1,1,0,0,1,0 2-1
Point     1  2  3  4  5  6  Off  Pips
Player    0  1  0  1  0  1   12    12
Opponent  1  1  0  0  1  0   12     8

The player rolled 2-1, and has 6 legal plays.

#  Play         Wins  Margin      Games  Behind  Too close to separate from
1  2/off 4/3  26.33%  ±0.09%  1,000,000          2
2  2/off 6/5  26.29%  ±0.09%  1,000,000   0.04%  1
3  4/2 2/1    12.13%  ±0.52%     16,000  14.39%  4
4  6/4 4/3    12.12%  ±0.52%     16,000  14.40%  3
5  4/2 6/5    11.98%  ±0.52%     16,000  14.55%
6  6/4 2/1     9.61%  ±0.47%     16,000  16.91%

These games use a simple policy. Perfect play could reverse a close verdict.
Too close to separate: 2/off 4/3 and 2/off 6/5.
The opponent is ahead, and wins 73.67% of the games.
```

- A **Play** is a list of moves, each from one point to a lower one or off the board. So `6/2 4/off(3)` moves a checker from the 6-point to the 2-point, and then takes three off from the 4-point. Two ways of playing the roll that leave the same position are one play.
- **Wins** is the share of its games that the play won, and **Margin** is the 95% margin of error. A play that takes off the last checker has already won, so its margin reads "certain".
- **Games** is how often the play was tried. Every play gets 16,000 games. Those that are too close to the top play get more, doubling each round, until the best play and the race are both clear or they've had a million.
- **Behind** is how far the play trails the top one, on the games that both played. Every play gets the same dice, so this is much surer than the margins suggest. It sets the order, except that a play is listed below any that has beaten it.
- One play has *beaten* another if it has a *clear* lead on the games that both played, which means a lead of over four standard deviations. If neither has, the two are **too close to separate**, and each one's row gives the other's number.

The last two lines are the verdicts. The player is called ahead if a play takes off the last checker. Otherwise a side is called ahead only when it has a clear lead in the top play's games, which takes about twice the margin. If that side's share rounds to 50.00%, the line gives `>50.00%`.

The line above the verdicts warns of [the policy's limits](#how-the-games-are-played). It's only left out if every row's margin is "certain", since nothing is then left to play.

`--trials N` changes the limit of a million games, and `--seed N` gives other dice. The same command always prints the same answer. A bad command is refused, and exits with 2.

## What the play that was made cost
Add `--played PLAY` to a command with a ROLL, and the same report ends with one more line. This example leaves out the tables.

```text
$ out/bearoff 2,0,3,1,0,4 1,2,2,2,1,2 4-1 --played 6/1
…
These games use a simple policy. Perfect play could reverse a close verdict.
The best play is 4/off 1/off.
The opponent is ahead, and wins 62.34% of the games.
The player played 6/2 2/1, which was a mistake and cost 13.92%.
```

Write PLAY as the table does, in quotes if it has several moves, as in `--played "6/2 4/off(3)"`. A move may be repeated with `(2)`, `(3)` or `(4)`, and may stand for several dice, as `6/1` does above. The moves are made in the order written, and each needs a checker on its point. PLAY names the listed play that leaves the same position, and the line says one of four things about it:
- It was **the only play**, if there's no other.
- It was **the best play**, if it has beaten all the others.
- It was **a mistake**, if the top play has beaten it. The cost is its Behind figure.
- Otherwise it was **too close to separate**. The line names the top play, as in `which was too close to separate from 2/off 4/3`. For the top play itself, it counts the others, as in `from 1 other play`.

These verdicts rest on the simple policy, so a play that's called a mistake may be the best with perfect play. [The policy's limits](#how-the-games-are-played) say how often.

The command exits with 2, and prints no report, if there's no ROLL, or if PLAY is badly written or isn't a legal play of the roll.

## Who was ahead before the roll
Run `out/bearoff PLAYER OPPONENT`, with no ROLL. The player is then the side that's about to roll, and `--trials` and `--seed` work as above.

```text
$ out/bearoff 1,2,2,3,3,4 2,2,2,3,3,3
Point     1  2  3  4  5  6  Off  Pips
Player    1  2  2  3  3  4    0    62
Opponent  2  2  2  3  3  3    0    57

The player is about to roll. Each roll had 128,000 games.

Roll  Ways  Play                Wins  Margin     Luck  Too close to separate from
6-6      1  6/off(4)          89.50%  ±0.18%  +38.89%
5-5      1  6/1 5/off(3)      77.11%  ±0.24%  +26.50%
4-4      1  6/2 4/off(3)      67.35%  ±0.27%  +16.74%
3-3      1  6/3 3/off(3)      62.58%  ±0.27%  +11.97%
6-5      2  6/off 5/off       58.75%  ±0.28%   +8.14%
6-4      2  6/off 4/off       55.91%  ±0.28%   +5.30%
6-3      2  6/off 3/off       53.48%  ±0.28%   +2.87%
5-4      2  5/off 4/off       52.18%  ±0.28%   +1.57%
2-2      1  4/2 2/off(3)      51.42%  ±0.28%   +0.81%
6-2      2  6/off 2/off       51.33%  ±0.28%   +0.72%
5-3      2  5/off 3/off       49.87%  ±0.28%   -0.74%
6-1      2  6/off 1/off       48.23%  ±0.28%   -2.38%
5-2      2  5/off 2/off       47.59%  ±0.28%   -3.02%
4-3      2  4/off 3/off       47.38%  ±0.28%   -3.23%
4-2      2  4/off 2/off       45.22%  ±0.28%   -5.39%
5-1      2  5/off 1/off       44.56%  ±0.28%   -6.05%
3-2      2  3/off 2/off       42.88%  ±0.28%   -7.73%
4-1      2  4/off 1/off       42.08%  ±0.28%   -8.53%
1-1      1  6/5 2/1 1/off(2)  40.17%  ±0.28%  -10.44%
3-1      2  3/off 1/off       39.94%  ±0.28%  -10.67%
2-1      2  2/off 1/off       37.50%  ±0.28%  -13.11%
All     36                    50.61%  ±0.28%

These games use a simple policy. Perfect play could reverse a close verdict.
The player is ahead, and wins 50.61% of the games.
```

- **Play** is the one that's listed first when the command is given that roll, with the same trials and seed. If that report can't separate it from some other plays, the last column says how many.
- Those 21 plays then all get the same games, from the seed's first on: 16,000, or the trials if that's fewer. The games double, never past the trials, until it's clear who's ahead. Games that were spent on choosing the plays aren't added in, so a roll's share may differ a little from the one in its own report.
- **All** is the chance before the roll. It weighs each roll's wins by its **Ways** of coming up, out of 36. Its margin, and who's ahead, are worked out as for a play. It's only "certain" if all 21 plays take off the last checker, and the player is then ahead however few the games.
- **Luck** is the roll's share less the share before the roll.

The warning and the line that says who's ahead follow the same rules as with a roll.

## How the games are played
After the first play, both sides follow one policy. They play the larger die first. With each die, they take a checker off that die's point if they can, or else move the farthest checker that lands on an empty point, or else move the farthest checker. A win is a win: the doubling cube and gammons aren't counted.

**The margins cover the luck of the dice, and not the policy's mistakes.** In 10,000 random close races with up to eight checkers a side, its chances differed from those of perfect play by half a percentage point on average, and by seven at worst. Perfect play had a better move in one in 50 of the races where one was called the best, and the other side ahead in one in 200 of those where a side was named.

Verdicts are reversed more often in larger races. In close races with 9 to 15 checkers a side, the perfect play is called a mistake in about one in 28 of those with a choice of plays, and the wrong side is called ahead in about one in 110 of those where a side is named. More trials don't help.

## Speed
Games run 512 at a time, one in each SIMD lane. Each lane has a small count of the checkers on each point, kept as one bit in each of several vectors, so the policy is a circuit of about 120 instructions for all 512. Long rounds use all the cores.

A game is only played until its winner is certain, which never changes a count:
- If no dice can change a race's winner, its games are counted without being played (src/forced.stet).
- If a race is all but over, only the games that the favorite's first rolls leave in doubt are played (src/sieves.stet).
- The last few undecided games of each 512 are set aside, and played together with others (src/stragglers.stet).

On four cores with AVX-512, a usual position takes under 1 ms, over half of which is starting the program. Plays that tie take 0.02 to 0.3 s for a hundred million games, or about twice that with only AVX2. It needs 2 to 4 MB, however many games there are. `python3 bench/load.py PROGRAM` times 1,200 varied endings.

## What's proved, and what's tested
**It's proved that the verdicts follow from the games that were played.** Those games use the simple policy, so nothing is proved about perfect play. The proofs compare the program with a *model* that plays one game at a time (src/model.stet and src/games.stet).

These hold for every position, roll, seed and number of trials:
- Each side's checkers always total fifteen, and every listed or simulated move is legal. Every position that the roll can lead to is listed once.
- The win counts are exactly the model's for the same dice, whatever shortcuts were taken, and so are the counts of games that one play won and another lost.
- The chance before the roll counts each of the 36 throws once, each with the top play of that roll's own report, and the same count of plays that are too close to it.
- A play gets all the trials unless it has been beaten, or is the best in a clear race. A race that's too close gets them all too.
- The top play has had the most games, and no play won more of those that it shared with it. No play is listed above one that has beaten it, unless plays beat each other in a circle.
- A play is called the only one, the best, a mistake or too close to separate, and a side is called ahead, exactly when the rules above say so.
- The moves that were read from PLAY name a listed play exactly when they lead to its position. A listed play's own moves always name it, even if a checker came off with a larger die than it needed.
- A side that's called ahead is given a share that reads as over half, and the warning is there whenever a play in the table leaves a checker on the board.

The proofs are about runs that finish. They don't rule out a panic, since some indexes, sums and preconditions are checked as the program runs.

The rest is only tested:
- Tests check that the dice are fair, and that the games follow the rules and the policy. They compare the program with the *plain version* (src/plain.tests and src/plain_dice.tests), which is written apart from both the program and the model.
- Tests check how the command is read, and that each step is passed the right positions, plays and counts.
- Tests check every printed figure, how the tables and lines are laid out, and which other plays a verdict names. They also check that `--played` changes nothing above its line, and that the warning is left out if every row is certain.
- Tests check that every play gets the whole first round, and that the games stop once the result is clear.

Only bench/load.py would notice if long rounds were no longer sifted or shared among the cores, or stragglers no longer set aside.

## Finding your way in the code
src/main.stet reads the command, with src/notation.stet, and src/plays.stet lists the plays. src/contest.stet decides how many games each play gets, and src/forecast.stet does that before the roll. src/rounds.stet plays those games in SIMD lanes, and src/tally.stet counts them.

src/statistics.stet says what the counts show, src/ranking.stet orders the plays, and src/verdicts.stet decides what's said of them. src/figures.stet, src/wording.stet and src/report.stet then write the numbers, the closing lines and the tables.

The claims to read first are on `plays.legal_plays`, `contest.run` and `forecast.run`, and in src/verdicts.stet. The longer lemmas are in src/proofs/. `stet prove` checks the claims, and `stet test --scripts` runs the tests.
