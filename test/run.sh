#!/bin/sh
# Runs the built program, $PROGRAM, which has the real vector instructions and threads.
set -e

expect_line() {
  grep -qxF -- "$1" out || { echo "expected the line '$1' in:"; cat out; exit 1; }
}

# The plain version wins 604 and 566 of these games. src/main.tests checks that.
"$PROGRAM" 1,2,2,3,3,4 2,2,2,3,3,3 6-5 --trials 1000 --seed 7 > out
expect_line '1  6/off 5/off  60.40%  ±3.07%  1,000'
expect_line '2  6/off 6/1    56.60%  ±3.10%  1,000   3.80%'

# This is README.md's example.
"$PROGRAM" 0,1,0,1,0,1 1,1,0,0,1,0 2-1 > out
expect_line '1  2/off 4/3  26.33%  ±0.09%  1,000,000          2'
expect_line '6  6/4 2/1     9.61%  ±0.47%     16,000  16.91%'
expect_line 'Too close to separate: 2/off 4/3 and 2/off 6/5.'

# The longest race.
"$PROGRAM" 0,0,0,0,0,15 0,0,0,0,0,15 2-1 > out
expect_line 'The player rolled 2-1, and has 2 legal plays.'
grep -q '^The opponent is ahead' out

# Every one of 108 plays loses, so none can drop out, and each gets its million games.
"$PROGRAM" 2,2,2,3,3,3 1,0,0,0,0,0 1-1 > out
test "$(grep -c ' 1,000,000 ' out)" = 108
expect_line 'Too close to separate: 6/5(3) 5/4 and 107 others (2-108).'

# The next three have a hundred million games, and their shares are those that playing every game
# out gives. Here the player is all but sure to win, so most games are sifted out.
"$PROGRAM" 0,1,0,0,1,2 2,1,4,1,3,4 4-2 --trials 100000000 > out
expect_line '3  5/1 6/4    >99.99%  ±0.01%  100,000,000  <0.01%  1, 2, 5'
expect_line '5  6/2 5/3    >99.99%  ±0.01%   65,536,000  <0.01%  3, 4'

# Here the opponent is.
"$PROGRAM" 1,0,3,5,3,0 0,1,0,0,0,2 5-2 --trials 100000000 > out
expect_line '2  5/off 5/3  <0.01%  ±0.01%  100,000,000  <0.01%  1'
expect_line '3  5/off 3/1  <0.01%  ±0.01%    4,096,000  <0.01%'

# And here two plays tie in a long race.
"$PROGRAM" 1,1,0,1,4,3 2,3,1,3,4,1 2-2 --trials 100000000 > out
expect_line ' 2  6/4 5/3(2) 2/off   84.61%  ±0.02%  100,000,000  <0.01%  1'
expect_line ' 3  6/4 5/3 4/2 2/off  84.41%  ±0.21%      128,000   0.17%'

# The player wins every one of these games, though the dice could go the other way. A share is only
# printed as 100.00% if it's exactly that, so this shows a single game that no core played.
"$PROGRAM" 0,0,0,0,1,2 0,0,0,0,0,15 2-1 --trials 4000000 > out
expect_line '1  6/4 6/5  100.00%  ±0.01%  4,000,000          2-4'
expect_line '4  5/3 3/2  100.00%  ±0.01%  4,000,000   0.00%  1-3'

# It takes two billion games to show this lead, which is too small for the table to show.
"$PROGRAM" 0,6,0,0,0,0 2,3,1,0,0,0 6-5 --trials 4000000000 --seed 2 > out
expect_line '1  2/off(2)  50.00%  ±0.01%  2,097,152,000'
expect_line 'The opponent is ahead, and wins >50.00% of the games.'

# No dice can change this result, so the most trials take no time.
"$PROGRAM" 2,2,2,3,3,3 1,0,0,0,0,0 1-1 --trials 9223372036854775807 > out
test "$(grep -c ' 9,223,372,036,854,775,807 ' out)" = 108

# This is README.md's example with no roll.
"$PROGRAM" 1,2,2,3,3,4 2,2,2,3,3,3 > out
expect_line 'The player is about to roll. Each roll had 128,000 games.'
expect_line '6-6      1  6/off(4)          89.50%  ±0.18%  +38.89%'
expect_line 'All     36                    50.61%  ±0.28%'

# The longest race, before the roll.
"$PROGRAM" 0,0,0,0,0,15 0,0,0,0,0,15 > out
expect_line 'The player is ahead, and wins 59.64% of the games.'

# This race is so even that it uses all the trials, on all the cores.
"$PROGRAM" 0,1,3,0,0,0 1,0,1,0,1,0 --trials 100000000 > out
expect_line 'The player is about to roll. Each roll had 100,000,000 games.'
expect_line 'All     36                     50.00%   ±0.02%'
expect_line "The race is too close to say who's ahead."

# Choosing these plays takes the most trials, and none of those games is added in.
"$PROGRAM" 2,2,2,3,3,3 1,0,0,0,0,0 --trials 9223372036854775807 > out
expect_line 'The player is about to roll. Each roll had 16,000 games.'
expect_line '1-1      1  6/5(3) 5/4      0.00%  ±0.03%  0.00%  107 other plays'

# This is README.md's example with --played.
"$PROGRAM" 2,0,3,1,0,4 1,2,2,2,1,2 4-1 --played 6/1 > out
expect_line 'The player played 6/2 2/1, which was a mistake and cost 13.92%.'

# All 108 plays lose every one of the most trials, so none is a mistake.
most='2,2,2,3,3,3 1,0,0,0,0,0 1-1 --trials 9223372036854775807'
"$PROGRAM" $most --played '2/1(2) 1/off(2)' > out
expect_line 'The player played 2/1(2) 1/off(2), which was too close to separate from 6/5(3) 5/4.'

# This PLAY is nearly as long as an argument can be. It's refused before any game is played, or
# this tie would never end.
code=0
"$PROGRAM" 0,0,0,0,1,2 0,0,0,0,0,15 2-1 --trials 9223372036854775807 \
  --played "$(yes '6/5(4)' | head -n 18000 | tr '\n' ' ')" 2> out || code=$?
test "$code" = 2
expect_line "bearoff: --played isn't a legal play of this roll (see --help)"

code=0
"$PROGRAM" 9,9,0,0,0,0 1,0,0,0,0,0 6-5 2> out || code=$?
test "$code" = 2
expect_line 'bearoff: PLAYER has more than fifteen checkers (see --help)'

# An empty ROLL isn't the same as none.
code=0
"$PROGRAM" 1,0,0,0,0,0 1,0,0,0,0,0 '' 2> out || code=$?
test "$code" = 2
expect_line 'bearoff: ROLL must be two dice from 1 to 6, such as 6-5 or 65 (see --help)'

# An answer that couldn't be written isn't a success. Standard output is closed here.
code=0
"$PROGRAM" 1,0,0,0,0,0 1,0,0,0,0,0 6-5 2> out >&- || code=$?
test "$code" = 1
grep -q '^bearoff: the output was lost' out
