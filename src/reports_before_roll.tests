// Whole reports of commands that have no ROLL.
import server/scenarios
import ./command { expect_report }

test "before the roll, a close race gets more games until it's clear" with scenarios {
  expected = """
    Point     1  2  3  4  5  6  Off  Pips
    Player    1  2  2  3  3  4    0    62
    Opponent  2  2  2  3  3  3    0    57

    The player is about to roll. Each roll had 128,000 games.

    Roll  Ways  Play                Wins  Margin     Luck  Too close to separate from
    6-6      1  6/off(4)          89.50%  ±0.18%  +38.89%
    5-5      1  6/1 5/off(3)      77.11%  ±0.24%  +26.50%
    4-4      1  6/2 4/off(3)      67.35%  ±0.27%  +16.74%
    3-3      1  6/3 3/off(3)      62.58%  ±0.27%  +11.97%
    6-5      2  6/off 5/off       58.75%  ±0.28%   +8.14%
    6-4      2  6/off 4/off       55.91%  ±0.28%   +5.30%
    6-3      2  6/off 3/off       53.48%  ±0.28%   +2.87%
    5-4      2  5/off 4/off       52.18%  ±0.28%   +1.57%
    2-2      1  4/2 2/off(3)      51.42%  ±0.28%   +0.81%
    6-2      2  6/off 2/off       51.33%  ±0.28%   +0.72%
    5-3      2  5/off 3/off       49.87%  ±0.28%   -0.74%
    6-1      2  6/off 1/off       48.23%  ±0.28%   -2.38%
    5-2      2  5/off 2/off       47.59%  ±0.28%   -3.02%
    4-3      2  4/off 3/off       47.38%  ±0.28%   -3.23%
    4-2      2  4/off 2/off       45.22%  ±0.28%   -5.39%
    5-1      2  5/off 1/off       44.56%  ±0.28%   -6.05%
    3-2      2  3/off 2/off       42.88%  ±0.28%   -7.73%
    4-1      2  4/off 1/off       42.08%  ±0.28%   -8.53%
    1-1      1  6/5 2/1 1/off(2)  40.17%  ±0.28%  -10.44%
    3-1      2  3/off 1/off       39.94%  ±0.28%  -10.67%
    2-1      2  2/off 1/off       37.50%  ±0.28%  -13.11%
    All     36                    50.61%  ±0.28%

    These games use a simple policy. Perfect play could reverse a close verdict.
    The player is ahead, and wins 50.61% of the games.

    """
  expect_report("1,2,2,3,3,4 2,2,2,3,3,3", expected)
}

test "before the roll, the opponent may be ahead" with scenarios {
  expected = """
    Point     1  2  3  4  5  6  Off  Pips
    Player    1  0  0  1  3  2    8    32
    Opponent  0  0  0  1  0  4   10    28

    The player is about to roll. Each roll had 64,000 games.

    Roll  Ways  Play                 Wins  Margin     Luck  Too close to separate from
    6-6      1  6/off(2) 5/off(2)  95.06%  ±0.18%  +46.23%
    5-5      1  6/1 5/off(3)       89.14%  ±0.25%  +40.31%
    3-3      1  6/3(2) 3/off(2)    65.35%  ±0.37%  +16.52%
    4-4      1  6/2(2) 5/1 4/off   65.01%  ±0.38%  +16.18%
    6-5      2  6/off 5/off        64.00%  ±0.38%  +15.17%
    6-4      2  6/off 4/off        54.56%  ±0.39%   +5.73%
    5-4      2  5/off 4/off        53.12%  ±0.40%   +4.29%
    6-3      2  6/off 5/2          50.77%  ±0.40%   +1.94%
    6-2      2  6/off 5/3          48.42%  ±0.40%   -0.41%
    5-3      2  5/off 6/3          48.42%  ±0.40%   -0.41%  1 other play
    2-2      1  6/4 5/3 4/2 2/off  48.42%  ±0.40%   -0.41%
    6-1      2  6/off 1/off        46.90%  ±0.39%   -1.93%
    5-2      2  5/off 5/3          44.60%  ±0.40%   -4.24%
    5-1      2  5/off 1/off        44.55%  ±0.39%   -4.28%
    4-3      2  4/off 5/2          41.65%  ±0.39%   -7.18%
    4-2      2  4/off 5/3          40.21%  ±0.39%   -8.62%
    4-1      2  4/off 1/off        38.61%  ±0.39%  -10.22%
    3-2      2  5/2 2/off          37.10%  ±0.38%  -11.73%
    1-1      1  5/4(2) 4/3 1/off   35.20%  ±0.38%  -13.63%
    3-1      2  5/2 1/off          34.87%  ±0.38%  -13.96%
    2-1      2  5/3 1/off          32.09%  ±0.37%  -16.74%
    All     36                     48.83%  ±0.39%

    These games use a simple policy. Perfect play could reverse a close verdict.
    The opponent is ahead, and wins 51.17% of the games.

    """
  expect_report("1,0,0,1,3,2 0,0,0,1,0,4 --seed 7", expected)
}

test "before the roll, a race that's too close uses all the trials" with scenarios {
  expected = """
    Point     1  2  3  4  5  6  Off  Pips
    Player    0  0  0  1  2  1   11    20
    Opponent  2  0  0  0  1  1   11    13

    The player is about to roll. Each roll had 20,000 games.

    Roll  Ways  Play                     Wins   Margin     Luck  Too close to separate from
    6-6      1  6/off 5/off(2) 4/off  100.00%  certain  +49.81%
    5-5      1  6/1 5/off(2) 4/off     97.12%   ±0.25%  +46.94%
    4-4      1  6/2 5/1(2) 4/off       72.02%   ±0.64%  +21.83%
    6-5      2  6/off 5/off            71.90%   ±0.64%  +21.72%
    3-3      1  6/3 5/2(2) 3/off       68.95%   ±0.65%  +18.76%  1 other play
    6-4      2  6/off 4/off            66.43%   ±0.66%  +16.24%
    5-4      2  5/off 4/off            61.95%   ±0.68%  +11.76%
    6-3      2  6/off 5/2              58.06%   ±0.69%   +7.87%
    6-2      2  6/off 5/3              51.42%   ±0.70%   +1.23%
    5-3      2  5/off 6/3              51.42%   ±0.70%   +1.23%  1 other play
    2-2      1  6/4 5/3 4/2 2/off      51.42%   ±0.70%   +1.23%  1 other play
    5-2      2  5/off 5/3              45.72%   ±0.70%   -4.47%
    6-1      2  6/off 5/4              44.72%   ±0.70%   -5.47%
    4-3      2  4/off 5/2              43.40%   ±0.69%   -6.79%  1 other play
    5-1      2  5/off 4/3              40.71%   ±0.69%   -9.48%
    4-2      2  4/off 5/3              40.71%   ±0.69%   -9.48%
    4-1      2  5/1 1/off              34.86%   ±0.67%  -15.32%
    3-2      2  5/2 2/off              34.86%   ±0.67%  -15.32%
    3-1      2  4/1 1/off              28.34%   ±0.64%  -21.84%
    1-1      1  4/3 3/2 2/1 1/off      28.34%   ±0.64%  -21.84%
    2-1      2  5/3 3/2                19.98%   ±0.57%  -30.21%  1 other play
    All     36                         50.19%   ±0.70%

    These games use a simple policy. Perfect play could reverse a close verdict.
    The race is too close to say who's ahead.

    """
  expect_report("0,0,0,1,2,1 2,0,0,0,1,1 --trials 20000", expected)
}

test "before the roll, a few trials leave plays that are too close to separate" with scenarios {
  expected = """
    Point     1  2  3  4  5  6  Off  Pips
    Player    0  1  0  1  0  1   12    12
    Opponent  1  1  0  0  1  0   12     8

    The player is about to roll. Each roll had 160 games.

    Roll  Ways  Play                      Wins   Margin     Luck  Too close to separate from
    6-6      1  6/off 4/off 2/off      100.00%  certain  +30.09%
    5-5      1  6/1 4/off 2/off 1/off  100.00%  certain  +30.09%
    4-4      1  6/2 4/off 2/off(2)     100.00%  certain  +30.09%
    6-5      2  6/off 4/off             88.12%   ±5.94%  +18.21%  1 other play
    6-4      2  6/off 4/off             88.12%   ±5.94%  +18.21%
    6-3      2  6/off 4/1               88.12%   ±5.94%  +18.21%
    5-4      2  6/1 4/off               88.12%   ±5.94%  +18.21%
    3-3      1  6/3 4/1 3/off 2/off     88.12%   ±5.94%  +18.21%
    6-2      2  6/off 2/off             83.12%   ±6.57%  +13.21%
    2-2      1  6/4 4/2 2/off(2)        83.12%   ±6.57%  +13.21%
    6-1      2  6/off 2/1               71.88%   ±7.43%   +1.96%  2 other plays
    5-2      2  6/1 2/off               71.88%   ±7.43%   +1.96%  1 other play
    4-2      2  4/off 2/off             70.00%   ±7.51%   +0.09%  1 other play
    5-3      2  6/3 4/off               65.00%   ±7.67%   -4.91%
    4-3      2  4/off 6/3               65.00%   ±7.67%   -4.91%
    5-1      2  6/1 1/off               62.50%   ±7.72%   -7.41%
    4-1      2  4/off 6/5               53.12%   ±7.72%  -16.79%  1 other play
    3-2      2  6/3 2/off               44.38%   ±7.75%  -25.54%  1 other play
    3-1      2  4/1 1/off               36.88%   ±7.71%  -33.04%
    1-1      1  4/3 3/2 2/1 1/off       36.88%   ±7.71%  -33.04%  2 other plays
    2-1      2  2/off 6/5               28.12%   ±7.43%  -41.79%  1 other play
    All     36                          69.91%   ±7.51%

    These games use a simple policy. Perfect play could reverse a close verdict.
    The player is ahead, and wins 69.91% of the games.

    """
  expect_report("0,1,0,1,0,1 1,1,0,0,1,0 --trials 160 --seed 2", expected)
}

test "before the roll, a sliver of luck keeps its sign" with scenarios {
  expected = """
    Point     1  2  3  4  5  6  Off  Pips
    Player    0  3  0  0  1  0   11    11
    Opponent  0  4  0  0  3  2    6    35

    The player is about to roll. Each roll had 16,000 games.

    Roll  Ways  Play                 Wins   Margin     Luck  Too close to separate from
    6-6      1  5/off 2/off(3)    100.00%  certain  +<0.01%
    6-5      2  5/off 2/off       100.00%   ±0.03%  +<0.01%
    6-4      2  5/off 2/off       100.00%   ±0.03%  +<0.01%  1 other play
    6-3      2  5/off 2/off       100.00%   ±0.03%  +<0.01%  1 other play
    6-2      2  5/off 2/off       100.00%   ±0.03%  +<0.01%  1 other play
    6-1      2  5/off 2/1         100.00%   ±0.03%  +<0.01%  1 other play
    5-5      1  5/off 2/off(3)    100.00%  certain  +<0.01%
    5-4      2  5/off 2/off       100.00%   ±0.03%  +<0.01%  1 other play
    5-3      2  5/off 2/off       100.00%   ±0.03%  +<0.01%  1 other play
    5-2      2  5/off 2/off       100.00%   ±0.03%  +<0.01%  1 other play
    5-1      2  5/off 2/1         100.00%   ±0.03%  +<0.01%  1 other play
    4-4      1  5/1 2/off(3)      100.00%   ±0.03%  +<0.01%
    4-3      2  5/1 2/off         100.00%   ±0.03%  +<0.01%  1 other play
    4-2      2  5/1 2/off         100.00%   ±0.03%  +<0.01%  1 other play
    4-1      2  5/1 2/1           100.00%   ±0.03%  +<0.01%  1 other play
    3-3      1  5/2 2/off(3)      100.00%   ±0.03%  +<0.01%
    3-2      2  5/2 2/off         100.00%   ±0.03%  +<0.01%
    2-2      1  5/3 3/1 2/off(2)  100.00%   ±0.03%  +<0.01%  1 other play
    1-1      1  5/4 4/3 2/1(2)    100.00%   ±0.03%  +<0.01%  4 other plays
    2-1      2  2/off 2/1         >99.99%   ±0.04%  -<0.01%  2 other plays
    3-1      2  5/2 2/1            99.92%   ±0.06%   -0.08%
    All     36                    >99.99%   ±0.04%

    These games use a simple policy. Perfect play could reverse a close verdict.
    The player is ahead, and wins >99.99% of the games.

    """
  expect_report("0,3,0,0,1,0 0,4,0,0,3,2 --trials 20000", expected)
}

test "before the roll, the rolls that end the game are certain, and the race isn't" with scenarios {
  expected = """
    Point     1  2  3  4  5  6  Off  Pips
    Player    0  1  0  0  1  0   13     7
    Opponent  1  0  0  0  0  0   14     1

    The player is about to roll. Each roll had 16,000 games.

    Roll  Ways  Play                    Wins   Margin     Luck  Too close to separate from
    6-6      1  5/off 2/off          100.00%  certain  +47.22%
    6-5      2  5/off 2/off          100.00%  certain  +47.22%
    6-4      2  5/off 2/off          100.00%  certain  +47.22%
    6-3      2  5/off 2/off          100.00%  certain  +47.22%
    6-2      2  5/off 2/off          100.00%  certain  +47.22%
    5-5      1  5/off 2/off          100.00%  certain  +47.22%
    5-4      2  5/off 2/off          100.00%  certain  +47.22%
    5-3      2  5/off 2/off          100.00%  certain  +47.22%
    5-2      2  5/off 2/off          100.00%  certain  +47.22%
    4-4      1  5/1 2/off 1/off      100.00%  certain  +47.22%
    3-3      1  5/2 2/off(2)         100.00%  certain  +47.22%
    2-2      1  5/3 3/1 2/off 1/off  100.00%  certain  +47.22%
    6-1      2  5/off 2/1              0.00%   ±0.03%  -52.78%  1 other play
    5-1      2  5/off 2/1              0.00%   ±0.03%  -52.78%  1 other play
    4-3      2  5/1 2/off              0.00%   ±0.03%  -52.78%  1 other play
    4-2      2  5/1 2/off              0.00%   ±0.03%  -52.78%  1 other play
    4-1      2  5/1 2/1                0.00%   ±0.03%  -52.78%  1 other play
    3-2      2  5/2 2/off              0.00%   ±0.03%  -52.78%
    3-1      2  5/2 2/1                0.00%   ±0.03%  -52.78%
    2-1      2  5/3 3/2                0.00%   ±0.03%  -52.78%  2 other plays
    1-1      1  5/4 4/3 3/2 2/1        0.00%   ±0.03%  -52.78%  1 other play
    All     36                        52.78%   ±0.78%

    These games use a simple policy. Perfect play could reverse a close verdict.
    The player is ahead, and wins 52.78% of the games.

    """
  expect_report("0,1,0,0,1,0 1,0,0,0,0,0", expected)
}

test "before the roll, one roll that doesn't end the game is enough for the warning"
    with scenarios {
  expected = """
    Point     1  2  3  4  5  6  Off  Pips
    Player    1  0  1  0  0  0   13     4
    Opponent  1  0  0  0  0  0   14     1

    The player is about to roll. Each roll had 16,000 games.

    Roll  Ways  Play                 Wins   Margin     Luck  Too close to separate from
    6-6      1  3/off 1/off       100.00%  certain   +5.56%
    6-5      2  3/off 1/off       100.00%  certain   +5.56%
    6-4      2  3/off 1/off       100.00%  certain   +5.56%
    6-3      2  3/off 1/off       100.00%  certain   +5.56%
    6-2      2  3/off 1/off       100.00%  certain   +5.56%
    6-1      2  3/off 1/off       100.00%  certain   +5.56%
    5-5      1  3/off 1/off       100.00%  certain   +5.56%
    5-4      2  3/off 1/off       100.00%  certain   +5.56%
    5-3      2  3/off 1/off       100.00%  certain   +5.56%
    5-2      2  3/off 1/off       100.00%  certain   +5.56%
    5-1      2  3/off 1/off       100.00%  certain   +5.56%
    4-4      1  3/off 1/off       100.00%  certain   +5.56%
    4-3      2  3/off 1/off       100.00%  certain   +5.56%
    4-2      2  3/off 1/off       100.00%  certain   +5.56%
    4-1      2  3/off 1/off       100.00%  certain   +5.56%
    3-3      1  3/off 1/off       100.00%  certain   +5.56%
    3-2      2  3/off 1/off       100.00%  certain   +5.56%
    3-1      2  3/off 1/off       100.00%  certain   +5.56%
    2-2      1  3/1 1/off(2)      100.00%  certain   +5.56%
    1-1      1  3/2 2/1 1/off(2)  100.00%  certain   +5.56%
    2-1      2  3/1 1/off           0.00%   ±0.03%  -94.44%
    All     36                     94.44%   ±0.38%

    These games use a simple policy. Perfect play could reverse a close verdict.
    The player is ahead, and wins 94.44% of the games.

    """
  expect_report("1,0,1,0,0,0 1,0,0,0,0,0", expected)
}

test "before the roll, there's no warning if every roll ends the game" with scenarios {
  expected = """
    Point     1  2  3  4  5  6  Off  Pips
    Player    0  0  1  0  0  0   14     3
    Opponent  1  0  0  0  0  0   14     1

    The player is about to roll. Each roll had 16,000 games.

    Roll  Ways  Play              Wins   Margin   Luck  Too close to separate from
    6-6      1  3/off          100.00%  certain  0.00%
    6-5      2  3/off          100.00%  certain  0.00%
    6-4      2  3/off          100.00%  certain  0.00%
    6-3      2  3/off          100.00%  certain  0.00%
    6-2      2  3/off          100.00%  certain  0.00%
    6-1      2  3/off          100.00%  certain  0.00%
    5-5      1  3/off          100.00%  certain  0.00%
    5-4      2  3/off          100.00%  certain  0.00%
    5-3      2  3/off          100.00%  certain  0.00%
    5-2      2  3/off          100.00%  certain  0.00%
    5-1      2  3/off          100.00%  certain  0.00%
    4-4      1  3/off          100.00%  certain  0.00%
    4-3      2  3/off          100.00%  certain  0.00%
    4-2      2  3/off          100.00%  certain  0.00%
    4-1      2  3/off          100.00%  certain  0.00%
    3-3      1  3/off          100.00%  certain  0.00%
    3-2      2  3/off          100.00%  certain  0.00%
    3-1      2  3/off          100.00%  certain  0.00%
    2-2      1  3/1 1/off      100.00%  certain  0.00%
    2-1      2  3/1 1/off      100.00%  certain  0.00%
    1-1      1  3/2 2/1 1/off  100.00%  certain  0.00%
    All     36                 100.00%  certain

    The player is ahead, and wins 100.00% of the games.

    """
  expect_report("0,0,1,0,0,0 1,0,0,0,0,0", expected)
}

test "a player who finishes with every roll is ahead after one game" with scenarios {
  expected = """
    Point     1  2  3  4  5  6  Off  Pips
    Player    2  0  0  0  0  0   13     2
    Opponent  1  0  0  0  0  0   14     1

    The player is about to roll. Each roll had 1 game.

    Roll  Ways  Play         Wins   Margin   Luck  Too close to separate from
    6-6      1  1/off(2)  100.00%  certain  0.00%
    6-5      2  1/off(2)  100.00%  certain  0.00%
    6-4      2  1/off(2)  100.00%  certain  0.00%
    6-3      2  1/off(2)  100.00%  certain  0.00%
    6-2      2  1/off(2)  100.00%  certain  0.00%
    6-1      2  1/off(2)  100.00%  certain  0.00%
    5-5      1  1/off(2)  100.00%  certain  0.00%
    5-4      2  1/off(2)  100.00%  certain  0.00%
    5-3      2  1/off(2)  100.00%  certain  0.00%
    5-2      2  1/off(2)  100.00%  certain  0.00%
    5-1      2  1/off(2)  100.00%  certain  0.00%
    4-4      1  1/off(2)  100.00%  certain  0.00%
    4-3      2  1/off(2)  100.00%  certain  0.00%
    4-2      2  1/off(2)  100.00%  certain  0.00%
    4-1      2  1/off(2)  100.00%  certain  0.00%
    3-3      1  1/off(2)  100.00%  certain  0.00%
    3-2      2  1/off(2)  100.00%  certain  0.00%
    3-1      2  1/off(2)  100.00%  certain  0.00%
    2-2      1  1/off(2)  100.00%  certain  0.00%
    2-1      2  1/off(2)  100.00%  certain  0.00%
    1-1      1  1/off(2)  100.00%  certain  0.00%
    All     36            100.00%  certain

    The player is ahead, and wins 100.00% of the games.

    """
  expect_report("2,0,0,0,0,0 1,0,0,0,0,0 --trials 1", expected)
}
