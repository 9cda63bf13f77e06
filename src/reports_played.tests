// Whole reports of commands that have --played.
import server/scenarios
import ./command { expect_report }

// This is the report on 2,0,3,1,0,4 1,2,2,2,1,2 4-1 with no --played.
const eight_plays = """
  Point     1  2  3  4  5  6  Off  Pips
  Player    2  0  3  1  0  4    5    39
  Opponent  1  2  2  2  1  2    5    36

  The player rolled 4-1, and has 8 legal plays.

  #  Play           Wins  Margin   Games  Behind  Too close to separate from
  1  4/off 1/off  37.66%  ±0.76%  16,000
  2  6/2 1/off    37.36%  ±0.76%  16,000   0.30%
  3  4/off 6/5    34.82%  ±0.75%  16,000   2.84%  4
  4  6/2 6/5      34.63%  ±0.75%  16,000   3.02%  3
  5  4/off 3/2    29.89%  ±0.72%  16,000   7.77%
  6  6/2 3/2      28.80%  ±0.71%  16,000   8.86%
  7  6/2 4/3      25.85%  ±0.69%  16,000  11.81%
  8  6/2 2/1      23.74%  ±0.67%  16,000  13.92%

  These games use a simple policy. Perfect play could reverse a close verdict.
  The best play is 4/off 1/off.
  The opponent is ahead, and wins 62.34% of the games.

  """

test "the best play is named as the table writes it, in whatever order it was given"
    with scenarios {
  line = "The player played 4/off 1/off, which was the best play."
  expect_report("2,0,3,1,0,4 1,2,2,2,1,2 4-1 --played '1/off 4/off'", "{eight_plays}{line}\n")
}

test "a move may stand for both dice, and a mistake costs its Behind figure" with scenarios {
  line = "The player played 6/2 2/1, which was a mistake and cost 13.92%."
  expect_report("2,0,3,1,0,4 1,2,2,2,1,2 4-1 --played 6/1", "{eight_plays}{line}\n")
}

test "a double's moves may be repeated either way" with scenarios {
  expected = """
    Point     1  2  3  4  5  6  Off  Pips
    Player    0  2  1  0  2  1    9    23
    Opponent  1  1  1  1  1  1    9    21

    The player rolled 2-2, and has 16 legal plays.

     #  Play                 Wins  Margin   Games  Behind  Too close to separate from
     1  5/3 3/1 2/off(2)   61.85%  ±0.54%  32,000
     2  6/4 4/2 2/off(2)   61.12%  ±0.54%  32,000   0.73%  3, 4
     3  6/4 5/3 2/off(2)   60.65%  ±0.76%  16,000   1.17%  2, 4
     4  6/4 3/1 2/off(2)   60.61%  ±0.77%  16,000   1.21%  2, 3
     5  5/3(2) 2/off(2)    56.29%  ±0.78%  16,000   5.52%
     6  6/4 5/3 3/1 2/off  55.24%  ±0.78%  16,000   6.58%
     7  5/3(2) 3/1 2/off   54.30%  ±0.78%  16,000   7.52%
     8  6/4 5/3 4/2 2/off  53.13%  ±0.78%  16,000   8.69%
     9  6/4 5/3(2) 2/off   50.84%  ±0.78%  16,000  10.98%
    10  5/3 3/1(2) 2/off   49.78%  ±0.78%  16,000  12.04%  11
    11  6/4 5/3(2) 3/1     49.05%  ±0.78%  16,000  12.77%  10, 12
    12  6/4 4/2 3/1 2/off  48.36%  ±0.78%  16,000  13.46%  11
    13  6/4 5/3 4/2 3/1    43.19%  ±0.78%  16,000  18.63%
    14  6/4 5/3 3/1(2)     41.72%  ±0.78%  16,000  20.09%
    15  5/3(2) 3/1(2)      36.71%  ±0.76%  16,000  25.11%  16
    16  6/4 5/3(2) 4/2     35.44%  ±0.75%  16,000  26.38%  15

    These games use a simple policy. Perfect play could reverse a close verdict.
    The best play is 5/3 3/1 2/off(2).
    The player is ahead, and wins 61.85% of the games.
    The player played 5/3(2) 2/off(2), which was a mistake and cost 5.52%.

    """
  expect_report("0,2,1,0,2,1 1,1,1,1,1,1 2-2 --played '2/off(2) 5/3 5/3'", expected)
}

test "the only play is named however it used the dice" with scenarios {
  expected = """
    Point     1  2  3  4  5  6  Off  Pips
    Player    0  0  0  1  0  0   14     4
    Opponent  0  0  0  0  0  1   14     6

    The player rolled 6-1, and has 1 legal play.

    #  Play      Wins   Margin   Games  Behind  Too close to separate from
    1  4/off  100.00%  certain  16,000

    The only play is 4/off.
    The player is ahead, and wins 100.00% of the games.
    The player played 4/off, which was the only play.

    """
  expect_report("0,0,0,1,0,0 0,0,0,0,0,1 6-1 --played '4/3 3/off'", expected)
}

test "failing to take off the last checker is a mistake" with scenarios {
  expected = """
    Point     1  2  3  4  5  6  Off  Pips
    Player    1  0  0  0  1  0   13     6
    Opponent  0  0  0  0  0  1   14     6

    The player rolled 5-1, and has 2 legal plays.

    #  Play            Wins   Margin  Games  Behind  Too close to separate from
    1  5/off 1/off  100.00%  certain  2,000
    2  5/4 4/off     25.05%   ±1.95%  2,000  74.95%

    These games use a simple policy. Perfect play could reverse a close verdict.
    The best play is 5/off 1/off.
    The player is ahead, and wins 100.00% of the games.
    The player played 5/4 4/off, which was a mistake and cost 74.95%.

    """
  expect_report("1,0,0,0,1,0 0,0,0,0,0,1 5-1 --trials 2000 --seed 7 --played '5/4 4/off'", expected)
}

test "a mistake that's the best with perfect play comes with a warning" with scenarios {
  expected = """
    Point     1  2  3  4  5  6  Off  Pips
    Player    2  3  1  1  1  1    6    26
    Opponent  4  1  1  1  1  1    6    24

    The player rolled 5-3, and has 6 legal plays.

    #  Play           Wins  Margin    Games  Behind  Too close to separate from
    1  5/off 6/3    69.68%  ±0.13%  512,000
    2  5/off 3/off  69.49%  ±0.13%  512,000   0.20%
    3  6/1 3/off    56.97%  ±0.78%   16,000  12.59%
    4  5/off 4/1    51.78%  ±0.78%   16,000  17.79%
    5  6/1 5/2      36.48%  ±0.76%   16,000  33.09%  6
    6  6/1 4/1      36.30%  ±0.75%   16,000  33.26%  5

    These games use a simple policy. Perfect play could reverse a close verdict.
    The best play is 5/off 6/3.
    The player is ahead, and wins 69.68% of the games.
    The player played 5/off 3/off, which was a mistake and cost 0.20%.

    """
  expect_report("2,3,1,1,1,1 4,1,1,1,1,1 5-3 --played '5/off 3/off'", expected)
}

test "plays that are too close to separate come with the warning" with scenarios {
  expected = """
    Point     1  2  3  4  5  6  Off  Pips
    Player    0  1  0  1  0  1   12    12
    Opponent  1  1  0  0  1  0   12     8

    The player rolled 2-1, and has 6 legal plays.

    #  Play         Wins  Margin      Games  Behind  Too close to separate from
    1  2/off 4/3  26.33%  ±0.09%  1,000,000          2
    2  2/off 6/5  26.29%  ±0.09%  1,000,000   0.04%  1
    3  4/2 2/1    12.13%  ±0.52%     16,000  14.39%  4
    4  6/4 4/3    12.12%  ±0.52%     16,000  14.40%  3
    5  4/2 6/5    11.98%  ±0.52%     16,000  14.55%
    6  6/4 2/1     9.61%  ±0.47%     16,000  16.91%

    These games use a simple policy. Perfect play could reverse a close verdict.
    Too close to separate: 2/off 4/3 and 2/off 6/5.
    The opponent is ahead, and wins 73.67% of the games.
    The player played 2/off 6/5, which was too close to separate from 2/off 4/3.

    """
  expect_report("0,1,0,1,0,1 1,1,0,0,1,0 2-1 --played '2/off 6/5'", expected)
}

test "a top play that ties with all the others isn't called the best" with scenarios {
  expected = """
    Point     1  2  3  4  5   6  Off  Pips
    Player    0  0  0  0  1   2   12    17
    Opponent  0  0  0  0  0  15    0    90

    The player rolled 2-1, and has 4 legal plays.

    #  Play        Wins  Margin  Games  Behind  Too close to separate from
    1  6/4 6/5  100.00%  ±0.39%  1,000          2-4
    2  6/4 5/4  100.00%  ±0.39%  1,000   0.00%  1, 3, 4
    3  6/4 4/3  100.00%  ±0.39%  1,000   0.00%  1, 2, 4
    4  5/3 3/2  100.00%  ±0.39%  1,000   0.00%  1-3

    These games use a simple policy. Perfect play could reverse a close verdict.
    Too close to separate: 6/4 6/5 and 3 others (2-4).
    The player is ahead, and wins 100.00% of the games.
    The player played 6/4 6/5, which was too close to separate from 3 other plays.

    """
  expect_report("0,0,0,0,1,2 0,0,0,0,0,15 12 --trials 1000 --played '6/5 6/4'", expected)
}

test "a top play that's too close to one other isn't called the best" with scenarios {
  expected = """
    Point     1  2  3  4  5  6  Off  Pips
    Player    0  1  0  1  0  1   12    12
    Opponent  1  1  0  0  1  0   12     8

    The player rolled 2-1, and has 6 legal plays.

    #  Play         Wins  Margin  Games  Behind  Too close to separate from
    1  2/off 6/5  28.12%  ±7.43%    160          2
    2  2/off 4/3  26.88%  ±7.36%    160   1.25%  1
    3  6/4 4/3    14.38%  ±6.28%    160  13.75%  4-6
    4  4/2 6/5    14.38%  ±6.28%    160  13.75%  3, 5, 6
    5  4/2 2/1    14.38%  ±6.28%    160  13.75%  3, 4, 6
    6  6/4 2/1    11.88%  ±5.94%    160  16.25%  3-5

    These games use a simple policy. Perfect play could reverse a close verdict.
    Too close to separate: 2/off 6/5 and 2/off 4/3.
    The opponent is ahead, and wins 71.88% of the games.
    The player played 2/off 6/5, which was too close to separate from 1 other play.

    """
  expect_report("0,1,0,1,0,1 1,1,0,0,1,0 2-1 --trials 160 --seed 2 --played '6/5 2/off'", expected)
}

test "a mistake's cost is on the games that it shared with the top play" with scenarios {
  expected = """
    Point     1  2  3  4  5  6  Off  Pips
    Player    0  0  2  2  1  5    5    49
    Opponent  0  7  3  0  3  2    0    50

    The player rolled 2-2, and has 28 legal plays.

     #  Play                 Wins  Margin    Games  Behind  Too close to separate from
     1  6/4(2) 4/2 2/off   88.01%  ±0.19%  128,000
     2  4/2(2) 2/off(2)    87.76%  ±0.19%  128,000   0.25%  4, 6
     3  6/4 4/2(2) 2/off   87.62%  ±0.27%   64,000   0.23%  4, 6
     4  6/4 4/2 3/1 2/off  87.55%  ±0.37%   32,000   0.43%  2, 3, 5, 6
     5  6/4(2) 4/2(2)      87.49%  ±0.53%   16,000   0.52%  4, 6
     6  6/4(2) 4/2 3/1     87.44%  ±0.53%   16,000   0.57%  2-5
     7  6/4(3) 4/2         86.79%  ±0.54%   16,000   1.22%  8-10
     8  4/2(2) 3/1 2/off   86.57%  ±0.54%   16,000   1.44%  7, 9
     9  6/4 5/3 4/2 2/off  86.46%  ±0.55%   16,000   1.56%  7, 8, 10, 13
    10  6/4 4/2(2) 3/1     86.36%  ±0.55%   16,000   1.65%  7, 9, 11-13
    11  6/4(2) 5/3 4/2     85.91%  ±0.56%   16,000   2.10%  10, 12-15
    12  6/4 5/3 4/2 3/1    85.90%  ±0.55%   16,000   2.11%  10, 11, 13, 14
    13  6/4(3) 3/1         85.84%  ±0.56%   16,000   2.18%  9-12, 14-16
    14  6/4 4/2 3/1(2)     85.74%  ±0.56%   16,000   2.28%  11-13, 15, 17
    15  5/3 4/2 3/1 2/off  85.40%  ±0.56%   16,000   2.61%  11, 13, 14, 16-19
    16  4/2 3/1(2) 2/off   85.24%  ±0.57%   16,000   2.78%  13, 15, 17-20
    17  6/4(2) 5/3 3/1     85.17%  ±0.57%   16,000   2.84%  14-16, 18, 19
    18  5/3 4/2(2) 2/off   85.02%  ±0.57%   16,000   2.99%  15-17, 19, 20
    19  6/4 5/3 4/2(2)     84.92%  ±0.57%   16,000   3.09%  15-18, 20, 21
    20  6/4(2) 3/1(2)      84.66%  ±0.57%   16,000   3.35%  16, 18, 19, 21
    21  6/4(3) 5/3         84.25%  ±0.58%   16,000   3.76%  19, 20, 22
    22  6/4(4)             83.89%  ±0.59%   16,000   4.12%  21
    23  6/4 5/3 3/1(2)     83.02%  ±0.60%   16,000   4.99%  24
    24  6/4 4/2(3)         82.92%  ±0.60%   16,000   5.09%  23, 25
    25  5/3 4/2 3/1(2)     82.41%  ±0.61%   16,000   5.61%  24, 26, 27
    26  5/3 4/2(2) 3/1     82.05%  ±0.61%   16,000   5.96%  25, 27
    27  4/2(2) 3/1(2)      82.04%  ±0.61%   16,000   5.98%  25, 26
    28  5/3 3/1(3)         78.28%  ±0.66%   16,000   9.74%

    These games use a simple policy. Perfect play could reverse a close verdict.
    The best play is 6/4(2) 4/2 2/off.
    The player is ahead, and wins 88.01% of the games.
    The player played 6/4 4/2(2) 2/off, which was a mistake and cost 0.23%.

    """
  expect_report("0,0,2,2,1,5 0,7,3,0,3,2 2-2 --played '6/2 4/off'", expected)
}
