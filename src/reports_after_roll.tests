// Whole reports of commands that have a ROLL.
import server/scenarios
import ./command { expect_report }

test "a roll that ends the game" with scenarios {
  expected = """
    Point     1  2  3  4  5  6  Off  Pips
    Player    1  0  0  0  0  1   13     7
    Opponent  0  1  0  0  0  0   14     2

    The player rolled 6-1, and has 2 legal plays.

    #  Play            Wins   Margin  Games   Behind  Too close to separate from
    1  6/off 1/off  100.00%  certain    100
    2  6/5 5/off      0.00%   ±3.70%    100  100.00%

    These games use a simple policy. Perfect play could reverse a close verdict.
    The best play is 6/off 1/off.
    The player is ahead, and wins 100.00% of the games.

    """
  expect_report("1,0,0,0,0,1 0,1,0,0,0,0 1-6 --trials 100", expected)
}

test "there's no warning if the only play ends the game" with scenarios {
  expected = """
    Point     1  2  3  4  5  6  Off  Pips
    Player    1  1  0  0  0  0   13     3
    Opponent  0  0  0  0  0  1   14     6

    The player rolled 6-5, and has 1 legal play.

    #  Play            Wins   Margin   Games  Behind  Too close to separate from
    1  2/off 1/off  100.00%  certain  16,000

    The only play is 2/off 1/off.
    The player is ahead, and wins 100.00% of the games.

    """
  expect_report("1,1,0,0,0,0 0,0,0,0,0,1 6-5", expected)
}

test "a lead that perfect play would reverse comes with a warning" with scenarios {
  expected = """
    Point     1   2  3  4  5  6  Off  Pips
    Player    3  10  2  0  0  0    0    29
    Opponent  0   0  4  1  1  4    5    45

    The player rolled 5-2, and has 2 legal plays.

    #  Play           Wins  Margin    Games  Behind  Too close to separate from
    1  3/off 2/off  50.38%  ±0.14%  512,000
    2  3/off 3/1    48.66%  ±0.78%   16,000   1.55%

    These games use a simple policy. Perfect play could reverse a close verdict.
    The best play is 3/off 2/off.
    The player is ahead, and wins 50.38% of the games.

    """
  expect_report("3,10,2,0,0,0 0,0,4,1,1,4 5-2", expected)
}

test "an only play in a race that's too close comes with the warning" with scenarios {
  expected = """
    Point     1  2  3  4  5  6  Off  Pips
    Player    0  6  0  0  0  0    9    12
    Opponent  2  3  1  0  0  0    9    11

    The player rolled 6-5, and has 1 legal play.

    #  Play        Wins  Margin      Games  Behind  Too close to separate from
    1  2/off(2)  49.96%  ±0.10%  1,000,000

    These games use a simple policy. Perfect play could reverse a close verdict.
    The only play is 2/off(2).
    The race is too close to say who's ahead.

    """
  expect_report("0,6,0,0,0,0 2,3,1,0,0,0 6-5", expected)
}

test "with 16 trials, even a certain win is too close to separate from a certain loss"
    with scenarios {
  expected = """
    Point     1  2  3  4  5  6  Off  Pips
    Player    1  0  0  0  0  1   13     7
    Opponent  0  1  0  0  0  0   14     2

    The player rolled 6-1, and has 2 legal plays.

    #  Play            Wins   Margin  Games   Behind  Too close to separate from
    1  6/off 1/off  100.00%  certain     16           2
    2  6/5 5/off      0.00%  ±19.37%     16  100.00%  1

    These games use a simple policy. Perfect play could reverse a close verdict.
    Too close to separate: 6/off 1/off and 6/5 5/off.
    The player is ahead, and wins 100.00% of the games.

    """
  expect_report("1,0,0,0,0,1 0,1,0,0,0,0 1-6 --trials 16", expected)
}

test "a race that's all but won doesn't read as certain" with scenarios {
  expected = """
    Point     1  2  3  4  5  6  Off  Pips
    Player    0  1  0  0  1  2   11    19
    Opponent  2  1  4  1  3  4    0    59

    The player rolled 4-2, and has 5 legal plays.

    #  Play          Wins  Margin      Games  Behind  Too close to separate from
    1  6/2 2/off  >99.99%  ±0.01%  1,000,000          2-5
    2  5/1 6/4    >99.99%  ±0.01%  1,000,000   0.00%  1, 3-5
    3  5/1 2/off  >99.99%  ±0.01%  1,000,000   0.00%  1, 2, 4, 5
    4  6/2 6/4    >99.99%  ±0.01%  1,000,000  <0.01%  1-3, 5
    5  6/2 5/3    >99.99%  ±0.01%  1,000,000  <0.01%  1-4

    These games use a simple policy. Perfect play could reverse a close verdict.
    Too close to separate: 6/2 2/off and 4 others (2-5).
    The player is ahead, and wins >99.99% of the games.

    """
  expect_report("0,1,0,0,1,2 2,1,4,1,3,4 4-2", expected)
}
