// These tests run the real main on a simulated machine.
import server/scenarios { CommandResult, run_command }
import ./board { Roll, Side }
import ./fixtures { Placing, placed, plain_duel, plain_results, plain_wins, side }

fn with_tool(scene: fn()) { scenarios.run(main, autostart: false, scene) }

test "a roll that ends the game" with scenarios {
  expected = """
    Point     1  2  3  4  5  6  Off  Pips
    Player    1  0  0  0  0  1   13     7
    Opponent  0  1  0  0  0  0   14     2

    The player rolled 6-1, and has 2 legal plays.

    #  Play            Wins   Margin  Games   Behind  Too close to separate from
    1  6/off 1/off  100.00%  certain    100
    2  6/5 5/off      0.00%   ±3.70%    100  100.00%

    These games use a simple policy. Perfect play could reverse a close verdict.
    The best play is 6/off 1/off.
    The player is ahead, and wins 100.00% of the games.

    """
  with_tool(() => {
    expect run_command("1,0,0,0,0,1 0,1,0,0,0,0 1-6 --trials 100")
      == CommandResult { stdout: expected }
  })
}

test "a player who takes off the last checker is ahead, however few the games" with scenarios {
  trials = each(1, 16, 17)
  with_tool(() => {
    printed = run_command("1,0,0,0,0,1 0,1,0,0,0,0 1-6 --trials {trials}").stdout
    expect printed.ends_with("The player is ahead, and wins 100.00% of the games.\n")
  })
}

test "the seed decides the dice" with scenarios {
  race = "2,0,3,1,0,4 2,0,3,1,1,2 6-5 --trials 500"
  with_tool(() => {
    first = run_command(race)
    expect first.stdout.contains("The only play is 6/off 6/1.")
    expect run_command("{race} --seed 1") == first
    expect run_command("{race} --seed 2").stdout != first.stdout
  })
}

test "a play is listed above one that it has beaten, even if it's further behind" with scenarios {
  // Of the 64,000 games that these two both played, 42 were only won by the first and 12 only by
  // the second. The first went on, and did worse against the leader in its later games.
  with_tool(() => {
    printed = run_command("0,0,2,2,1,5 0,7,3,0,3,2 2-2").stdout
    expect printed.lines()[8].starts_with(" 2  4/2(2) 2/off(2) ")
    expect printed.lines()[9].starts_with(" 3  6/4 4/2(2) 2/off ")
  })
}

test "the two sides' shares total 100% when each is halfway between two figures" with scenarios {
  // The player wins 45 games, which is 28.125%.
  with_tool(() => {
    printed = run_command("0,1,0,1,0,1 1,1,0,0,1,0 2-1 --trials 160 --seed 2").stdout
    expect printed.lines()[7].starts_with("1  2/off 6/5  28.12% ")
    expect printed.ends_with("The opponent is ahead, and wins 71.88% of the games.\n")
  })
}

table Refusal | arguments: Str                           | message: Str {
  too_many    | "9,9,0,0,0,0 1,0,0,0,0,0 6-5"            | "PLAYER has more than fifteen checkers"
  game_over   | "1,0,0,0,0,0 0,0,0,0,0,0 6-5"            | "OPPONENT has no checkers left"
  too_short   | "1,0,0 1,0,0,0,0,0 6-5"                  | "PLAYER must be six counts"
  bad_die     | "1,0,0,0,0,0 1,0,0,0,0,0 7-5"            | "ROLL must be two dice"
  no_trials   | "1,0,0,0,0,0 1,0,0,0,0,0 6-5 --trials 0" | "--trials"
  over_before | "1,0,0,0,0,0 0,0,0,0,0,0"                | "OPPONENT has no checkers left"
  one_side    | "1,0,0,0,0,0"                            | "too few arguments"
}

test "a mistake is named, and exits with 2" with scenarios {
  refusal = each(Refusal.all)
  with_tool(() => {
    run = run_command(refusal.arguments)
    expect run.exit_code == 2 and run.stdout == ""
    expect run.stderr.contains(refusal.message)
  })
}

test "the win counts that test/run.sh expects of the built program are the plain version's" {
  opponent = side([2, 2, 2, 3, 3, 3])
  expect plain_wins(side([1, 2, 2, 3, 2, 3]), opponent, seed: 7, games: 1000) == 604
  expect plain_wins(side([2, 2, 2, 3, 3, 2]), opponent, seed: 7, games: 1000) == 566
}

// A line of the table of plays, and the plain version's games from the position that it leads to.
data Line { play: Text, wins: Text, rivals: List<Int>, won: List<Bool> }

// Makes the moves of a play that's written like "6/2 4/off(3)".
fn after_written(start: Side, play: Str) -> Side {
  var counts = start.counts
  for word in play.words() {
    (move, times) = word.cut('(')
    (from, some(to)) = move.cut('/') else panic("a move has a slash")
    count = u8(number(times?.trim_suffix(")") else "1"))
    counts[number(from)] -= count
    counts[if to == "off" { 0 } else { number(to) }] += count
  }

  side([counts[1], counts[2], counts[3], counts[4], counts[5], counts[6]])
}

fn number(text: Str) -> Int { text.to_int() else panic("not a number") }

// Reads places that are written like "1, 2, 4-7".
fn places_in(words: [Str]) -> List<Int> {
  var places = List<Int>()
  for word in words {
    (first, last) = word.trim_suffix(",").cut('-')
    for place in number(first)..=number(last else first) { places.push(place) }
  }

  places
}

fn is_too_close(ours: Int, theirs: Int) -> Bool {
  F64((ours - theirs).abs()) <= 4.0 * F64(ours + theirs).sqrt()
}

fn written(position: Side) -> Text { position.counts[1..].map(count => "{count}").join(",") }

// Returns the rows of a report's table of plays, which ends at its last blank line.
fn play_rows(lines: [Str]) -> [Str] {
  lines[7..(lines.find_last_where(line => line.is_empty()) else panic("no blank line"))]
}

// Checks the wins and verdicts that the command prints for 200 games, and returns its last two
// lines.
fn expect_plain_report(player: Side, opponent: Side, roll: Roll, seed: u64) -> List<Text> {
  race = "{written(player)} {written(opponent)} {roll.high}-{roll.low}"
  printed = run_command("{race} --trials 200 --seed {seed}").stdout
  rows = printed.lines()

  var lines = List<Line>()
  for i, row in play_rows(rows) {
    words = row.words().list()
    wins_at = words.find_where(word => word.ends_with("%")) else panic("a line has a share")
    expect words[0] == "{i + 1}" and words[wins_at + 2] == "200"

    play = words[1..wins_at].join(" ")
    rivals = places_in(words[wins_at + if i == 0 { 3 } else { 4 }..])
    won = plain_results(after_written(player, play), opponent, seed, 200)
    lines.push(Line { play, wins: words[wins_at], rivals, won })
  }

  wins = lines.map(line => line.won.count(is_win => is_win))
  expect wins.reversed().is_sorted()
  for i, line in lines {
    expect line.wins == "{wins[i] / 2}.{(wins[i] % 2 * 50).zero_pad(2)}%"
    for j, other in lines {
      duel = plain_duel(line.won, other.won)
      expect line.rivals.has(j + 1) == (i != j and is_too_close(duel.only_first, duel.only_second))
    }
  }

  (advice, verdict) = (rows[rows.size - 2], rows[rows.size - 1])
  expect (advice == "The only play is {lines[0].play}.") == (lines.size == 1)
  expect (advice == "The best play is {lines[0].play}.")
    == (lines.size > 1 and lines[0].rivals.is_empty())
  expect advice.starts_with("Too close to separate: {lines[0].play} and ")
    == not lines[0].rivals.is_empty()
  if lines[0].rivals is [place] { expect advice.ends_with(" and {lines[place - 1].play}.") }

  is_clear = not is_too_close(wins[0], 200 - wins[0])
  expect (verdict == "The player is ahead, and wins {lines[0].wins} of the games.")
    == (is_clear and wins[0] > 100)
  expect verdict.starts_with("The opponent is ahead") == (is_clear and wins[0] < 100)
  [advice, verdict]
}

table Ending | player: [u8; 6]    | opponent: [u8; 6]  | roll: Roll    | advice: Str     | verdict: Str {
  only       | [0, 0, 0, 0, 0, 3] | [0, 1, 0, 0, 1, 0] | Roll.of(6, 6) | "The only play" | "The player"
  clear      | [0, 1, 0, 0, 0, 1] | [0, 0, 0, 0, 1, 0] | Roll.of(6, 2) | "The best play" | "The player"
  close      | [0, 1, 0, 1, 0, 1] | [1, 1, 0, 0, 1, 0] | Roll.of(2, 1) | "Too close"     | "The opponent"
  even       | [1, 1, 1, 0, 0, 0] | [0, 1, 0, 0, 1, 0] | Roll.of(2, 1) | "Too close"     | "The race"
}

test "each kind of verdict follows from the plain version's games" with scenarios {
  ending = each(Ending.all)
  with_tool(() => {
    last = expect_plain_report(side(ending.player), side(ending.opponent), ending.roll, 1)
    expect last[0].starts_with(ending.advice) and last[1].starts_with(ending.verdict)
  })
}

type FewCheckers = Placing where 1 <= it.size <= 6

test "the wins and verdicts that are printed are the plain version's" (
  ours: FewCheckers,
  theirs: FewCheckers,
  roll: Roll,
  seed: u64,
) with scenarios {
  with_tool(() => {
    _ = expect_plain_report(placed(ours), placed(theirs), roll, seed)
  })
}

fn expect_report(arguments: Str, expected: Str) {
  with_tool(() => {
    expect run_command(arguments) == CommandResult { stdout: expected }
  })
}

test "before the roll, a close race gets more games until it's clear" with scenarios {
  expected = """
    Point     1  2  3  4  5  6  Off  Pips
    Player    1  2  2  3  3  4    0    62
    Opponent  2  2  2  3  3  3    0    57

    The player is about to roll. Each roll had 128,000 games.

    Roll  Ways  Play                Wins  Margin     Luck  Too close to separate from
    6-6      1  6/off(4)          89.50%  ±0.18%  +38.89%
    5-5      1  6/1 5/off(3)      77.11%  ±0.24%  +26.50%
    4-4      1  6/2 4/off(3)      67.35%  ±0.27%  +16.74%
    3-3      1  6/3 3/off(3)      62.58%  ±0.27%  +11.97%
    6-5      2  6/off 5/off       58.75%  ±0.28%   +8.14%
    6-4      2  6/off 4/off       55.91%  ±0.28%   +5.30%
    6-3      2  6/off 3/off       53.48%  ±0.28%   +2.87%
    5-4      2  5/off 4/off       52.18%  ±0.28%   +1.57%
    2-2      1  4/2 2/off(3)      51.42%  ±0.28%   +0.81%
    6-2      2  6/off 2/off       51.33%  ±0.28%   +0.72%
    5-3      2  5/off 3/off       49.87%  ±0.28%   -0.74%
    6-1      2  6/off 1/off       48.23%  ±0.28%   -2.38%
    5-2      2  5/off 2/off       47.59%  ±0.28%   -3.02%
    4-3      2  4/off 3/off       47.38%  ±0.28%   -3.23%
    4-2      2  4/off 2/off       45.22%  ±0.28%   -5.39%
    5-1      2  5/off 1/off       44.56%  ±0.28%   -6.05%
    3-2      2  3/off 2/off       42.88%  ±0.28%   -7.73%
    4-1      2  4/off 1/off       42.08%  ±0.28%   -8.53%
    1-1      1  6/5 2/1 1/off(2)  40.17%  ±0.28%  -10.44%
    3-1      2  3/off 1/off       39.94%  ±0.28%  -10.67%
    2-1      2  2/off 1/off       37.50%  ±0.28%  -13.11%
    All     36                    50.61%  ±0.28%

    These games use a simple policy. Perfect play could reverse a close verdict.
    The player is ahead, and wins 50.61% of the games.

    """
  expect_report("1,2,2,3,3,4 2,2,2,3,3,3", expected)
}

test "before the roll, the rolls that end the game are certain, and the race isn't" with scenarios {
  expected = """
    Point     1  2  3  4  5  6  Off  Pips
    Player    0  1  0  0  1  0   13     7
    Opponent  1  0  0  0  0  0   14     1

    The player is about to roll. Each roll had 16,000 games.

    Roll  Ways  Play                    Wins   Margin     Luck  Too close to separate from
    6-6      1  5/off 2/off          100.00%  certain  +47.22%
    6-5      2  5/off 2/off          100.00%  certain  +47.22%
    6-4      2  5/off 2/off          100.00%  certain  +47.22%
    6-3      2  5/off 2/off          100.00%  certain  +47.22%
    6-2      2  5/off 2/off          100.00%  certain  +47.22%
    5-5      1  5/off 2/off          100.00%  certain  +47.22%
    5-4      2  5/off 2/off          100.00%  certain  +47.22%
    5-3      2  5/off 2/off          100.00%  certain  +47.22%
    5-2      2  5/off 2/off          100.00%  certain  +47.22%
    4-4      1  5/1 2/off 1/off      100.00%  certain  +47.22%
    3-3      1  5/2 2/off(2)         100.00%  certain  +47.22%
    2-2      1  5/3 3/1 2/off 1/off  100.00%  certain  +47.22%
    6-1      2  5/off 2/1              0.00%   ±0.03%  -52.78%  1 other play
    5-1      2  5/off 2/1              0.00%   ±0.03%  -52.78%  1 other play
    4-3      2  5/1 2/off              0.00%   ±0.03%  -52.78%  1 other play
    4-2      2  5/1 2/off              0.00%   ±0.03%  -52.78%  1 other play
    4-1      2  5/1 2/1                0.00%   ±0.03%  -52.78%  1 other play
    3-2      2  5/2 2/off              0.00%   ±0.03%  -52.78%
    3-1      2  5/2 2/1                0.00%   ±0.03%  -52.78%
    2-1      2  5/3 3/2                0.00%   ±0.03%  -52.78%  2 other plays
    1-1      1  5/4 4/3 3/2 2/1        0.00%   ±0.03%  -52.78%  1 other play
    All     36                        52.78%   ±0.78%

    These games use a simple policy. Perfect play could reverse a close verdict.
    The player is ahead, and wins 52.78% of the games.

    """
  expect_report("0,1,0,0,1,0 1,0,0,0,0,0", expected)
}

test "before the roll, the opponent may be ahead" with scenarios {
  expected = """
    Point     1  2  3  4  5  6  Off  Pips
    Player    1  0  0  1  3  2    8    32
    Opponent  0  0  0  1  0  4   10    28

    The player is about to roll. Each roll had 64,000 games.

    Roll  Ways  Play                 Wins  Margin     Luck  Too close to separate from
    6-6      1  6/off(2) 5/off(2)  95.06%  ±0.18%  +46.23%
    5-5      1  6/1 5/off(3)       89.14%  ±0.25%  +40.31%
    3-3      1  6/3(2) 3/off(2)    65.35%  ±0.37%  +16.52%
    4-4      1  6/2(2) 5/1 4/off   65.01%  ±0.38%  +16.18%
    6-5      2  6/off 5/off        64.00%  ±0.38%  +15.17%
    6-4      2  6/off 4/off        54.56%  ±0.39%   +5.73%
    5-4      2  5/off 4/off        53.12%  ±0.40%   +4.29%
    6-3      2  6/off 5/2          50.77%  ±0.40%   +1.94%
    6-2      2  6/off 5/3          48.42%  ±0.40%   -0.41%
    5-3      2  5/off 6/3          48.42%  ±0.40%   -0.41%  1 other play
    2-2      1  6/4 5/3 4/2 2/off  48.42%  ±0.40%   -0.41%
    6-1      2  6/off 1/off        46.90%  ±0.39%   -1.93%
    5-2      2  5/off 5/3          44.60%  ±0.40%   -4.24%
    5-1      2  5/off 1/off        44.55%  ±0.39%   -4.28%
    4-3      2  4/off 5/2          41.65%  ±0.39%   -7.18%
    4-2      2  4/off 5/3          40.21%  ±0.39%   -8.62%
    4-1      2  4/off 1/off        38.61%  ±0.39%  -10.22%
    3-2      2  5/2 2/off          37.10%  ±0.38%  -11.73%
    1-1      1  5/4(2) 4/3 1/off   35.20%  ±0.38%  -13.63%
    3-1      2  5/2 1/off          34.87%  ±0.38%  -13.96%
    2-1      2  5/3 1/off          32.09%  ±0.37%  -16.74%
    All     36                     48.83%  ±0.39%

    These games use a simple policy. Perfect play could reverse a close verdict.
    The opponent is ahead, and wins 51.17% of the games.

    """
  expect_report("1,0,0,1,3,2 0,0,0,1,0,4 --seed 7", expected)
}

test "before the roll, a race that's too close uses all the trials" with scenarios {
  expected = """
    Point     1  2  3  4  5  6  Off  Pips
    Player    0  0  0  1  2  1   11    20
    Opponent  2  0  0  0  1  1   11    13

    The player is about to roll. Each roll had 20,000 games.

    Roll  Ways  Play                     Wins   Margin     Luck  Too close to separate from
    6-6      1  6/off 5/off(2) 4/off  100.00%  certain  +49.81%
    5-5      1  6/1 5/off(2) 4/off     97.12%   ±0.25%  +46.94%
    4-4      1  6/2 5/1(2) 4/off       72.02%   ±0.64%  +21.83%
    6-5      2  6/off 5/off            71.90%   ±0.64%  +21.72%
    3-3      1  6/3 5/2(2) 3/off       68.95%   ±0.65%  +18.76%  1 other play
    6-4      2  6/off 4/off            66.43%   ±0.66%  +16.24%
    5-4      2  5/off 4/off            61.95%   ±0.68%  +11.76%
    6-3      2  6/off 5/2              58.06%   ±0.69%   +7.87%
    6-2      2  6/off 5/3              51.42%   ±0.70%   +1.23%
    5-3      2  5/off 6/3              51.42%   ±0.70%   +1.23%  1 other play
    2-2      1  6/4 5/3 4/2 2/off      51.42%   ±0.70%   +1.23%  1 other play
    5-2      2  5/off 5/3              45.72%   ±0.70%   -4.47%
    6-1      2  6/off 5/4              44.72%   ±0.70%   -5.47%
    4-3      2  4/off 5/2              43.40%   ±0.69%   -6.79%  1 other play
    5-1      2  5/off 4/3              40.71%   ±0.69%   -9.48%
    4-2      2  4/off 5/3              40.71%   ±0.69%   -9.48%
    4-1      2  5/1 1/off              34.86%   ±0.67%  -15.32%
    3-2      2  5/2 2/off              34.86%   ±0.67%  -15.32%
    3-1      2  4/1 1/off              28.34%   ±0.64%  -21.84%
    1-1      1  4/3 3/2 2/1 1/off      28.34%   ±0.64%  -21.84%
    2-1      2  5/3 3/2                19.98%   ±0.57%  -30.21%  1 other play
    All     36                         50.19%   ±0.70%

    These games use a simple policy. Perfect play could reverse a close verdict.
    The race is too close to say who's ahead.

    """
  expect_report("0,0,0,1,2,1 2,0,0,0,1,1 --trials 20000", expected)
}

test "before the roll, a few trials leave plays that are too close to separate" with scenarios {
  expected = """
    Point     1  2  3  4  5  6  Off  Pips
    Player    0  1  0  1  0  1   12    12
    Opponent  1  1  0  0  1  0   12     8

    The player is about to roll. Each roll had 160 games.

    Roll  Ways  Play                      Wins   Margin     Luck  Too close to separate from
    6-6      1  6/off 4/off 2/off      100.00%  certain  +30.09%
    5-5      1  6/1 4/off 2/off 1/off  100.00%  certain  +30.09%
    4-4      1  6/2 4/off 2/off(2)     100.00%  certain  +30.09%
    6-5      2  6/off 4/off             88.12%   ±5.94%  +18.21%  1 other play
    6-4      2  6/off 4/off             88.12%   ±5.94%  +18.21%
    6-3      2  6/off 4/1               88.12%   ±5.94%  +18.21%
    5-4      2  6/1 4/off               88.12%   ±5.94%  +18.21%
    3-3      1  6/3 4/1 3/off 2/off     88.12%   ±5.94%  +18.21%
    6-2      2  6/off 2/off             83.12%   ±6.57%  +13.21%
    2-2      1  6/4 4/2 2/off(2)        83.12%   ±6.57%  +13.21%
    6-1      2  6/off 2/1               71.88%   ±7.43%   +1.96%  2 other plays
    5-2      2  6/1 2/off               71.88%   ±7.43%   +1.96%  1 other play
    4-2      2  4/off 2/off             70.00%   ±7.51%   +0.09%  1 other play
    5-3      2  6/3 4/off               65.00%   ±7.67%   -4.91%
    4-3      2  4/off 6/3               65.00%   ±7.67%   -4.91%
    5-1      2  6/1 1/off               62.50%   ±7.72%   -7.41%
    4-1      2  4/off 6/5               53.12%   ±7.72%  -16.79%  1 other play
    3-2      2  6/3 2/off               44.38%   ±7.75%  -25.54%  1 other play
    3-1      2  4/1 1/off               36.88%   ±7.71%  -33.04%
    1-1      1  4/3 3/2 2/1 1/off       36.88%   ±7.71%  -33.04%  2 other plays
    2-1      2  2/off 6/5               28.12%   ±7.43%  -41.79%  1 other play
    All     36                          69.91%   ±7.51%

    These games use a simple policy. Perfect play could reverse a close verdict.
    The player is ahead, and wins 69.91% of the games.

    """
  expect_report("0,1,0,1,0,1 1,1,0,0,1,0 --trials 160 --seed 2", expected)
}

test "before the roll, a sliver of luck keeps its sign" with scenarios {
  expected = """
    Point     1  2  3  4  5  6  Off  Pips
    Player    0  3  0  0  1  0   11    11
    Opponent  0  4  0  0  3  2    6    35

    The player is about to roll. Each roll had 16,000 games.

    Roll  Ways  Play                 Wins   Margin     Luck  Too close to separate from
    6-6      1  5/off 2/off(3)    100.00%  certain  +<0.01%
    6-5      2  5/off 2/off       100.00%   ±0.03%  +<0.01%
    6-4      2  5/off 2/off       100.00%   ±0.03%  +<0.01%  1 other play
    6-3      2  5/off 2/off       100.00%   ±0.03%  +<0.01%  1 other play
    6-2      2  5/off 2/off       100.00%   ±0.03%  +<0.01%  1 other play
    6-1      2  5/off 2/1         100.00%   ±0.03%  +<0.01%  1 other play
    5-5      1  5/off 2/off(3)    100.00%  certain  +<0.01%
    5-4      2  5/off 2/off       100.00%   ±0.03%  +<0.01%  1 other play
    5-3      2  5/off 2/off       100.00%   ±0.03%  +<0.01%  1 other play
    5-2      2  5/off 2/off       100.00%   ±0.03%  +<0.01%  1 other play
    5-1      2  5/off 2/1         100.00%   ±0.03%  +<0.01%  1 other play
    4-4      1  5/1 2/off(3)      100.00%   ±0.03%  +<0.01%
    4-3      2  5/1 2/off         100.00%   ±0.03%  +<0.01%  1 other play
    4-2      2  5/1 2/off         100.00%   ±0.03%  +<0.01%  1 other play
    4-1      2  5/1 2/1           100.00%   ±0.03%  +<0.01%  1 other play
    3-3      1  5/2 2/off(3)      100.00%   ±0.03%  +<0.01%
    3-2      2  5/2 2/off         100.00%   ±0.03%  +<0.01%
    2-2      1  5/3 3/1 2/off(2)  100.00%   ±0.03%  +<0.01%  1 other play
    1-1      1  5/4 4/3 2/1(2)    100.00%   ±0.03%  +<0.01%  4 other plays
    2-1      2  2/off 2/1         >99.99%   ±0.04%  -<0.01%  2 other plays
    3-1      2  5/2 2/1            99.92%   ±0.06%   -0.08%
    All     36                    >99.99%   ±0.04%

    These games use a simple policy. Perfect play could reverse a close verdict.
    The player is ahead, and wins >99.99% of the games.

    """
  expect_report("0,3,0,0,1,0 0,4,0,0,3,2 --trials 20000", expected)
}

test "a player who finishes with every roll is ahead after one game" with scenarios {
  expected = """
    Point     1  2  3  4  5  6  Off  Pips
    Player    2  0  0  0  0  0   13     2
    Opponent  1  0  0  0  0  0   14     1

    The player is about to roll. Each roll had 1 game.

    Roll  Ways  Play         Wins   Margin   Luck  Too close to separate from
    6-6      1  1/off(2)  100.00%  certain  0.00%
    6-5      2  1/off(2)  100.00%  certain  0.00%
    6-4      2  1/off(2)  100.00%  certain  0.00%
    6-3      2  1/off(2)  100.00%  certain  0.00%
    6-2      2  1/off(2)  100.00%  certain  0.00%
    6-1      2  1/off(2)  100.00%  certain  0.00%
    5-5      1  1/off(2)  100.00%  certain  0.00%
    5-4      2  1/off(2)  100.00%  certain  0.00%
    5-3      2  1/off(2)  100.00%  certain  0.00%
    5-2      2  1/off(2)  100.00%  certain  0.00%
    5-1      2  1/off(2)  100.00%  certain  0.00%
    4-4      1  1/off(2)  100.00%  certain  0.00%
    4-3      2  1/off(2)  100.00%  certain  0.00%
    4-2      2  1/off(2)  100.00%  certain  0.00%
    4-1      2  1/off(2)  100.00%  certain  0.00%
    3-3      1  1/off(2)  100.00%  certain  0.00%
    3-2      2  1/off(2)  100.00%  certain  0.00%
    3-1      2  1/off(2)  100.00%  certain  0.00%
    2-2      1  1/off(2)  100.00%  certain  0.00%
    2-1      2  1/off(2)  100.00%  certain  0.00%
    1-1      1  1/off(2)  100.00%  certain  0.00%
    All     36            100.00%  certain

    The player is ahead, and wins 100.00% of the games.

    """
  expect_report("2,0,0,0,0,0 1,0,0,0,0,0 --trials 1", expected)
}

// Returns the words of the row that starts with this word.
fn row_of(printed: Str, first: Str) -> List<Text> {
  row = printed.lines().first_where(it => it.words().first() == first) else panic("no such row")
  row.words().map(word => "{word}")
}

// Checks each roll's play, and its count of rivals, against what that roll's own report prints.
fn expect_reports_agree(race: Str) {
  before = run_command(race).stdout
  for roll in fixtures.all_rolls() {
    dice = "{roll.high}-{roll.low}"
    own = row_of(run_command("{race} {dice}").stdout, "1")
    own_wins_at = own.find_where(word => word.ends_with("%")) else panic("a line has a share")
    rivals = places_in(own[own_wins_at + 3..].map(word => word[..]))

    row = row_of(before, dice)
    wins_at = row.find_where(word => word.ends_with("%")) else panic("a line has a share")
    expect row[2..wins_at] == own[1..own_wins_at]
    expect row[wins_at + 3..].join(" ") == match rivals.size {
      0 => ""
      1 => "1 other play"
      count => "{count} other plays"
    }
  }
}

test "the two reports agree about plays that took several rounds to choose" with scenarios {
  with_tool(() => expect_reports_agree("0,0,2,2,1,5 0,7,3,0,3,2 --trials 100000"))
}

type FewTrials = Int where 1 <= it <= 2000

test "the two reports agree about each roll's play, and how many are too close to it" (
  ours: FewCheckers,
  theirs: FewCheckers,
  trials: FewTrials,
  seed: u64,
) with scenarios {
  race = "{written(placed(ours))} {written(placed(theirs))} --trials {trials} --seed {seed}"
  with_tool(() => expect_reports_agree(race))
}

test "the best play is named as the table writes it, in whatever order it was given"
    with scenarios {
  expected = """
    Point     1  2  3  4  5  6  Off  Pips
    Player    2  0  3  1  0  4    5    39
    Opponent  1  2  2  2  1  2    5    36

    The player rolled 4-1, and has 8 legal plays.

    #  Play           Wins  Margin   Games  Behind  Too close to separate from
    1  4/off 1/off  37.66%  ±0.76%  16,000
    2  6/2 1/off    37.36%  ±0.76%  16,000   0.30%
    3  4/off 6/5    34.82%  ±0.75%  16,000   2.84%  4
    4  6/2 6/5      34.63%  ±0.75%  16,000   3.02%  3
    5  4/off 3/2    29.89%  ±0.72%  16,000   7.77%
    6  6/2 3/2      28.80%  ±0.71%  16,000   8.86%
    7  6/2 4/3      25.85%  ±0.69%  16,000  11.81%
    8  6/2 2/1      23.74%  ±0.67%  16,000  13.92%

    These games use a simple policy. Perfect play could reverse a close verdict.
    The best play is 4/off 1/off.
    The opponent is ahead, and wins 62.34% of the games.
    The player played 4/off 1/off, which was the best play.

    """
  expect_report("2,0,3,1,0,4 1,2,2,2,1,2 4-1 --played '1/off 4/off'", expected)
}

test "a move may stand for both dice, and a mistake costs its Behind figure" with scenarios {
  expected = """
    Point     1  2  3  4  5  6  Off  Pips
    Player    2  0  3  1  0  4    5    39
    Opponent  1  2  2  2  1  2    5    36

    The player rolled 4-1, and has 8 legal plays.

    #  Play           Wins  Margin   Games  Behind  Too close to separate from
    1  4/off 1/off  37.66%  ±0.76%  16,000
    2  6/2 1/off    37.36%  ±0.76%  16,000   0.30%
    3  4/off 6/5    34.82%  ±0.75%  16,000   2.84%  4
    4  6/2 6/5      34.63%  ±0.75%  16,000   3.02%  3
    5  4/off 3/2    29.89%  ±0.72%  16,000   7.77%
    6  6/2 3/2      28.80%  ±0.71%  16,000   8.86%
    7  6/2 4/3      25.85%  ±0.69%  16,000  11.81%
    8  6/2 2/1      23.74%  ±0.67%  16,000  13.92%

    These games use a simple policy. Perfect play could reverse a close verdict.
    The best play is 4/off 1/off.
    The opponent is ahead, and wins 62.34% of the games.
    The player played 6/2 2/1, which was a mistake and cost 13.92%.

    """
  expect_report("2,0,3,1,0,4 1,2,2,2,1,2 4-1 --played 6/1", expected)
}

test "a double's moves may be repeated either way" with scenarios {
  expected = """
    Point     1  2  3  4  5  6  Off  Pips
    Player    0  2  1  0  2  1    9    23
    Opponent  1  1  1  1  1  1    9    21

    The player rolled 2-2, and has 16 legal plays.

     #  Play                 Wins  Margin   Games  Behind  Too close to separate from
     1  5/3 3/1 2/off(2)   61.85%  ±0.54%  32,000
     2  6/4 4/2 2/off(2)   61.12%  ±0.54%  32,000   0.73%  3, 4
     3  6/4 5/3 2/off(2)   60.65%  ±0.76%  16,000   1.17%  2, 4
     4  6/4 3/1 2/off(2)   60.61%  ±0.77%  16,000   1.21%  2, 3
     5  5/3(2) 2/off(2)    56.29%  ±0.78%  16,000   5.52%
     6  6/4 5/3 3/1 2/off  55.24%  ±0.78%  16,000   6.58%
     7  5/3(2) 3/1 2/off   54.30%  ±0.78%  16,000   7.52%
     8  6/4 5/3 4/2 2/off  53.13%  ±0.78%  16,000   8.69%
     9  6/4 5/3(2) 2/off   50.84%  ±0.78%  16,000  10.98%
    10  5/3 3/1(2) 2/off   49.78%  ±0.78%  16,000  12.04%  11
    11  6/4 5/3(2) 3/1     49.05%  ±0.78%  16,000  12.77%  10, 12
    12  6/4 4/2 3/1 2/off  48.36%  ±0.78%  16,000  13.46%  11
    13  6/4 5/3 4/2 3/1    43.19%  ±0.78%  16,000  18.63%
    14  6/4 5/3 3/1(2)     41.72%  ±0.78%  16,000  20.09%
    15  5/3(2) 3/1(2)      36.71%  ±0.76%  16,000  25.11%  16
    16  6/4 5/3(2) 4/2     35.44%  ±0.75%  16,000  26.38%  15

    These games use a simple policy. Perfect play could reverse a close verdict.
    The best play is 5/3 3/1 2/off(2).
    The player is ahead, and wins 61.85% of the games.
    The player played 5/3(2) 2/off(2), which was a mistake and cost 5.52%.

    """
  expect_report("0,2,1,0,2,1 1,1,1,1,1,1 2-2 --played '2/off(2) 5/3 5/3'", expected)
}

test "the only play is named however it used the dice" with scenarios {
  expected = """
    Point     1  2  3  4  5  6  Off  Pips
    Player    0  0  0  1  0  0   14     4
    Opponent  0  0  0  0  0  1   14     6

    The player rolled 6-1, and has 1 legal play.

    #  Play      Wins   Margin   Games  Behind  Too close to separate from
    1  4/off  100.00%  certain  16,000

    The only play is 4/off.
    The player is ahead, and wins 100.00% of the games.
    The player played 4/off, which was the only play.

    """
  expect_report("0,0,0,1,0,0 0,0,0,0,0,1 6-1 --played '4/3 3/off'", expected)
}

test "failing to take off the last checker is a mistake" with scenarios {
  expected = """
    Point     1  2  3  4  5  6  Off  Pips
    Player    1  0  0  0  1  0   13     6
    Opponent  0  0  0  0  0  1   14     6

    The player rolled 5-1, and has 2 legal plays.

    #  Play            Wins   Margin  Games  Behind  Too close to separate from
    1  5/off 1/off  100.00%  certain  2,000
    2  5/4 4/off     25.05%   ±1.95%  2,000  74.95%

    These games use a simple policy. Perfect play could reverse a close verdict.
    The best play is 5/off 1/off.
    The player is ahead, and wins 100.00% of the games.
    The player played 5/4 4/off, which was a mistake and cost 74.95%.

    """
  expect_report("1,0,0,0,1,0 0,0,0,0,0,1 5-1 --trials 2000 --seed 7 --played '5/4 4/off'", expected)
}

table BadPlay   | arguments: Str           | message: Str {
  half_played   | "4-1 --played 4/off"     | "--played isn't a legal play of this roll"
  no_checker    | "4-1 --played '2/1 6/2'" | "--played isn't a legal play of this roll"
  dashes        | "4-1 --played '6-2 6-5'" | "--played must be moves such as 6/2 4/off(2)"
  empty         | "4-1 --played ''"        | "--played must be moves such as 6/2 4/off(2)"
  text_first    | "4-1 --played '5/1 6-5'" | "--played must be moves such as 6/2 4/off(2)"
  no_roll       | "--played '4/off 1/off'" | "--played needs a ROLL"
  no_roll_first | "--played ''"            | "--played needs a ROLL"
  roll_first    | "7-1 --played ''"        | "ROLL must be two dice from 1 to 6, such as 6-5 or 65"
}

test "a bad --played is refused for the first thing that's wrong" with scenarios {
  bad = each(BadPlay.all)
  with_tool(() => {
    expect run_command("2,0,3,1,0,4 1,2,2,2,1,2 {bad.arguments}")
      == CommandResult { exit_code: 2, stderr: "bearoff: {bad.message} (see --help)\n" }
  })
}

test "the sides are checked before --played" with scenarios {
  with_tool(() => {
    expect run_command("1,0,0,0,0,0 0,0,0,0,0,0 --played x").stderr.contains("OPPONENT has no")
  })
}

test "the help describes --played" with scenarios {
  with_tool(() => {
    expect run_command("--help").stdout.contains("--played PLAY  say what this play")
  })
}

test "plays that the report can't separate are neither the best nor a mistake" with scenarios {
  race = "0,1,0,1,0,1 1,1,0,0,1,0 2-1 --trials 16000"
  with_tool(() => {
    expect run_command(race).stdout.contains("Too close to separate: 2/off 4/3 and 2/off 6/5.")
    expect run_command("{race} --played '4/3 2/off'").stdout
      .ends_with("played 2/off 4/3, which was too close to separate from 1 other play.\n")
    expect run_command("{race} --played '6/5 2/off'").stdout
      .ends_with("played 2/off 6/5, which was too close to separate from 2/off 4/3.\n")
  })
}

// Names each play as the table writes it. That has to add one line, which agrees with its row.
fn expect_rows_agree(race: Str) {
  report = run_command(race).stdout
  rows = play_rows(report.lines())

  var top = ""
  for i, row in rows {
    words = row.words().list()
    wins_at = words.find_where(word => word.ends_with("%")) else panic("a line has a share")
    play = words[1..wins_at].join(" ")
    rivals = places_in(words[wins_at + if i == 0 { 3 } else { 4 }..])
    if i == 0 { top = play }

    verdict: Text = match (i, rivals) {
      (0, []) => if rows.size == 1 { "the only play" } else { "the best play" }
      (0, [_]) => "too close to separate from 1 other play"
      (0, _) => "too close to separate from {rivals.size} other plays"
      (_, [1, ..]) => "too close to separate from {top}"
      else => "a mistake and cost {words[wins_at + 3]}"
    }

    expect run_command("{race} --played '{play}'")
      == CommandResult { stdout: "{report}The player played {play}, which was {verdict}.\n" }
  }
}

test "the line agrees with the table when plays had different numbers of games" with scenarios {
  with_tool(() => expect_rows_agree("0,0,2,2,1,5 0,7,3,0,3,2 2-2 --trials 100000"))
}

test "naming any play in the table only adds a line, which agrees with its row" (
  ours: FewCheckers,
  theirs: FewCheckers,
  roll: Roll,
  trials: FewTrials,
  seed: u64,
) with scenarios {
  race = "{written(placed(ours))} {written(placed(theirs))} {roll.high}-{roll.low}"
  with_tool(() => expect_rows_agree("{race} --trials {trials} --seed {seed}"))
}

test "a mistake that's the best with perfect play comes with a warning" with scenarios {
  expected = """
    Point     1  2  3  4  5  6  Off  Pips
    Player    2  3  1  1  1  1    6    26
    Opponent  4  1  1  1  1  1    6    24

    The player rolled 5-3, and has 6 legal plays.

    #  Play           Wins  Margin    Games  Behind  Too close to separate from
    1  5/off 6/3    69.68%  ±0.13%  512,000
    2  5/off 3/off  69.49%  ±0.13%  512,000   0.20%
    3  6/1 3/off    56.97%  ±0.78%   16,000  12.59%
    4  5/off 4/1    51.78%  ±0.78%   16,000  17.79%
    5  6/1 5/2      36.48%  ±0.76%   16,000  33.09%  6
    6  6/1 4/1      36.30%  ±0.75%   16,000  33.26%  5

    These games use a simple policy. Perfect play could reverse a close verdict.
    The best play is 5/off 6/3.
    The player is ahead, and wins 69.68% of the games.
    The player played 5/off 3/off, which was a mistake and cost 0.20%.

    """
  expect_report("2,3,1,1,1,1 4,1,1,1,1,1 5-3 --played '5/off 3/off'", expected)
}

test "a lead that perfect play would reverse comes with a warning" with scenarios {
  expected = """
    Point     1   2  3  4  5  6  Off  Pips
    Player    3  10  2  0  0  0    0    29
    Opponent  0   0  4  1  1  4    5    45

    The player rolled 5-2, and has 2 legal plays.

    #  Play           Wins  Margin    Games  Behind  Too close to separate from
    1  3/off 2/off  50.38%  ±0.14%  512,000
    2  3/off 3/1    48.66%  ±0.78%   16,000   1.55%

    These games use a simple policy. Perfect play could reverse a close verdict.
    The best play is 3/off 2/off.
    The player is ahead, and wins 50.38% of the games.

    """
  expect_report("3,10,2,0,0,0 0,0,4,1,1,4 5-2", expected)
}

test "before the roll, one roll that doesn't end the game is enough for the warning"
    with scenarios {
  expected = """
    Point     1  2  3  4  5  6  Off  Pips
    Player    1  0  1  0  0  0   13     4
    Opponent  1  0  0  0  0  0   14     1

    The player is about to roll. Each roll had 16,000 games.

    Roll  Ways  Play                 Wins   Margin     Luck  Too close to separate from
    6-6      1  3/off 1/off       100.00%  certain   +5.56%
    6-5      2  3/off 1/off       100.00%  certain   +5.56%
    6-4      2  3/off 1/off       100.00%  certain   +5.56%
    6-3      2  3/off 1/off       100.00%  certain   +5.56%
    6-2      2  3/off 1/off       100.00%  certain   +5.56%
    6-1      2  3/off 1/off       100.00%  certain   +5.56%
    5-5      1  3/off 1/off       100.00%  certain   +5.56%
    5-4      2  3/off 1/off       100.00%  certain   +5.56%
    5-3      2  3/off 1/off       100.00%  certain   +5.56%
    5-2      2  3/off 1/off       100.00%  certain   +5.56%
    5-1      2  3/off 1/off       100.00%  certain   +5.56%
    4-4      1  3/off 1/off       100.00%  certain   +5.56%
    4-3      2  3/off 1/off       100.00%  certain   +5.56%
    4-2      2  3/off 1/off       100.00%  certain   +5.56%
    4-1      2  3/off 1/off       100.00%  certain   +5.56%
    3-3      1  3/off 1/off       100.00%  certain   +5.56%
    3-2      2  3/off 1/off       100.00%  certain   +5.56%
    3-1      2  3/off 1/off       100.00%  certain   +5.56%
    2-2      1  3/1 1/off(2)      100.00%  certain   +5.56%
    1-1      1  3/2 2/1 1/off(2)  100.00%  certain   +5.56%
    2-1      2  3/1 1/off           0.00%   ±0.03%  -94.44%
    All     36                     94.44%   ±0.38%

    These games use a simple policy. Perfect play could reverse a close verdict.
    The player is ahead, and wins 94.44% of the games.

    """
  expect_report("1,0,1,0,0,0 1,0,0,0,0,0", expected)
}

test "plays that are too close to separate come with the warning" with scenarios {
  expected = """
    Point     1  2  3  4  5  6  Off  Pips
    Player    0  1  0  1  0  1   12    12
    Opponent  1  1  0  0  1  0   12     8

    The player rolled 2-1, and has 6 legal plays.

    #  Play         Wins  Margin      Games  Behind  Too close to separate from
    1  2/off 4/3  26.33%  ±0.09%  1,000,000          2
    2  2/off 6/5  26.29%  ±0.09%  1,000,000   0.04%  1
    3  4/2 2/1    12.13%  ±0.52%     16,000  14.39%  4
    4  6/4 4/3    12.12%  ±0.52%     16,000  14.40%  3
    5  4/2 6/5    11.98%  ±0.52%     16,000  14.55%
    6  6/4 2/1     9.61%  ±0.47%     16,000  16.91%

    These games use a simple policy. Perfect play could reverse a close verdict.
    Too close to separate: 2/off 4/3 and 2/off 6/5.
    The opponent is ahead, and wins 73.67% of the games.
    The player played 2/off 6/5, which was too close to separate from 2/off 4/3.

    """
  expect_report("0,1,0,1,0,1 1,1,0,0,1,0 2-1 --played '2/off 6/5'", expected)
}

test "so does an only play in a race that's too close" with scenarios {
  expected = """
    Point     1  2  3  4  5  6  Off  Pips
    Player    0  6  0  0  0  0    9    12
    Opponent  2  3  1  0  0  0    9    11

    The player rolled 6-5, and has 1 legal play.

    #  Play        Wins  Margin      Games  Behind  Too close to separate from
    1  2/off(2)  49.96%  ±0.10%  1,000,000

    These games use a simple policy. Perfect play could reverse a close verdict.
    The only play is 2/off(2).
    The race is too close to say who's ahead.

    """
  expect_report("0,6,0,0,0,0 2,3,1,0,0,0 6-5", expected)
}

test "there's no warning if the only play ends the game" with scenarios {
  expected = """
    Point     1  2  3  4  5  6  Off  Pips
    Player    1  1  0  0  0  0   13     3
    Opponent  0  0  0  0  0  1   14     6

    The player rolled 6-5, and has 1 legal play.

    #  Play            Wins   Margin   Games  Behind  Too close to separate from
    1  2/off 1/off  100.00%  certain  16,000

    The only play is 2/off 1/off.
    The player is ahead, and wins 100.00% of the games.

    """
  expect_report("1,1,0,0,0,0 0,0,0,0,0,1 6-5", expected)
}

test "before the roll, there's no warning if every roll ends the game" with scenarios {
  expected = """
    Point     1  2  3  4  5  6  Off  Pips
    Player    0  0  1  0  0  0   14     3
    Opponent  1  0  0  0  0  0   14     1

    The player is about to roll. Each roll had 16,000 games.

    Roll  Ways  Play              Wins   Margin   Luck  Too close to separate from
    6-6      1  3/off          100.00%  certain  0.00%
    6-5      2  3/off          100.00%  certain  0.00%
    6-4      2  3/off          100.00%  certain  0.00%
    6-3      2  3/off          100.00%  certain  0.00%
    6-2      2  3/off          100.00%  certain  0.00%
    6-1      2  3/off          100.00%  certain  0.00%
    5-5      1  3/off          100.00%  certain  0.00%
    5-4      2  3/off          100.00%  certain  0.00%
    5-3      2  3/off          100.00%  certain  0.00%
    5-2      2  3/off          100.00%  certain  0.00%
    5-1      2  3/off          100.00%  certain  0.00%
    4-4      1  3/off          100.00%  certain  0.00%
    4-3      2  3/off          100.00%  certain  0.00%
    4-2      2  3/off          100.00%  certain  0.00%
    4-1      2  3/off          100.00%  certain  0.00%
    3-3      1  3/off          100.00%  certain  0.00%
    3-2      2  3/off          100.00%  certain  0.00%
    3-1      2  3/off          100.00%  certain  0.00%
    2-2      1  3/1 1/off      100.00%  certain  0.00%
    2-1      2  3/1 1/off      100.00%  certain  0.00%
    1-1      1  3/2 2/1 1/off  100.00%  certain  0.00%
    All     36                 100.00%  certain

    The player is ahead, and wins 100.00% of the games.

    """
  expect_report("0,0,1,0,0,0 1,0,0,0,0,0", expected)
}

const warning = "These games use a simple policy. Perfect play could reverse a close verdict."

// The warning is there once, between the table and the verdicts, unless every row is certain.
fn expect_warning_if_due(race: Str, roll: Roll?) {
  dice = roll.map(it => "{it.high}-{it.low}") else ""
  printed = run_command("{race} {dice}").stdout
  [_, _, rows, verdicts] = printed.split_text("\n\n").list() else panic("a report has four parts")

  is_due = rows.lines()[1..].any(row => not row.words().has("certain"))
  expect printed.count(warning) == Int(is_due)
  expect verdicts.starts_with("{warning}\n") == is_due
}

test "any report warns of the policy, unless every row is certain" (
  ours: FewCheckers,
  theirs: FewCheckers,
  roll: Roll?,
  trials: FewTrials,
  seed: u64,
) with scenarios {
  race = "{written(placed(ours))} {written(placed(theirs))} --trials {trials} --seed {seed}"
  with_tool(() => expect_warning_if_due(race, roll))
}

test "so does every report on one or two checkers, where all, some or no rows are certain"
    with scenarios {
  race = "{written(each(fixtures.all_sides(2)))} 0,0,0,0,0,1 --trials 20"
  with_tool(() => {
    expect_warning_if_due(race, none)
    for roll in fixtures.all_rolls() { expect_warning_if_due(race, roll) }
  })
}
