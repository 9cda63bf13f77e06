// These tests run the real main on a simulated machine.
import server/scenarios { CommandResult, run_command }
import ./board { Roll, Side }
import ./fixtures { Placing, placed, plain_duel, plain_results, plain_wins, side }

fn with_tool(scene: fn()) { scenarios.run(main, autostart: false, scene) }

test "a roll that ends the game" with scenarios {
  expected = """
    Point     1  2  3  4  5  6  Off  Pips
    Player    1  0  0  0  0  1   13     7
    Opponent  0  1  0  0  0  0   14     2

    The player rolled 6-1, and has 2 legal plays.

    #  Play            Wins   Margin  Games   Behind  Too close to separate from
    1  6/off 1/off  100.00%  certain    100
    2  6/5 5/off      0.00%   ±3.70%    100  100.00%

    The best play is 6/off 1/off.
    The player is ahead, and wins 100.00% of the games.

    """
  with_tool(() => {
    expect run_command("1,0,0,0,0,1 0,1,0,0,0,0 1-6 --trials 100")
      == CommandResult { stdout: expected }
  })
}

test "a player who takes off the last checker is ahead, however few the games" with scenarios {
  trials = each(1, 16, 17)
  with_tool(() => {
    printed = run_command("1,0,0,0,0,1 0,1,0,0,0,0 1-6 --trials {trials}").stdout
    expect printed.ends_with("The player is ahead, and wins 100.00% of the games.\n")
  })
}

test "the seed decides the dice" with scenarios {
  race = "2,0,3,1,0,4 2,0,3,1,1,2 6-5 --trials 500"
  with_tool(() => {
    first = run_command(race)
    expect first.stdout.contains("The only play is 6/off 6/1.")
    expect run_command("{race} --seed 1") == first
    expect run_command("{race} --seed 2").stdout != first.stdout
  })
}

test "a play is listed above one that it has beaten, even if it's further behind" with scenarios {
  // Of the 64,000 games that these two both played, 42 were only won by the first and 12 only by
  // the second. The first went on, and did worse against the leader in its later games.
  with_tool(() => {
    printed = run_command("0,0,2,2,1,5 0,7,3,0,3,2 2-2").stdout
    expect printed.lines()[8].starts_with(" 2  4/2(2) 2/off(2) ")
    expect printed.lines()[9].starts_with(" 3  6/4 4/2(2) 2/off ")
  })
}

test "the two sides' shares total 100% when each is halfway between two figures" with scenarios {
  // The player wins 45 games, which is 28.125%.
  with_tool(() => {
    printed = run_command("0,1,0,1,0,1 1,1,0,0,1,0 2-1 --trials 160 --seed 2").stdout
    expect printed.lines()[7].starts_with("1  2/off 6/5  28.12% ")
    expect printed.ends_with("The opponent is ahead, and wins 71.88% of the games.\n")
  })
}

table Refusal | arguments: Str                           | message: Str {
  too_many    | "9,9,0,0,0,0 1,0,0,0,0,0 6-5"            | "PLAYER has more than fifteen checkers"
  game_over   | "1,0,0,0,0,0 0,0,0,0,0,0 6-5"            | "OPPONENT has no checkers left"
  too_short   | "1,0,0 1,0,0,0,0,0 6-5"                  | "PLAYER must be six counts"
  bad_die     | "1,0,0,0,0,0 1,0,0,0,0,0 7-5"            | "ROLL must be two dice"
  no_trials   | "1,0,0,0,0,0 1,0,0,0,0,0 6-5 --trials 0" | "--trials"
}

test "a mistake is named, and exits with 2" with scenarios {
  refusal = each(Refusal.all)
  with_tool(() => {
    run = run_command(refusal.arguments)
    expect run.exit_code == 2 and run.stdout == ""
    expect run.stderr.contains(refusal.message)
  })
}

test "the win counts that test/run.sh expects of the built program are the plain version's" {
  opponent = side([2, 2, 2, 3, 3, 3])
  expect plain_wins(side([1, 2, 2, 3, 2, 3]), opponent, seed: 7, games: 1000) == 604
  expect plain_wins(side([2, 2, 2, 3, 3, 2]), opponent, seed: 7, games: 1000) == 566
}

// A line of the table of plays, and the plain version's games from the position that it leads to.
data Line { play: Text, wins: Text, rivals: List<Int>, won: List<Bool> }

// Makes the moves of a play that's written like "6/2 4/off(3)".
fn after_written(start: Side, play: Str) -> Side {
  var counts = start.counts
  for word in play.words() {
    (move, times) = word.cut('(')
    (from, some(to)) = move.cut('/') else panic("a move has a slash")
    count = u8(number(times?.trim_suffix(")") else "1"))
    counts[number(from)] -= count
    counts[if to == "off" { 0 } else { number(to) }] += count
  }

  side([counts[1], counts[2], counts[3], counts[4], counts[5], counts[6]])
}

fn number(text: Str) -> Int { text.to_int() else panic("not a number") }

// Reads places that are written like "1, 2, 4-7".
fn places_in(words: [Str]) -> List<Int> {
  var places = List<Int>()
  for word in words {
    (first, last) = word.trim_suffix(",").cut('-')
    for place in number(first)..=number(last else first) { places.push(place) }
  }

  places
}

fn is_too_close(ours: Int, theirs: Int) -> Bool {
  F64((ours - theirs).abs()) <= 4.0 * F64(ours + theirs).sqrt()
}

fn written(position: Side) -> Text { position.counts[1..].map(count => "{count}").join(",") }

// Checks the wins and verdicts that the command prints for 200 games, and returns its last two
// lines.
fn expect_plain_report(player: Side, opponent: Side, roll: Roll, seed: u64) -> List<Text> {
  race = "{written(player)} {written(opponent)} {roll.high}-{roll.low}"
  printed = run_command("{race} --trials 200 --seed {seed}").stdout
  rows = printed.lines()

  var lines = List<Line>()
  for i, row in rows[7..rows.size - 3] {
    words = row.words().list()
    wins_at = words.find_where(word => word.ends_with("%")) else panic("a line has a share")
    expect words[0] == "{i + 1}" and words[wins_at + 2] == "200"

    play = words[1..wins_at].join(" ")
    rivals = places_in(words[wins_at + if i == 0 { 3 } else { 4 }..])
    won = plain_results(after_written(player, play), opponent, seed, 200)
    lines.push(Line { play, wins: words[wins_at], rivals, won })
  }

  wins = lines.map(line => line.won.count(is_win => is_win))
  expect wins.reversed().is_sorted()
  for i, line in lines {
    expect line.wins == "{wins[i] / 2}.{(wins[i] % 2 * 50).zero_pad(2)}%"
    for j, other in lines {
      duel = plain_duel(line.won, other.won)
      expect line.rivals.has(j + 1) == (i != j and is_too_close(duel.only_first, duel.only_second))
    }
  }

  (advice, verdict) = (rows[rows.size - 2], rows[rows.size - 1])
  expect (advice == "The only play is {lines[0].play}.") == (lines.size == 1)
  expect (advice == "The best play is {lines[0].play}.")
    == (lines.size > 1 and lines[0].rivals.is_empty())
  expect advice.starts_with("Too close to separate: {lines[0].play} and ")
    == not lines[0].rivals.is_empty()
  if lines[0].rivals is [place] { expect advice.ends_with(" and {lines[place - 1].play}.") }

  is_clear = not is_too_close(wins[0], 200 - wins[0])
  expect (verdict == "The player is ahead, and wins {lines[0].wins} of the games.")
    == (is_clear and wins[0] > 100)
  expect verdict.starts_with("The opponent is ahead") == (is_clear and wins[0] < 100)
  [advice, verdict]
}

table Ending | player: [u8; 6]    | opponent: [u8; 6]  | roll: Roll    | advice: Str     | verdict: Str {
  only       | [0, 0, 0, 0, 0, 3] | [0, 1, 0, 0, 1, 0] | Roll.of(6, 6) | "The only play" | "The player"
  clear      | [0, 1, 0, 0, 0, 1] | [0, 0, 0, 0, 1, 0] | Roll.of(6, 2) | "The best play" | "The player"
  close      | [0, 1, 0, 1, 0, 1] | [1, 1, 0, 0, 1, 0] | Roll.of(2, 1) | "Too close"     | "The opponent"
  even       | [1, 1, 1, 0, 0, 0] | [0, 1, 0, 0, 1, 0] | Roll.of(2, 1) | "Too close"     | "The race"
}

test "each kind of verdict follows from the plain version's games" with scenarios {
  ending = each(Ending.all)
  with_tool(() => {
    last = expect_plain_report(side(ending.player), side(ending.opponent), ending.roll, 1)
    expect last[0].starts_with(ending.advice) and last[1].starts_with(ending.verdict)
  })
}

type FewCheckers = Placing where 1 <= it.size <= 6

test "the wins and verdicts that are printed are the plain version's" (
  ours: FewCheckers,
  theirs: FewCheckers,
  roll: Roll,
  seed: u64,
) with scenarios {
  with_tool(() => {
    _ = expect_plain_report(placed(ours), placed(theirs), roll, seed)
  })
}
