// These tests run the real main, and check what it prints against rules that any report follows.
// Those that compare a whole report with a known one are in src/reports_*.tests.
import server/scenarios { CommandResult, run_command }
import ./board { Roll, Side }
import ./command { with_tool, written }
import ./fixtures { Placing, placed, plain_duel, plain_results, plain_wins, side }
import ./printed { number, play_rows, roll_row }

type FewCheckers = Placing where 1 <= it.size <= 6
type FewTrials = Int where 1 <= it <= 2000

// Reading the command.

test "the seed decides the dice" with scenarios {
  race = "2,0,3,1,0,4 2,0,3,1,1,2 6-5 --trials 500"
  with_tool(() => {
    first = run_command(race)
    expect first.stdout.contains("The only play is 6/off 6/1.")
    expect run_command("{race} --seed 1") == first
    expect run_command("{race} --seed 2").stdout != first.stdout
  })
}

test "the help describes --played" with scenarios {
  with_tool(() => {
    expect run_command("--help").stdout.contains("--played PLAY  say what this play")
  })
}

table Refusal | arguments: Str                           | message: Str {
  too_many    | "9,9,0,0,0,0 1,0,0,0,0,0 6-5"            | "PLAYER has more than fifteen checkers"
  sixteen     | "9,7,0,0,0,0 1,0,0,0,0,0 6-5"            | "PLAYER has more than fifteen checkers"
  game_over   | "1,0,0,0,0,0 0,0,0,0,0,0 6-5"            | "OPPONENT has no checkers left"
  too_short   | "1,0,0 1,0,0,0,0,0 6-5"                  | "PLAYER must be six counts"
  bad_die     | "1,0,0,0,0,0 1,0,0,0,0,0 7-5"            | "ROLL must be two dice"
  no_trials   | "1,0,0,0,0,0 1,0,0,0,0,0 6-5 --trials 0" | "--trials"
  over_before | "1,0,0,0,0,0 0,0,0,0,0,0"                | "OPPONENT has no checkers left"
  one_side    | "1,0,0,0,0,0"                            | "too few arguments"
}

test "a bad command is refused with its reason, and exits with 2" with scenarios {
  refusal = each(Refusal.all)
  with_tool(() => {
    run = run_command(refusal.arguments)
    expect run.exit_code == 2 and run.stdout == ""
    expect run.stderr.contains(refusal.message)
  })
}

table BadPlay   | arguments: Str           | message: Str {
  half_played   | "4-1 --played 4/off"     | "--played isn't a legal play of this roll"
  no_checker    | "4-1 --played '2/1 6/2'" | "--played isn't a legal play of this roll"
  dashes        | "4-1 --played '6-2 6-5'" | "--played must be moves such as 6/2 4/off(2)"
  empty         | "4-1 --played ''"        | "--played must be moves such as 6/2 4/off(2)"
  text_first    | "4-1 --played '5/1 6-5'" | "--played must be moves such as 6/2 4/off(2)"
  no_roll       | "--played '4/off 1/off'" | "--played needs a ROLL"
  no_roll_first | "--played ''"            | "--played needs a ROLL"
  roll_first    | "7-1 --played ''"        | "ROLL must be two dice from 1 to 6, such as 6-5 or 65"
  empty_roll    | "'' --played 6/1"        | "ROLL must be two dice from 1 to 6, such as 6-5 or 65"
}

test "a bad --played is refused for the first thing that's wrong" with scenarios {
  bad = each(BadPlay.all)
  with_tool(() => {
    expect run_command("2,0,3,1,0,4 1,2,2,2,1,2 {bad.arguments}")
      == CommandResult { exit_code: 2, stderr: "bearoff: {bad.message} (see --help)\n" }
  })
}

test "the sides are checked before --played" with scenarios {
  with_tool(() => {
    expect run_command("1,0,0,0,0,0 0,0,0,0,0,0 --played x").stderr.contains("OPPONENT has no")
  })
}

// The report on a roll.

// Makes the moves of a play that's written like "6/2 4/off(3)".
fn after_written(start: Side, play: Str) -> Side {
  var counts = start.counts
  for word in play.words() {
    (move, times) = word.cut('(')
    (from, some(to)) = move.cut('/') else panic("a move has a slash")
    count = u8(number(times?.trim_suffix(")") else "1"))
    counts[number(from)] -= count
    counts[if to == "off" { 0 } else { number(to) }] += count
  }

  side([counts[1], counts[2], counts[3], counts[4], counts[5], counts[6]])
}

fn is_too_close(ours: Int, theirs: Int) -> Bool {
  F64((ours - theirs).abs()) <= 4.0 * F64(ours + theirs).sqrt()
}

// Checks the wins and verdicts that the command prints for 200 games, and returns its last two
// lines.
fn expect_plain_report(player: Side, opponent: Side, roll: Roll, seed: u64) -> List<Text> {
  race = "{written(player)} {written(opponent)} {roll.high}-{roll.low}"
  report = run_command("{race} --trials 200 --seed {seed}").stdout
  rows = play_rows(report)
  won = rows.map(row => plain_results(after_written(player, row.play), opponent, seed, 200))

  wins = won.map(games => games.count(is_win => is_win))
  expect wins.reversed().is_sorted()
  for i, row in rows {
    expect row.place == i + 1 and row.games == "200"
    expect row.wins == "{wins[i] / 2}.{(wins[i] % 2 * 50).zero_pad(2)}%"
    for j in 0..rows.size {
      duel = plain_duel(won[i], won[j])
      expect row.rivals.has(j + 1) == (i != j and is_too_close(duel.only_first, duel.only_second))
    }
  }

  top = rows[0]
  [.., advice, verdict] = report.lines() else panic("a report ends with two verdicts")
  expect (advice == "The only play is {top.play}.") == (rows.size == 1)
  expect (advice == "The best play is {top.play}.") == (rows.size > 1 and top.rivals.is_empty())
  expect advice.starts_with("Too close to separate: {top.play} and ") == not top.rivals.is_empty()
  if top.rivals is [place] { expect advice.ends_with(" and {rows[place - 1].play}.") }

  is_clear = not is_too_close(wins[0], 200 - wins[0])
  expect (verdict == "The player is ahead, and wins {top.wins} of the games.")
    == (is_clear and wins[0] > 100)
  expect verdict.starts_with("The opponent is ahead") == (is_clear and wins[0] < 100)
  [advice, verdict]
}

table Ending | player: [u8; 6]    | opponent: [u8; 6]  | roll: Roll    | advice: Str     | verdict: Str {
  only       | [0, 0, 0, 0, 0, 3] | [0, 1, 0, 0, 1, 0] | Roll.of(6, 6) | "The only play" | "The player"
  clear      | [0, 1, 0, 0, 0, 1] | [0, 0, 0, 0, 1, 0] | Roll.of(6, 2) | "The best play" | "The player"
  close      | [0, 1, 0, 1, 0, 1] | [1, 1, 0, 0, 1, 0] | Roll.of(2, 1) | "Too close"     | "The opponent"
  even       | [1, 1, 1, 0, 0, 0] | [0, 1, 0, 0, 1, 0] | Roll.of(2, 1) | "Too close"     | "The race"
}

test "each kind of verdict follows from the plain version's games" with scenarios {
  ending = each(Ending.all)
  with_tool(() => {
    last = expect_plain_report(side(ending.player), side(ending.opponent), ending.roll, 1)
    expect last[0].starts_with(ending.advice) and last[1].starts_with(ending.verdict)
  })
}

test "the wins and verdicts that are printed are the plain version's" (
  ours: FewCheckers,
  theirs: FewCheckers,
  roll: Roll,
  seed: u64,
) with scenarios {
  with_tool(() => {
    _ = expect_plain_report(placed(ours), placed(theirs), roll, seed)
  })
}

test "the win counts that test/run.sh expects of the built program are the plain version's" {
  opponent = side([2, 2, 2, 3, 3, 3])
  expect plain_wins(side([1, 2, 2, 3, 2, 3]), opponent, seed: 7, games: 1000) == 604
  expect plain_wins(side([2, 2, 2, 3, 3, 2]), opponent, seed: 7, games: 1000) == 566
}

test "a player who takes off the last checker is ahead, however few the games" with scenarios {
  trials = each(1, 16, 17)
  with_tool(() => {
    report = run_command("1,0,0,0,0,1 0,1,0,0,0,0 1-6 --trials {trials}").stdout
    expect report.ends_with("The player is ahead, and wins 100.00% of the games.\n")
  })
}

test "a play is listed above one that it has beaten, even if it's further behind" with scenarios {
  // Of the 64,000 games that these two both played, 42 were only won by the first and 12 only by
  // the second. The first went on, and did worse against the leader in its later games.
  with_tool(() => {
    report = run_command("0,0,2,2,1,5 0,7,3,0,3,2 2-2").stdout
    expect report.lines()[8].starts_with(" 2  4/2(2) 2/off(2) ")
    expect report.lines()[9].starts_with(" 3  6/4 4/2(2) 2/off ")
  })
}

test "the two sides' shares total 100% when each is halfway between two figures" with scenarios {
  // The player wins 45 games, which is 28.125%.
  with_tool(() => {
    report = run_command("0,1,0,1,0,1 1,1,0,0,1,0 2-1 --trials 160 --seed 2").stdout
    expect report.lines()[7].starts_with("1  2/off 6/5  28.12% ")
    expect report.ends_with("The opponent is ahead, and wins 71.88% of the games.\n")
  })
}

// The report before the roll.

// Checks each roll's play, and its count of rivals, against what that roll's own report prints.
fn expect_reports_agree(race: Str) {
  before = run_command(race).stdout
  for roll in fixtures.all_rolls() {
    dice = "{roll.high}-{roll.low}"
    own = play_rows(run_command("{race} {dice}").stdout)[0]
    row = roll_row(before, dice)
    expect row.play == own.play
    expect row.rivals == match own.rivals.size {
      0 => ""
      1 => "1 other play"
      count => "{count} other plays"
    }
  }
}

test "the two reports agree about plays that took several rounds to choose" with scenarios {
  with_tool(() => expect_reports_agree("0,0,2,2,1,5 0,7,3,0,3,2 --trials 100000"))
}

test "the two reports agree about each roll's play, and how many are too close to it" (
  ours: FewCheckers,
  theirs: FewCheckers,
  trials: FewTrials,
  seed: u64,
) with scenarios {
  race = "{written(placed(ours))} {written(placed(theirs))} --trials {trials} --seed {seed}"
  with_tool(() => expect_reports_agree(race))
}

// The line that --played adds.

// Names each play as the table writes it. That has to add one line, which agrees with its row.
fn expect_rows_agree(race: Str) {
  report = run_command(race).stdout
  rows = play_rows(report)
  for i, row in rows {
    verdict: Text = match (i, row.rivals) {
      (0, []) => if rows.size == 1 { "the only play" } else { "the best play" }
      (0, [_]) => "too close to separate from 1 other play"
      (0, _) => "too close to separate from {row.rivals.size} other plays"
      (_, [1, ..]) => "too close to separate from {rows[0].play}"
      else => "a mistake and cost {row.behind}"
    }

    expect run_command("{race} --played '{row.play}'")
      == CommandResult { stdout: "{report}The player played {row.play}, which was {verdict}.\n" }
  }
}

test "the line agrees with the table when plays had different numbers of games" with scenarios {
  with_tool(() => expect_rows_agree("0,0,2,2,1,5 0,7,3,0,3,2 2-2 --trials 100000"))
}

test "naming any play in the table only adds a line, which agrees with its row" (
  ours: FewCheckers,
  theirs: FewCheckers,
  roll: Roll,
  trials: FewTrials,
  seed: u64,
) with scenarios {
  race = "{written(placed(ours))} {written(placed(theirs))} {roll.high}-{roll.low}"
  with_tool(() => expect_rows_agree("{race} --trials {trials} --seed {seed}"))
}

test "plays that the report can't separate are neither the best nor a mistake" with scenarios {
  race = "0,1,0,1,0,1 1,1,0,0,1,0 2-1 --trials 16000"
  with_tool(() => {
    expect run_command(race).stdout.contains("Too close to separate: 2/off 4/3 and 2/off 6/5.")
    expect run_command("{race} --played '4/3 2/off'").stdout
      .ends_with("played 2/off 4/3, which was too close to separate from 1 other play.\n")
    expect run_command("{race} --played '6/5 2/off'").stdout
      .ends_with("played 2/off 6/5, which was too close to separate from 2/off 4/3.\n")
  })
}

// The warning about the policy.

const warning = "These games use a simple policy. Perfect play could reverse a close verdict."

// The warning is there once, between the table and the verdicts, unless every row is certain.
fn expect_warning_if_due(race: Str, roll: Roll?) {
  dice = roll.map(it => "{it.high}-{it.low}") else ""
  report = run_command("{race} {dice}").stdout
  [_, _, rows, verdicts] = report.split_text("\n\n").list() else panic("a report has four parts")

  is_due = rows.lines()[1..].any(row => not row.words().has("certain"))
  expect report.count(warning) == Int(is_due)
  expect verdicts.starts_with("{warning}\n") == is_due
}

test "any report warns of the policy, unless every row is certain" (
  ours: FewCheckers,
  theirs: FewCheckers,
  roll: Roll?,
  trials: FewTrials,
  seed: u64,
) with scenarios {
  race = "{written(placed(ours))} {written(placed(theirs))} --trials {trials} --seed {seed}"
  with_tool(() => expect_warning_if_due(race, roll))
}

test "every report on one or two checkers warns of the policy, unless every row is certain"
    with scenarios {
  // These include reports in which all, some and none of the rows are certain.
  race = "{written(each(fixtures.all_sides(2)))} 0,0,0,0,0,1 --trials 20"
  with_tool(() => {
    expect_warning_if_due(race, none)
    for roll in fixtures.all_rolls() { expect_warning_if_due(race, roll) }
  })
}
