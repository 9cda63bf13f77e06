import ./fixtures { AnyRecord, forecast_of, scores_of, side }
import ./plays
import ./printed { RollRow, play_rows, roll_row, roll_rows }
import ./tally { Record, Tally }

// Reports on the plays of 2-1 from the 6-point and the 5-point, given the games that each won.
fn report_on(records: [List<u64>], leader: Size) -> Text {
  roll = Roll.of(2, 1)
  outcome = Outcome { scores: scores_of(records), leader }
  after_roll(roll, plays.legal_plays(side([0, 0, 0, 0, 1, 1]), roll), outcome)
}

test "plays are ranked on their shared games, and each names those that it's too close to" {
  all = u64.max_value()
  records: List<List<u64>> = [
    [0xffff_ffff],  // Its chance is the highest, but the leader won all of these games.
    [all, 0, 0],
    [all, 1, 0],
  ]

  expected = """
    The player rolled 2-1, and has 3 legal plays.

    #  Play       Wins   Margin  Games  Behind  Too close to separate from
    1  5/3 3/2  33.85%   ±6.96%    192          2
    2  6/4 4/3  33.33%   ±6.95%    192   0.52%  1
    3  6/4 5/4  50.00%  ±11.90%     64  50.00%

    These games use a simple policy. Perfect play could reverse a close verdict.
    Too close to separate: 5/3 3/2 and 6/4 4/3.
    The opponent is ahead, and wins 66.15% of the games.

    """
  expect report_on(records, 2) == expected
}

test "several equal plays are all too close, and so is an even race" {
  text = report_on([[0xffff_ffff], [0xffff_ffff], [0xffff_ffff]], 0)
  expect text.contains("Too close to separate: 6/4 5/4 and 2 others (2, 3).")
  expect text.contains("The race is too close to say who's ahead.")
}

test "the top play's line names the play that's too close, even if it isn't second" {
  // The second wins 20 fewer of the leader's games, and the third wins 100 others instead.
  all = u64.max_value()
  text = report_on([[all, all, 0, 0], [all, all >> 20, 0, 0], [0, 0, all, all >> 28]], 0)
  expect text.contains("\n3  5/3 3/2 ")
  expect text.contains("Too close to separate: 6/4 5/4 and 5/3 3/2.")
}

test "the top play's line only counts the plays that are too close" {
  scores = scores_of([[0xffff_ffff], [0xffff_ffff], [0], [0xffff_ffff]])
  roll = Roll.of(3, 1)
  choices = plays.legal_plays(side([0, 1, 1, 0, 1, 0]), roll)
  expect after_roll(roll, choices, Outcome { scores, leader: 0 }).contains(" and 2 others (2, 3).")
}

// What's printed of a roll's only play, in hundredths of a percent.
data Figures { wins: Int, margin: Int, opponent_wins: Int? }

// Reads "<0.01%" and ">99.99%" as the figures in them.
fn hundredths_in(word: Str) -> Int {
  word.trim_chars(ascii_set("<>%")).replace(".", "").to_int() else panic("not a share")
}

fn only_play_report(record: Record) -> Text {
  var round = Tally.new(1), scores = Scores.new(1)
  round.add_won_by(:player, record.wins)
  scores.add([0], 0, record.games, round)

  roll = Roll.of(6, 6)
  only = plays.legal_plays(side([0, 0, 0, 0, 0, 5]), roll)
  after_roll(roll, only, Outcome { scores, leader: 0 })
}

fn figures_for(record: Record) -> Figures {
  text = only_play_report(record)
  row = play_rows(text)[0]
  (_, rest) = text.cut_text("The opponent is ahead, and wins ")
  Figures {
    wins: hundredths_in(row.wins),
    margin: hundredths_in(row.margin.trim_prefix("±")),
    opponent_wins: rest.map(it => hundredths_in(it.cut(' ').0)),
  }
}

fn expect_true_shares(record: Record) {
  figures = figures_for(record)
  if figures.opponent_wins is some(theirs) { expect figures.wins + theirs == 10_000 }

  // It's the nearest figure, unless that would read as a certainty.
  error = (i128(figures.wins) * record.games - i128(record.wins) * 10_000).abs()
  expect 2 * error <= record.games or (figures.wins is 1 | 9999 and error < record.games)
  expect (figures.wins == 0) == (record.wins == 0)
  expect (figures.wins == 10_000) == (record.wins == record.games)
}

test "every share of a round is rounded to the nearest, and the two sides' total 100%" {
  games = each(1, 3, 32, 800, 16_000)
  for wins in 0..=games { expect_true_shares(Record { games, wins }) }
}

test "any share is rounded to the nearest, and the two sides' total 100%" (drawn: AnyRecord) {
  expect_true_shares(Record { games: drawn.games, wins: drawn.wins })
}

type LongRun = Int where 1 <= it <= 1_000_000_000_000

test "a side that's ahead in a nearly even race is given a share that reads as over half" (
  size: LongRun,
) {
  // The player's edge is in thousandths of a percent. Any is clear after 40 billion games.
  edge = each(-12..13)
  (games, wins) = (100_000 * (400_000 + size), (50_000 + edge) * (400_000 + size))
  leader = if edge > 0 { "player" } else { "opponent" }
  share = if edge.abs() <= 5 { ">50.00%" } else { "50.01%" }
  last_line: Text = if edge == 0 {
    "The race is too close to say who's ahead."
  } else {
    "The {leader} is ahead, and wins {share} of the games."
  }

  expect only_play_report(Record { games, wins }).lines().last() == last_line
  expect before_roll(forecast_of(games, _ => wins)).lines().last() == last_line
}

// Says that the games rule out this chance, and all beyond it, at the 95% level.
fn is_ruled_out(record: Record, chance_in_hundredths: Int) -> Bool {
  if not (0 < chance_in_hundredths < 10_000) { return true }

  (games, chance) = (F64(record.games), F64(chance_in_hundredths) / 10_000.0)
  (F64(record.wins) / games - chance).abs() >= 1.96 * (chance * (1.0 - chance) / games).sqrt()
}

fn expect_true_margin(record: Record) {
  Figures { wins, margin, .. } = figures_for(record)
  expect margin > 0 and is_ruled_out(record, wins - margin) and is_ruled_out(record, wins + margin)

  // Rounding is all that it may be widened for.
  expect F64(margin) < 10_000.0 * record.share().margin() + 1.5
}

test "a printed margin takes in every chance that a round's games leave open" {
  games = each(100, 16_000, 1_000_000, 25_000_000, 100_000_000)
  for step in 0..=997 {
    expect_true_margin(Record { games, wins: games * step / 997 })
  }
}

test "a printed margin takes in every chance that any games leave open" (drawn: AnyRecord) {
  expect_true_margin(Record { games: drawn.games, wins: drawn.wins })
}

test "a margin allows for the rounding of its share" {
  // The true chance of 3/off 2/1 in "0,1,1,0,1,0 0,0,0,1,0,1 3-1" is 52.8399%. This count is only
  // one standard deviation above that, and yet 52.85% ±0.01% would leave it out.
  figures = figures_for(Record { games: 100_000_000, wins: 52_845_100 })
  expect figures.wins == 5285 and figures.margin == 2
}

test "rolls are listed by their wins, then their large die, and then their small die" {
  text = before_roll(forecast_of(100, roll => if roll.low == 2 { 60 } else { 50 }))
  expect roll_rows(text).map(row => row.roll).join(" ")
    == "6-2 5-2 4-2 3-2 2-2 6-6 6-5 6-4 6-3 6-1 5-5 5-4 5-3 5-1 4-4 4-3 4-1 3-3 3-1 2-1 1-1 All"
}

test "luck comes from the counts, and not from the shares that are printed" {
  text = before_roll(forecast_of(3, roll => if roll == Roll.of(6, 6) { 1 } else { 0 }))
  expect roll_row(text, "6-6") == RollRow {
    roll: "6-6",
    ways: 1,
    play: "6/off(4)",
    wins: "33.33%",
    margin: "±45.91%",
    luck: "+32.41%",
  }

  expect roll_row(text, "All").wins == "0.93%"
}

test "if no roll is luckier than another, the last row has their share and margin" (
  drawn: AnyRecord,
) {
  text = before_roll(forecast_of(drawn.games, _ => drawn.wins))
  six = roll_row(text, "6-6")
  expect roll_row(text, "All")
    == RollRow { roll: "All", ways: 36, wins: six.wins, margin: six.margin }
  expect six.luck == "0.00%"
}

test "the report before the roll takes the most games that there can be" {
  most = Int.max_value()
  text = before_roll(forecast_of(most, roll => if roll.high == roll.low { most } else { 0 }))
  expect text.contains("Each roll had 9,223,372,036,854,775,807 games.")
  (double, other) = (roll_row(text, "6-6"), roll_row(text, "6-5"))
  expect (double.luck, double.rivals) == ("+83.33%", "")
  expect (other.luck, other.rivals) == ("-16.67%", "")
  expect roll_row(text, "All")
    == RollRow { roll: "All", ways: 36, wins: "16.67%", margin: "±0.01%" }
  expect text.ends_with("The opponent is ahead, and wins 83.33% of the games.\n")
}

test "a lead that rounds to 50.00% doesn't read as a tie" {
  // Each side in turn wins 50.004% of four billion games, which is a clear lead.
  (games, wins) = (4_000_000_000, each(2_000_160_000, 1_999_840_000))
  leader = if 2 * wins > games { "player" } else { "opponent" }
  last_line = "\nThe {leader} is ahead, and wins >50.00% of the games.\n"

  after = only_play_report(Record { games, wins })
  expect after.ends_with(last_line) and play_rows(after)[0].wins == "50.00%"

  before = before_roll(forecast_of(games, _ => wins))
  expect before.ends_with(last_line) and roll_row(before, "All").wins == "50.00%"
}
