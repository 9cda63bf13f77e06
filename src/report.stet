// Lays out the position, and the report on it with or without a roll.
import unicode
import ./board { Roll, Side, throws }
import ./contest { Outcome }
import ./figures { behind_text, luck_text, margin_text, places_text, share_text }
import ./forecast { Choice, Forecast, Prospect }
import ./notation
import ./plays { Play }
import ./ranking { Standing, rank, rival_places }
import ./statistics { Share }
import ./tally { Scores }
import ./verdicts { all_certain, is_certain }
import ./wording { policy_warning, race_line, top_play_line }

pub fn position_table(player: Side, opponent: Side) -> Text {
  heading: List<Text> = ["Point", "1", "2", "3", "4", "5", "6", "Off", "Pips"]
  rows = [heading, side_row("Player", player), side_row("Opponent", opponent)]
  unicode.format_table(rows, [:left] + List.filled(8, unicode.Align.right))
}

fn side_row(name: Str, side: Side) -> List<Text> {
  var row: List<Text> = [name]
  for count in side.counts[1..] { row.push("{count}") }
  row + ["{side.counts[0]}", "{side.pips()}"]
}

// Says that a line of the report tells the reader what its verdicts rest on.
spec fn warns_of_policy(report: Str) -> Bool {
  report.contains(
    "\nThese games use a simple policy. Perfect play could reverse a close verdict.\n"
  )
}

// `outcome` has a record for each of `plays`.
pub fn after_roll(roll: Roll, plays: [Play], outcome: Outcome) -> Text {
  require plays.size == outcome.scores.records.size
  proved require outcome.is_led(), outcome.wins_if_any_finishes(plays.map(play => play.position))

  // If any play leaves something to play, its games rest on the policy.
  claim warns_of_policy(result) or every play in plays { play.position.counts[0] == 15 }

  standings = rank(plays, outcome)
  race = verdicts.of_race_after_roll(plays, outcome)
  count = plays.size.with_noun("legal play", "legal plays")
  lay_out(
    heading: "The player rolled {roll.high}-{roll.low}, and has {count}.",
    rows: standings_table(standings, outcome.scores),
    plays: plays,
    verdict_lines: "{top_play_line(standings, plays, outcome)}\n{race_line(race)}",
  )
}

pub fn before_roll(forecast: Forecast) -> Text {
  proved require forecast.wins_when_finished()
  claim warns_of_policy(result)
    or every it in forecast.prospects { it.choice.play.position.counts[0] == 15 }

  lay_out(
    heading: "The player is about to roll. Each roll had {forecast.games.with_noun("game")}.",
    rows: rolls_table(forecast),
    plays: forecast.plays(),
    verdict_lines: race_line(verdicts.of_race_before_roll(forecast)),
  )
}

// The verdicts come under a warning, unless all the table's plays are certain, and so nothing is
// left to play.
fn lay_out(heading: Str, rows: Str, plays: [Play], verdict_lines: Str) -> Text {
  claim warns_of_policy(result) or every play in plays { play.position.counts[0] == 15 }

  above = "{heading}\n\n{rows}"
  if all_certain(plays) { return "{above}\n{verdict_lines}\n" }

  text = "{above}\n{policy_warning}\n{verdict_lines}\n"
  prove appears_at(text, "\n{policy_warning}\n", above.size)
  text
}

fn standings_table(standings: [Standing], scores: Scores) -> Text {
  var rows: List<List<Text>> = [
    ["#", "Play", "Wins", "Margin", "Games", "Behind", "Too close to separate from"],
  ]

  for i, standing in standings {
    (record, duel) = (standing.record, standing.duel)
    rows.push([
      "{i + 1}",
      notation.play_text(standing.play.moves),
      share_text(record.share()),
      margin_cell(record.share(), is_certain(standing.play)),
      record.games.with_commas(),
      if i == 0 { "" } else { behind_text(duel) },
      places_text(rival_places(standings, scores, i)),
    ])
  }

  unicode.format_table(rows, [:right, :left, :right, :right, :right, :right, :left])
}

fn rolls_table(forecast: Forecast) -> Text {
  var rows: List<List<Text>> = [
    ["Roll", "Ways", "Play", "Wins", "Margin", "Luck", "Too close to separate from"],
  ]

  overall = forecast.share()
  for prospect in luckiest_first(forecast.prospects) {
    Choice { roll, play, rivals } = prospect.choice
    share = Share.of(prospect.wins, forecast.games)
    rows.push([
      "{roll.high}-{roll.low}",
      "{roll.ways()}",
      notation.play_text(play.moves),
      share_text(share),
      margin_cell(share, is_certain(play)),
      luck_text(share, overall),
      if rivals == 0 { "" } else { rivals.with_noun("other play") },
    ])
  }

  margin = margin_cell(overall, all_certain(forecast.plays()))
  rows.push(["All", "{throws}", "", share_text(overall), margin])
  unicode.format_table(rows, [:left, :right, :left, :right, :right, :right, :left])
}

fn margin_cell(share: Share, has_won: Bool) -> Text {
  if has_won { "certain" } else { margin_text(share) }
}

fn luckiest_first(prospects: [Prospect]) -> List<Prospect> {
  prospects.sorted_by(it => (-it.wins, -Int(it.choice.roll.high), -Int(it.choice.roll.low)))
}
