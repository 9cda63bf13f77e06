// Lays out what the command prints.
import unicode
import ./board { Roll, Side, throws }
import ./contest { Outcome }
import ./figures { behind_text, lead_text, luck_text, margin_text, places_text, share_text }
import ./forecast { Choice, Forecast, Prospect }
import ./notation
import ./plays { Play }
import ./ranking { Standing, is_ranking, rank, rival_places }
import ./statistics { Share, Verdict }
import ./tally { Scores }

const policy_warning =
  "These games use a simple policy. Perfect play could reverse a close verdict."

pub fn position(player: Side, opponent: Side) -> Text {
  heading: List<Text> = ["Point", "1", "2", "3", "4", "5", "6", "Off", "Pips"]
  rows = [heading, side_row("Player", player), side_row("Opponent", opponent)]
  unicode.format_table(rows, [:left] + List.filled(8, unicode.Align.right))
}

fn side_row(name: Str, side: Side) -> List<Text> {
  var row: List<Text> = [name]
  for count in side.counts[1..] { row.push("{count}") }
  row + ["{side.counts[0]}", "{side.pips()}"]
}

// Says that a line of the report tells the reader what its verdicts rest on.
spec fn warns_of_policy(report: Str) -> Bool {
  report.contains(
    "\nThese games use a simple policy. Perfect play could reverse a close verdict.\n"
  )
}

// `outcome` has a record for each of `plays`.
pub fn results(roll: Roll, plays: [Play], outcome: Outcome) -> Text {
  require plays.size == outcome.scores.records.size
  proved require outcome.is_led(), outcome.wins_if_any_finishes(plays.map(play => play.position))

  // If any play leaves something to play, its games rest on the policy.
  claim warns_of_policy(result) or every play in plays { play.position.counts[0] == 15 }

  standings = rank(plays, outcome)
  count = plays.size.with_noun("legal play", "legal plays")
  lay_out(
    heading: "The player rolled {roll.high}-{roll.low}, and has {count}.",
    rows: standings_table(standings, outcome.scores),
    is_certain: plays.all(play => play.position.has_finished()),
    verdicts: "{advice(standings, plays, outcome)}\n{race_text(plays, outcome)}",
  )
}

// The verdicts come under a warning, unless every row is certain, and so nothing is left to play.
fn lay_out(heading: Str, rows: Str, is_certain: Bool, verdicts: Str) -> Text {
  claim is_certain or warns_of_policy(result)

  above = "{heading}\n\n{rows}"
  if is_certain { return "{above}\n{verdicts}\n" }

  text = "{above}\n{policy_warning}\n{verdicts}\n"
  prove appears_at(text, "\n{policy_warning}\n", above.size)
  text
}

fn standings_table(standings: [Standing], scores: Scores) -> Text {
  var rows: List<List<Text>> = [
    ["#", "Play", "Wins", "Margin", "Games", "Behind", "Too close to separate from"],
  ]

  for i, standing in standings {
    (record, duel) = (standing.record, standing.duel)
    rows.push([
      "{i + 1}",
      notation.play_text(standing.play.moves),
      share_text(record.share()),
      margin_cell(record.share(), standing.play.position.has_finished()),
      record.games.with_commas(),
      if i == 0 { "" } else { behind_text(duel) },
      places_text(rival_places(standings, scores, i)),
    ])
  }

  unicode.format_table(rows, [:right, :left, :right, :right, :right, :right, :left])
}

fn advice(standings: [Standing], plays: [Play], outcome: Outcome) -> Text {
  spec leading = notation.play_text(plays[outcome.leader].moves)
  proved require is_ranking(standings, plays, outcome), outcome.is_led()

  // A play is called the best exactly when it has been shown to beat every other.
  claim if plays.size == 1 {
    result == "The only play is {leading}."
  } else if outcome.has_best_play() {
    result == "The best play is {leading}."
  } else {
    result.starts_with("Too close to separate: {leading} and ")
  }

  best = notation.play_text(plays[outcome.leader].moves)
  if standings.size == 1 { return "The only play is {best}." }

  close = rival_places(standings, outcome.scores, 0)
  prove close.is_empty()
    or (close.has(close[0])
      and outcome.scores.verdict(outcome.leader, standings[close[0] - 1].index) == :too_close)
  match close {
    [] => "The best play is {best}."
    [place] => {
      other = notation.play_text(standings[place - 1].play.moves)
      "Too close to separate: {best} and {other}."
    }
    places => "Too close to separate: {best} and {places.size} others ({places_text(places)})."
  }
}

fn race_text(plays: [Play], outcome: Outcome) -> Text {
  spec can_finish = any play in plays { play.position.counts[0] == 15 }
  proved require outcome.wins_if_any_finishes(plays.map(play => play.position))

  // A player who can take off the last checker is ahead, however few games there were.
  claim if can_finish { result.starts_with("The player is ahead") }
  claim can_finish or match outcome.race_verdict() {
    :ahead => result.starts_with("The player is ahead")
    :behind => result.starts_with("The opponent is ahead")
    :too_close => result.starts_with("The race is too close")
  }

  claim result.starts_with("The race is too close") or gives_over_half(result)

  verdict = if plays.any(play => play.position.has_finished()) { :ahead } else { outcome.race() }
  verdict_text(verdict, outcome.share())
}

// Returns the line about `plays[at]`, the play that was made. Like the advice, it doesn't choose
// between plays that are too close to separate.
pub fn played(plays: [Play], outcome: Outcome, at: Size) -> Text {
  require at < plays.size == outcome.scores.records.size
  proved require outcome.is_led()

  play = notation.play_text(plays[at].moves)
  "The player played {play}, which was {judgment(plays, outcome, at)}.\n"
}

fn judgment(plays: [Play], outcome: Outcome, at: Size) -> Text {
  proved require at < plays.size == outcome.scores.records.size, outcome.is_led()

  claim (result == "the only play") == (plays.size == 1)
  claim (result == "the best play")
    == (plays.size > 1 and at == outcome.leader and outcome.has_best_play())
  claim result.starts_with("a mistake")
    == (at != outcome.leader and outcome.scores.verdict(outcome.leader, at) == :ahead)
  claim result.starts_with("too close to separate")
    == if at == outcome.leader {
      not outcome.has_best_play()
    } else {
      outcome.scores.verdict(outcome.leader, at) == :too_close
    }

  // Nobody is blamed for a play that won as many of the shared games as the leader.
  claim if result.starts_with("a mistake") {
    outcome.scores.alone(at, outcome.leader) < outcome.scores.alone(outcome.leader, at)
  }

  if plays.size == 1 { return "the only play" }
  if at == outcome.leader {
    return match outcome.rival_count() {
      0 => "the best play"
      count => "too close to separate from {count.with_noun("other play")}"
    }
  }

  duel = outcome.scores.duel(outcome.leader, at)
  if duel.verdict() == :ahead { return "a mistake and cost {behind_text(duel)}" }
  "too close to separate from {notation.play_text(plays[outcome.leader].moves)}"
}

pub fn before_roll(forecast: Forecast) -> Text {
  proved require forecast.wins_when_finished()
  claim warns_of_policy(result)
    or every it in forecast.prospects { it.choice.play.position.counts[0] == 15 }

  lay_out(
    heading: "The player is about to roll. Each roll had {forecast.games.with_noun("game")}.",
    rows: rolls_table(forecast),
    is_certain: forecast.is_certain(),
    verdicts: forecast_text(forecast),
  )
}

fn rolls_table(forecast: Forecast) -> Text {
  var rows: List<List<Text>> = [
    ["Roll", "Ways", "Play", "Wins", "Margin", "Luck", "Too close to separate from"],
  ]

  overall = forecast.share()
  for prospect in luckiest_first(forecast.prospects) {
    Choice { roll, play, rivals } = prospect.choice
    share = Share.of(prospect.wins, forecast.games)
    rows.push([
      "{roll.high}-{roll.low}",
      "{roll.ways()}",
      notation.play_text(play.moves),
      share_text(share),
      margin_cell(share, play.position.has_finished()),
      luck_text(share, overall),
      if rivals == 0 { "" } else { rivals.with_noun("other play") },
    ])
  }

  margin = margin_cell(overall, forecast.is_certain())
  rows.push(["All", "{throws}", "", share_text(overall), margin])
  unicode.format_table(rows, [:left, :right, :left, :right, :right, :right, :left])
}

fn margin_cell(share: Share, is_certain: Bool) -> Text {
  if is_certain { "certain" } else { margin_text(share) }
}

fn luckiest_first(prospects: [Prospect]) -> List<Prospect> {
  prospects.sorted_by(it => (-it.wins, -Int(it.choice.roll.high), -Int(it.choice.roll.low)))
}

fn forecast_text(forecast: Forecast) -> Text {
  spec always_finishes = every it in forecast.prospects { it.choice.play.position.counts[0] == 15 }
  proved require forecast.wins_when_finished()

  // A player who takes off the last checker with every roll is ahead, however few games there were.
  claim if always_finishes { result.starts_with("The player is ahead") }
  claim always_finishes or match forecast.race_verdict() {
    :ahead => result.starts_with("The player is ahead")
    :behind => result.starts_with("The opponent is ahead")
    :too_close => result.starts_with("The race is too close")
  }

  claim result.starts_with("The race is too close") or gives_over_half(result)

  verdict = if forecast.is_certain() { :ahead } else { forecast.race() }
  verdict_text(verdict, forecast.share())
}

// Says that a line ends by giving a side a share that anyone would read as more than half.
spec fn gives_over_half(line: Str) -> Bool {
  line.ends_with(" wins >50.00% of the games.")
    or line.ends_with(" wins >99.99% of the games.")
    or any share in 5001..=10_000 {
      line.ends_with(" wins {share / 100}.{(share % 100).zero_pad(2)}% of the games.")
    }
}

// `share` is the player's.
fn verdict_text(verdict: Verdict, share: Share) -> Text {
  proved require if verdict == :ahead { share.won_36ths > 18 * share.games }
  proved require if verdict == :behind { share.won_36ths < 18 * share.games }
  claim verdict == :too_close or gives_over_half(result)

  match verdict {
    :ahead => "The player is ahead, and wins {lead_text(share)} of the games."
    :behind => "The opponent is ahead, and wins {lead_text(share.rest())} of the games."
    :too_close => "The race is too close to say who's ahead."
  }
}
