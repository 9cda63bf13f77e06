// Writes the lines that end a report. src/verdicts.stet decides what they say.
import ./contest { Outcome }
import ./figures { behind_text, lead_text, places_text }
import ./notation { play_text }
import ./plays { Play }
import ./ranking { Standing, is_ranking, rival_places }
import ./verdicts { RaceVerdict }

pub const policy_warning =
  "These games use a simple policy. Perfect play could reverse a close verdict."

// Writes the line that names the best play, or those that are too close to separate.
pub fn top_play_line(standings: [Standing], plays: [Play], outcome: Outcome) -> Text {
  spec leading = play_text(plays[outcome.leader].moves)
  proved require is_ranking(standings, plays, outcome), outcome.is_led()

  // A play is called the best exactly when it has been shown to beat every other.
  claim if plays.size == 1 {
    result == "The only play is {leading}."
  } else if outcome.has_best_play() {
    result == "The best play is {leading}."
  } else {
    result.starts_with("Too close to separate: {leading} and ")
  }

  top = play_text(plays[outcome.leader].moves)
  match verdicts.of_play(outcome, outcome.leader) {
    :only => "The only play is {top}."
    :best => "The best play is {top}."
    :close_to_others(_) => "Too close to separate: {top} and {rivals_phrase(standings, outcome)}."
    :close_to_leader | :mistake(_) => never
  }
}

// Names the play that the top one can't be separated from, or gives their places if there are more.
fn rivals_phrase(standings: [Standing], outcome: Outcome) -> Text {
  proved require standings.size > 0

  match rival_places(standings, outcome.scores, 0) {
    [place] => play_text(standings[place - 1].play.moves)
    places => "{places.size} others ({places_text(places)})"
  }
}

// Says that a line ends by giving a side a share that anyone would read as more than half.
spec fn gives_over_half(line: Str) -> Bool {
  line.ends_with(" wins >50.00% of the games.")
    or line.ends_with(" wins >99.99% of the games.")
    or any share in 5001..=10_000 {
      line.ends_with(" wins {share / 100}.{(share % 100).zero_pad(2)}% of the games.")
    }
}

// Writes the line that says who's ahead, with or without a roll.
pub fn race_line(race: RaceVerdict) -> Text {
  claim match race.player {
    :ahead => result.starts_with("The player is ahead")
    :behind => result.starts_with("The opponent is ahead")
    :too_close => result.starts_with("The race is too close")
  }

  claim race.player == :too_close or gives_over_half(result)

  match race.player {
    :ahead => "The player is ahead, and wins {lead_text(race.share)} of the games."
    :behind => "The opponent is ahead, and wins {lead_text(race.share.rest())} of the games."
    :too_close => "The race is too close to say who's ahead."
  }
}

// Writes the line that --played adds, about `plays[at]`. It goes last, so it has its newline.
pub fn played_line(plays: [Play], outcome: Outcome, at: Size) -> Text {
  require at < plays.size == outcome.scores.records.size
  proved require outcome.is_led()

  play = play_text(plays[at].moves)
  "The player played {play}, which was {played_phrase(plays, outcome, at)}.\n"
}

fn played_phrase(plays: [Play], outcome: Outcome, at: Size) -> Text {
  spec verdict = verdicts.of_play(outcome, at)
  proved require at < plays.size == outcome.scores.records.size, outcome.is_led()

  claim (result == "the only play") == (verdict is :only)
  claim (result == "the best play") == (verdict is :best)
  claim result.starts_with("a mistake") == (verdict is :mistake(_))
  claim result.starts_with("too close to separate")
    == (verdict is :close_to_others(_) | :close_to_leader)

  match verdicts.of_play(outcome, at) {
    :only => "the only play"
    :best => "the best play"
    :close_to_others(count) => "too close to separate from {count.with_noun("other play")}"
    :close_to_leader => "too close to separate from {play_text(plays[outcome.leader].moves)}"
    :mistake(duel) => "a mistake and cost {behind_text(duel)}"
  }
}
