// Decides what a report says of the plays and of the race. src/wording.stet puts that into words.
import ./contest { Outcome }
import ./forecast { Forecast }
import ./plays { Play }
import ./statistics { Duel, Share, Verdict }

// A play that takes off the last checker has won, whatever the dice and the policy.
pub fn is_certain(play: Play) -> Bool {
  claim result == (play.position.counts[0] == 15)

  play.position.has_finished()
}

pub fn all_certain(plays: [Play]) -> Bool { plays.all(play => is_certain(play)) }

pub type PlayVerdict =
  | only
  | best
  | close_to_others(count: Size)  // It's the leader, but it hasn't beaten this many.
  | close_to_leader
  | mistake(Duel)  // The duel compares the leader with it.

// It never chooses between plays that are too close to separate.
pub fn of_play(outcome: Outcome, at: Size) -> PlayVerdict {
  spec scores = outcome.scores
  spec leader = outcome.leader
  proved require at < scores.records.size, outcome.is_led()

  claim (result is :only) == (scores.records.size == 1)
  claim (result is :best) == (scores.records.size > 1 and at == leader and outcome.has_best_play())
  claim (result is :close_to_others(_)) == (at == leader and not outcome.has_best_play())
  claim (result is :close_to_leader) == (at != leader and scores.verdict(leader, at) == :too_close)
  claim (result is :mistake(_)) == (at != leader and scores.verdict(leader, at) == :ahead)

  // Nobody is blamed for a play that won as many of the shared games as the leader.
  claim if result is :mistake(_) { scores.alone(at, leader) < scores.alone(leader, at) }

  if outcome.scores.records.size == 1 { return :only }
  if at == outcome.leader {
    return match outcome.rival_count() {
      0 => :best
      count => :close_to_others(count)
    }
  }

  duel = outcome.scores.duel(outcome.leader, at)
  if duel.verdict() == :ahead { :mistake(duel) } else { :close_to_leader }
}

// Whether the player is called ahead or behind, and the player's share of the games.
pub type RaceVerdict { pub readonly player: Verdict, pub readonly share: Share }
  // The side that's called ahead won more than half of them.
  claim if @player == :ahead { @share.won_36ths > 18 * @share.games }
  claim if @player == :behind { @share.won_36ths < 18 * @share.games }

// A player who's sure to win is ahead, however few games there were.
fn of_race(share: Share, is_sure_to_win: Bool) -> RaceVerdict {
  proved require if is_sure_to_win { share.won_36ths > 18 * share.games }

  RaceVerdict { player: if is_sure_to_win { :ahead } else { share.verdict() }, share }
}

// The player chooses the play, so it's enough that one of them is certain.
pub fn of_race_after_roll(plays: [Play], outcome: Outcome) -> RaceVerdict {
  spec can_finish = any play in plays { play.position.counts[0] == 15 }
  proved require outcome.wins_if_any_finishes(plays.map(play => play.position))
  claim result.player == if can_finish { :ahead } else { outcome.race_verdict() }

  of_race(outcome.share(), is_sure_to_win: plays.any(play => is_certain(play)))
}

// The dice choose the roll, so every roll's play has to be certain.
pub fn of_race_before_roll(forecast: Forecast) -> RaceVerdict {
  spec always_finishes = every it in forecast.prospects { it.choice.play.position.counts[0] == 15 }
  proved require forecast.wins_when_finished()
  claim result.player == if always_finishes { :ahead } else { forecast.race_verdict() }

  of_race(forecast.share(), is_sure_to_win: all_certain(forecast.plays()))
}
