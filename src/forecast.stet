// Works out who's ahead before the roll, from the best play of each of the 21 rolls.
import ./board { Die, Roll, Side, all_rolls }
import ./contest { Outcome, Plan, Trials }
import ./plays { Play }
import ./tally { Count, Verdict, verdict_on_weighted }

// The play that a roll's own report lists first, and how many others it can't be separated from.
pub data Choice { roll: Roll, play: Play, rivals: Size }

pub spec fn Choice.agrees_with(self, options: [Play], outcome: Outcome) -> Bool {
  outcome.leader < options.size
    and @play == options[outcome.leader]
    and @rivals == range_list(0, options.size).count(other => {
      other != outcome.leader and outcome.scores.verdict(outcome.leader, other) == :too_close
    })
}

pub data Prospect { choice: Choice, wins: Count }

// There's a prospect for each roll, and they've all had the same games.
pub data Forecast { games: Trials, prospects: List<Prospect> }
  where prospects.size == 21 and every i, prospect in prospects {
    prospect.choice.roll == all_rolls[i] and prospect.wins <= games
  }

spec fn Forecast.wins_after(self, first: Die, second: Die) -> Int {
  @prospects[Roll { high: max(first, second), low: min(first, second) }.index()].wins
}

// Adds up the wins after each way that two dice can fall. It knows nothing of `Roll.ways`.
pub spec fn Forecast.wins_of_all_throws(self) -> Int {
  range_list(0, 36).sum(throw => @wins_after(Die(throw / 6 + 1), Die(throw % 6 + 1)))
}

// Returns the wins before the roll in 36ths of a game, so that nothing is rounded.
pub fn Forecast.weighted_wins(self) -> i128 {
  claim result == @wins_of_all_throws()

  @prospects.sum(prospect => i128(prospect.wins) * prospect.choice.roll.ways())
}

pub spec fn Forecast.race_verdict(self) -> Verdict {
  verdict_on_weighted(@wins_of_all_throws(), @games)
}

// Says whether the games show the player to be ahead before the roll.
pub fn Forecast.race(self) -> Verdict {
  claim result == @race_verdict()

  tally.judge_weighted(@weighted_wins(), @games)
}

fn choose(player: Side, opponent: Side, roll: Roll, plan: Plan) -> Choice {
  spec legal = plays.legal_plays(player, roll)
  proved require not opponent.has_finished()
  claim result.roll == roll
  claim result.agrees_with(legal, contest.run(legal.map(play => play.position), opponent, plan))

  options = plays.legal_plays(player, roll)
  outcome = contest.run(options.map(play => play.position), opponent, plan)
  Choice { roll, play: options[outcome.leader], rivals: outcome.rival_count() }
}
