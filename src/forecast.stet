// Works out who's ahead before the roll, from the best play of each of the 21 rolls.
import ./board { Die, Roll, Side, all_rolls }
import ./contest { Outcome, Plan, Trials, finished_side_wins, is_win, pair_counts_games }
import ./games { counts_join }
import ./plays { Play }
import ./rounds { Match }
import ./statistics { Count, Share, Verdict, verdict_on_weighted }
import ./tally { Tally }

// The play that a roll's own report lists first, and how many others it can't be separated from.
pub data Choice { roll: Roll, play: Play, rivals: Size }

pub spec fn Choice.agrees_with(self, options: [Play], outcome: Outcome) -> Bool {
  outcome.leader < options.size
    and @play == options[outcome.leader]
    and @rivals == range_list(0, options.size).count(other => {
      other != outcome.leader and outcome.scores.verdict(outcome.leader, other) == :too_close
    })
}

pub data Prospect { choice: Choice, wins: Count }

// There's a prospect for each roll, and they've all had the same games.
pub data Forecast { games: Trials, prospects: List<Prospect> }
  where prospects.size == 21 and every i, prospect in prospects {
    prospect.choice.roll == all_rolls[i] and prospect.wins <= games
  }

spec fn Forecast.wins_after(self, first: Die, second: Die) -> Int {
  @prospects[Roll { high: max(first, second), low: min(first, second) }.index()].wins
}

// Adds up the wins after each way that two dice can fall. It knows nothing of `Roll.ways`.
pub spec fn Forecast.wins_of_all_throws(self) -> Int {
  range_list(0, 36).sum(throw => @wins_after(Die(throw / 6 + 1), Die(throw % 6 + 1)))
}

// Returns the player's share of the games before the roll.
pub fn Forecast.share(self) -> Share {
  claim result.won_36ths == @wins_of_all_throws() and result.games == @games
  claim result.verdict() == @race_verdict()
  claim if every it in @prospects { it.wins == @games } { result.won_36ths == 36 * @games }

  won_36ths = @prospects.sum(prospect => i128(prospect.wins) * prospect.choice.roll.ways())
  Share { won_36ths, games: @games }
}

pub fn Forecast.plays(self) -> List<Play> { @prospects.map(prospect => prospect.choice.play) }

// Says that a roll whose play takes off the last checker won all of its games.
pub spec fn Forecast.wins_when_finished(self) -> Bool {
  every it in @prospects { it.choice.play.position.counts[0] < 15 or it.wins == @games }
}

// What the games show of the player's lead before the roll.
pub spec fn Forecast.race_verdict(self) -> Verdict {
  verdict_on_weighted(@wins_of_all_throws(), @games)
}

// Gives every roll's best play the same games, until it's clear who's ahead or they've had the most
// that the plan allows.
pub fn run(player: Side, opponent: Side, plan: Plan) -> Forecast {
  proved require not opponent.has_finished()

  // Each roll has the play that its own report lists first.
  claim every i, prospect in result.prospects {
    prospect.choice == choose(player, opponent, all_rolls[i], plan)
  }

  // Each roll's win count is what playing its games one at a time gives.
  claim every prospect in result.prospects {
    prospect.wins == range_list(0, result.games)
      .count(game => is_win(prospect.choice.play.position, opponent, plan.seed, game))
  }

  claim result.wins_when_finished()

  // It has at least a first round, and only stops short of the limit once the race is clear.
  claim min(plan.first_round, plan.most_games) <= result.games <= plan.most_games
  claim result.games == plan.most_games or result.race_verdict() != :too_close

  choices = all_rolls.map(roll => choose(player, opponent, roll, plan))
  positions = choices.map(choice => choice.play.position)
  chosen = Match { positions, opponent, seed: plan.seed }

  // The games that chose the plays aren't added in, so this starts again from the seed's first.
  var total = Tally.new(choices.size), games = 0
  loop {
    decreases plan.most_games - games

    end = plan.games_after(games)
    total.join(chosen.play(games, end))
    prove every i in 0..choices.size {
      total.together(i, i)
        == chosen.won_by_both(i, i).count(0, end)
        == range_list(0, end).count(game => is_win(chosen.positions[i], opponent, plan.seed, game))
    } by {
      counts_join(chosen.won_by_both(i, i), 0, games, end)
      pair_counts_games(chosen, i, i, end)
    }

    prove every i, position in chosen.positions {
      position.counts[0] < 15 or total.together(i, i) == end
    } by {
      finished_side_wins(position, opponent, plan.seed, end)
    }

    games = end

    prospects =
      List.filled_by(choices.size, i => Prospect { choice: choices[i], wins: total.wins(i) })
    forecast = Forecast { games, prospects }
    if games == plan.most_games or forecast.share().verdict() != :too_close { return forecast }
  }
}

fn choose(player: Side, opponent: Side, roll: Roll, plan: Plan) -> Choice {
  spec legal = plays.legal_plays(player, roll)
  proved require not opponent.has_finished()
  claim result.roll == roll
  claim result.agrees_with(legal, contest.run(legal.map(play => play.position), opponent, plan))

  options = plays.legal_plays(player, roll)
  outcome = contest.run(options.map(play => play.position), opponent, plan)
  Choice { roll, play: options[outcome.leader], rivals: outcome.rival_count() }
}
