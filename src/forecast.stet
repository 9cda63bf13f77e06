// Works out who's ahead before the roll, from the best play of each of the 21 rolls.
import ./board { Roll, Side }
import ./contest { Outcome, Plan }
import ./plays { Play }

// The play that a roll's own report lists first, and how many others it can't be separated from.
pub data Choice { roll: Roll, play: Play, rivals: Size }

pub spec fn Choice.agrees_with(self, options: [Play], outcome: Outcome) -> Bool {
  outcome.leader < options.size
    and @play == options[outcome.leader]
    and @rivals == range_list(0, options.size).count(other => {
      other != outcome.leader and outcome.scores.verdict(outcome.leader, other) == :too_close
    })
}

fn choose(player: Side, opponent: Side, roll: Roll, plan: Plan) -> Choice {
  spec legal = plays.legal_plays(player, roll)
  proved require not opponent.has_finished()
  claim result.roll == roll
  claim result.agrees_with(legal, contest.run(legal.map(play => play.position), opponent, plan))

  options = plays.legal_plays(player, roll)
  outcome = contest.run(options.map(play => play.position), opponent, plan)
  Choice { roll, play: options[outcome.leader], rivals: outcome.rival_count() }
}
