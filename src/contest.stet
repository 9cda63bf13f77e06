// Plays out every choice, and spends further games on those that are close to the best.
import ./board { Side }
import ./cups { batch_size }
import ./rounds { Match }
import ./tally { Count, Record, Scores, Verdict }

pub type Trials = Int where it >= 1

pub data Plan {
  seed: u64,
  most_games: Trials,
  first_round: Trials = 16_000,  // Each later round doubles the games.
} where first_round % batch_size == 0

pub data Outcome { scores: Scores, leader: Size } where leader < scores.records.size

// Says whether the player is ahead in the race, after the leading play.
pub fn Outcome.race(self) -> Verdict {
  best = @scores.records[@leader]
  tally.judge(best.wins, best.losses())
}

// Returns the plays that the leader hasn't been shown to beat, including itself. The leader can
// change, so a play that has dropped out may come back.
pub fn Outcome.contenders(self) -> List<Size> {
  var contenders = List<Size>()
  for i in 0..@scores.records.size {
    if @scores.duel(@leader, i).verdict() != :ahead { contenders.push(i) }
  }

  contenders
}

// `positions` has the player's checkers after each play. It goes on until it's clear which play is
// best and who's ahead, or every contender has had the most games that the plan allows.
pub fn run(positions: [Side], opponent: Side, plan: Plan) -> Outcome {
  require positions.size > 0
  proved require not opponent.has_finished()

  var outcome = Outcome { scores: Scores.new(positions.size), leader: 0 }
  loop {
    entrants = next_entrants(outcome, plan)
    if entrants.is_empty() { return outcome }

    start = outcome.scores.records[entrants[0]].games
    end = start + min(max(start, plan.first_round), plan.most_games - start)

    // No game's result is kept, so those that are further on play again beside any that catch up.
    var playing = copy entrants
    for i, record in outcome.scores.records {
      if record.games > start { playing.push(i) }
    }

    games = Match { positions: playing.map(i => positions[i]), opponent, seed: plan.seed }
    outcome.scores.add(playing, start, end, games.play(start, end))
    outcome.leader = find_leader(outcome.scores.records)
  }
}

// Returns the plays for the next round, which have all had equally many games. One that has come
// back catches up before the others go on.
fn next_entrants(outcome: Outcome, plan: Plan) -> List<Size> {
  contenders = outcome.contenders()
  fewest =
    contenders.map(i => outcome.scores.records[i].games).min() else panic("the leader contends")
  is_settled = contenders.size == 1 and outcome.race() != :too_close
  if is_settled or fewest == plan.most_games { return [] }
  contenders.filter(i => outcome.scores.records[i].games == fewest)
}

fn find_leader(records: [Record]) -> Size {
  records.find_min_by(record => (-record.games, -record.wins)) else panic("a roll has a play")
}
