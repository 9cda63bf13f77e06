// Plays out every choice, and spends further games on those that are close to the best.
import parallel
import cpu/simd512
import ./board { Side }
import ./cups { BlockCups, batch_size }
import ./forced
import ./lanes { Race }
import ./planes { lane_count }
import ./tally { Count, Record, Scores, Tally, Verdict }

pub type Trials = Int where it >= 1

pub data Plan {
  seed: u64,
  most_games: Trials,
  first_round: Trials = 16_000,  // Each later round doubles the games.
} where first_round % batch_size == 0

pub data Outcome { scores: Scores, leader: Size } where leader < scores.records.size

// Says whether the player is ahead in the race, after the leading play.
pub fn Outcome.race(self) -> Verdict {
  best = @scores.records[@leader]
  tally.judge(best.wins, best.losses())
}

// Returns the plays that the leader hasn't been shown to beat, including itself. The leader can
// change, so a play that has dropped out may come back.
pub fn Outcome.contenders(self) -> List<Size> {
  var contenders = List<Size>()
  for i in 0..@scores.records.size {
    if @scores.duel(@leader, i).verdict() != :ahead { contenders.push(i) }
  }

  contenders
}

// `positions` has the player's checkers after each play. It goes on until it's clear which play is
// best and who's ahead, or every contender has had the most games that the plan allows.
pub fn run(positions: [Side], opponent: Side, plan: Plan) -> Outcome {
  require positions.size > 0

  var outcome = Outcome { scores: Scores.new(positions.size), leader: 0 }
  loop {
    entrants = next_entrants(outcome, plan)
    if entrants.is_empty() { return outcome }

    start = outcome.scores.records[entrants[0]].games
    end = start + min(max(start, plan.first_round), plan.most_games - start)

    // No game's result is kept, so those that are further on play again beside any that catch up.
    var playing = copy entrants
    for i, record in outcome.scores.records {
      if record.games > start { playing.push(i) }
    }

    round = play_round(playing.map(i => positions[i]), opponent, plan.seed, start, end)
    outcome.scores.add(playing, start, end, round)
    outcome.leader = find_leader(outcome.scores.records)
  }
}

// Returns the plays for the next round, which have all had equally many games. One that has come
// back catches up before the others go on.
fn next_entrants(outcome: Outcome, plan: Plan) -> List<Size> {
  contenders = outcome.contenders()
  fewest =
    contenders.map(i => outcome.scores.records[i].games).min() else panic("the leader contends")
  is_settled = contenders.size == 1 and outcome.race() != :too_close
  if is_settled or fewest == plan.most_games { return [] }
  contenders.filter(i => outcome.scores.records[i].games == fewest)
}

fn find_leader(records: [Record]) -> Size {
  records.find_min_by(record => (-record.games, -record.wins)) else panic("a roll has a play")
}

// A round is shared among the cores in this many parts.
const parts_per_round = 16

// Plays games `start..end` from each position.
fn play_round(positions: [Side], opponent: Side, seed: u64, start: Count, end: Count) -> Tally {
  require start % batch_size == 0

  if forced.winner(positions, opponent) is some(winner) {
    return Tally.new(positions.size, all_won: if winner == :player { end - start } else { 0 })
  }

  part_size = (end - start).ceil_div(parts_per_round).round_up(lane_count)
  parts = parallel.filled_by((end - start).ceil_div(part_size), part => {
    first = start + part * part_size
    play_games(positions, opponent, seed, first, first + min(part_size, end - first))
  })

  var round = Tally.new(positions.size)
  for part in parts { round.join(part) }
  round
}

simd fn play_games(
  positions: [Side],
  opponent: Side,
  seed: u64,
  start: Count,
  end: Count,
) -> Tally {
  simd512.enable()
  var race = Race.new(positions, opponent), round = Tally.new(positions.size)
  for first in start..end by lane_count {
    var cups = BlockCups.new(seed, first / batch_size)
    games = planes.first_lanes(min(end - first, lane_count))
    race.finish(games, seat => cups.throw(seat))
    round.add(race.wins, games)
  }

  round
}
