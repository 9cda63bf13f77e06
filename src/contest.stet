// Plays out every choice, and spends further games on those that are close to the best.
import ./board { Side }
import ./dice { Cup, batch_size }
import ./lanes
import ./tally { Record, Verdict }

pub type Trials = Int where it >= 1

pub data Plan {
  seed: u64,
  most_games: Trials,
  first_round: Trials = 16_000,  // Each later round doubles the games.
} where first_round % batch_size == 0

pub data Outcome { records: List<Record>, leader: Size } where leader < records.size

// Says whether the player is ahead in the race, after the leading play.
pub fn Outcome.race(self) -> Verdict {
  best = @records[@leader]
  tally.judge(best.wins, best.losses())
}

// Returns the plays that the leader hasn't been shown to beat, including itself. The leader can
// change, so a play that has dropped out may come back.
pub fn Outcome.contenders(self) -> List<Size> {
  var contenders = List<Size>()
  for i, record in @records {
    if tally.duel(@records[@leader], record).verdict() != :ahead { contenders.push(i) }
  }

  contenders
}

// `positions` has the player's checkers after each play. It goes on until it's clear which play is
// best and who's ahead, or every contender has had the most games that the plan allows.
pub fn run(positions: [Side], opponent: Side, plan: Plan) -> Outcome {
  require positions.size > 0

  var outcome = Outcome { records: List.filled(positions.size, Record()), leader: 0 }
  loop {
    entrants = next_entrants(outcome, plan)
    if entrants.is_empty() { return outcome }

    done = outcome.records[entrants[0]].games
    end = min(max(2 * done, plan.first_round), plan.most_games)
    wins = play_round(entrants.map(i => positions[i]), opponent, plan.seed, done, end)
    for batch in 0..wins.size / entrants.size {
      count = min(end - done - batch * batch_size, batch_size)
      for column, i in entrants {
        outcome.records[i].add(wins[batch * entrants.size + column], count)
      }
    }

    outcome.leader = find_leader(outcome.records)
  }
}

// Returns the plays for the next round, which have all had equally many games. One that has come
// back catches up before the others go on.
fn next_entrants(outcome: Outcome, plan: Plan) -> List<Size> {
  contenders = outcome.contenders()
  fewest = contenders.map(i => outcome.records[i].games).min() else panic("the leader contends")
  is_settled = contenders.size == 1 and outcome.race() != :too_close
  if is_settled or fewest == plan.most_games { return [] }
  contenders.filter(i => outcome.records[i].games == fewest)
}

fn find_leader(records: [Record]) -> Size {
  records.find_min_by(record => (-record.games, -record.wins)) else panic("a roll has a play")
}

// Batches are handed to the cores in groups, so that handing them out costs little.
const batches_per_job = 16

// Plays games `start..end`. The result has a row for each batch, and a column for each position.
fn play_round(
  positions: [Side],
  opponent: Side,
  seed: u64,
  start: Size,
  end: Size,
) -> List<lanes.Games> {
  require positions.size > 0, start % batch_size == 0

  width = positions.size
  var wins = List.filled((end - start).ceil_div(batch_size) * width, u64(0))
  wins.parallel_chunks(batches_per_job * width, (first, edit rows) => {
    for at in 0..rows.size by width {
      var cup = Cup.new(seed, start / batch_size + (first + at) / width)
      lanes.finish_games(positions, opponent, edit rows[at..at + width], () => cup.throw())
    }
  })

  wins
}
