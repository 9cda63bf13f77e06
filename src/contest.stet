// Plays out every choice, and spends further games on those that are close to the best.
import ./board { Side }
import ./cups { batch_size }
import ./games { counts_join, player_wins }
import ./model { board_of }
import ./rounds { Match }
import ./statistics { Count, Share, Verdict, verdict_on }
import ./tally { Record, Scores, Tally, are_distinct, entry_of }

part proofs/contest

pub type Trials = Int where it >= 1

pub data Plan {
  seed: u64,
  most_games: Trials,
  first_round: Trials = 16_000,  // Each later round doubles the games.
} where first_round % batch_size == 0

// Returns how many games a play has had after one more round.
pub fn Plan.games_after(self, start: Count) -> Count {
  proved require start <= @most_games
  claim result == min(start + max(start, @first_round), @most_games)

  start + min(max(start, @first_round), @most_games - start)
}

pub data Outcome { scores: Scores, leader: Size } where leader < scores.records.size

// What the leader's games show of the player's lead in the race.
pub spec fn Outcome.race_verdict(self) -> Verdict {
  best = @scores.records[@leader]
  verdict_on(best.wins, best.games - best.wins)
}

// Returns the player's share of the games after the leading play.
pub fn Outcome.share(self) -> Share {
  claim result.verdict() == @race_verdict()

  @scores.records[@leader].share()
}

// Returns the plays that the leader hasn't been shown to beat, including itself. The leader can
// change, so a play that has dropped out may come back.
pub fn Outcome.contenders(self) -> List<Size> {
  claim are_distinct(result, @scores.records.size)
  claim every i in 0..@scores.records.size {
    result.has(i) == (@scores.verdict(@leader, i) != :ahead)
  }

  var contenders = List<Size>()
  for play in 0..@scores.records.size {
    invariant are_distinct(contenders, play)

    if @scores.duel(@leader, play).verdict() != :ahead { contenders.push(play) }
  }

  contenders
}

// Returns how many other plays the leader can't be separated from.
pub fn Outcome.rival_count(self) -> Size {
  claim result == range_list(0, @scores.records.size)
    .count(other => other != @leader and @scores.verdict(@leader, other) == :too_close)
  claim if @is_led() { (result == 0) == @has_best_play() }

  var count = 0
  for other in 0..@scores.records.size {
    if other != @leader and @scores.duel(@leader, other).verdict() == :too_close { count += 1 }
  }

  count
}

// Says that the leader has beaten every other play, and that it's clear who's ahead.
pub spec fn Outcome.is_settled(self) -> Bool { @has_best_play() and @race_verdict() != :too_close }

pub spec fn Outcome.has_best_play(self) -> Bool {
  every i in 0..@scores.records.size { i == @leader or @scores.verdict(@leader, i) == :ahead }
}

// Says that no play won more than the leader of the games that both played.
pub spec fn Outcome.is_led(self) -> Bool {
  every i in 0..@scores.records.size { @scores.alone(i, @leader) <= @scores.alone(@leader, i) }
}

// Says that if some play takes off the last checker, the leader won all of its games.
pub spec fn Outcome.wins_if_any_finishes(self, positions: [Side]) -> Bool {
  best = @scores.records[@leader]
  every position in positions { position.counts[0] < 15 or best.wins == best.games > 0 }
}

pub spec fn is_win(position: Side, opponent: Side, seed: u64, game: Int) -> Bool {
  player_wins(board_of(position.counts), board_of(opponent.counts), seed, game)
}

// `positions` has the player's checkers after each play. It goes on until it's clear which play is
// best and who's ahead, or every contender has had the most games that the plan allows.
pub fn run(positions: [Side], opponent: Side, plan: Plan) -> Outcome {
  require positions.size > 0
  proved require not opponent.has_finished()
  claim result.scores.records.size == positions.size

  // Each play's win count is what playing its games one at a time gives.
  claim every i, record in result.scores.records {
    record.wins
      == range_list(0, record.games).count(game => is_win(positions[i], opponent, plan.seed, game))
  }

  // So is each pair's count of the games that both played and only one won.
  claim every i in 0..positions.size {
    every j in 0..positions.size {
      shared = min(result.scores.records[i].games, result.scores.records[j].games)
      result.scores.alone(i, j) == range_list(0, shared).count(game => {
        is_win(positions[i], opponent, plan.seed, game)
          and not is_win(positions[j], opponent, plan.seed, game)
      })
    }
  }

  // Every play gets some games, and none gets more than the leader or the limit.
  claim every record in result.scores.records {
    0 < record.games <= result.scores.records[result.leader].games <= plan.most_games
  }

  // A play only stops short of the limit once the leader has been shown to beat it, and the leader
  // only once it has beaten all the others and the race is clear.
  claim every i, record in result.scores.records {
    record.games == plan.most_games
      or result.scores.verdict(result.leader, i) == :ahead
      or (i == result.leader and result.is_settled())
  }

  claim result.is_led()
  claim result.wins_if_any_finishes(positions)

  spec whole = Match { positions, opponent, seed: plan.seed }
  var outcome = Outcome { scores: Scores.new(positions.size), leader: 0 }
  loop {
    // The counts so far are the model's, and every play's rounds have ended at the same games.
    invariant matches_model(outcome.scores, whole) and plan.is_followed(outcome.scores.records)
    decreases games_left(outcome.scores.records, plan)

    entrants = next_entrants(outcome, plan)
    if entrants.is_empty() {
      proof model_scores_are_counts(outcome.scores, whole)
      proof leader_is_unbeaten(outcome, whole, plan)
      prove every i, record in outcome.scores.records {
        positions[i].counts[0] < 15 or record.wins == record.games
      } by {
        finished_side_wins(positions[i], opponent, plan.seed, record.games)
      }

      return outcome
    }

    start = outcome.scores.records[entrants[0]].games
    end = plan.games_after(start)
    playing = with_those_further_on(entrants, outcome.scores.records, start)
    next = Match { positions: playing.map(i => positions[i]), opponent, seed: plan.seed }
    round = next.play(start, end)

    spec before = outcome.scores
    var scores = take outcome.scores
    scores.add(playing, start, end, round)
    proof round_matches_model(before, scores, whole, plan, playing, start, next, round)
    outcome = Outcome { leader: find_leader(scores.records), scores }
  }
}

// No game's result is kept, so those that are further on play again beside any that catch up.
fn with_those_further_on(entrants: [Size], records: [Record], start: Count) -> List<Size> {
  proved require are_distinct(entrants, records.size),
    every i in entrants { records[i].games == start }
  claim are_distinct(result, records.size) and every i in result { records[i].games >= start }
  claim every i, record in records { record.games <= start or result.has(i) }
  claim entrants.is_prefix_of(result)

  var playing = copy entrants
  for at, record in records {
    invariant every i in playing {
      records[i].games == start or (records[i].games > start and i < at)
    }

    if record.games > start { playing.push(at) }
  }

  playing
}

// Returns the plays for the next round, which have all had equally many games. One that has come
// back catches up before the others go on.
fn next_entrants(outcome: Outcome, plan: Plan) -> List<Size> {
  spec records = outcome.scores.records
  proved require every record in records { record.games <= plan.most_games }
  claim are_distinct(result, records.size)
  claim every i in result {
    records[i].games == records[result[0]].games < plan.most_games
  }

  claim if result.is_empty() { outcome.is_over(plan) }

  contenders = outcome.contenders()
  fewest =
    contenders.map(i => outcome.scores.records[i].games).min() else panic("the leader contends")
  is_settled = contenders.size == 1 and outcome.share().verdict() != :too_close
  if is_settled or fewest == plan.most_games { return [] }
  contenders.filter(i => outcome.scores.records[i].games == fewest)
}

fn find_leader(records: [Record]) -> Size {
  claim leads(records, result)

  records.find_min_by(record => (-record.games, -record.wins)) else panic("a roll has a play")
}
