part of contest

spec fn Plan.round_end(self, start: Int) -> Int {
  min(start + max(start, @first_round), @most_games)
}

// Says that a play that has had `from` games has had `to` after some more rounds.
spec fn Plan.leads_to(self, from: Int, to: Int) -> Bool {
  opaque

  decreases max(@most_games - from, 0)
  claim if result { from <= to <= max(from, @most_games) }

  from == to or (from < @most_games and @leads_to(@round_end(from), to))
}

spec fn Plan.is_followed(self, records: [Record]) -> Bool {
  every record in records { @leads_to(0, record.games) }
}

proof fn next_round_follows(plan: Plan, from: Int, start: Int) {
  require plan.leads_to(from, start), start < plan.most_games
  decreases plan.most_games - from
  claim plan.leads_to(from, plan.round_end(start))

  if from != start { next_round_follows(plan, plan.round_end(from), start) }
}

// Every play's rounds end at the same games, so one that's further on has had the whole of the
// next.
proof fn rounds_line_up(plan: Plan, from: Int, start: Int, further: Int) {
  require plan.leads_to(from, start), plan.leads_to(from, further), start < further
  decreases max(plan.most_games - from, 0)
  claim plan.round_end(start) <= further

  if from != start { rounds_line_up(plan, plan.round_end(from), start, further) }
}

spec fn leads(records: [Record], leader: Int) -> Bool {
  0 <= leader < records.size and every record in records {
    record.games < records[leader].games
      or (record.games == records[leader].games and record.wins <= records[leader].wins)
  }
}

spec fn Outcome.is_over(self, plan: Plan) -> Bool {
  @is_settled() or every i, record in @scores.records {
    record.games == plan.most_games or @scores.verdict(@leader, i) == :ahead
  }
}

spec fn pair_matches_model(scores: Scores, whole: Match, i: Int, j: Int) -> Bool {
  opaque

  require scores.records.size == whole.positions.size,
    0 <= i < whole.positions.size,
    0 <= j < whole.positions.size

  shared = min(scores.records[i].games, scores.records[j].games)
  scores.alone(i, j)
    == whole.won_by_both(i, i).count(0, shared) - whole.won_by_both(i, j).count(0, shared)
}

spec fn matches_model(scores: Scores, whole: Match) -> Bool {
  scores.records.size == whole.positions.size
    and (every i, record in scores.records {
      record.wins == whole.won_by_both(i, i).count(0, record.games)
    })
    and every i in 0..whole.positions.size {
      every j in 0..whole.positions.size { pair_matches_model(scores, whole, i, j) }
    }
}

proof fn round_matches_model(
  before: Scores,
  after: Scores,
  whole: Match,
  plan: Plan,
  playing: [Size],
  start: Count,
  next: Match,
  round: Tally,
) {
  spec end = plan.round_end(start)

  require matches_model(before, whole),
    plan.is_followed(before.records),
    plan.leads_to(0, start),
    start < plan.most_games
  require every i in playing { i < before.records.size and before.records[i].games >= start }
  require every i, record in before.records { record.games <= start or playing.has(i) }
  require next.opponent == whole.opponent,
    next.seed == whole.seed,
    next.positions.size == playing.size
  require every a, i in playing { next.positions[a] == whole.positions[i] }
  require next.is_tallied(round, start, end), after.has_added(before, playing, start, end, round)

  claim matches_model(after, whole) and plan.is_followed(after.records)

  next_round_follows(plan, 0, start)
  prove every record in before.records { record.games <= start or record.games >= end } by {
    rounds_line_up(plan, 0, start, record.games)
  }

  prove every i, record in after.records {
    record.wins == whole.won_by_both(i, i).count(0, record.games)
  } by {
    counts_join(whole.won_by_both(i, i), 0, start, end)
  }

  prove every i in 0..whole.positions.size {
    every j in 0..whole.positions.size { pair_matches_model(after, whole, i, j) }
  } by {
    counts_join(whole.won_by_both(i, i), 0, start, end)
    counts_join(whole.won_by_both(i, j), 0, start, end)
  }
}

pub proof fn pair_counts_games(whole: Match, i: Int, j: Int, end: Int) {
  require 0 <= i < whole.positions.size, 0 <= j < whole.positions.size, end >= 0
  claim whole.won_by_both(i, i).count(0, end) == range_list(0, end)
    .count(game => is_win(whole.positions[i], whole.opponent, whole.seed, game))
  claim whole.won_by_both(i, i).count(0, end) - whole.won_by_both(i, j).count(0, end)
    == range_list(0, end).count(game => {
      is_win(whole.positions[i], whole.opponent, whole.seed, game)
        and not is_win(whole.positions[j], whole.opponent, whole.seed, game)
    })

  claim whole.won_by_both(i, j).count(0, end) == whole.won_by_both(j, i).count(0, end)

  unfold whole.won_by_both(i, i).count(0, end)
  unfold whole.won_by_both(i, j).count(0, end)
  unfold whole.won_by_both(j, i).count(0, end)
}

proof fn model_scores_are_counts(scores: Scores, whole: Match) {
  require matches_model(scores, whole)
  claim every i, record in scores.records {
    record.wins == range_list(0, record.games)
      .count(game => is_win(whole.positions[i], whole.opponent, whole.seed, game))
  } by {
    pair_counts_games(whole, i, i, record.games)
  }

  claim every i in 0..whole.positions.size {
    every j in 0..whole.positions.size {
      shared = min(scores.records[i].games, scores.records[j].games)
      scores.alone(i, j) == range_list(0, shared).count(game => {
        is_win(whole.positions[i], whole.opponent, whole.seed, game)
          and not is_win(whole.positions[j], whole.opponent, whole.seed, game)
      })
    }
  } by {
    pair_counts_games(whole, i, j, min(scores.records[i].games, scores.records[j].games))
  }
}

proof fn leader_is_unbeaten(outcome: Outcome, whole: Match, plan: Plan) {
  spec (scores, leader) = (outcome.scores, outcome.leader)

  require matches_model(scores, whole),
    plan.is_followed(scores.records),
    leads(scores.records, leader),
    outcome.is_over(plan)

  claim every i, record in scores.records {
    record.games > 0 and scores.alone(i, leader) <= scores.alone(leader, i)
  } by {
    unfold pair_matches_model(scores, whole, i, leader)
    pair_counts_games(whole, i, leader, record.games)
  }
}

pub proof fn finished_side_wins(position: Side, opponent: Side, seed: u64, games: Int) {
  require games >= 0
  claim if position.counts[0] == 15 {
    range_list(0, games).count(game => is_win(position, opponent, seed, game)) == games
  }
}

spec fn games_left(records: [Record], plan: Plan) -> Int {
  opaque

  claim result >= 0

  records.sum(record => max(plan.most_games - record.games, 0))
}
