import ./board { Roll }
import ./fixtures { Placing, placed, plain_duel, plain_results, plain_wins, scores_of, side }
import ./plain
import ./plays

fn positions_after(start: Side, roll: Roll) -> List<Side> {
  plays.legal_plays(start, roll).map(play => play.position)
}

fn expect_fair(outcome: Outcome, plan: Plan) {
  best = outcome.scores.records[outcome.leader]
  expect min(plan.first_round, plan.most_games) <= best.games <= plan.most_games
  if outcome.share().verdict() == :too_close { expect best.games == plan.most_games }

  for i, record in outcome.scores.records {
    if i == outcome.leader { continue }
    expect min(plan.first_round, plan.most_games) <= record.games <= best.games
    duel = outcome.scores.duel(outcome.leader, i)
    expect duel.gap() >= 0.0
    if duel.verdict() != :ahead { expect record.games == plan.most_games }
  }
}

test "win counts are the plain version's, over several rounds and a partly used batch" {
  positions = positions_after(side([0, 1, 1, 1, 1, 1]), Roll.of(2, 1))
  opponent = side([0, 1, 1, 1, 1, 0])
  outcome = run(positions, opponent, Plan { seed: 3, most_games: 601, first_round: 64 })
  expect outcome.scores.records.any(record => record.games == 601)
  expect outcome.scores.records.any(record => record.games < 601)
  for i, record in outcome.scores.records {
    expect record.wins == plain_wins(positions[i], opponent, 3, record.games)
  }
}

test "win counts are the plain version's when a round has several blocks" {
  positions = [side([0, 0, 0, 0, 1, 1]), side([0, 1, 0, 0, 0, 1])]
  opponent = side([1, 1, 1, 0, 0, 0])
  outcome = run(positions, opponent, Plan { seed: 5, most_games: 2200 })
  for i, record in outcome.scores.records {
    expect record.games == 2200 and record.wins == plain_wins(positions[i], opponent, 5, 2200)
  }
}

type FewTrials = Int where 1 <= it <= 600

test "a play only stops early if the leader beats it" (
  ours: Placing,
  theirs: Placing,
  roll: Roll,
  seed: u64,
  most_games: FewTrials,
) {
  if theirs.is_empty() { return }
  plan = Plan { seed, most_games, first_round: 64 }
  expect_fair(run(positions_after(placed(ours), roll), placed(theirs), plan), plan)
}

test "the extra games go to the closest plays" {
  // The first two need exactly one roll, and the third usually needs two.
  positions = [side([2, 0, 0, 0, 0, 0]), side([1, 1, 0, 0, 0, 0]), side([0, 0, 0, 0, 0, 2])]
  plan = Plan { seed: 1, most_games: 1000, first_round: 128 }
  outcome = run(positions, side([3, 0, 0, 0, 0, 0]), plan)
  expect outcome.scores.records.map(record => record.games) == [1000, 1000, 128]
  expect outcome.contenders() == [0, 1]
}

test "a forced race takes any number of games" {
  positions = [side([2, 0, 0, 0, 0, 0]), side([1, 1, 0, 0, 0, 0])]
  most_games = Int.max_value()
  (left, wins) = each((u8(5), most_games), (u8(2), 0))
  outcome = run(positions, side([left, 0, 0, 0, 0, 0]), Plan { seed: 1, most_games })
  expect outcome.scores.records.all(record => record == Record { games: most_games, wins })
  expect outcome.contenders() == [0, 1]
}

test "a clear best play in a clear race needs only one round" {
  positions = [side([0, 0, 0, 0, 0, 2]), side([2, 0, 0, 0, 0, 0])]
  plan = Plan { seed: 1, most_games: 1000, first_round: 128 }
  outcome = run(positions, side([3, 0, 0, 0, 0, 0]), plan)
  expect outcome.scores.records.map(record => record.games) == [128, 128]
  expect outcome.leader == 1 and outcome.share().verdict() == :ahead
}

test "a close race gets extra games even if the play is forced" {
  // The opponent misses with 17 rolls in 36.
  plan = Plan { seed: 1, most_games: 500, first_round: 64 }
  outcome = run([side([1, 0, 0, 0, 0, 0])], side([0, 1, 0, 0, 1, 0]), plan)
  expect outcome.scores.records[0].games == 500 and outcome.share().verdict() == :too_close
}

test "a play that dropped out catches up if the new leader never beat it" {
  all = u64.max_value()
  scores = scores_of([[all, 0, 0, 0], [0], [0, all, all, all]])
  outcome = Outcome { scores, leader: find_leader(scores.records) }
  expect outcome.leader == 2
  expect next_entrants(outcome, Plan { seed: 1, most_games: 256, first_round: 64 }) == [1]
}

// Compares every count with the plain version's, which keeps each game's result.
fn expect_plain_scores(positions: [Side], opponent: Side, seed: u64, scores: Scores) {
  results = List.filled_by(positions.size, i => {
    plain_results(positions[i], opponent, seed, scores.records[i].games)
  })

  for i, first in results {
    expect scores.records[i].wins == first.count(is_win => is_win)
    for j, second in results { expect scores.duel(i, j) == plain_duel(first, second) }
  }
}

test "every pair's counts are the plain version's, even after a play has caught up" {
  positions = positions_after(side([0, 1, 1, 1, 1, 1]), Roll.of(2, 1))
  opponent = side([0, 1, 1, 1, 1, 0])

  // With this seed, plays come back at 256 games and at 512.
  plan = Plan { seed: 13, most_games: 601, first_round: 64 }
  expect_plain_scores(positions, opponent, plan.seed, run(positions, opponent, plan).scores)
}

// Returns the exact chance that a side is still on the board after this many rolls.
fn chance_unfinished(checkers: plain.Checkers, rolls: Int) -> F64 {
  if checkers.is_empty() { return 0.0 }
  if rolls == 0 { return 1.0 }

  var chance = 0.0
  for pair in 0..36 {
    chance += chance_unfinished(plain.after_roll(checkers, pair / 6 + 1, pair % 6 + 1), rolls - 1)
  }

  chance / 36.0
}

test "the chance that's found is near the exact one" {
  // The opponent never needs a fifth roll, so the player has at most three.
  ours = plain.checkers_of(side([0, 0, 1, 0, 1, 0]).counts)
  theirs = plain.checkers_of(side([2, 2, 0, 1, 0, 0]).counts)
  expect chance_unfinished(theirs, 4) == 0.0

  var exact = 0.0
  for rolls in 1..4 {
    finishes = chance_unfinished(ours, rolls - 1) - chance_unfinished(ours, rolls)
    exact += finishes * chance_unfinished(theirs, rolls)
  }

  plan = Plan { seed: 1, most_games: 16_000 }
  share = run([side([0, 0, 1, 0, 1, 0])], side([2, 2, 0, 1, 0, 0]), plan).share()
  expect (share.chance() - exact).abs() < share.margin() < 0.008
}

test "two equally good plays aren't separated, though they win different games" {
  // Each comes off with 23 rolls in 36, and the opponent never leaves it a second roll.
  positions = [side([0, 1, 0, 1, 0, 0]), side([1, 0, 0, 0, 1, 0])]
  plan = Plan { seed: u64(each(0..20)), most_games: 2048, first_round: 64 }
  outcome = run(positions, side([3, 0, 0, 0, 0, 0]), plan)
  expect outcome.scores.duel(0, 1).only_first > 0
  expect outcome.contenders() == [0, 1]
}
