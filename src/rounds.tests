import ./fixtures { Placing, placed, plain_duel, plain_results, side }

fn expect_plain_tally(games: Match, start: Game, end: Game, round: Tally) {
  results = games.positions.map(position => {
    plain_results(position, games.opponent, games.seed, end).split_off(start)
  })

  for i, first in results {
    expect round.wins(i) == first.count(is_win => is_win)
    for j, second in results {
      expect round.won_alone(i, j) == plain_duel(first, second).only_first
    }
  }
}

test "a part with enough stragglers to fill the lanes has the plain version's counts" {
  positions: List<Side> = [side([0, 1, 0, 1, 1, 1]), side([1, 0, 0, 1, 0, 2])]
  games = Match { positions, opponent: side([1, 0, 1, 1, 1, 1]), seed: 1 }
  expect_plain_tally(games, 192, 40_001, games.play_part(none, 192, 40_001))
}

// The player is all but sure to win the first, and the opponent the second.
fn each_lopsided_match() -> Match {
  short: List<Side> = [side([0, 1, 0, 0, 1, 0]), side([1, 0, 0, 0, 0, 1])]
  long: List<Side> = [side([5, 4, 0, 0, 0, 0]), side([4, 1, 0, 0, 0, 0])]
  each(
    Match { positions: short, opponent: long[0], seed: 1 },
    Match { positions: long, opponent: short[0], seed: 1 },
  )
}

test "a part that's sifted has the plain version's counts, whichever side is the favorite" {
  games = each_lopsided_match()
  sieve = sieves.find(games.positions, games.opponent)
  round = games.play_part(sieve, 192, 20_001)
  expect sieve is not none and 0 < round.wins(1) < 20_001 - 192
  expect_plain_tally(games, 192, 20_001, round)
}

// With these, a round of a few hundred games is sifted if it can be, and shared among the cores.
const low = Thresholds { sifted_games: 100, shared_work: 2000 }

test "a round that's shared among the cores has the plain version's counts" {
  positions: List<Side> = [side([0, 0, 0, 0, 1, 1]), side([0, 1, 0, 0, 0, 1])]
  games = Match { positions, opponent: side([1, 1, 1, 0, 0, 0]), seed: 5 }

  // These end inside a part, at its end, or just after it.
  length = each(300, 512, 513, 2047, 2048, 2049, 5000)
  expect games.parts_for(length, low.shared_work) > 1
  expect_plain_tally(games, 192, 192 + length, games.play(192, 192 + length, low))
}

test "a round that's sifted and shared has the plain version's counts, for either favorite" {
  games = each_lopsided_match()
  expect games.parts_for(5000, low.shared_work) > 1
  expect sieves.find(games.positions, games.opponent) is not none
  expect_plain_tally(games, 192, 5192, games.play(192, 5192, low))
}

test "at the real thresholds, sifting and sharing a round changes no count" {
  games = each_lopsided_match()
  expect games.parts_for(500_001, Thresholds {}.shared_work) > 1
  expect games.play(192, 500_193) == games.play_part(none, 192, 500_193)
}

type FewCheckers = Placing where it.size <= 9
type FewGames = Int where 0 <= it <= 1100

test "any round has the plain version's counts" (
  ours: [FewCheckers; 2],
  theirs: FewCheckers,
  seed: u64,
  length: FewGames,
) {
  if theirs.is_empty() { return }
  games = Match { positions: ours.map(it => placed(it)), opponent: placed(theirs), seed }
  expect_plain_tally(games, 64, 64 + length, games.play(64, 64 + length, low))
}
