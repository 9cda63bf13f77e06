import ./fixtures { plain_duel, plain_results, side }

fn expect_plain_tally(games: Match, start: Game, end: Game, round: Tally) {
  results = games.positions.map(position => {
    plain_results(position, games.opponent, games.seed, end).split_off(start)
  })

  for i, first in results {
    expect round.wins(i) == first.count(is_win => is_win)
    for j, second in results {
      expect round.won_alone(i, j) == plain_duel(first, second).only_first
    }
  }
}

test "a part with enough stragglers to fill the lanes has the plain version's counts" {
  positions: List<Side> = [side([0, 1, 0, 1, 1, 1]), side([1, 0, 0, 1, 0, 2])]
  games = Match { positions, opponent: side([1, 0, 1, 1, 1, 1]), seed: 1 }
  expect_plain_tally(games, 192, 40_001, games.play_part(none, 192, 40_001))
}

test "a part that's sifted has the plain version's counts, whichever side is the favorite" {
  short: List<Side> = [side([0, 1, 0, 0, 1, 0]), side([1, 0, 0, 0, 0, 1])]
  long: List<Side> = [side([5, 4, 0, 0, 0, 0]), side([4, 1, 0, 0, 0, 0])]
  games = each(
    Match { positions: short, opponent: long[0], seed: 1 },
    Match { positions: long, opponent: short[0], seed: 1 },
  )

  sieve = sieves.find(games.positions, games.opponent)
  round = games.play_part(sieve, 192, 20_001)
  expect sieve is not none and 0 < round.wins(1) < 20_001 - 192
  expect_plain_tally(games, 192, 20_001, round)
}
