import ./fixtures { plain_duel, plain_results, side }

fn expect_plain_tally(positions: [Side], opponent: Side, start: Game, end: Game, round: Tally) {
  results = positions.map(position => plain_results(position, opponent, 1, end).split_off(start))
  for i, first in results {
    expect round.wins(i) == first.count(is_win => is_win)
    for j, second in results {
      expect round.won_alone(i, j) == plain_duel(first, second).only_first
    }
  }
}

test "a part with enough stragglers to fill the lanes has the plain version's counts" {
  positions = [side([0, 1, 0, 1, 1, 1]), side([1, 0, 0, 1, 0, 2])]
  opponent = side([1, 0, 1, 1, 1, 1])
  (start, end) = (192, 40_001)
  expect_plain_tally(positions, opponent, start, end, play_part(positions, opponent, 1, start, end))
}
