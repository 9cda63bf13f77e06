import random
import ./fixtures { plain_duel, plane_where }

// Tallies games `start..end` of each play's results, in two parts that it joins.
fn tally_of(results: [List<Bool>], start: Size, end: Size) -> Tally {
  var parts = [Tally.new(results.size), Tally.new(results.size)]
  for first in start..end by 64 {
    count = min(end - first, 64)

    // The lanes that aren't used mustn't count.
    wins = results.map(games => plane_where(lane => lane >= count or games[first + lane]))
    parts[first / 64 % 2].add(wins, planes.first_lanes(count))
  }

  var joined = parts[0]
  joined.join(parts[1])
  joined
}

fn tosses(edit rng: random.Rng, count: Size) -> List<Bool> {
  List.filled_by(count, _ => rng.chance(0.5))
}

test "a duel counts the games that both played and only one won" (
  a_size: u8,
  b_size: u8,
  seed: u64,
) {
  var rng = random.new(seed)
  a = tosses(edit rng, a_size)
  b = tosses(edit rng, b_size)

  shared = min(a.size, b.size)
  var scores = Scores.new(2)
  scores.add([0, 1], 0, shared, tally_of([a, b], 0, shared))
  scores.add([0], shared, a.size, tally_of([a], shared, a.size))
  scores.add([1], shared, b.size, tally_of([b], shared, b.size))
  expect scores.duel(0, 1) == plain_duel(a, b)
  expect scores.records[0] == Record { games: a.size, wins: a.count(is_win => is_win) }
}

test "a play that catches up is compared with those that went on, and they count once" (seed: u64) {
  var rng = random.new(seed)
  results = List.filled_by(3, _ => tosses(edit rng, 200))

  var scores = Scores.new(3)
  scores.add([0, 1, 2], 0, 100, tally_of(results, 0, 100))
  scores.add([0, 2], 100, 200, tally_of([results[0], results[2]], 100, 200))
  scores.add([1, 0, 2], 100, 200, tally_of([results[1], results[0], results[2]], 100, 200))
  for i, first in results {
    expect scores.records[i] == Record { games: 200, wins: first.count(is_win => is_win) }
    for j, second in results { expect scores.duel(i, j) == plain_duel(first, second) }
  }
}
