import random
import ./fixtures { plane_where }

test "every game that's added comes out once" (seed: u64) {
  var rng = random.new(seed), stragglers = Stragglers.new()
  var added = List<Game>(), taken = List<Game>(), games = [Game(0); lane_count]
  for first in 64..6 * lane_count by lane_count {
    share = rng.choice([0.0, 0.01, 0.5, 1.0]) else panic("there are four")
    is_set = List.filled_by(lane_count, _ => rng.chance(share))
    stragglers.add(plane_where(lane => is_set[lane]), first)
    for lane in 0..lane_count {
      if is_set[lane] { added.push(first + lane) }
    }

    if rng.chance(0.3) {
      count = stragglers.take_some(edit games)
      taken.extend(games[..count])
    }
  }

  while stragglers.size > 0 {
    count = stragglers.take_some(edit games)
    taken.extend(games[..count])
  }

  expect taken.sorted() == added
}
