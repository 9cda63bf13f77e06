// Positions for the tests.
import ./board { Die, Point, Roll, Side }
import ./dice { Cup, Rolls, batch_size }
import ./plain

pub fn side(points: [u8; 6]) -> Side { Side.of(points) else panic("more than fifteen checkers") }

// Where up to fifteen checkers stand. Tests generate these to get positions of every size.
pub type Placing = List<Point> where it.size <= 15

pub fn placed(placing: Placing) -> Side {
  var points = [u8(0); 6]
  for point in placing { points[point - 1] += 1 }
  side(points)
}

// Returns every position that has from 1 to `most` checkers.
pub fn all_sides(most: Int) -> List<Side> {
  var placings: List<Placing> = [[]], sides = List<Side>()
  for _ in 0..most {
    var longer = List<Placing>()
    for placing in placings {
      for point in Int(placing.last() else 1)..7 { longer.push(placing + [Point(point)]) }
    }

    sides.append(longer.map(placing => placed(placing)))
    placings = longer
  }

  sides
}

pub fn all_rolls() -> List<Roll> {
  var rolls = List<Roll>()
  for high in 1..7 {
    for low in 1..=high { rolls.push(Roll.of(Die(high), Die(low))) }
  }

  rolls
}

// Returns enough of a batch's dice for any game.
pub fn thrown(seed: u64, batch: Int) -> List<Rolls> {
  var cup = Cup.new(seed, batch)
  List.filled_by(plain.most_turns, _ => cup.throw())
}

// Returns how many of a seed's first games the player wins in the plain version.
pub fn plain_wins(position: Side, opponent: Side, seed: u64, games: Size) -> Int {
  var results = List<Bool>()
  for batch in 0..games.ceil_div(batch_size) {
    results.append(plain.batch_wins(position, opponent, thrown(seed, batch)))
  }

  results[..games].count(is_win => is_win)
}
