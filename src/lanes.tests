import random
import ./board { Die, Point, Roll }
import ./fixtures { Placing, all_rolls, all_sides, placed, plane_where, side, thrown }
import ./plain
import ./plain_dice { batch_size }

// Puts one batch's dice in the first lanes. The others get 1s.
fn planes_of(dice: [Die; batch_size]) -> [Plane; 3] {
  var digits = [no_lanes; 3]
  for bit, edit digit in digits {
    digit = plane_where(lane => lane < batch_size and (((dice[lane] - 1) >> bit) & 1) == 1)
  }

  digits
}

// Throws the dice that it's given, which have the opponent's turns and the player's alternately.
type ScriptedCups { turns: List<plain_dice.Rolls>, next_turn: [Int; 2] = [0, 1] }

ScriptedCups is Cups {
  spec fn progress(self) -> Progress { Progress { lineup: Lineup { seed: 0, games: [] } } }

  fn throw(edit self, seat: Seat) -> Rolls {
    rolls = @turns[@next_turn[Int(seat)]]
    @next_turn[Int(seat)] += 2
    Rolls { first: planes_of(rolls.low), second: planes_of(rolls.high) }
  }
}

// Returns none for each game that's left undecided.
fn wins_with(
  positions: [Side],
  opponent: Side,
  turns: [plain_dice.Rolls],
  spare: Size = 0,
) -> List<List<Bool?>> {
  var race = Race.new(positions, opponent), scripted = ScriptedCups { turns: copy turns }
  undecided = race.finish(planes.first_lanes(batch_size), spare, edit scripted)
  expect planes.count(undecided) <= spare
  race.wins.map(won => List.filled_by(batch_size, lane => {
    if planes.has(undecided, lane) { none } else { planes.has(won, lane) }
  }))
}

fn expect_plain_wins(positions: [Side], opponent: Side, turns: [plain_dice.Rolls]) {
  expected = positions.map(position => plain.batch_wins(position, opponent, turns))
  for spare in [0, 30] {
    for i, games in wins_with(positions, opponent, turns, spare) {
      for game, result in games {
        if result is some(is_win) { expect is_win == expected[i][game] }
      }
    }
  }
}

fn always_rolling(roll: Roll) -> List<plain_dice.Rolls> {
  List.filled(plain.most_turns, plain_dice.Rolls {
    high: [roll.high; batch_size],
    low: [roll.low; batch_size],
  })
}

test "every game ends as it does in the plain version" (
  a: Placing,
  b: Placing,
  other: Placing,
  seed: u64,
) {
  if other.is_empty() { return }
  expect_plain_wins([placed(a), placed(b)], placed(other), thrown(seed, 0))
}

test "close races of every length end as they do in the plain version" {
  checkers_each = each(1..16)
  var rng = random.new(checkers_each)
  sides =
    List.filled_by(5, _ => placed(List.filled_by(checkers_each, _ => Point(rng.between(1, 6)))))
  expect_plain_wins(sides, sides[0], thrown(7, checkers_each))
}

test "the last few checkers end as they do in the plain version" {
  for batch, opponent in all_sides(2) {
    expect_plain_wins(all_sides(2), opponent, thrown(1, batch))
  }
}

test "the longest race ends as it does in the plain version, even if one roll repeats" {
  stacked = side([0, 0, 0, 0, 0, 15])
  positions = [stacked, side([0, 0, 0, 0, 0, 14]), side([0, 0, 0, 0, 0, 11])]
  expect_plain_wins(positions, stacked, thrown(1, 0))
  for roll in all_rolls() { expect_plain_wins(positions, stacked, always_rolling(roll)) }
}

test "a play that ends the game wins, and otherwise the opponent rolls first" {
  last = side([1, 0, 0, 0, 0, 0])
  wins = wins_with([side([0, 0, 0, 0, 0, 0]), last], last, thrown(1, 0))
  expect wins[0].all(result => result == true) and wins[1].all(result => result == false)
}
