// Positions, dice and results that several modules' tests use.
import ./board { Die, Point, Roll, Side }
import ./cups
import ./forecast { Choice, Forecast, Prospect }
import ./plain_dice { Cup, Rolls, batch_size }
import ./plain
import ./planes { Lane, Plane }
import ./plays
import ./statistics { Duel }
import ./tally { Scores, Tally }

pub fn side(points: [u8; 6]) -> Side { Side.of(points) else panic("more than fifteen checkers") }

// Where up to fifteen checkers stand. Tests generate these to get positions of every size.
pub type Placing = List<Point> where it.size <= 15

pub fn placed(placing: Placing) -> Side {
  var points = [u8(0); 6]
  for point in placing { points[point - 1] += 1 }
  side(points)
}

// Returns every position that has from 1 to `most` checkers.
pub fn all_sides(most: Int) -> List<Side> {
  var placings: List<Placing> = [[]], sides = List<Side>()
  for _ in 0..most {
    var longer = List<Placing>()
    for placing in placings {
      for point in Int(placing.last() else 1)..7 { longer.push(placing + [Point(point)]) }
    }

    sides.append(longer.map(placing => placed(placing)))
    placings = longer
  }

  sides
}

pub fn all_rolls() -> List<Roll> {
  var rolls = List<Roll>()
  for high in 1..7 {
    for low in 1..=high { rolls.push(Roll.of(Die(high), Die(low))) }
  }

  rolls
}

// Returns enough of a batch's dice for any game.
pub fn thrown(seed: u64, batch: Int) -> List<Rolls> {
  var cup = Cup.new(seed, batch)
  List.filled_by(plain.most_turns, _ => cup.throw())
}

// Says which of a seed's first games the player wins in the plain version.
pub fn plain_results(position: Side, opponent: Side, seed: u64, games: Size) -> List<Bool> {
  var results = List<Bool>()
  for batch in 0..games.ceil_div(batch_size) {
    results.append(plain.batch_wins(position, opponent, thrown(seed, batch)))
  }

  results.truncate(games)
  results
}

pub fn plain_wins(position: Side, opponent: Side, seed: u64, games: Size) -> Int {
  plain_results(position, opponent, seed, games).count(is_win => is_win)
}

pub fn plain_duel(first: [Bool], second: [Bool]) -> Duel {
  var duel = Duel { games: min(first.size, second.size), only_first: 0, only_second: 0 }
  for game in 0..min(first.size, second.size) {
    if first[game] and not second[game] { duel.only_first += 1 }
    if second[game] and not first[game] { duel.only_second += 1 }
  }

  duel
}

// Takes each play's games in words of 64, with a bit for each that it won.
pub fn scores_of(words: [List<u64>]) -> Scores {
  var scores = Scores.new(words.size)
  for at in 0..(words.map(won => won.size).max() else 0) {
    plays = List.filled_by(words.size, i => Size(i)).filter(i => at < words[i].size)
    var round = Tally.new(plays.size)
    wins = plays.map(i => plane_where(lane => lane < 64 and ((words[i][at] >> lane) & 1) == 1))
    round.add(wins, planes.first_lanes(64))
    scores.add(plays, 64 * at, 64 * at + 64, round)
  }

  scores
}

// Tests generate these to get any share of any number of games.
pub data AnyRecord { games: Int, wins: Int } where 0 <= wins <= games and games > 0

// Makes up a forecast with these wins, in which no roll ends the game.
pub fn forecast_of(games: Int, wins: fn(Roll) -> Int) -> Forecast {
  prospects = all_rolls().map(roll => {
    play = plays.legal_plays(side([0, 0, 0, 0, 0, 5]), roll)[0]
    Prospect { choice: Choice { roll, play, rivals: 0 }, wins: wins(roll) }
  })

  Forecast { games, prospects }
}

pub fn plane_where(is_set: fn(Lane) -> Bool) -> Plane {
  var words = [u32(0); 16]
  for lane in 0..512 {
    if is_set(lane) { words[lane % 16] |= u32(1) << (lane / 16) }
  }

  words
}

// Reads one lane's number, given a plane for each of its bits from the lowest up.
pub fn number_in(digits: [Plane], lane: Lane) -> Int {
  var number = 0
  for bit, digit in digits { number += Int(planes.has(digit, lane)) << bit }
  number
}

// Reads one lane's roll, as the higher die and then the lower.
pub fn roll_in(rolls: cups.Rolls, lane: Lane) -> (Int, Int) {
  (first, second) = (number_in(rolls.first, lane) + 1, number_in(rolls.second, lane) + 1)
  (max(first, second), min(first, second))
}
