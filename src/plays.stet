// Lists the legal ways to play a roll.
import ./board { Die, Move, Point, Roll, Side }

pub data Play { moves: List<Move>, position: Side }

// Returns one play for each position that the roll can lead to. Nothing blocks a checker in a
// bear-off, so every die has to be played until the last checker is off.
pub fn legal_plays(side: Side, roll: Roll) -> List<Play> {
  orders: List<List<Die>> = if roll.high == roll.low {
    [List.filled(4, roll.high)]
  } else {
    [[roll.high, roll.low], [roll.low, roll.high]]
  }

  var plays = List<Play>()
  for dice in orders {
    for play in plays_in_order(side, dice) {
      if not plays.any(known => known.position == play.position) { plays.push(play) }
    }
  }

  plays
}

fn plays_in_order(side: Side, dice: [Die]) -> List<Play> {
  var plays: List<Play> = [Play { moves: [], position: side }]
  for die in dice { plays = plays.flat_map(play => continuations(play, die)) }
  plays
}

fn continuations(play: Play, die: Die) -> List<Play> {
  if play.position.has_finished() { return [play] }

  var longer = List<Play>()
  for from in reverse 1..7 {
    move = Move { from: Point(from), die }
    if play.position.allows(move) {
      longer.push(Play { moves: play.moves + [move], position: play.position.after(move) })
    }
  }

  longer
}
