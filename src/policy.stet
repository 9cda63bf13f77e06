// How a simulated player uses one die, in one game. boards.stet has the same policy for 512.
import ./board { Counts, Die, Move, Point, Roll, Side, is_legal, total }
import ./model { board_of }

// Returns the point to move from. In order of preference, it takes a checker off the die's own
// point, moves the farthest one that lands on an empty point, or moves the farthest.
fn choose(counts: Counts, die: Die) -> Point {
  proved require counts[0] < total(counts)
  claim is_legal(counts, result, die)
  claim result == board_of(counts).choice(die)

  if counts[die] > 0 { return die }

  var farthest: Point = 1, filling: Point? = none
  for point in 2..7 {
    if counts[point] > 0 {
      farthest = Point(point)
      if point > die and counts[point - die] == 0 { filling = farthest }
    }
  }

  filling else farthest
}

pub fn after_die(side: Side, die: Die) -> Side {
  claim board_of(result.counts) == board_of(side.counts).after_die(die)

  if side.has_finished() { return side }
  side.after(Move { from: choose(side.counts, die), die })
}

pub fn after_roll(side: Side, roll: Roll) -> Side {
  claim board_of(result.counts) == board_of(side.counts).after_roll(roll)

  after = after_die(after_die(side, roll.high), roll.low)
  if roll.high == roll.low { after_die(after_die(after, roll.high), roll.low) } else { after }
}
