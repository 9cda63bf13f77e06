// How a simulated player uses one die. It's written for one game, but without branches or indexes
// that depend on the position, so that a loop over lanes becomes vector code.
import ./board { Counts, Die, Move, Point, Side, has_moved, is_legal, total }

// A die, or 0 in a lane that sits out while others play the rest of their doubles.
pub type Step = u8 where it <= 6

// A set of points, in which bit 0 is the 1-point.
type Points = u8 where it < 64

const point_of: [Points; 7] = [0, 1, 2, 4, 8, 16, 32]
const points_above: [Points; 7] = [0, 62, 60, 56, 48, 32, 0]

// Returns the highest point, or 0 if there's none. Each of these small tables is one shuffle.
inline fn highest(points: Points) -> Step {
  lower: [Step; 8] = [0, 1, 2, 2, 3, 3, 3, 3]
  upper: [Step; 8] = [0, 4, 5, 5, 6, 6, 6, 6]
  max(lower[points & 7], upper[points >> 3])
}

inline fn occupied(counts: Counts) -> Points {
  var points: Points = 0
  for point in 1..7 {
    points |= if counts[point] == 0 { 0 } else { point_of[point] }
  }

  points
}

// Returns `points << die`. Processors can't shift each byte of a vector by its own amount.
inline fn raised(points: Points, die: Step) -> u8 {
  var bits: u8 = points
  bits = if (die & 1) == 0 { bits } else { bits <<% 1 }
  bits = if (die & 2) == 0 { bits } else { bits <<% 2 }
  if (die & 4) == 0 { bits } else { bits <<% 4 }
}

// Returns the point to move from, or 0 for no move. In order of preference, it takes a checker off
// the die's own point, moves the farthest one that lands on an empty point, or moves the farthest.
inline fn choose(counts: Counts, die: Step) -> Step {
  claim if die == 0 or counts[0] == total(counts) {
    result == 0
  } else {
    is_legal(counts, result, die)
  }

  held = if die == 0 { 0 } else { occupied(counts) }
  exact = held & point_of[die]
  filling = held & points_above[die] & ~raised(held, die)
  highest(if exact != 0 { exact } else if filling != 0 { filling } else { held })
}

pub spec fn is_legal_step(before: Counts, after: Counts, die: Int) -> Bool {
  if die == 0 or before[0] == 15 {
    after == before
  } else {
    any from in 1..7 {
      is_legal(before, from, die) and has_moved(before, after, from, die)
    }
  }
}

pub inline fn play(counts: Counts, die: Step) -> Counts {
  proved require total(counts) == 15
  claim total(result) == 15
  claim is_legal_step(counts, result, die)

  from = choose(counts, die)
  to = from - min(from, die)

  // With no move, `from` and `to` are both 0 and cancel out. The claims show that nothing wraps.
  var next = counts
  for point in 0..7 {
    next[point] = counts[point] +% u8(to == u8(point)) -% u8(from == u8(point))
  }

  next
}

pub fn after_die(side: Side, die: Die) -> Side {
  if side.has_finished() { return side }
  side.after(Move { from: Point(choose(side.counts, die)), die })
}
