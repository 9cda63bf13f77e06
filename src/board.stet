// One side's checkers in a bear-off, and the rules for moving one of them.

pub const checkers = 15

pub type Point = u8 where 1 <= it <= 6
pub type Die = u8 where 1 <= it <= 6

// How many checkers are on each point. Index 0 counts those that are off the board.
pub type Counts = [u8; 7]

pub data Move { from: Point, die: Die }

// Returns the point that the checker lands on, or 0 if it comes off.
pub fn Move.to(self) -> u8 {
  if @from > @die { @from - @die } else { 0 }
}

pub spec fn total(counts: Counts) -> Int {
  counts[0] + counts[1] + counts[2] + counts[3] + counts[4] + counts[5] + counts[6]
}

// A die that's larger than it needs to be may only take off a checker with none behind it.
pub spec fn is_legal(counts: Counts, from: Int, die: Int) -> Bool {
  1 <= from <= 6
    and counts[from] > 0
    and (from >= die or every point in 1..7 { point <= from or counts[point] == 0 })
}

// Says that one checker has gone from `from`, as far as the die or off, and nothing else changed.
pub spec fn has_moved(before: Counts, after: Counts, from: Int, die: Int) -> Bool {
  every point in 0..7 {
    after[point] == before[point] - Int(point == from) + Int(point == max(from - die, 0))
  }
}

pub type Side { pub readonly counts: Counts }
  claim total(@counts) == 15

// Takes the checkers on points 1 to 6, and counts the rest as off. Returns none for too many.
pub fn Side.of(points: [u8; 6]) -> Side? {
  claim (result is not none) == (points.sum() <= 15)
  claim if result is some(side) {
    every i in 0..6 { side.counts[i + 1] == points[i] }
  }

  [a, b, c, d, e, f] = points
  off = try u8.of(checkers - (Int(a) + b + c + d + e + f))
  Side { counts: [off, a, b, c, d, e, f] }
}

pub fn Side.has_finished(self) -> Bool { @counts[0] == checkers }

pub fn Side.on_board(self) -> Int { checkers - @counts[0] }

pub fn Side.pips(self) -> Int {
  var pips = 0
  for point, count in @counts { pips += point * count }
  pips
}

pub fn Side.allows(self, move: Move) -> Bool {
  claim result == is_legal(@counts, move.from, move.die)

  is_farthest = @counts[move.from + 1..].all(count => count == 0)
  @counts[move.from] > 0 and (move.from >= move.die or is_farthest)
}

pub fn Side.after(self, move: Move) -> Side {
  proved require is_legal(@counts, move.from, move.die)
  claim has_moved(@counts, result.counts, move.from, move.die)

  var counts = @counts
  counts[move.from] -= 1
  counts[move.to()] += 1
  Side { counts }
}

pub data Roll { high: Die, low: Die } where high >= low

pub fn Roll.of(first: Die, second: Die) -> Roll {
  Roll { high: max(first, second), low: min(first, second) }
}

// How many ways two dice can fall.
pub const throws = 36

// Returns how many of those ways give this roll.
pub fn Roll.ways(self) -> Int {
  if @high == @low { 1 } else { 2 }
}

// These are in the order 1-1, 2-1, 2-2, 3-1 and so on.
pub const all_rolls: List<Roll> = list_rolls()

// Where a roll is in `all_rolls`.
pub spec fn Roll.index(self) -> Int {
  claim 0 <= result < 21

  [0, 1, 3, 6, 10, 15][@high - 1] + @low - 1
}

pub proof fn every_roll_is_listed(roll: Roll) {
  claim all_rolls.size == 21 and 0 <= roll.index() < 21 and all_rolls[roll.index()] == roll
}

fn list_rolls() -> List<Roll> {
  var rolls = List<Roll>()
  for high in 1..7 {
    for low in 1..=high { rolls.push(Roll.of(Die(high), Die(low))) }
  }

  rolls
}
