// The model of one side and its policy, for claims to refer to. src/games.stet has the rest of the
// model. Nothing here runs, and it calls none of the code that it judges.
import ./board { Counts, Roll, has_moved, is_legal, total }

// One side's checkers on points 1 to 6.
pub spec data Board { p1: Int, p2: Int, p3: Int, p4: Int, p5: Int, p6: Int }

pub spec fn board_of(counts: Counts) -> Board {
  Board { p1: counts[1], p2: counts[2], p3: counts[3], p4: counts[4], p5: counts[5], p6: counts[6] }
}

pub spec fn Board.on(self, point: Int) -> Int {
  opaque
  match point {
    1 => @p1
    2 => @p2
    3 => @p3
    4 => @p4
    5 => @p5
    6 => @p6
    else => 0
  }
}

pub spec fn Board.checkers(self) -> Int { @p1 + @p2 + @p3 + @p4 + @p5 + @p6 }

pub spec fn Board.pips(self) -> Int { @p1 + 2 * @p2 + 3 * @p3 + 4 * @p4 + 5 * @p5 + 6 * @p6 }

pub spec fn Board.is_valid(self) -> Bool {
  @p1 >= 0 and @p2 >= 0 and @p3 >= 0 and @p4 >= 0 and @p5 >= 0 and @p6 >= 0 and @checkers() <= 15
}

pub spec fn Board.is_racing(self) -> Bool { @is_valid() and @checkers() > 0 }

pub spec fn Board.fills_gap(self, from: Int, die: Int) -> Bool {
  from > die and @on(from) > 0 and @on(from - die) == 0
}

// The farthest checker that this die takes to an empty point, or 0 if there's none.
pub spec fn Board.farthest_filling(self, die: Int) -> Int {
  opaque

  claim result == 0 or (2 <= result <= 6 and @fills_gap(result, die))
  claim every from in 2..7 { from <= result or not @fills_gap(from, die) }

  if @fills_gap(6, die) { return 6 }
  if @fills_gap(5, die) { return 5 }
  if @fills_gap(4, die) { return 4 }
  if @fills_gap(3, die) { return 3 }
  if @fills_gap(2, die) { 2 } else { 0 }
}

pub spec fn Board.farthest(self) -> Int {
  opaque

  claim result == 0 or (1 <= result <= 6 and @on(result) > 0)
  claim every from in 1..7 { from <= result or @on(from) <= 0 }

  if @p6 > 0 { return 6 }
  if @p5 > 0 { return 5 }
  if @p4 > 0 { return 4 }
  if @p3 > 0 { return 3 }
  if @p2 > 0 { 2 } else { Int(@p1 > 0) }
}

// The policy in README.md. It gives 0 if there's no checker left.
pub spec fn Board.choice(self, die: Int) -> Int {
  if @on(die) > 0 { return die }
  if @farthest_filling(die) > 0 { @farthest_filling(die) } else { @farthest() }
}

pub spec fn Board.moved(self, from: Int, die: Int) -> Board {
  Board {
    p1: @p1 - Int(from == 1) + Int(from == 1 + die),
    p2: @p2 - Int(from == 2) + Int(from == 2 + die),
    p3: @p3 - Int(from == 3) + Int(from == 3 + die),
    p4: @p4 - Int(from == 4) + Int(from == 4 + die),
    p5: @p5 - Int(from == 5) + Int(from == 5 + die),
    p6: @p6 - Int(from == 6),
  }
}

pub spec fn Board.after_die(self, die: Int) -> Board {
  opaque

  claim if @is_valid() and 1 <= die <= 6 {
    result.is_valid()
      and @checkers() - 1 <= result.checkers() <= @checkers()
      and if @checkers() == 0 { result == self } else { result.pips() < @pips() }
  }

  @moved(@choice(die), die)
}

// The checkers that aren't on the board are off.
spec fn Board.counts(self) -> Counts {
  require @is_valid()

  [u8(15 - @checkers()), u8(@p1), u8(@p2), u8(@p3), u8(@p4), u8(@p5), u8(@p6)]
}

// Says that a side totals fifteen before and after, and that the die moved exactly one checker,
// legally, unless there was none left. It knows nothing of the policy.
pub spec fn is_legal_step(before: Board, after: Board, die: Int) -> Bool {
  opaque
  if not (before.is_valid() and after.is_valid()) { return false }

  (was, now) = (before.counts(), after.counts())
  if total(was) != 15 or total(now) != 15 { return false }
  if was[0] == 15 { return now == was }
  any from in 1..7 { is_legal(was, from, die) and has_moved(was, now, from, die) }
}

pub proof fn policy_is_legal(side: Board, die: Int) {
  require side.is_valid(), 1 <= die <= 6

  about is_legal_step(side, side.after_die(die), die)
  claim is_legal_step(side, side.after_die(die), die)
}

// A double has two pairs of dice.
pub spec fn Board.after_pair(self, roll: Roll) -> Board {
  @after_die(roll.high).after_die(roll.low)
}

pub spec fn Board.after_roll(self, roll: Roll) -> Board {
  opaque

  claim if @is_valid() {
    result.is_valid()
      and @checkers() - 4 <= result.checkers() <= @checkers()
      and (result.pips() < @pips() or @checkers() == 0)
  }

  if roll.high == roll.low { @after_pair(roll).after_pair(roll) } else { @after_pair(roll) }
}
