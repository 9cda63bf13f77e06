// Lists the legal ways to play a roll, and finds the one that was made.
import ./board { Die, Move, Point, Roll, Side, has_moved, is_legal }

pub data Play { moves: List<Move>, position: Side }

// Says that some legal way of playing these dice, in this order, leads from `start` to `end`.
spec fn can_reach(start: Side, dice: [Die], end: Side) -> Bool {
  decreases dice.size

  die = dice.last() else return end == start
  any middle: Side {
    can_reach(start, dice[..dice.size - 1], middle) and is_step(middle, end, die)
  }
}

spec fn is_step(before: Side, after: Side, die: Die) -> Bool {
  opaque
  if before.counts[0] == 15 { return after == before }
  any from in 1..7 {
    is_legal(before.counts, from, die) and has_moved(before.counts, after.counts, from, die)
  }
}

// Says that each move is legal in its turn, and that they lead from `start` to `end`.
spec fn leads_to(start: Side, moves: [Move], end: Side) -> Bool {
  decreases moves.size

  move = moves.last() else return end == start
  any middle: Side {
    leads_to(start, moves[..moves.size - 1], middle)
      and is_legal(middle.counts, move.from, move.die)
      and has_moved(middle.counts, end.counts, move.from, move.die)
  }
}

// Says that a play's moves are legal, lead to its position, and use the dice in this order. They
// use all of them, unless the last checker comes off first.
spec fn Play.uses(self, start: Side, dice: [Die]) -> Bool {
  opaque
  leads_to(start, @moves, @position)
    and (@moves.size == dice.size or (@moves.size < dice.size and @position.counts[0] == 15))
    and every i, move in @moves { move.die == dice[i] }
}

spec fn dice_of(first: Die, second: Die) -> [Die] {
  if first == second { [first, first, first, first] } else { [first, second] }
}

// Returns one play for each position that the roll can lead to. Nothing blocks a checker in a
// bear-off, so every die has to be played until the last checker is off.
pub fn legal_plays(side: Side, roll: Roll) -> List<Play> {
  spec high_first = dice_of(roll.high, roll.low)
  spec low_first = dice_of(roll.low, roll.high)

  // No legal play is left off the list.
  claim every end: Side {
    if can_reach(side, high_first, end) or can_reach(side, low_first, end) {
      any play in result { play.position == end }
    }
  }

  // Every play on it is legal, and no two leave the same position.
  claim every play in result { play.uses(side, high_first) or play.uses(side, low_first) }
  claim every j in 0..result.size {
    every i in 0..j { result[i].position != result[j].position }
  }

  var plays = List<Play>()
  if roll.high == roll.low {
    add_new(edit plays, plays_in_order(side, [roll.high, roll.high, roll.high, roll.high]))
  } else {
    add_new(edit plays, plays_in_order(side, [roll.high, roll.low]))
    add_new(edit plays, plays_in_order(side, [roll.low, roll.high]))
  }

  plays
}

spec fn has_position(plays: [Play], position: Side) -> Bool {
  opaque
  any play in plays { play.position == position }
}

spec fn are_distinct(plays: [Play]) -> Bool {
  every j in 0..plays.size {
    every i in 0..j { plays[i].position != plays[j].position }
  }
}

// Adds each play whose position isn't there yet.
fn add_new(edit plays: List<Play>, more: [Play]) {
  proved require are_distinct(plays)
  claim are_distinct(plays)
  claim every play in plays { (old plays).has(play) or more.has(play) }
  claim every end: Side {
    if has_position(old plays, end) or has_position(more, end) { has_position(plays, end) }
  }

  for play in more {
    if not plays.any(known => known.position == play.position) { plays.push(play) }
  }
}

fn plays_in_order(side: Side, dice: [Die]) -> List<Play> {
  claim every end: Side {
    if can_reach(side, dice, end) { has_position(result, end) }
  }

  claim every play in result { play.uses(side, dice) }

  var plays: List<Play> = [Play { moves: [], position: side }]
  for at, die in dice {
    invariant every end: Side {
      if can_reach(side, dice[..at], end) { has_position(plays, end) }
    }

    invariant every play in plays { play.uses(side, dice[..at]) }

    plays = plays.flat_map(play => continuations(play, die))
  }

  plays
}

// Says that this is `play` and then a legal move with the die, or just `play` if that ended the
// game.
spec fn Play.follows(self, play: Play, die: Die) -> Bool {
  opaque
  if play.position.counts[0] == 15 { return self == play }
  move = @moves.last() else return false
  @moves[..@moves.size - 1] == play.moves
    and move.die == die
    and is_legal(play.position.counts, move.from, die)
    and has_moved(play.position.counts, @position.counts, move.from, die)
}

fn continuations(play: Play, die: Die) -> List<Play> {
  claim every end: Side {
    if is_step(play.position, end, die) { has_position(result, end) }
  }

  claim every next in result { next.follows(play, die) }

  if play.position.has_finished() { return [play] }

  var longer = List<Play>()
  for from in reverse 1..7 {
    invariant every next in longer { next.follows(play, die) }
    invariant every done in from..7 {
      if is_legal(play.position.counts, done, die) {
        any next in longer {
          has_moved(play.position.counts, next.position.counts, done, die)
        }
      }
    }

    move = Move { from: Point(from), die }
    if play.position.allows(move) {
      longer.push(Play { moves: play.moves + [move], position: play.position.after(move) })
    }
  }

  longer
}

// Returns which of `plays` leaves the same position as these moves, whatever dice they used.
// Returns none if no play does, or if a move can't be made in its turn.
pub fn find_played(side: Side, moves: [Move], plays: [Play]) -> Size? {
  // The play that's found leaves the position that the moves lead to.
  claim if result is some(at) {
    at < plays.size and leads_to(side, moves, plays[at].position)
  }

  // If there's such a play, it's found.
  claim every play in plays {
    if leads_to(side, moves, play.position) {
      result is some(at) and plays[at].position == play.position
    }
  }

  // A listed play is found from its own moves, though the table doesn't say which dice they used.
  claim every play in plays {
    if leads_to(side, play.moves, play.position) and have_exact_dice(moves, play.moves) {
      result is some(at) and plays[at].position == play.position
    }
  } by {
    exact_dice_will_do(side, play.moves, moves, play.position)
  }

  end = try after_moves(side, moves)
  plays.find_where(play => play.position == end)
}

fn after_moves(side: Side, moves: [Move]) -> Side? {
  claim every end: Side { leads_to(side, moves, end) == (result == end) }

  var position = side
  for at, move in moves {
    invariant every end: Side { leads_to(side, moves[..at], end) == (position == end) }

    if not position.allows(move) {
      proof dead_end(side, moves, at + 1)
      return none
    }

    position = position.after(move)
  }

  position
}

// If the first moves can't be made, then nor can all of them.
proof fn dead_end(start: Side, moves: [Move], count: Size) {
  require count <= moves.size, every end: Side { not leads_to(start, moves[..count], end) }
  decreases moves.size
  claim every end: Side { not leads_to(start, moves, end) }

  if count < moves.size { dead_end(start, moves[..moves.size - 1], count) }
}

// Says that `written` has the same moves, each with the die that goes exactly as far. That's how a
// move is read, and it may be smaller than the die that took its checker off.
spec fn have_exact_dice(written: [Move], moves: [Move]) -> Bool {
  written.size == moves.size and every i, move in moves {
    written[i].from == move.from and written[i].die == min(move.die, move.from)
  }
}

proof fn exact_dice_will_do(start: Side, moves: [Move], written: [Move], end: Side) {
  require leads_to(start, moves, end), have_exact_dice(written, moves)
  decreases moves.size
  claim leads_to(start, written, end)

  if moves.size > 0 {
    count = moves.size - 1
    prove every middle: Side {
      if leads_to(start, moves[..count], middle) { leads_to(start, written[..count], middle) }
    } by {
      exact_dice_will_do(start, moves[..count], written[..count], middle)
    }
  }
}
