// Finds the races that end the same way whatever the dice, so that their games needn't be played.
import ./board { Roll, Side, all_rolls }
import ./cups { Seat }
import ./games { Dice, four_a_turn_at_most, player_wins, turns_from, turns_taken }
import ./model { Board, board_of }
import ./policy

// One seat wins any game in which all of its `sides` finish within `turns`.
pub data Target { seat: Seat, sides: List<Side>, turns: Int }

pub spec fn Target.is_met(self, seed: u64, game: Int) -> Bool {
  opaque
  every side in @sides {
    turns_taken(board_of(side.counts), Dice { seed, game, seat: @seat }) <= @turns
  }
}

// Says that one seat wins a game from every one of `positions`.
pub spec fn wins_from_all(
  seat: Seat,
  positions: [Side],
  opponent: Side,
  seed: u64,
  game: Int,
) -> Bool {
  opaque
  every position in positions {
    player_wins(board_of(position.counts), board_of(opponent.counts), seed, game)
      == (seat == :player)
  }
}

pub spec fn Target.decides(self, positions: [Side], opponent: Side) -> Bool {
  opaque
  @turns >= 0 and every seed: u64 {
    every game: Int {
      not @is_met(seed, game) or wins_from_all(@seat, positions, opponent, seed, game)
    }
  }
}

// Returns each seat's target. The opponent rolls first, so it wins if both take equally many turns.
pub fn targets(positions: [Side], opponent: Side) -> [Target; 2] {
  proved require not opponent.has_finished()
  claim result[0].decides(positions, opponent) and result[1].decides(positions, opponent)

  soonest = positions.map(position => fewest_turns(position)).min() else panic("a roll has a play")
  [
    Target { seat: :opponent, sides: [opponent], turns: soonest },
    Target { seat: :player, sides: copy positions, turns: fewest_turns(opponent) - 1 },
  ]
}

// No roll takes off more than four checkers.
fn fewest_turns(side: Side) -> Int {
  claim (result > 0) == not side.has_finished(), result >= 0
  claim every dice: Dice { result <= turns_taken(board_of(side.counts), dice) }

  side.on_board().ceil_div(4)
}

// Returns the seat that wins every game from all of `positions`.
pub fn winner(positions: [Side], opponent: Side) -> Seat? {
  proved require not opponent.has_finished()
  claim terminates
  claim if result is some(seat) {
    every seed: u64 {
      every game: Int { wins_from_all(seat, positions, opponent, seed, game) }
    }
  }

  var search = Search.new()
  for target in targets(positions, opponent) {
    if search.always_meets(target) { return target.seat }
  }

  none
}

pub type Search { known: Map<(Side, Int), Bool> }
  claim every key, answer in @known { not answer or is_sure(board_of(key.0.counts), key.1) }

// Says that a side finishes within this many turns, whatever it rolls.
pub spec fn is_sure(side: Board, turns: Int) -> Bool {
  opaque

  decreases max(turns, 0)

  side.checkers() == 0
    or (turns > 0 and every roll: Roll { is_sure(side.after_roll(roll), turns - 1) })
}

pub proof fn sure_side_finishes(side: Board, turns: Int, dice: Dice, used: Int) {
  require is_sure(side, turns), turns >= 0
  decreases turns
  claim turns_from(side, dice, used) <= used + turns

  if side.is_racing() {
    sure_side_finishes(side.after_roll(dice.roll(used)), turns - 1, dice, used + 1)
  }
}

pub fn Search.new() -> Search { Search { known: Map() } }

fn Search.always_meets(edit self, target: Target) -> Bool {
  proved require target.turns >= 0
  claim if result {
    every seed: u64 {
      every game: Int { target.is_met(seed, game) }
    }
  }

  for side in target.sides {
    if not @always_finishes(side, target.turns) { return false }
    prove every dice: Dice { turns_taken(board_of(side.counts), dice) <= target.turns } by {
      sure_side_finishes(board_of(side.counts), target.turns, dice, 0)
    }
  }

  true
}

// Says whether the policy takes off all of a side's checkers in this many turns, with any dice.
pub fn Search.always_finishes(edit self, side: Side, turns: Int) -> Bool {
  decreases max(turns, 0)
  claim if result { is_sure(board_of(side.counts), turns) }

  if side.has_finished() { return true }

  // Rolls of 2-1 only move three pips. Few positions pass this test, so the search is small.
  if side.pips() > 3 * turns { return false }
  if @known.get((side, turns)) is some(answer) { return answer }

  answer = all_rolls.all(roll => @always_finishes(policy.after_roll(side, roll), turns - 1))
  @known[(side, turns)] = answer
  answer
}
