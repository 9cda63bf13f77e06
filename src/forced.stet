// Finds the races that end the same way whatever the dice, so that their games needn't be played.
import ./board { Side, all_rolls }
import ./cups { Seat }
import ./policy

// One seat wins any game in which all of its `sides` finish within `turns`.
pub data Target { seat: Seat, sides: List<Side>, turns: Int }

// Returns each seat's target. The opponent rolls first, so it wins if both take equally many turns.
pub fn targets(positions: [Side], opponent: Side) -> [Target; 2] {
  soonest = positions.map(position => fewest_turns(position)).min() else panic("a roll has a play")
  [
    Target { seat: :opponent, sides: [opponent], turns: soonest },
    Target { seat: :player, sides: copy positions, turns: fewest_turns(opponent) - 1 },
  ]
}

// No roll takes off more than four checkers.
fn fewest_turns(side: Side) -> Int { side.on_board().ceil_div(4) }

// Returns the seat that wins every game from all of `positions`.
pub fn winner(positions: [Side], opponent: Side) -> Seat? {
  var search = Search.new()
  for target in targets(positions, opponent) {
    if target.sides.all(side => search.always_finishes(side, target.turns)) { return target.seat }
  }

  none
}

pub type Search { known: Map<(Side, Int), Bool> }

pub fn Search.new() -> Search { Search { known: Map() } }

// Says whether the policy takes off all of a side's checkers in this many turns, with any dice.
pub fn Search.always_finishes(edit self, side: Side, turns: Int) -> Bool {
  if side.has_finished() { return true }

  // Rolls of 2-1 only move three pips. Few positions pass this test, so the search is small.
  if side.pips() > 3 * turns { return false }
  if @known.get((side, turns)) is some(answer) { return answer }

  answer = all_rolls.all(roll => @always_finishes(policy.after_roll(side, roll), turns - 1))
  @known[(side, turns)] = answer
  answer
}
