// Finds the races that end the same way whatever the dice, so that their games needn't be played.
import ./board { Die, Side }
import ./policy

pub type Winner = player | opponent

// Returns the side that wins every game from all of `positions`, if the opponent rolls first.
pub fn winner(positions: [Side], opponent: Side) -> Winner? {
  soonest = positions.map(position => fewest_turns(position)).min() else return none
  if always_finish([opponent], soonest) { return :opponent }
  if always_finish(positions, fewest_turns(opponent) - 1) { return :player }
  none
}

// No roll takes off more than four checkers.
fn fewest_turns(side: Side) -> Int { side.on_board().ceil_div(4) }

// Says whether the policy takes off all of each side's checkers in this many turns, with any dice.
fn always_finish(sides: [Side], turns: Int) -> Bool {
  // Rolls of 2-1 only move three pips. Few positions pass this test, so the search is small.
  if sides.any(side => side.pips() > 3 * turns) { return false }

  var reached = Set.of(sides)
  for _ in 0..turns {
    var next = Set<Side>()
    for side in reached {
      for high in 1..7 {
        for low in 1..=high { next.add(after_roll(side, Die(high), Die(low))) }
      }
    }

    reached = next
  }

  reached.all(side => side.has_finished())
}

fn after_roll(side: Side, high: Die, low: Die) -> Side {
  after = policy.after_die(policy.after_die(side, high), low)
  if high == low { policy.after_die(policy.after_die(after, high), low) } else { after }
}
