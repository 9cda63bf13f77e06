// In a race that's all but over, the favorite's first few rolls usually put the result beyond
// doubt. A sieve finds the games in which they don't, and only those have to be played.
import ./board { Side, all_rolls }
import ./cups { BlockCups, Seat, batches_per_block }
import ./forced { Search, Target }
import ./pairs
import ./planes { Plane, all_lanes, both, either, lane_count, no_lanes }
import ./policy

// A test picks out the games that are still in doubt. It refers to a list of planes, which starts
// with all the lanes, then has those that got each roll in each turn, and then each test's result.
type Slot = Size

const in_doubt: Slot = 0
const most_throws = 3
const first_test: Slot = 1 + most_throws * all_rolls.size

fn roll_slot(turn: Size, roll: Size) -> Slot { 1 + turn * all_rolls.size + roll }

// A game passes a test if it's in both planes of any branch.
data Branch { roll: Slot, then: Slot }

pub type Sieve {
  pub readonly favorite: Seat,
  throws: Size,
  tests: List<List<Branch>>,  // Each only refers to earlier ones, and the last has the answer.
}

type Builder {
  target: Target,
  throws: Size,
  search: Search = Search.new(),
  known: Map<(Side, Size), Slot?> = Map(),
  slots: Map<List<Branch>, Slot> = Map(),
}

// Returns where to find the games in which `side`, after `turn` rolls, might miss the target. It
// returns none if there are no such games.
fn Builder.doubt(edit self, side: Side, turn: Size) -> Slot? {
  if @search.always_finishes(side, @target.turns - turn) { return none }
  if turn == @throws { return in_doubt }
  if @known.get((side, turn)) is some(slot) { return slot }

  var branches = List<Branch>()
  for i, roll in all_rolls {
    if @doubt(policy.after_roll(side, roll), turn + 1) is some(then) {
      branches.push(Branch { roll: roll_slot(turn, i), then })
    }
  }

  next = first_test + @slots.size
  slot = copy @slots.get_or_insert(branches, next)
  @known[(side, turn)] = slot
  slot
}

fn Sieve.new(target: Target, throws: Size) -> Sieve {
  require throws <= most_throws, throws <= target.turns

  var builder = Builder { target, throws }, from_any_side = List<Branch>()
  for side in target.sides {
    if builder.doubt(side, 0) is some(then) { from_any_side.push(Branch { roll: in_doubt, then }) }
  }

  Sieve { favorite: target.seat, throws, tests: builder.slots.keys() + [from_any_side] }
}

pub fn Sieve.scratch(self) -> List<Plane> { List.filled(first_test + @tests.size, all_lanes) }

// Returns the games in a block that the favorite isn't yet sure to win from every position.
pub simd fn Sieve.doubtful(self, edit cups: BlockCups, edit slots: [Plane]) -> Plane {
  for turn in 0..@throws {
    rolls = cups.throw(@favorite)
    pair = pairs.sorted(rolls.first, rolls.second)
    edit by_roll = slots[roll_slot(turn, 0)..roll_slot(turn + 1, 0)]
    for high in 0..6 {
      for low in 0..=high {
        by_roll[high * (high + 1) / 2 + low] = both(pair.high[high], pair.low[low])
      }
    }
  }

  var passed = no_lanes
  for i, branches in @tests {
    passed = no_lanes
    for branch in branches {
      passed = either(passed, both(slots[branch.roll], slots[branch.then]))
    }

    slots[first_test + i] = passed
  }

  passed
}

// These costs are for a whole block, and are counted in throws. They don't affect any result.
const cost_of_playing = 8.0
const cost_of_playing_scattered = 30.0
const cost_of_branch = 0.005

// Returns the cheapest sieve, or none if it's quicker just to play every game.
pub fn find(positions: [Side], opponent: Side) -> Sieve? {
  proved require not opponent.has_finished()

  var best: Sieve? = none, least_cost = cost_of_playing
  for target in forced.targets(positions, opponent) {
    // A roll averages eight pips, so a side that needs over six from each often misses.
    if target.sides.any(side => side.pips() > 6 * target.turns) { continue }

    for throws in 1..=min(most_throws, target.turns) {
      if F64(throws) >= least_cost { break }

      sieve = Sieve.new(target, throws)
      branches = sieve.tests.sum(it => it.size)
      cost = F64(throws)
        + F64(branches) * cost_of_branch
        + sieve.share_in_doubt() * cost_of_playing_scattered
      if cost < least_cost { (best, least_cost) = (sieve, cost) }
    }
  }

  best
}

// Estimates it from a few blocks.
simd fn Sieve.share_in_doubt(self) -> F64 {
  var slots = @scratch(), doubtful = 0
  for block in 0..4 {
    var cups = BlockCups.new(0, block * batches_per_block)
    doubtful += planes.count(@doubtful(edit cups, edit slots))
  }

  F64(doubtful) / F64(4 * lane_count)
}
