// In a race that's all but over, the favorite's first few rolls usually put the result beyond
// doubt. A sieve finds the games in which they don't, and only those have to be played.
import ./board { Roll, Side, all_rolls, every_roll_is_listed }
import ./cups { BlockCups, Seat, batches_per_block }
import ./forced { Search, Target, sure_side_finishes }
import ./games { Dice, turns_from }
import ./model { board_of }
import ./pairs
import ./planes { Lane, Plane, all_lanes, both, either, is_set, lane_count, no_lanes }
import ./policy

part proofs/sieves

// A test picks out the games that are still in doubt. It refers to a list of planes, which starts
// with all the lanes, then has those that got each roll in each turn, and then each test's result.
type Slot = Size

const every_lane: Slot = 0
const most_throws = 3
const first_test: Slot = 1 + most_throws * all_rolls.size

fn roll_slot(turn: Size, roll: Size) -> Slot { 1 + turn * all_rolls.size + roll }

// A game passes a test if it's in both planes of any branch.
data Branch { roll: Slot, then: Slot }

pub type Sieve {
  pub readonly favorite: Seat,
  throws: Size,
  tests: List<List<Branch>>,  // Each only refers to earlier ones, and the last has the answer.
  pub readonly target: ProofOnly<Target>,
}
  claim @target.seat == @favorite and @throws <= most_throws and @tests.size > 0
  claim every i in 0..@tests.size { refers_below(@tests[i], first_test + i) }

  // The last test picks out every game in which the target is missed.
  claim every reading: Reading {
    if reading.follows(@tests, @throws) {
      every side in @target.sides {
        not reading.misses(side, 0, @target.turns) or reading.has(first_test + @tests.size - 1)
      }
    }
  }

type Builder {
  target: Target,
  throws: Size,
  search: Search = Search.new(),
  known: Map<(Side, Size), Slot?> = Map(),
  slots: Map<List<Branch>, Slot> = Map(),
}
  claim @throws <= most_throws and @throws <= @target.turns
  claim are_numbered(@slots)
  claim every key, slot in @known {
    covers(@slots.keys(), @throws, @target.turns, key.0, key.1, slot)
  }

// Returns where to find the games in which `side`, after `turn` rolls, might miss the target. It
// returns none if there are no such games.
fn Builder.doubt(edit self, side: Side, turn: Size) -> Slot? {
  proved require turn <= @throws
  decreases most_throws - turn
  claim @target == old @target and @throws == old @throws
  claim (old @slots).keys().is_prefix_of(@slots.keys())
  claim covers(@slots.keys(), @throws, @target.turns, side, turn, result)

  if @search.always_finishes(side, @target.turns - turn) {
    prove every reading: Reading { not reading.misses(side, turn, @target.turns) } by {
      sure_side_finishes(board_of(side.counts), @target.turns - turn, reading.dice, turn)
    }

    return none
  }

  // The sieve sees no more rolls, so every game that has come this way stays in doubt.
  if turn == @throws { return every_lane }
  if @known.get((side, turn)) is some(slot) { return slot }

  var branches = List<Branch>()
  for i, roll in all_rolls {
    // Tests are only ever added, so the slots that have been handed out keep their meaning.
    invariant (old @slots).keys().is_prefix_of(@slots.keys())

    // The branches so far catch every miss that starts with one of the rolls so far.
    invariant covers_rolls(@slots.keys(), @throws, @target.turns, side, turn, branches, i)

    spec (tests, earlier) = (@slots.keys(), branches)
    next = policy.after_roll(side, roll)
    found = @doubt(next, turn + 1)
    if found is some(then) { branches.push(Branch { roll: roll_slot(turn, i), then }) }
    proof one_more_roll(
      tests,
      @slots.keys(),
      @throws,
      @target.turns,
      side,
      turn,
      earlier,
      branches,
      i,
      next,
      found,
    )
  }

  slot = slot_for(edit @slots, branches)
  @known[(side, turn)] = slot
  slot
}

// Returns the slot of the test with these branches, and adds that test if it's new.
fn slot_for(edit slots: Map<List<Branch>, Slot>, branches: List<Branch>) -> Slot {
  proved require are_numbered(slots), refers_below(branches, first_test + slots.size)
  claim are_numbered(slots) and (old slots).keys().is_prefix_of(slots.keys())
  claim first_test <= result < first_test + slots.size
    and slots.keys()[result - first_test] == branches

  next = first_test + slots.size
  slots.get_or_insert(branches, next)
}

fn Sieve.new(target: Target, throws: Size) -> Sieve {
  require throws <= most_throws, throws <= target.turns
  claim result.target == target

  var builder = Builder { target, throws }, from_any_side = List<Branch>()
  for at, side in target.sides {
    invariant refers_below(from_any_side, first_test + builder.slots.size)
    invariant every reading: Reading {
      if reading.follows(builder.slots.keys(), throws) {
        every i in 0..at {
          not reading.misses(target.sides[i], 0, target.turns) or reading.passes(from_any_side)
        }
      }
    }

    // One side's doubt is enough, whatever was rolled, so this branch asks for no particular roll.
    if builder.doubt(side, 0) is some(then) {
      from_any_side.push(Branch { roll: every_lane, then })
    }
  }

  tests = builder.slots.keys() + [from_any_side]
  Sieve { favorite: target.seat, throws, tests, target: proof_only(target) }
}

pub spec fn is_scratch(slots: [Plane]) -> Bool { slots.size > 0 and slots[every_lane] == all_lanes }

pub fn Sieve.scratch(self) -> List<Plane> {
  claim is_scratch(result)

  List.filled(first_test + @tests.size, all_lanes)
}

// Returns the games in a block that the favorite isn't yet sure to win from every position.
pub simd fn Sieve.doubtful(self, edit cups: BlockCups, edit slots: [Plane]) -> Plane {
  spec lineup = (old cups).progress().lineup
  proved require is_scratch(slots), cups.progress().turns(@favorite) == 0
  claim is_scratch(slots)
  claim every lane: Lane {
    is_set(result, lane) or @target.is_met(lineup.seed, lineup.game(lane))
  }

  for turn in 0..@throws {
    invariant is_scratch(slots)
      and cups.progress().lineup == lineup
      and cups.progress().turns(@favorite) == turn
    invariant every lane: Lane {
      Reading { slots, lane, dice: lineup.dice(lane, @favorite) }.has_rolls(turn)
    }

    rolls = cups.throw(@favorite)
    pair = pairs.sorted(rolls.first, rolls.second)
    spec before = slots
    sort_by_roll(edit slots[roll_slot(turn, 0)..roll_slot(turn + 1, 0)], pair)
    prove every lane: Lane {
      Reading { slots, lane, dice: lineup.dice(lane, @favorite) }.has_rolls(turn + 1)
    } by {
      dice = lineup.dice(lane, @favorite)
      prove pair.shows(lane, dice.roll(turn))
      prove Reading { slots: before, lane, dice }.has_rolls(turn)
      prove Reading { slots, lane, dice }.has(1 + 21 * turn + dice.roll(turn).index())
    }
  }

  spec thrown = slots
  passed = run_tests(@tests, edit slots)
  prove every lane: Lane {
    is_set(passed, lane) or @target.is_met(lineup.seed, lineup.game(lane))
  } by {
    dice = lineup.dice(lane, @favorite)
    reading = Reading { slots, lane, dice }
    prove Reading { slots: thrown, lane, dice }.has_rolls(@throws)
    prove reading.has_rolls(@throws)
    prove reading.follows(@tests, @throws)
    prove every side in @target.sides {
      is_set(passed, lane) or not reading.misses(side, 0, @target.turns)
    }
  }

  passed
}

// Fills in the lanes that got each of `all_rolls`.
inline fn sort_by_roll(edit by_roll: [Plane], pair: pairs.Pair) {
  require by_roll.size == all_rolls.size
  claim every lane: Lane {
    every roll: Roll {
      not pair.shows(lane, roll) or is_in(by_roll, lane, roll.index())
    }
  }

  for high in 0..6 {
    for low in 0..high + 1 {
      invariant every lane: Lane {
        every roll: Roll {
          roll.index() >= high * (high + 1) / 2 + low
            or not pair.shows(lane, roll)
            or is_in(by_roll, lane, roll.index())
        }
      }

      by_roll[high * (high + 1) / 2 + low] = both(pair.high[high], pair.low[low])
    }
  }
}

// Returns the last test's result.
inline fn run_tests(tests: [List<Branch>], edit slots: [Plane]) -> Plane {
  proved require tests.size > 0, every i in 0..tests.size { refers_below(tests[i], first_test + i) }
  claim slots.size >= first_test + tests.size and result == slots[first_test + tests.size - 1]
  claim every at in 0..first_test { slots[at] == (old slots)[at] }
  claim every lane: Lane {
    every i in 0..tests.size {
      not passes_in(slots, lane, tests[i]) or is_set(slots[first_test + i], lane)
    }
  }

  var passed = no_lanes
  for at, branches in tests {
    invariant at == 0 or (slots.size >= first_test + at and passed == slots[first_test + at - 1])
    invariant every lane: Lane {
      every i in 0..at {
        not passes_in(slots, lane, tests[i]) or is_set(slots[first_test + i], lane)
      }
    }

    passed = passing(branches, slots)
    slots[first_test + at] = passed
  }

  passed
}

inline fn passing(branches: [Branch], slots: [Plane]) -> Plane {
  claim every lane: Lane { is_set(result, lane) == passes_in(slots, lane, branches) }

  var passed = no_lanes
  for branch in branches {
    passed = either(passed, both(slots[branch.roll], slots[branch.then]))
  }

  passed
}

// These costs are for a whole block, and are counted in throws. They don't affect any result.
const cost_of_playing = 8.0
const cost_of_playing_scattered = 30.0
const cost_of_branch = 0.005

// Returns the cheapest sieve, or none if it's quicker just to play every game.
pub fn find(positions: [Side], opponent: Side) -> Sieve? {
  proved require not opponent.has_finished()
  claim terminates
  claim if result is some(sieve) { sieve.target.decides(positions, opponent) }

  var best: Sieve? = none, least_cost = cost_of_playing
  for target in forced.targets(positions, opponent) {
    // A roll averages eight pips, so a side that needs over six from each often misses.
    if target.sides.any(side => side.pips() > 6 * target.turns) { continue }

    for throws in 1..=min(most_throws, target.turns) {
      if F64(throws) >= least_cost { break }

      sieve = Sieve.new(target, throws)
      branches = sieve.tests.sum(it => it.size)
      cost = F64(throws)
        + F64(branches) * cost_of_branch
        + sieve.share_in_doubt() * cost_of_playing_scattered
      if cost < least_cost { (best, least_cost) = (sieve, cost) }
    }
  }

  best
}

// Estimates it from a few blocks.
simd fn Sieve.share_in_doubt(self) -> F64 {
  var slots = @scratch(), doubtful = 0
  for block in 0..4 {
    var cups = BlockCups.new(0, block * batches_per_block)
    doubtful += planes.count(@doubtful(edit cups, edit slots))
  }

  F64(doubtful) / F64(4 * lane_count)
}
