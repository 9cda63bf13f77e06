// Deals one side's dice two at a time.
//
// A double has four moves, and it would be a waste for the other lanes to sit out the last two. So
// a double is dealt as two pairs, and that lane falls a turn behind the others. Each lane keeps its
// own clock, which counts half turns.
import ./board { Roll }
import ./boards { Faces, face_in }
import ./cups { Rolls, die_in }
import ./games { Dice, half_turns }
import ./planes {
  Lane, Plane, all_lanes, both, differing, either, is_set, no_lanes, outside, value_in, without,
}

pub data Pair { high: Faces, low: Faces }

pub spec fn Pair.is_valid(self) -> Bool {
  opaque
  every lane: Lane { face_in(@high, lane) > 0 and face_in(@low, lane) > 0 }
}

pub spec fn Pair.shows(self, lane: Lane, roll: Roll) -> Bool {
  face_in(@high, lane) == roll.high and face_in(@low, lane) == roll.low
}

// A turn's number in each lane, counting from 1. A side has at most 90 pips, and each pair uses two
// or more, so six bits are enough.
pub type Turns = [Plane; 6]

pub const most_pairs = 45

// A pair takes off at most two checkers, so all fifteen need at least this many.
const pairs_for_fifteen = 8

// A turn's rolls, and the lanes that will take their next pair from them.
type Waiting { rolls: Rolls, lanes: Plane }

// Says that a lane waits at this one of the turns, or at none if it's past them all.
spec fn waits_at(turns: [Waiting], lane: Lane, place: Int) -> Bool {
  opaque

  claim if result { 0 <= place <= turns.size }

  0 <= place <= turns.size
    and every i in 0..turns.size { is_set(turns[i].lanes, lane) == (i == place) }
}

pub type Dealer {
  thrown: List<Waiting> = [],
  unthrown: Plane = all_lanes,  // The lanes that have used all that's been thrown.
  pub readonly mid_double: Plane = no_lanes,
  pub readonly dealt: Size = 0,
  pub readonly fewest_pairs: Size = 1,
  half_turns: [Plane; 7] = [no_lanes; 7],
}
  // These hold even in a lane that has missed a roll, so every die has one face and no clock wraps.
  claim every lane: Lane {
    any place: Int { @is_at(lane, place) }
  }
  claim every turn in @thrown { turn.rolls.is_valid() }
  // `restart` sets a clock to one more than the fewest pairs, and each pair adds at most two.
  claim every lane: Lane {
    value_in(@half_turns, lane) <= pairs_for_fifteen + 1 + 2 * @dealt
  }

spec fn Dealer.is_at(self, lane: Lane, place: Int) -> Bool {
  waits_at(@thrown, lane, place) and is_set(@unthrown, lane) == (place == @thrown.size)
}

pub spec fn Dealer.turns_thrown(self) -> Int { @thrown.size }

pub spec fn Dealer.has_roll(self, lane: Lane) -> Bool { not is_set(@unthrown, lane) }

pub spec fn Dealer.soonest(self, lane: Lane) -> Int { value_in(@half_turns, lane) / 2 }

spec fn are_from(turns: [Waiting], lane: Lane, dice: Dice) -> Bool {
  opaque
  every i in 0..turns.size { turns[i].rolls.shows(lane, dice.roll(i)) }
}

// Says that a lane has been dealt just these dice, and that its clock is right.
pub spec fn Dealer.follows(self, lane: Lane, dice: Dice) -> Bool {
  opaque

  claim if result {
    is_set(@mid_double, lane) == (half_turns(dice, @dealt) % 2 == 1)
      and @soonest(lane) == (half_turns(dice, @dealt) + max(@fewest_pairs - 1 - @dealt, 0)) / 2 + 1
  }

  used = half_turns(dice, @dealt)
  are_from(@thrown, lane, dice)
    and @is_at(lane, used / 2)
    and is_set(@mid_double, lane) == (used % 2 == 1)
    and value_in(@half_turns, lane) == used + 2 + max(@fewest_pairs - 1 - @dealt, 0)
}

pub fn Dealer.new() -> Dealer {
  prove every lane: Lane { waits_at([], lane, 0) }
  Dealer {}
}

// Starts new games, for a side that can't finish with fewer pairs than this.
pub inline fn Dealer.restart(edit self, fewest_pairs: Size) {
  require 1 <= fewest_pairs <= pairs_for_fifteen
  claim @dealt == 0 and @fewest_pairs == fewest_pairs and @turns_thrown() == 0
  claim every lane: Lane {
    every dice: Dice { @follows(lane, dice) }
  }

  @thrown.clear()
  (@unthrown, @mid_double) = (all_lanes, no_lanes)
  (@dealt, @fewest_pairs) = (0, fewest_pairs)
  set_clock(edit @half_turns, u8(fewest_pairs + 1))
}

inline fn set_clock(edit clock: [Plane; 7], time: u8) {
  claim every lane: Lane { value_in(clock, lane) == time % 128 }

  for bit in 0..7 { clock[bit] = planes.of_bit(time, bit) }
}

// Says whether the next pair could be the side's last.
pub inline fn Dealer.is_near_end(self) -> Bool { @dealt + 1 >= @fewest_pairs }

// Returns the soonest turn in which a side that hasn't finished could. Near the end, that's the
// turn of the next pair. Before that, it's as if all the rolls to come were doubles.
pub inline fn Dealer.soonest_finish(self) -> Turns {
  claim every lane: Lane { value_in(result, lane) == @soonest(lane) }

  var turns = [no_lanes; 6]
  for bit in 0..6 { turns[bit] = @half_turns[bit + 1] }
  turns
}

// Says whether `add` has to be called before any of these lanes can have another pair.
pub inline fn Dealer.needs_throw(self, lanes: Plane) -> Bool {
  claim result or every lane: Lane { not is_set(lanes, lane) or @has_roll(lane) }

  not planes.is_empty(both(lanes, @unthrown))
}

pub inline fn Dealer.add(edit self, rolls: Rolls) {
  proved require rolls.is_valid()
  claim @dealt == old @dealt and @fewest_pairs == old @fewest_pairs
  claim @turns_thrown() == (old self).turns_thrown() + 1
  claim every lane: Lane {
    @has_roll(lane) and @soonest(lane) == (old self).soonest(lane)
  }

  claim every lane: Lane {
    every dice: Dice {
      if (old self).follows(lane, dice)
          and rolls.shows(lane, dice.roll((old self).turns_thrown())) {
        @follows(lane, dice)
      }
    }
  }

  @thrown.push(Waiting { rolls, lanes: @unthrown })
  @unthrown = no_lanes
}

// A lane whose roll hasn't been thrown gets two 1s, so its game must already be decided.
pub inline fn Dealer.deal(edit self) -> Pair {
  proved require @dealt < most_pairs
  claim result.is_valid()
  claim @dealt == old @dealt + 1 and @fewest_pairs == old @fewest_pairs
  claim @turns_thrown() == (old self).turns_thrown()
  claim every lane: Lane { @soonest(lane) >= (old self).soonest(lane) }
  claim every lane: Lane {
    every dice: Dice {
      if (old self).follows(lane, dice) and (old self).has_roll(lane) {
        @follows(lane, dice) and result.shows(lane, dice.pair(old @dealt))
      }
    }
  }

  // Even a lane with nothing but doubles has used the turns before this one.
  earliest = min(@dealt / 2, @thrown.size)
  half = if @is_near_end() { all_lanes } else { no_lanes }
  rolls = next_rolls(@thrown, earliest)
  prove rolls.is_valid()

  differ = not_doubles(rolls)
  @mid_double = outside(either(differ, @mid_double))
  @unthrown = either(@unthrown, move_on(edit @thrown, earliest, @mid_double))

  // Every pair takes half a turn, and one that isn't part of a double takes another half. The first
  // halves of the fewest pairs were counted at the start.
  advance_clock(edit @half_turns, half, differ)
  @dealt += 1
  prove every lane: Lane {
    every place: Int {
      if (old self).is_at(lane, place) {
        @is_at(
          lane,
          place + Int(earliest <= place < @thrown.size and not is_set(@mid_double, lane)),
        )
      }
    }
  }

  pair = sorted(rolls.first, rolls.second)
  prove every lane: Lane {
    every dice: Dice {
      if (old self).follows(lane, dice) and (old self).has_roll(lane) {
        @follows(lane, dice) and pair.shows(lane, dice.pair(old @dealt))
      }
    }
  } by {
    used = half_turns(dice, old @dealt)
    unfold (old self).follows(lane, dice)
    prove earliest <= used / 2 < @thrown.size
    prove half_turns(dice, @dealt) == used + 1 + Int(is_set(differ, lane))
    prove are_from(@thrown, lane, dice)
  }

  pair
}

// Returns the roll that each lane is waiting at.
inline fn next_rolls(turns: [Waiting], earliest: Size) -> Rolls {
  require earliest <= turns.size
  claim every lane: Lane {
    every place: Int {
      if waits_at(turns, lane, place) {
        is_picked(result, turns, lane, place, earliest <= place < turns.size)
      }
    }
  }

  var rolls = Rolls { first: [no_lanes; 3], second: [no_lanes; 3] }
  for i in earliest..turns.size {
    invariant every lane: Lane {
      every place: Int {
        if waits_at(turns, lane, place) {
          is_picked(rolls, turns, lane, place, earliest <= place < i)
        }
      }
    }

    add_die(edit rolls.first, turns[i].lanes, turns[i].rolls.first)
    add_die(edit rolls.second, turns[i].lanes, turns[i].rolls.second)
  }

  rolls
}

spec fn is_picked(rolls: Rolls, turns: [Waiting], lane: Lane, place: Int, is_found: Bool) -> Bool {
  if is_found and 0 <= place < turns.size {
    value_in(rolls.first, lane) == value_in(turns[place].rolls.first, lane)
      and value_in(rolls.second, lane) == value_in(turns[place].rolls.second, lane)
  } else {
    value_in(rolls.first, lane) == 0 and value_in(rolls.second, lane) == 0
  }
}

// Copies a die into some lanes that have none yet.
inline fn add_die(edit dice: [Plane; 3], lanes: Plane, die: [Plane; 3]) {
  claim every lane: Lane {
    was = value_in(old dice, lane)
    if is_set(lanes, lane) {
      was > 0 or value_in(dice, lane) == value_in(die, lane)
    } else {
      value_in(dice, lane) == was
    }
  }

  for bit in 0..3 { dice[bit] = either(dice[bit], both(lanes, die[bit])) }
}

inline fn not_doubles(rolls: Rolls) -> Plane {
  claim every lane: Lane {
    is_set(result, lane) == (value_in(rolls.first, lane) != value_in(rolls.second, lane))
  }

  var lanes = no_lanes
  for bit in 0..3 {
    lanes = either(lanes, differing(rolls.first[bit], rolls.second[bit]))
  }

  lanes
}

// Moves each lane that isn't `staying` to the next turn, and returns those that pass the last.
inline fn move_on(edit turns: [Waiting], earliest: Size, staying: Plane) -> Plane {
  require earliest <= turns.size
  claim every i in 0..turns.size { turns[i].rolls == (old turns)[i].rolls }
  claim every lane: Lane {
    every place: Int {
      moves = earliest <= place < turns.size and not is_set(staying, lane)
      if waits_at(old turns, lane, place) {
        waits_at(turns, lane, place + Int(moves))
          and is_set(result, lane) == (moves and place == turns.size - 1)
      }
    }
  }

  var moving = no_lanes
  for i in earliest..turns.size {
    invariant every lane: Lane {
      every place: Int {
        moves = earliest <= place < turns.size and not is_set(staying, lane)
        if waits_at(old turns, lane, place) {
          is_set(moving, lane) == (moves and place == i - 1)
            and every j in earliest..i { is_set(turns[j].lanes, lane) == (j == place + Int(moves)) }
        }
      }
    }

    were_here = copy turns[i].lanes
    turns[i].lanes = either(both(were_here, staying), moving)
    moving = without(were_here, staying)
  }

  moving
}

// Adds one for each of the two planes that has the lane.
inline fn advance_clock(edit clock: [Plane; 7], one: Plane, another: Plane) {
  claim every lane: Lane {
    time = value_in(old clock, lane) + Int(is_set(one, lane)) + Int(is_set(another, lane))
    if time < 128 { value_in(clock, lane) == time }
  }

  lowest = copy clock[0]
  clock[0] = differing(differing(lowest, one), another)

  var carry = either(both(lowest, one), both(another, either(lowest, one)))
  for bit in 1..7 {
    was = copy clock[bit]
    clock[bit] = differing(was, carry)
    carry = both(was, carry)
  }
}

pub inline fn sorted(first: [Plane; 3], second: [Plane; 3]) -> Pair {
  claim every lane: Lane {
    (a, b) = (die_in(first, lane), die_in(second, lane))
    if a <= 6 and b <= 6 {
      face_in(result.high, lane) == max(a, b) and face_in(result.low, lane) == min(a, b)
    }
  }

  swapped = planes.less(first, second)
  Pair {
    high: faces(pick_die(swapped, second, first)),
    low: faces(pick_die(swapped, first, second)),
  }
}

inline fn pick_die(lanes: Plane, chosen: [Plane; 3], rest: [Plane; 3]) -> [Plane; 3] {
  claim every lane: Lane {
    value_in(result, lane)
      == if is_set(lanes, lane) { value_in(chosen, lane) } else { value_in(rest, lane) }
  }

  var die = [no_lanes; 3]
  for bit in 0..3 { die[bit] = planes.choose(lanes, chosen[bit], rest[bit]) }
  die
}

inline fn faces(die: [Plane; 3]) -> Faces {
  claim every lane: Lane {
    if die_in(die, lane) <= 6 { face_in(result, lane) == die_in(die, lane) }
  }

  (ones, twos, fours) = (die[0], die[1], die[2])
  [
    outside(either(ones, either(twos, fours))),
    without(ones, either(twos, fours)),
    without(twos, ones),
    both(twos, ones),
    without(fours, ones),
    both(fours, ones),
  ]
}
