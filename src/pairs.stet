// Deals one side's dice two at a time.
//
// A double has four moves, and it would be a waste for the other lanes to sit out the last two. So
// a double is dealt as two pairs, and that lane falls a turn behind the others. Each lane keeps its
// own clock, which counts half turns.
import ./boards { Faces }
import ./cups { Rolls }
import ./planes { Plane, all_lanes, both, differing, either, no_lanes, outside, without }

pub data Pair { high: Faces, low: Faces }

// A turn's number in each lane, counting from 1. A side has at most 90 pips, and each pair uses two
// or more, so six bits are enough.
pub type Turns = [Plane; 6]

// A turn's rolls, and the lanes that will take their next pair from them.
type Waiting { rolls: Rolls, lanes: Plane }

pub type Dealer {
  thrown: List<Waiting> = [],
  unthrown: Plane = all_lanes,  // The lanes that have used all that's been thrown.
  pub readonly mid_double: Plane = no_lanes,
  pub readonly dealt: Size = 0,
  fewest_pairs: Size = 1,
  half_turns: [Plane; 7] = [no_lanes; 7],
}

pub fn Dealer.new() -> Dealer { Dealer {} }

// Starts new games, for a side that can't finish with fewer pairs than this.
pub inline fn Dealer.restart(edit self, fewest_pairs: Size) {
  require 1 <= fewest_pairs <= 8

  @thrown.clear()
  (@unthrown, @mid_double) = (all_lanes, no_lanes)
  (@dealt, @fewest_pairs) = (0, fewest_pairs)
  for bit in 0..7 { @half_turns[bit] = planes.of_bit(u8(fewest_pairs + 1), bit) }
}

// Says whether the next pair could be the side's last.
pub inline fn Dealer.is_near_end(self) -> Bool { @dealt + 1 >= @fewest_pairs }

// Returns the soonest turn in which a side that hasn't finished could. Near the end, that's the
// turn of the next pair. Before that, it's as if all the rolls to come were doubles.
pub inline fn Dealer.soonest_finish(self) -> Turns {
  var turns = [no_lanes; 6]
  for bit in 0..6 { turns[bit] = @half_turns[bit + 1] }
  turns
}

// Says whether `add` has to be called before any of these lanes can have another pair.
pub inline fn Dealer.needs_throw(self, lanes: Plane) -> Bool {
  not planes.is_empty(both(lanes, @unthrown))
}

pub inline fn Dealer.add(edit self, rolls: Rolls) {
  @thrown.push(Waiting { rolls, lanes: @unthrown })
  @unthrown = no_lanes
}

// A lane whose roll hasn't been thrown gets two 1s, so its game must already be decided.
pub inline fn Dealer.deal(edit self) -> Pair {
  // Even a lane with nothing but doubles has used the turns before these.
  edit recent = @thrown[min(@dealt / 2, @thrown.size)..]

  var first = [no_lanes; 3], second = [no_lanes; 3]
  for turn in recent {
    for bit in 0..3 {
      first[bit] = either(first[bit], both(turn.lanes, turn.rolls.first[bit]))
      second[bit] = either(second[bit], both(turn.lanes, turn.rolls.second[bit]))
    }
  }

  var differ = no_lanes
  for bit in 0..3 { differ = either(differ, differing(first[bit], second[bit])) }

  mid_double = outside(either(differ, @mid_double))

  var moving_on = no_lanes
  for edit turn in recent {
    were_here = copy turn.lanes
    turn.lanes = either(both(were_here, mid_double), moving_on)
    moving_on = without(were_here, mid_double)
  }

  @unthrown = either(@unthrown, moving_on)
  @mid_double = mid_double
  @advance_clock(differ)
  sorted(first, second)
}

// Every pair takes half a turn, and one that isn't part of a double takes another half. The first
// halves of the fewest pairs were counted at the start.
inline fn Dealer.advance_clock(edit self, whole_turn: Plane) {
  half = if @is_near_end() { all_lanes } else { no_lanes }
  lowest = copy @half_turns[0]
  @half_turns[0] = differing(differing(lowest, half), whole_turn)

  var carry = either(both(lowest, half), both(whole_turn, either(lowest, half)))
  for bit in 1..7 {
    was = copy @half_turns[bit]
    @half_turns[bit] = differing(was, carry)
    carry = both(was, carry)
  }

  @dealt += 1
}

pub inline fn sorted(first: [Plane; 3], second: [Plane; 3]) -> Pair {
  swapped = planes.less(first, second)
  var high = [no_lanes; 3], low = [no_lanes; 3]
  for bit in 0..3 {
    high[bit] = planes.choose(swapped, second[bit], first[bit])
    low[bit] = planes.choose(swapped, first[bit], second[bit])
  }

  Pair { high: faces(high), low: faces(low) }
}

inline fn faces(die: [Plane; 3]) -> Faces {
  (ones, twos, fours) = (die[0], die[1], die[2])
  [
    outside(either(ones, either(twos, fours))),
    without(ones, either(twos, fours)),
    without(twos, ones),
    both(twos, ones),
    without(fours, ones),
    both(fours, ones),
  ]
}
