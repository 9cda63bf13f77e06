// One side's checkers in 512 games, and the policy as a circuit that moves them all at once.
import ./board { Side }
import ./model { Board, board_of, is_legal_step }
import ./planes { Lane, Plane, both, differing, either, is_set, no_lanes, outside, without }

// A plane for each point, or for each face of a die, from 1 up. A lane has one face.
pub type Points = [Plane; 6]
pub type Faces = [Plane; 6]

// How many checkers each lane has on each point, in four bits. The rest of the fifteen are off.
pub type Boards { counts: [[Plane; 4]; 6] }

// A small position needs fewer points, or fewer bits for each count, and so fewer instructions. The
// methods of Boards take those two numbers, and ignore the other planes. The cheapest comes first.
pub table Circuit | points: Int | bits: Int {
  three_points    | 3           | 3
  four_points     | 4           | 3
  three_checkers  | 6           | 2
  seven_checkers  | 6           | 3
  full            | 6           | 4
}

// Checkers only move down, but they can all end up on one point.
fn Circuit.fits(self, side: Side) -> Bool {
  claim result == has_room(@points, @bits, board_of(side.counts))

  side.on_board() < 1 << @bits and side.counts[@points + 1..].all(count => count == 0)
}

pub fn smallest_circuit(sides: [Side]) -> Circuit {
  claim every side in sides { has_room(result.points, result.bits, board_of(side.counts)) }

  Circuit.all.first_where(circuit => sides.all(side => circuit.fits(side)))
    else panic("the full circuit fits any side")
}

spec fn count_in(count: [Plane; 4], bits: Int, lane: Lane) -> Int {
  opaque

  claim result >= 0

  Int(is_set(count[0], lane))
    + 2 * Int(is_set(count[1], lane))
    + 4 * Int(bits > 2 and is_set(count[2], lane))
    + 8 * Int(bits > 3 and is_set(count[3], lane))
}

// One lane's checkers, as a circuit reads them.
pub spec fn Boards.in_lane(self, points: Int, bits: Int, lane: Lane) -> Board {
  opaque

  claim every point in 1..7 {
    result.on(point)
      == if point <= max(points, 3) { count_in(@counts[point - 1], bits, lane) } else { 0 }
  }

  Board {
    p1: count_in(@counts[0], bits, lane),
    p2: count_in(@counts[1], bits, lane),
    p3: count_in(@counts[2], bits, lane),
    p4: if points > 3 { count_in(@counts[3], bits, lane) } else { 0 },
    p5: if points > 4 { count_in(@counts[4], bits, lane) } else { 0 },
    p6: if points > 5 { count_in(@counts[5], bits, lane) } else { 0 },
  }
}

// Says that a side has at most fifteen checkers, and that a circuit has room for them.
pub spec fn has_room(points: Int, bits: Int, side: Board) -> Bool {
  side.is_valid()
    and side.checkers() < (if bits > 3 { 16 } else if bits > 2 { 8 } else { 4 })
    and (points > 3 or side.p4 == 0)
    and (points > 4 or side.p5 == 0)
    and (points > 5 or side.p6 == 0)
}

pub spec fn Boards.is_valid(self, points: Int, bits: Int) -> Bool {
  opaque
  every lane: Lane { has_room(points, bits, @in_lane(points, bits, lane)) }
}

// The number that a lane's die shows, or 0 unless it shows exactly one face.
pub spec fn face_in(die: Faces, lane: Lane) -> Int {
  opaque

  claim 0 <= result <= 6
  claim if result > 0 {
    every face in 0..6 { is_set(die[face], lane) == (result == face + 1) }
  }

  match (
    is_set(die[0], lane),
    is_set(die[1], lane),
    is_set(die[2], lane),
    is_set(die[3], lane),
    is_set(die[4], lane),
    is_set(die[5], lane),
  ) {
    (true, false, false, false, false, false) => 1
    (false, true, false, false, false, false) => 2
    (false, false, true, false, false, false) => 3
    (false, false, false, true, false, false) => 4
    (false, false, false, false, true, false) => 5
    (false, false, false, false, false, true) => 6
    else => 0
  }
}

pub fn Boards.empty() -> Boards { Boards { counts: [[no_lanes; 4]; 6] } }

pub inline fn Boards.set_up<points, bits>(edit self, side: Side) {
  proved require has_room(points, bits, board_of(side.counts))
  claim @is_valid(points, bits)
  claim every lane: Lane { @in_lane(points, bits, lane) == board_of(side.counts) }

  for point in 0..points { set_count<bits>(edit @counts[point], side.counts[point + 1]) }
}

inline fn set_count<bits>(edit count: [Plane; 4], number: u8) {
  claim every lane: Lane { count_in(count, bits, lane) == number % (1 << bits) }

  for bit in 0..bits { count[bit] = planes.of_bit(number, bit) }
}

inline fn Boards.occupied<points, bits>(self) -> Points {
  claim every lane: Lane {
    every point in 0..6 {
      is_set(result[point], lane) == (@in_lane(points, bits, lane).on(point + 1) > 0)
    }
  }

  var held = [no_lanes; 6]
  for point in 0..points { held[point] = reaching<bits>(@counts[point], 0) }

  held
}

// Returns the lanes in which a count has the bit `lowest`, or a higher one.
inline fn reaching<bits>(count: [Plane; 4], lowest: Int) -> Plane {
  proved require 0 <= lowest <= 2
  claim every lane: Lane {
    is_set(result, lane) == (count_in(count, bits, lane) >= 1 << lowest)
  }

  var lanes = no_lanes
  for bit in 0..bits {
    if bit >= lowest { lanes = either(lanes, count[bit]) }
  }

  lanes
}

// Returns the lanes in which the die takes a checker from this point to an empty one.
inline fn fills_gap(held: Points, die: Faces, point: Int) -> Plane {
  proved require 0 <= point < 6
  claim every lane: Lane {
    face = face_in(die, lane)
    if face > 0 {
      is_set(result, lane) == (face <= point and not is_set(held[point - face], lane))
    }
  }

  var lanes = no_lanes
  for face in 0..point {
    invariant every lane: Lane {
      shown = face_in(die, lane)
      if shown > 0 {
        is_set(lanes, lane) == (shown <= face and not is_set(held[point - shown], lane))
      }
    }

    lanes = either(lanes, without(die[face], held[point - face - 1]))
  }

  lanes
}

// Returns the point that each lane moves from, as `policy.choose` does for one game.
inline fn Boards.choose<points, bits>(self, die: Faces) -> Points {
  claim every lane: Lane {
    every point in 0..6 {
      if face_in(die, lane) > 0 {
        is_set(result[point], lane)
          == (@in_lane(points, bits, lane).choice(face_in(die, lane)) == point + 1)
      }
    }
  }

  held = @occupied<points, bits>()
  var from = [no_lanes; 6], has_chosen = no_lanes
  for point in 0..points {
    invariant every lane: Lane {
      face = face_in(die, lane)
      if face > 0 {
        is_set(has_chosen, lane) == (face <= point and @in_lane(points, bits, lane).on(face) > 0)
      }
    }

    has_chosen = either(has_chosen, both(held[point], die[point]))
  }

  for point in reverse 1..points {
    invariant every lane: Lane {
      (side, face) = (@in_lane(points, bits, lane), face_in(die, lane))
      if face > 0 {
        is_set(has_chosen, lane) == (side.on(face) > 0 or side.farthest_filling(face) > point)
      }
    }

    invariant every lane: Lane {
      (side, face) = (@in_lane(points, bits, lane), face_in(die, lane))
      every i in 0..6 {
        if face > 0 {
          is_set(from[i], lane)
            == (i >= point and side.on(face) == 0 and side.farthest_filling(face) == i + 1)
        }
      }
    }

    gap = fills_gap(held, die, point)
    from[point] = without(both(held[point], gap), has_chosen)
    has_chosen = either(has_chosen, from[point])
  }

  // This adds the die's own point, or else the farthest if nothing has been chosen.
  for point in reverse 0..points {
    invariant every lane: Lane {
      (side, face) = (@in_lane(points, bits, lane), face_in(die, lane))
      if face > 0 {
        is_set(has_chosen, lane)
          == (side.on(face) > 0 or side.farthest_filling(face) > 0 or side.farthest() > point)
      }
    }

    invariant every lane: Lane {
      (side, face) = (@in_lane(points, bits, lane), face_in(die, lane))
      every i in point..points {
        if face > 0 { is_set(from[i], lane) == (side.choice(face) == i + 1) }
      }
    }

    from[point] = either(from[point], both(held[point], either(die[point], outside(has_chosen))))
    has_chosen = either(has_chosen, held[point])
  }

  from
}

// This is the only place where a simulated checker moves.
pub inline fn Boards.play<points, bits>(edit self, die: Faces) {
  proved require @is_valid(points, bits), every lane: Lane { face_in(die, lane) > 0 }
  claim @is_valid(points, bits)
  claim every lane: Lane {
    @in_lane(points, bits, lane)
      == (old self).in_lane(points, bits, lane).after_die(face_in(die, lane))
  }

  // Every lane still totals fifteen, and its move is legal.
  claim every lane: Lane {
    is_legal_step(
      (old self).in_lane(points, bits, lane),
      @in_lane(points, bits, lane),
      face_in(die, lane),
    )
  }

  from = @choose<points, bits>(die)
  for point in 0..points {
    invariant every lane: Lane {
      after = (old self).in_lane(points, bits, lane).after_die(face_in(die, lane))
      every i in 0..point { count_in(@counts[i], bits, lane) == after.on(i + 1) }
    }

    step_count<bits>(edit @counts[point], changing<points>(from, die, point), from[point])
  }
}

// Returns the lanes in which a checker leaves this point or lands on it.
inline fn changing<points>(from: Points, die: Faces, point: Int) -> Plane {
  proved require 0 <= point < points
  claim every lane: Lane {
    face = face_in(die, lane)
    if face > 0 {
      is_set(result, lane)
        == (is_set(from[point], lane)
          or (point + face < points and is_set(from[point + face], lane)))
    }
  }

  var lanes = copy from[point]
  for face in 0..points - 1 - point {
    invariant every lane: Lane {
      shown = face_in(die, lane)
      if shown > 0 {
        is_set(lanes, lane)
          == (is_set(from[point], lane) or (shown <= face and is_set(from[point + shown], lane)))
      }
    }

    lanes = either(lanes, both(die[face], from[point + face + 1]))
  }

  lanes
}

// Changes a count by one in some lanes. It borrows where it `falls`, and carries in the others.
inline fn step_count<bits>(edit count: [Plane; 4], lanes: Plane, falls: Plane) {
  claim every lane: Lane {
    step = if not is_set(lanes, lane) { 0 } else if is_set(falls, lane) { -1 } else { 1 }
    stepped = count_in(old count, bits, lane) + step
    if 0 <= stepped < 1 << bits { count_in(count, bits, lane) == stepped }
  }

  var flips = lanes
  for bit in 0..bits {
    was = copy count[bit]
    count[bit] = differing(was, flips)
    flips = both(flips, differing(was, falls))
  }
}

pub data Remaining {
  any_checker: Plane,
  could_miss: Plane,  // The lanes in which some roll would leave a checker on the board.
}

// A side is only sure to finish with its next roll if it has at most two checkers, with at most
// three pips between them. That's all that the worst roll, 2-1, can take off.
pub inline fn Boards.remaining<points, bits>(self) -> Remaining {
  claim every lane: Lane {
    side = @in_lane(points, bits, lane)
    is_set(result.any_checker, lane) == (side.checkers() > 0)
      and is_set(result.could_miss, lane) == (side.checkers() > 2 or side.pips() > 3)
  }

  var others = no_lanes
  for point in 0..points {
    invariant every lane: Lane {
      side = @in_lane(points, bits, lane)
      is_set(others, lane)
        == ((point > 0 and side.p1 > 3)
          or (point > 1 and side.p2 > 1)
          or (point > 2 and side.p3 > 1)
          or (point > 3 and side.p4 > 0)
          or (point > 4 and side.p5 > 0)
          or (point > 5 and side.p6 > 0))
    }

    // These bits each stand for more than three pips.
    lowest = if point == 0 { 2 } else if point < 3 { 1 } else { 0 }
    many = reaching<bits>(@counts[point], lowest)
    others = either(others, many)
  }

  (ace, two_aces) = (@counts[0][0], @counts[0][1])
  (deuce, trey) = (@counts[1][0], @counts[2][0])
  (low, high) = (either(ace, deuce), either(two_aces, trey))
  Remaining {
    any_checker: either(others, either(low, high)),
    could_miss: either(others, either(both(low, high), both(two_aces, trey))),
  }
}
