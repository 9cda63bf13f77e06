// One side's checkers in 512 games, and the policy as a circuit that moves them all at once.
import ./board { Counts, Side, has_moved, is_legal, total }
import ./planes {
  Lane, Plane, both, differing, either, has, lane_count, no_lanes, outside, without,
}

// A plane for each point, or for each face of a die, from 1 up. A lane has one face.
pub type Points = [Plane; 6]
pub type Faces = [Plane; 6]

// How many checkers each lane has on each point, in four bits. The rest of the fifteen are off.
pub type Boards { counts: [[Plane; 4]; 6] }

// A small position needs fewer points, or fewer bits for each count, and so fewer instructions. The
// methods of Boards take those two numbers, and ignore the other planes. The cheapest comes first.
pub table Circuit | points: Int | bits: Int {
  three_points    | 3           | 3
  four_points     | 4           | 3
  three_checkers  | 6           | 2
  seven_checkers  | 6           | 3
  full            | 6           | 4
}

// Checkers only move down, but they can all end up on one point.
fn Circuit.fits(self, side: Side) -> Bool {
  side.on_board() < 1 << @bits and side.counts[@points + 1..].all(count => count == 0)
}

pub fn smallest_circuit(sides: [Side]) -> Circuit {
  Circuit.all.first_where(circuit => sides.all(side => circuit.fits(side)))
    else panic("the full circuit fits any side")
}

spec fn count_in<bits>(count: [Plane; 4], lane: Lane) -> u8 {
  u8(has(count[0], lane))
    + 2 * u8(has(count[1], lane))
    + 4 * u8(bits > 2 and has(count[2], lane))
    + 8 * u8(bits > 3 and has(count[3], lane))
}

// One lane's counts, as a circuit reads them. They total over fifteen if the board has too many.
spec fn column<points, bits>(counts: [[Plane; 4]; 6], lane: Lane) -> Counts {
  (a, b) = (count_in<bits>(counts[0], lane), count_in<bits>(counts[1], lane))
  c = count_in<bits>(counts[2], lane)
  d = if points > 3 { count_in<bits>(counts[3], lane) } else { 0 }
  e = if points > 4 { count_in<bits>(counts[4], lane) } else { 0 }
  f = if points > 5 { count_in<bits>(counts[5], lane) } else { 0 }
  [15 - min(a + b + c + d + e + f, 15), a, b, c, d, e, f]
}

spec fn is_within<bits>(counts: Counts) -> Bool {
  total(counts) == 15 and 15 - counts[0] < 1 << bits
}

spec fn shows(die: Faces, lane: Lane, number: Int) -> Bool {
  every face in 0..6 { has(die[face], lane) == (face + 1 == number) }
}

spec fn is_legal_step(before: Counts, after: Counts, die: Int) -> Bool {
  if before[0] == 15 {
    after == before
  } else {
    any from in 1..7 {
      is_legal(before, from, die) and has_moved(before, after, from, die)
    }
  }
}

pub fn Boards.empty() -> Boards { Boards { counts: [[no_lanes; 4]; 6] } }

pub inline fn Boards.set_up<points, bits>(edit self, side: Side) {
  tested claim if is_within<bits>(side.counts)
      and side.counts[points + 1..].all(count => count == 0) {
    every lane in 0..lane_count { column<points, bits>(@counts, lane) == side.counts }
  }

  for point in 0..points {
    for bit in 0..bits {
      @counts[point][bit] = planes.of_bit(side.counts[point + 1], bit)
    }
  }
}

inline fn Boards.occupied<points, bits>(self) -> Points {
  var held = [no_lanes; 6]
  for point in 0..points {
    for bit in 0..bits { held[point] = either(held[point], @counts[point][bit]) }
  }

  held
}

// Returns the point that each lane moves from, as `policy.choose` does for one game.
inline fn choose<points>(held: Points, die: Faces) -> Points {
  var from = [no_lanes; 6], has_chosen = no_lanes
  for point in 0..points {
    has_chosen = either(has_chosen, both(held[point], die[point]))
  }

  for point in reverse 1..points {
    var fills_gap = no_lanes
    for face in 0..point {
      fills_gap = either(fills_gap, without(die[face], held[point - face - 1]))
    }

    from[point] = without(both(held[point], fills_gap), has_chosen)
    has_chosen = either(has_chosen, from[point])
  }

  // This adds the die's own point, or else the farthest if nothing has been chosen.
  for point in reverse 0..points {
    from[point] = either(from[point], both(held[point], either(die[point], outside(has_chosen))))
    has_chosen = either(has_chosen, held[point])
  }

  from
}

// This is the only place where a simulated checker moves.
pub inline fn Boards.play<points, bits>(edit self, die: Faces) {
  tested claim every lane in 0..lane_count {
    before = column<points, bits>(old @counts, lane)
    after = column<points, bits>(@counts, lane)
    every number in 1..7 {
      not (is_within<bits>(before) and shows(die, lane, number))
        or (total(after) == 15 and is_legal_step(before, after, number))
    }
  }

  from = choose<points>(@occupied<points, bits>(), die)
  for point in 0..points {
    // A count changes where a checker leaves or lands. It borrows in the one case and carries in
    // the other.
    var flips = copy from[point]
    for face in 0..points - 1 - point {
      flips = either(flips, both(die[face], from[point + face + 1]))
    }

    for bit in 0..bits {
      was = copy @counts[point][bit]
      @counts[point][bit] = differing(was, flips)
      flips = both(flips, differing(was, from[point]))
    }
  }
}

pub data Remaining {
  any_checker: Plane,
  could_miss: Plane,  // The lanes in which some roll would leave a checker on the board.
}

// Every roll takes off one or two checkers that have three pips between them, and nothing more.
pub inline fn Boards.remaining<points, bits>(self) -> Remaining {
  var others = no_lanes
  for point in 0..points {
    for bit in 0..bits {
      if (point + 1) << bit > 3 { others = either(others, @counts[point][bit]) }
    }
  }

  (ace, two_aces) = (@counts[0][0], @counts[0][1])
  (deuce, trey) = (@counts[1][0], @counts[2][0])
  (low, high) = (either(ace, deuce), either(two_aces, trey))
  Remaining {
    any_checker: either(others, either(low, high)),
    could_miss: either(others, either(both(low, high), both(two_aces, trey))),
  }
}
