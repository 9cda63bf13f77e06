// One side's checkers in 512 games, and the policy as a circuit that moves them all at once.
import ./board { Side }
import ./planes { Plane, no_lanes, plane, word_count }

// A plane for each point, or for each face of a die, from 1 up. A lane has one face.
pub type Points = [Plane; 6]
pub type Faces = [Plane; 6]

// How many checkers each lane has on each point, in four bits. The rest of the fifteen are off.
pub type Boards { counts: [[Plane; 4]; 6] }

pub fn Boards.empty() -> Boards { Boards { counts: [[no_lanes; 4]; 6] } }

pub inline fn Boards.set_up(edit self, side: Side) {
  for point in 0..6 {
    planes.spread<4>(edit @counts[point], side.counts[point + 1])
  }
}

inline fn Boards.occupied(self) -> Points {
  var held = [no_lanes; 6]
  for point in 0..6 {
    count = @counts[point]
    held[point] = plane(k => count[0][k] | count[1][k] | count[2][k] | count[3][k])
  }

  held
}

// Returns the point that each lane moves from, as `policy.choose` does for one game.
inline fn choose(held: Points, die: Faces) -> Points {
  var from = [no_lanes; 6], has_chosen = no_lanes
  for point in 0..6 {
    has_chosen = plane(k => has_chosen[k] | (held[point][k] & die[point][k]))
  }

  for point in reverse 1..6 {
    var fills_gap = no_lanes
    for face in 0..point {
      fills_gap = plane(k => fills_gap[k] | (die[face][k] & ~held[point - face - 1][k]))
    }

    from[point] = plane(k => held[point][k] & fills_gap[k] & ~has_chosen[k])
    has_chosen = plane(k => has_chosen[k] | from[point][k])
  }

  // This adds the die's own point, or else the farthest if nothing has been chosen.
  for point in reverse 0..6 {
    from[point] = plane(k => from[point][k] | (held[point][k] & (die[point][k] | ~has_chosen[k])))
    has_chosen = plane(k => has_chosen[k] | held[point][k])
  }

  from
}

// This is the only place where a simulated checker moves.
pub inline fn Boards.play(edit self, die: Faces) {
  from = choose(@occupied(), die)
  for point in 0..6 {
    // A count changes where a checker leaves or lands. It borrows in the one case and carries in
    // the other.
    var flips = copy from[point]
    for face in 0..5 - point {
      flips = plane(k => flips[k] | (die[face][k] & from[point + face + 1][k]))
    }

    for bit in 0..4 {
      for k in 0..word_count {
        was = @counts[point][bit][k]
        @counts[point][bit][k] = was ^ flips[k]
        flips[k] &= was ^ from[point][k]
      }
    }
  }
}

pub data Remaining {
  any_checker: Plane,
  could_miss: Plane,  // The lanes in which some roll would leave a checker on the board.
}

// Every roll takes off one or two checkers that have three pips between them, and nothing more.
pub inline fn Boards.remaining(self) -> Remaining {
  var others = no_lanes
  for point in 0..6 {
    for bit in 0..4 {
      if (point + 1) << bit > 3 { others = plane(k => others[k] | @counts[point][bit][k]) }
    }
  }

  (ace, two_aces) = (@counts[0][0], @counts[0][1])
  (deuce, trey) = (@counts[1][0], @counts[2][0])
  Remaining {
    any_checker: plane(k => others[k] | ace[k] | deuce[k] | two_aces[k] | trey[k]),
    could_miss: plane(k => {
      low = ace[k] | deuce[k]
      others[k] | (low & (two_aces[k] | trey[k])) | (two_aces[k] & trey[k])
    }),
  }
}
