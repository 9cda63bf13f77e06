import ./board { Die }
import ./fixtures { Placing, all_rolls, all_sides, number_in, placed, plane_where, side }
import ./plain
import ./planes { Lane, lane_count }
import ./policy

// Puts each side in a lane, and leaves any other lanes empty.
fn boards_of(sides: [Side]) -> Boards {
  var counts = [[no_lanes; 4]; 6]
  for lane, side in sides {
    for point in 0..6 {
      for bit in 0..4 {
        counts[point][bit][lane % 16] |= u32((side.counts[point + 1] >> bit) & 1) << (lane / 16)
      }
    }
  }

  Boards { counts }
}

fn Boards.side_in(self, lane: Lane) -> Side {
  var points = [u8(0); 6]
  for i, count in @counts { points[i] = u8(number_in(count, lane)) }
  side(points)
}

// Plays a die in each lane, starting from `first` in lane 0.
fn expect_policy_from<points, bits>(sides: [Side], first: Int) {
  var boards = boards_of(sides), die = [no_lanes; 6]
  for face in 0..6 { die[face] = plane_where(lane => (first + lane) % 6 == face) }
  boards.play<points, bits>(die)

  for lane, before in sides {
    expect boards.side_in(lane) == policy.after_die(before, Die((first + lane) % 6 + 1))
  }
}

test "every lane starts with the same checkers" (placing: Placing, lane: Lane) {
  var boards = Boards.empty()
  boards.set_up<6, 4>(side([1, 2, 4, 8, 0, 0]))
  boards.set_up<6, 4>(placed(placing))
  expect boards.side_in(lane) == placed(placing)
}

fn expect_policy<points, bits>(all: [Side], circuit: Circuit) {
  expect (circuit.points, circuit.bits) == (points, bits)
  for sides in all.filter(side => circuit.fits(side)).chunks(lane_count) {
    for first in 0..6 { expect_policy_from<points, bits>(sides, first) }
    expect boards_of(sides).remaining<points, bits>() == boards_of(sides).remaining<6, 4>()
  }
}

test "every die is played as the policy says, in every position, by each circuit that fits" {
  set_time_limit(120s)
  sides = all_sides(15) + [side([0, 0, 0, 0, 0, 0])]
  expect sides.count(side => Circuit.full.fits(side)) == 54_264
  expect_policy<3, 3>(sides, :three_points)
  expect_policy<4, 3>(sides, :four_points)
  expect_policy<6, 2>(sides, :three_checkers)
  expect_policy<6, 3>(sides, :seven_checkers)
  expect_policy<6, 4>(sides, :full)
}

test "a circuit has to fit every side" {
  expect smallest_circuit([side([3, 2, 2, 0, 0, 0])]) == :three_points
  expect smallest_circuit([side([3, 2, 2, 0, 0, 0]), side([0, 0, 0, 0, 1, 0])]) == :seven_checkers
  expect smallest_circuit([side([3, 3, 2, 0, 0, 0])]) == :full
}

test "a side can't miss exactly when every roll takes off all that it has" {
  sides =
    all_sides(4) + [side([0, 0, 0, 0, 0, 0]), side([8, 0, 0, 0, 0, 0]), side([0, 0, 0, 0, 0, 8])]
  remaining = boards_of(sides).remaining<6, 4>()
  for lane, side in sides {
    checkers = plain.checkers_of(side.counts)
    could_miss =
      all_rolls().any(roll => not plain.after_roll(checkers, roll.high, roll.low).is_empty())
    expect planes.has(remaining.any_checker, lane) == not checkers.is_empty()
    expect planes.has(remaining.could_miss, lane) == could_miss
  }
}
