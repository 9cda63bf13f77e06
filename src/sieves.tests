import ./fixtures { Placing, placed, roll_in, side }
import ./plain

type Turns = Int where 1 <= it <= 4
type FewCheckers = Placing where it.size <= 5

test "a game is in doubt exactly if some side could still miss the target" (
  placings: [FewCheckers; 3],
  seat: Seat,
  turns: Turns,
  seed: u64,
) {
  sides = placings.map(placing => placed(placing))
  var known = Map<plain.Checkers, (Int, Int)>()
  for throws in 1..=min(turns, most_throws) {
    sieve = Sieve.new(Target { seat, sides, turns }, throws)
    var cups = BlockCups.new(seed, 0), again = BlockCups.new(seed, 0), scratch = sieve.scratch()
    doubtful = sieve.doubtful(edit cups, edit scratch)
    thrown = List.filled_by(throws, _ => again.throw(seat))

    for lane in 0..lane_count {
      could_miss = sides.any(side => {
        var checkers = plain.checkers_of(side.counts)
        for rolls in thrown {
          (high, low) = roll_in(rolls, lane)
          checkers = plain.after_roll(checkers, high, low)
        }

        (_, most) = plain.turn_range(checkers, edit known)
        throws + most > turns
      })

      expect planes.has(doubtful, lane) == could_miss
    }
  }
}

test "only a race that's all but over gets a sieve" {
  (near, far) = (side([1, 0, 0, 0, 0, 2]), side([2, 2, 2, 3, 3, 3]))
  expect find([near], far)?.favorite == :player
  expect find([far], near)?.favorite == :opponent
  expect find([near], near) is none and find([far], far) is none
}
