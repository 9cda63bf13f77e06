import ./fixtures { Placing, number_in, placed, side }
import ./plain

// Returns the most turns that the plain version can take.
fn most_turns(checkers: plain.Checkers, edit known: Map<plain.Checkers, Int>) -> Int {
  if checkers.is_empty() { return 0 }
  if known.get(checkers) is some(turns) { return turns }

  var most = 0
  for roll in all_rolls {
    most = max(most, 1 + most_turns(plain.after_roll(checkers, roll.high, roll.low), edit known))
  }

  known[checkers] = most
  most
}

type Turns = Int where 1 <= it <= 4
type FewCheckers = Placing where it.size <= 5

test "a game is in doubt exactly if some side could still miss the target" (
  placings: [FewCheckers; 3],
  seat: Seat,
  turns: Turns,
  seed: u64,
) {
  sides = placings.map(placing => placed(placing))
  var known = Map<plain.Checkers, Int>()
  for throws in 1..=min(turns, most_throws) {
    sieve = Sieve.new(Target { seat, sides, turns }, throws)
    var cups = BlockCups.new(seed, 0), again = BlockCups.new(seed, 0), scratch = sieve.scratch()
    doubtful = sieve.doubtful(edit cups, edit scratch)
    thrown = List.filled_by(throws, _ => again.throw(seat))

    for lane in 0..lane_count {
      could_miss = sides.any(side => {
        var checkers = plain.checkers_of(side.counts)
        for rolls in thrown {
          (first, second) = (number_in(rolls.first, lane) + 1, number_in(rolls.second, lane) + 1)
          checkers = plain.after_roll(checkers, first, second)
        }

        throws + most_turns(checkers, edit known) > turns
      })

      expect planes.has(doubtful, lane) == could_miss
    }
  }
}

test "only a race that's all but over gets a sieve" {
  (near, far) = (side([1, 0, 0, 0, 0, 2]), side([2, 2, 2, 3, 3, 3]))
  expect find([near], far)?.favorite == :player
  expect find([far], near)?.favorite == :opponent
  expect find([near], near) is none and find([far], far) is none
}
