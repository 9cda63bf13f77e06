import ./fixtures { all_sides, side }
import ./plain

test "a race is forced exactly when no dice change the plain version's winner" {
  long = side([u8(each(1, 4, 5, 8, 9, 12, 13, 15)), 0, 0, 0, 0, 0])
  var known = Map<plain.Checkers, (Int, Int)>()
  for short in all_sides(3) + [side([8, 0, 0, 0, 0, 0]), side([3, 3, 0, 0, 0, 0])] {
    for (ours, theirs) in [(short, long), (long, short)] {
      (our_fewest, our_most) = plain.turn_range(plain.checkers_of(ours.counts), edit known)
      (their_fewest, their_most) = plain.turn_range(plain.checkers_of(theirs.counts), edit known)
      expect (winner([ours], theirs) == :player) == (our_most < their_fewest)
      expect (winner([ours], theirs) == :opponent) == (their_most <= our_fewest)
    }
  }
}

test "a race is only forced if it is from every position" {
  (finished, last) = (side([0, 0, 0, 0, 0, 0]), side([1, 0, 0, 0, 0, 0]))
  expect winner([finished], last) == :player
  expect winner([last], last) == :opponent
  expect winner([finished, last], last) is none
}
