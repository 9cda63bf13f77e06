import ./board { Roll }
import ./fixtures { scores_of, side }

test "plays that beat each other in a circle are all listed, from the one that's least behind" {
  // Play 2 beats 1, 1 beats 3, and 3 beats 2.
  all = u64.max_value()
  scores = scores_of([[all, all, all], [all, 0, 0], [0, all, all], [0xffff_ffff]])
  choices = plays.legal_plays(side([0, 1, 1, 0, 1, 0]), Roll.of(3, 1))
  standings = rank(choices, Outcome { scores, leader: 0 })
  expect standings.map(standing => standing.index) == [0, 2, 1, 3]
}
