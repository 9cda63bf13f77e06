import ./fixtures { side }
import ./plain

test "the policy takes a checker off, or else fills a gap, or else moves the farthest" {
  expect after_die(side([0, 1, 0, 0, 0, 1]), 2) == side([0, 0, 0, 0, 0, 1])
  expect after_die(side([0, 0, 0, 1, 1, 1]), 2) == side([0, 0, 1, 1, 0, 1])
  expect after_die(side([0, 0, 1, 0, 0, 1]), 3) == side([0, 0, 0, 0, 0, 1])
  expect after_die(side([1, 0, 0, 0, 0, 1]), 5) == side([2, 0, 0, 0, 0, 0])
  expect after_die(side([1, 0, 1, 0, 0, 0]), 6) == side([1, 0, 0, 0, 0, 0])
}

test "the policy is the plain one wherever there are up to two checkers on each point" {
  for code in 0..3.pow(6) {
    var points = [u8(0); 6]
    for i, edit count in points { count = u8(code / 3.pow(i) % 3) }

    counts = side(points).counts
    for die in 1..7 {
      expected = plain.after_die(plain.checkers_of(counts), die)
      expect plain.checkers_of(after_die(side(points), Die(die)).counts) == expected
    }
  }
}
