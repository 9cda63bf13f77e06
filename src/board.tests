import ./fixtures { side }

test "the checkers that aren't on the board are off" {
  expect side([1, 0, 2, 0, 0, 3]).counts == [9, 1, 0, 2, 0, 0, 3]
  expect side([1, 0, 2, 0, 0, 3]).pips() == 25
  expect side([0, 0, 0, 0, 0, 0]).has_finished()
  expect not side([1, 0, 0, 0, 0, 0]).has_finished()
}

test "a side can't have a sixteenth checker" {
  expect Side.of([0, 0, 0, 0, 0, 15]) is not none
  expect Side.of([1, 0, 0, 0, 0, 15]) is none
  expect Side.of([255, 1, 0, 0, 0, 0]) is none
}

test "a large die only takes off the farthest checker" {
  start = side([0, 1, 0, 1, 0, 0])
  expect start.allows(Move { from: 4, die: 6 })
  expect not start.allows(Move { from: 2, die: 6 })
  expect not start.allows(Move { from: 2, die: 3 })
  expect not start.allows(Move { from: 6, die: 6 })
  expect start.after(Move { from: 4, die: 6 }) == side([0, 1, 0, 0, 0, 0])
}

test "a player may move a checker instead of taking one off" {
  start = side([0, 1, 0, 1, 0, 0])
  expect start.after(Move { from: 2, die: 2 }) == side([0, 0, 0, 1, 0, 0])
  expect start.after(Move { from: 4, die: 2 }) == side([0, 2, 0, 0, 0, 0])
}
