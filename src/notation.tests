import ./fixtures { side }

test "a position is read from the 1-point up" {
  expect parse_side("2,0,3,1,0,4") == side([2, 0, 3, 1, 0, 4])
  expect parse_side("0, 0, 0, 0, 0, 15") == side([0, 0, 0, 0, 0, 15])
}

test "an impossible position is refused" {
  malformed = each("", "1,1,1,1,1", "1,1,1,1,1,1,1", "1,1,,1,1,1", "-1,1,1,1,1,1", "a,1,1,1,1,1")
  expect parse_side(malformed) fails :not_six_counts
  expect parse_side(each("3,3,3,3,3,1", "257,0,0,0,0,0")) fails :too_many
  expect parse_side("0,0,0,0,0,0") fails :game_over
}

test "a roll is read in either order, with or without a dash" {
  expect parse_roll(each("6-1", "1-6", "61", "16")) == Roll { high: 6, low: 1 }
  expect parse_roll(each("", "6", "7-1", "0-1", "6+1", "611", "6-", "6-1-")) fails :not_two_dice
}

test "a repeated move is written once" {
  off = Move { from: 4, die: 4 }
  expect play_text([Move { from: 6, die: 4 }, off, off, off]) == "6/2 4/off(3)"
  expect play_text([Move { from: 4, die: 6 }, off]) == "4/off(2)"
}

test "a play's moves are read in the order written, each as far as it goes" {
  (six, off) = (Move { from: 6, die: 5 }, Move { from: 4, die: 4 })
  expect parse_play(each("6/1 4/off(2)", "6/1 4/off 4/off", "  6/1   4/off(2) ")) == [six, off, off]
  expect parse_play("4/off(3) 6/1(4)") == [off, off, off, six, six, six, six]
}

test "a play with no moves is refused" { expect parse_play(each("", " ", "(2)")) fails :not_moves }

test "a play with a badly written move is refused, wherever that is" {
  bad_points = ["7/1", "0/off", "6/0", "6/6", "2/5", "off/1", "06/2", "6/02", "+6/2", "bar/3"]
  bad_counts = ["6/2(0)", "6/2(1)", "6/2(5)", "6/2(22)", "6/2()", "6/2(2", "6/2(2)(2)", "6/2 (2)"]
  others = ["6", "6/", "/2", "6-2", "6/2/1", "6/OFF", "6/of", "6/2,", "6/2\t4/3", "6/é"]
  for word in each(bad_points[..], bad_counts[..], others[..]) {
    for text in ["{word}", "5/4 {word}", "{word} 5/4"] { expect parse_play(text) fails :not_moves }
  }
}

type RollsMoves = List<Move> where 1 <= it.size <= 4

test "a play that's written is read back as the same moves" (moves: RollsMoves) {
  expect parse_play(play_text(moves)).map(move => (move.from, move.to()))
    == moves.map(move => (move.from, move.to()))
}
