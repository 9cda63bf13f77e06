import ./fixtures { side }

test "a position is read from the 1-point up" {
  expect parse_side("2,0,3,1,0,4") == side([2, 0, 3, 1, 0, 4])
  expect parse_side("0, 0, 0, 0, 0, 15") == side([0, 0, 0, 0, 0, 15])
}

test "an impossible position is refused" {
  malformed = each("", "1,1,1,1,1", "1,1,1,1,1,1,1", "1,1,,1,1,1", "-1,1,1,1,1,1", "a,1,1,1,1,1")
  expect parse_side(malformed) fails :not_six_counts
  expect parse_side(each("3,3,3,3,3,1", "257,0,0,0,0,0")) fails :too_many
  expect parse_side("0,0,0,0,0,0") fails :game_over
}

test "a roll is read in either order, with or without a dash" {
  expect parse_roll(each("6-1", "1-6", "61", "16")) == Roll { high: 6, low: 1 }
  expect parse_roll(each("", "6", "7-1", "0-1", "6+1", "611", "6-", "6-1-")) fails :not_two_dice
}

test "a repeated move is written once" {
  off = Move { from: 4, die: 4 }
  expect play_text([Move { from: 6, die: 4 }, off, off, off]) == "6/2 4/off(3)"
  expect play_text([Move { from: 4, die: 6 }, off]) == "4/off(2)"
}
