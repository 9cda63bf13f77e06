import ./fixtures { side }

test "a position is read from the 1-point up" {
  expect parse_side("2,0,3,1,0,4") == side([2, 0, 3, 1, 0, 4])
  expect parse_side("0, 0, 0, 0, 0, 15") == side([0, 0, 0, 0, 0, 15])
}

test "an impossible position is refused" {
  malformed = each("", "1,1,1,1,1", "1,1,1,1,1,1,1", "1,1,,1,1,1", "-1,1,1,1,1,1", "a,1,1,1,1,1")
  expect parse_side(malformed) fails :not_six_counts
  expect parse_side(each("3,3,3,3,3,1", "257,0,0,0,0,0")) fails :too_many
  expect parse_side("0,0,0,0,0,0") fails :game_over
}
