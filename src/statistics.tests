test "a lead counts once it's over four standard deviations" {
  expect judge(0, 0) == :too_close
  expect judge(16, 0) == :too_close
  expect judge(17, 0) == :ahead
  expect judge(5200, 4800) == :too_close
  expect judge(5201, 4799) == :ahead
  expect judge(4799, 5201) == :behind
  expect judge(1 << 56, 0) == :ahead
  expect judge(Int.max_value(), Int.max_value()) == :too_close
}

test "a lead before the roll is judged to a 36th of a game" {
  expect judge_weighted(36 * 16, 16) == :too_close
  expect judge_weighted(36 * 17, 17) == :ahead
  expect judge_weighted(36 * 5200, 10_000) == :too_close
  expect judge_weighted(36 * 5200 + 1, 10_000) == :ahead
  expect judge_weighted(36 * 4800, 10_000) == :too_close
  expect judge_weighted(36 * 4800 - 1, 10_000) == :behind
}

test "a lead before the roll is judged for the most games that there can be" {
  most = Int.max_value()
  expect judge_weighted(i128(most) * 36, most) == :ahead
  expect judge_weighted(i128(most) * 18, most) == :too_close
  expect judge_weighted(0, most) == :behind
}
