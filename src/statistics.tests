fn duel_verdict(only_first: Count, only_second: Count) -> Verdict {
  Duel { games: Int.max_value(), only_first, only_second }.verdict()
}

test "a lead counts once it's over four standard deviations" {
  expect duel_verdict(0, 0) == :too_close
  expect duel_verdict(16, 0) == :too_close
  expect duel_verdict(17, 0) == :ahead
  expect duel_verdict(5200, 4800) == :too_close
  expect duel_verdict(5201, 4799) == :ahead
  expect duel_verdict(4799, 5201) == :behind
  expect duel_verdict(1 << 56, 0) == :ahead
  expect duel_verdict(Int.max_value(), Int.max_value()) == :too_close
}

test "a lead before the roll is judged to a 36th of a game" {
  expect Share { won_36ths: 36 * 16, games: 16 }.verdict() == :too_close
  expect Share { won_36ths: 36 * 17, games: 17 }.verdict() == :ahead
  expect Share { won_36ths: 36 * 5200, games: 10_000 }.verdict() == :too_close
  expect Share { won_36ths: 36 * 5200 + 1, games: 10_000 }.verdict() == :ahead
  expect Share { won_36ths: 36 * 4800, games: 10_000 }.verdict() == :too_close
  expect Share { won_36ths: 36 * 4800 - 1, games: 10_000 }.verdict() == :behind
}

test "a lead before the roll is judged for the most games that there can be" {
  most = Int.max_value()
  expect Share { won_36ths: i128(most) * 36, games: most }.verdict() == :ahead
  expect Share { won_36ths: i128(most) * 18, games: most }.verdict() == :too_close
  expect Share { won_36ths: 0, games: most }.verdict() == :behind
}

test "the margin reaches the farther end of Wilson's interval" {
  // The intervals for 50, 10 and 0 of 100 are 40.38 to 59.62, 5.52 to 17.44, and 0 to 3.70.
  for (wins, expected) in [(50, "0.0962"), (10, "0.0744"), (0, "0.0370"), (100, "0.0370")] {
    expect Share.of(wins, 100).margin().to_fixed(4) == expected
  }
}

// Returns the exact probability that 256 games give a margin that leaves out the true chance.
fn miss_rate(chance: F64) -> F64 {
  var missed = 0.0, probability = (1.0 - chance).powi(256)
  for wins in 0..=256 {
    share = Share.of(wins, 256)
    if (share.chance() - chance).abs() > share.margin() { missed += probability }
    probability *= F64(256 - wins) / F64(wins + 1) * chance / (1.0 - chance)
  }

  missed
}

test "the true chance is inside the margin 19 times in 20, or more often near certainty" {
  expect 0.03 < miss_rate(each(0.3, 0.5)) < 0.06
  expect 0.0 < miss_rate(0.02) < 0.03
}
