import random

fn record_of(results: [Bool]) -> Record {
  var record = Record()
  for batch in results.chunks(batch_size) {
    var won = u64.max_value()  // The lanes that aren't used mustn't count.
    for lane, is_win in batch {
      if not is_win { won ^= u64(1) << lane }
    }

    record.add(won, batch.size)
  }

  record
}

fn tosses(edit rng: random.Rng, count: Size) -> List<Bool> {
  List.filled_by(count, _ => rng.chance(0.5))
}

test "a duel counts the games that both played and only one won" (
  a_size: u8,
  b_size: u8,
  seed: u64,
) {
  var rng = random.new(seed)
  a = tosses(edit rng, a_size)
  b = tosses(edit rng, b_size)

  var expected = Duel { games: min(a.size, b.size), only_first: 0, only_second: 0 }
  for game in 0..expected.games {
    if a[game] and not b[game] { expected.only_first += 1 }
    if b[game] and not a[game] { expected.only_second += 1 }
  }

  expect duel(record_of(a), record_of(b)) == expected
  expect record_of(a).wins == a.count(is_win => is_win)
}

test "a lead counts once it's over four standard deviations" {
  expect judge(0, 0) == :too_close
  expect judge(16, 0) == :too_close
  expect judge(17, 0) == :ahead
  expect judge(5200, 4800) == :too_close
  expect judge(5201, 4799) == :ahead
  expect judge(4799, 5201) == :behind
  expect judge(1 << 56, 0) == :ahead
}

test "the margin reaches the farther end of Wilson's interval" {
  // The intervals for 50, 10 and 0 of 100 are 40.38 to 59.62, 5.52 to 17.44, and 0 to 3.70.
  for (wins, expected) in [(50, "0.0962"), (10, "0.0744"), (0, "0.0370"), (100, "0.0370")] {
    expect record_of(List.filled_by(100, game => game < wins)).margin().to_fixed(4) == expected
  }
}

// Returns the exact probability that 256 games give a margin that leaves out the true chance.
fn miss_rate(chance: F64) -> F64 {
  var missed = 0.0, probability = (1.0 - chance).powi(256)
  for wins in 0..=256 {
    record = record_of(List.filled_by(256, game => game < wins))
    if (record.chance() - chance).abs() > record.margin() { missed += probability }
    probability *= F64(256 - wins) / F64(wins + 1) * chance / (1.0 - chance)
  }

  missed
}

test "the true chance is inside the margin 19 times in 20, or more often near certainty" {
  expect 0.03 < miss_rate(each(0.3, 0.5)) < 0.06
  expect 0.0 < miss_rate(0.02) < 0.03
}
