// Numbers the 21 rolls from 0, in the order 1-1, 2-1, 2-2, 3-1 and so on.
fn outcome(rolls: Rolls, lane: Int) -> Int {
  high = Int(rolls.high[lane])
  high * (high - 1) / 2 + rolls.low[lane] - 1
}

fn chance_of(outcome: Int) -> F64 {
  if outcome is 0 | 2 | 5 | 9 | 14 | 20 { 1.0 / 36.0 } else { 2.0 / 36.0 }
}

// Checks that the pairs fall as those of two fair and independent rolls would.
fn expect_independent(pairs: [(Int, Int)]) {
  var seen = [0; 21 * 21], chi_square = 0.0
  for (a, b) in pairs { seen[a * 21 + b] += 1 }
  for cell, count in seen {
    expected = F64(pairs.size) * chance_of(cell / 21) * chance_of(cell % 21)
    chi_square += (F64(count) - expected).powi(2) / expected
  }

  // With 440 degrees of freedom, this is four standard deviations each way.
  expect 320.0 < chi_square < 560.0
}

test "a game's roll is fair, and tells nothing of another game's" {
  distance = each(1, 2, 8, 32)
  var cup = Cup.new(1, 0), pairs = List<(Int, Int)>()
  for _ in 0..1000 {
    rolls = cup.throw()
    for lane in 0..batch_size {
      if (lane & distance) == 0 {
        pairs.push((outcome(rolls, lane), outcome(rolls, lane + distance)))
      }
    }
  }

  expect_independent(pairs)
}

table Change | seed: u64 | batch: Int | turns: Int {
  next_seed  | 1         | 0          | 0
  next_batch | 0         | 1          | 0
  next_turn  | 0         | 0          | 1
}

test "a roll tells nothing of the next turn's, the next batch's or the next seed's" {
  change = each(Change.all)
  var pairs = List<(Int, Int)>()
  for batch in 0..1000 by 2 {
    var cup = Cup.new(1, batch), other = Cup.new(1 + change.seed, batch + change.batch)
    for _ in 0..change.turns { _ = other.throw() }
    (a, b) = (cup.throw(), other.throw())
    for lane in 0..batch_size { pairs.push((outcome(a, lane), outcome(b, lane))) }
  }

  expect_independent(pairs)
}

test "a batch's dice can be thrown again" (seed: u64, batch: u32) {
  var cup = Cup.new(seed, batch), again = Cup.new(seed, batch)
  for _ in 0..3 { expect cup.throw() == again.throw() }
}
