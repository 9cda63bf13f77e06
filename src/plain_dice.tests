// The plain version of the dice, which throws them for one batch of games, and its tests.
import random
import ./board { Die }

pub const batch_size = 64

// One turn's roll in each game of a batch.
pub data Rolls { high: [Die; batch_size], low: [Die; batch_size] }

// The dice of one batch. They depend only on the seed and the batch's number, so every play gets
// the same ones, whenever it's tried and on whichever core.
pub type Cup { rng: random.Rng }

pub fn Cup.new(seed: u64, batch: Int) -> Cup { Cup { rng: random.stream(seed, batch) } }

pub fn Cup.throw(edit self) -> Rolls {
  key = @rng.next()
  (start, salt) = (u32.wrap(key), u32.wrap(key >> 32))

  var high = [Die(1); batch_size], low = [Die(1); batch_size]
  for lane in 0..batch_size {
    (first, second) = two_dice(scramble(start +% u32(lane) *% 0x9e37_79b9, salt))
    high[lane] = max(first, second)
    low[lane] = min(first, second)
  }

  Rolls { high, low }
}

// This is MurmurHash3's finalizer with a salt added halfway. Each step can be undone, so a uniform
// `word` gives a uniform result.
inline fn scramble(word: u32, salt: u32) -> u32 {
  var bits = (word ^ (word >> 16)) *% 0x85eb_ca6b +% salt
  bits = (bits ^ (bits >> 13)) *% 0xc2b2_ae35
  bits ^ (bits >> 16)
}

const fraction_bits = 29
const fraction_mask: u32 = (1 << fraction_bits) - 1

// Reads the bits as a fraction, and takes its first two digits in base 6. Each of the 36 pairs is
// within one part in ten million of its fair share.
inline fn two_dice(bits: u32) -> (Die, Die) {
  first = (bits & fraction_mask) * 6
  second = (first & fraction_mask) * 6
  (Die(1 + (first >> fraction_bits)), Die(1 + (second >> fraction_bits)))
}

// Numbers the 21 rolls from 0, in the order 1-1, 2-1, 2-2, 3-1 and so on.
fn outcome(rolls: Rolls, lane: Int) -> Int {
  high = Int(rolls.high[lane])
  high * (high - 1) / 2 + rolls.low[lane] - 1
}

fn chance_of(outcome: Int) -> F64 {
  if outcome is 0 | 2 | 5 | 9 | 14 | 20 { 1.0 / 36.0 } else { 2.0 / 36.0 }
}

// Checks that the pairs fall as those of two fair and independent rolls would.
fn expect_independent(pairs: [(Int, Int)]) {
  var seen = [0; 21 * 21], chi_square = 0.0
  for (a, b) in pairs { seen[a * 21 + b] += 1 }
  for cell, count in seen {
    expected = F64(pairs.size) * chance_of(cell / 21) * chance_of(cell % 21)
    chi_square += (F64(count) - expected).powi(2) / expected
  }

  // With 440 degrees of freedom, this is four standard deviations each way.
  expect 320.0 < chi_square < 560.0
}

test "a game's roll is fair, and tells nothing of another game's" {
  distance = each(1, 2, 8, 32)
  var cup = Cup.new(1, 0), pairs = List<(Int, Int)>()
  for _ in 0..1000 {
    rolls = cup.throw()
    for lane in 0..batch_size {
      if (lane & distance) == 0 {
        pairs.push((outcome(rolls, lane), outcome(rolls, lane + distance)))
      }
    }
  }

  expect_independent(pairs)
}

table Change | seed: u64 | batch: Int | turns: Int {
  next_seed  | 1         | 0          | 0
  next_batch | 0         | 1          | 0
  next_turn  | 0         | 0          | 1
}

test "a roll tells nothing of the next turn's, the next batch's or the next seed's" {
  change = each(Change.all)
  var pairs = List<(Int, Int)>()
  for batch in 0..1000 by 2 {
    var cup = Cup.new(1, batch), other = Cup.new(1 + change.seed, batch + change.batch)
    for _ in 0..change.turns { _ = other.throw() }
    (a, b) = (cup.throw(), other.throw())
    for lane in 0..batch_size { pairs.push((outcome(a, lane), outcome(b, lane))) }
  }

  expect_independent(pairs)
}

test "a batch's dice can be thrown again" (seed: u64, batch: u32) {
  var cup = Cup.new(seed, batch), again = Cup.new(seed, batch)
  for _ in 0..3 { expect cup.throw() == again.throw() }
}
