// Throws dice for a batch of games at once.
import random
import ./board { Die }

// The games in a batch. Each has a lane of a vector, and a bit of a u64.
pub const batch_size = 64

// One turn's roll in each game of a batch.
pub data Rolls { high: [Die; batch_size], low: [Die; batch_size] }

// The dice of one batch. They depend only on the seed and the batch's number, so every play gets
// the same ones, whenever it's tried and on whichever core.
pub type Cup { rng: random.Rng }

pub fn Cup.new(seed: u64, batch: Int) -> Cup { Cup { rng: random.stream(seed, batch) } }

pub simd fn Cup.throw(edit self) -> Rolls {
  key = @rng.next()
  (start, salt) = (u32.wrap(key), u32.wrap(key >> 32))

  var high = [Die(1); batch_size], low = [Die(1); batch_size]
  for lane in 0..batch_size {
    (first, second) = two_dice(scramble(start +% u32(lane) *% 0x9e37_79b9, salt))
    high[lane] = max(first, second)
    low[lane] = min(first, second)
  }

  Rolls { high, low }
}

// This is MurmurHash3's finalizer with a salt added halfway. Each step can be undone, so a uniform
// `word` gives a uniform result.
inline fn scramble(word: u32, salt: u32) -> u32 {
  var bits = (word ^ (word >> 16)) *% 0x85eb_ca6b +% salt
  bits = (bits ^ (bits >> 13)) *% 0xc2b2_ae35
  bits ^ (bits >> 16)
}

const fraction_bits = 29
const fraction_mask: u32 = (1 << fraction_bits) - 1

// Reads the bits as a fraction, and takes its first two digits in base 6. Each of the 36 pairs is
// within one part in ten million of its fair share.
inline fn two_dice(bits: u32) -> (Die, Die) {
  first = (bits & fraction_mask) * 6
  second = (first & fraction_mask) * 6
  (Die(1 + (first >> fraction_bits)), Die(1 + (second >> fraction_bits)))
}
