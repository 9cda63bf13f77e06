// Throws one side's dice in 512 lanes at once.
//
// Games are numbered from 0, and come in batches of 64. Each batch has a generator, which gives a
// key for each turn, and a game's roll is a hash of that key and its place in the batch. So the
// dice depend only on the seed and the game's number, and every play gets the same ones.
import random
import ./planes {
  Plane, Word, both, differing, either, lane_count, no_lanes, plane, without, word_count,
}

pub const batch_size = 64

pub type Game = Int where it >= 0

// The opponent rolls first.
pub type Seat = opponent | player

// One turn's roll in each lane. A die is a number of three bits, from 0 for a 1 to 5 for a 6.
pub data Rolls { first: [Plane; 3], second: [Plane; 3] }

// Several `random.Rng`s, laid out so that they can be stepped together.
type Generators<n> { a: [u64; n], b: [u64; n], c: [u64; n], d: [u64; n] }

inline fn Generators.blank<n>() -> Generators<n> {
  Generators { a: [0; n], b: [0; n], c: [0; n], d: [0; n] }
}

// Each side has generators of its own, and uses every other key.
inline fn seed_both<n>(edit by_seat: [Generators<n>; 2], seed: u64, batch: fn(Int) -> Int) {
  for i in 0..n {
    (a, b, c, d) = random.stream(seed, batch(i)).stand_in()
    by_seat[0].put(i, a, b, c, d)
    by_seat[1].put(i, a, b, c, d)
  }

  for i in 0..n { by_seat[1].step(i) }
}

inline fn Generators.put<n>(edit self, i: Int, a: u64, b: u64, c: u64, d: u64) {
  (@a[i], @b[i], @c[i], @d[i]) = (a, b, c, d)
}

inline fn Generators.key<n>(self, i: Int) -> u64 { (@b[i] *% 5).rotate_left(7) *% 9 }

inline fn Generators.step<n>(edit self, i: Int) {
  (a, b, c, d) = (@a[i], @b[i], @c[i], @d[i])
  @put(i, a ^ d ^ b, b ^ c ^ a, c ^ a ^ (b <<% 17), (d ^ b).rotate_left(45))
}

// The two halves of each generator's key.
type Keys<n> { starts: [u32; n], salts: [u32; n] }

inline fn Generators.next_keys<n>(edit self) -> Keys<n> {
  var starts = [u32(0); n], salts = [u32(0); n]
  for i in 0..n {
    key = @key(i)
    @step(i)
    @step(i)
    (starts[i], salts[i]) = (u32.wrap(key), u32.wrap(key >> 32))
  }

  Keys { starts, salts }
}

pub const batches_per_block = lane_count / batch_size

// The dice of 512 games in a row.
pub type BlockCups { by_seat: [Generators<batches_per_block>; 2] }

pub inline fn BlockCups.new(seed: u64, first_batch: Int) -> BlockCups {
  var by_seat = [Generators.blank<batches_per_block>(); 2]
  seed_both(edit by_seat, seed, i => first_batch + i)
  BlockCups { by_seat }
}

// Returns the rolls of this side's next turn.
pub inline fn BlockCups.throw(edit self, seat: Seat) -> Rolls {
  block_rolls(@by_seat[Int(seat)].next_keys())
}

simd fn block_rolls(keys: Keys<batches_per_block>) -> Rolls {
  rolls_of(bit => {
    first_lane = bit * word_count
    batch = first_lane / batch_size
    Inputs {
      words: plane(k => keys.starts[batch] +% offset((first_lane + k) % batch_size)),
      salts: [keys.salts[batch]; word_count],
    }
  })
}

// The dice of any 512 games. They cost about three times as much, since no two share a key.
pub type ScatteredCups { offsets: [u32; lane_count], by_seat: [Generators<lane_count>; 2] }

pub inline fn ScatteredCups.blank() -> ScatteredCups {
  ScatteredCups { offsets: [0; lane_count], by_seat: [Generators.blank<lane_count>(); 2] }
}

// Starts the dice of these games, one for each lane.
pub simd fn ScatteredCups.fill(edit self, seed: u64, games: [Game; lane_count]) {
  seed_both(edit @by_seat, seed, lane => games[lane] / batch_size)
  for lane in 0..lane_count { @offsets[lane] = offset(games[lane] % batch_size) }
}

pub simd fn ScatteredCups.throw(edit self, seat: Seat) -> Rolls {
  keys = @by_seat[Int(seat)].next_keys()
  rolls_of(bit => Inputs {
    words: plane(k => keys.starts[bit * word_count + k] +% @offsets[bit * word_count + k]),
    salts: plane(k => keys.salts[bit * word_count + k]),
  })
}

inline fn offset(place_in_batch: Int) -> u32 { u32(place_in_batch) *% 0x9e37_79b9 }

// What's hashed for sixteen lanes in a row.
type Inputs { words: [u32; word_count], salts: [u32; word_count] }

// This is MurmurHash3's finalizer with a salt added halfway, up to its last step. Each step can be
// undone, so a uniform word gives a uniform result. Multiplying is slow to finish, so each step is
// done for eight vectors before the next.
inline fn hashes(inputs: fn(Int) -> Inputs) -> [[u32; word_count]; 8] {
  var bits = [[u32(0); word_count]; 8]
  for i in 0..8 {
    words = inputs(i).words
    bits[i] = plane(k => (words[k] ^ (words[k] >> 16)) *% 0x85eb_ca6b)
  }

  for i in 0..8 {
    salts = inputs(i).salts
    for k in 0..word_count {
      salted = bits[i][k] +% salts[k]
      bits[i][k] = (salted ^ (salted >> 13)) *% 0xc2b2_ae35
    }
  }

  bits
}

const fraction_mask: u32 = (1 << 29) - 1

// Does the hash's last step, and keeps 29 bits. In this order, those take one instruction.
inline fn fraction(bits: u32) -> u32 { (bits & fraction_mask) ^ (bits >> 16) }

// Multiplies a fraction of 29 bits by 36. The whole part, which is the two dice as digits in base
// 6, ends up in the top six bits.
inline fn times_36(part: u32) -> u32 { part * 4 + part / 2 }

// `inputs` gives those of the lanes that have a certain bit of each word.
inline fn rolls_of(inputs: fn(Int) -> Inputs) -> Rolls {
  // Each lane gets a byte, and transposing eight rows of those gives a plane for each of its bits.
  var rows = [no_lanes; 8]
  for byte in 0..4 {
    bits = hashes(row => inputs(8 * byte + row))
    for row in 0..8 {
      for k in 0..word_count {
        rows[row][k] |= (times_36(fraction(bits[row][k])) >> (24 - 8 * byte)) & (0xff << (8 * byte))
      }
    }
  }

  swap_bits(edit rows, 4, 0x0f0f_0f0f)
  swap_bits(edit rows, 2, 0x3333_3333)
  swap_bits(edit rows, 1, 0x5555_5555)

  // The number is in rows 2 to 7. Dividing it by 6 is long division by 3 of all but its lowest bit.
  var first = [no_lanes; 3], ones = rows[6], twos = rows[7]
  for bit in reverse 0..3 {
    (next, had_one, had_two) = (rows[bit + 3], ones, twos)
    first[bit] = either(had_two, both(had_one, next))
    ones = without(differing(had_two, next), had_one)
    twos = either(without(had_one, next), both(had_two, next))
  }

  Rolls { first, second: [rows[2], ones, twos] }
}

// One of the three stages of transposing 8 by 8 bits.
inline fn swap_bits(edit rows: [Plane; 8], distance: Int, low_bits: u32) {
  for row in 0..8 {
    if (row & distance) == 0 {
      (upper, lower) = (rows[row], rows[row + distance])
      rows[row] = plane(k => (upper[k] & low_bits) | ((lower[k] <<% distance) & ~low_bits))
      rows[row + distance] =
        plane(k => ((upper[k] >> distance) & low_bits) | (lower[k] & ~low_bits))
    }
  }
}
