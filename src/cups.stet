// Throws one side's dice in 512 lanes at once.
//
// Games are numbered from 0, and come in batches of 64. Each batch has a generator, which gives a
// key for each turn, and a game's roll is a hash of that key and its place in the batch. So the
// dice depend only on the seed and the game's number, and every play gets the same ones.
import random
import ./board { Roll }
import ./games { Dice, Generator, generator_of, hashed_roll, scramble }
import ./planes {
  Lane, Plane, both, differing, either, is_set, lane_count, no_lanes, plane, without, word_count,
}

part proofs/cups

pub const batch_size = 64

pub type Game = Int where it >= 0

// The opponent rolls first.
pub type Seat = opponent | player

// One turn's roll in each lane. A die is a number of three bits, from 0 for a 1 to 5 for a 6.
pub data Rolls { first: [Plane; 3], second: [Plane; 3] }

pub spec fn die_in(die: [Plane; 3], lane: Lane) -> Int {
  opaque

  claim 1 <= result <= 8

  1 + Int(is_set(die[0], lane)) + 2 * Int(is_set(die[1], lane)) + 4 * Int(is_set(die[2], lane))
}

pub spec fn Rolls.shows(self, lane: Lane, roll: Roll) -> Bool {
  (first, second) = (die_in(@first, lane), die_in(@second, lane))
  max(first, second) == roll.high and min(first, second) == roll.low
}

// Several `random.Rng`s, laid out so that they can be stepped together.
type Generators<n> { a: [u64; n], b: [u64; n], c: [u64; n], d: [u64; n] }

inline fn Generators.blank<n>() -> Generators<n> {
  Generators { a: [0; n], b: [0; n], c: [0; n], d: [0; n] }
}

// Each side has generators of its own, and uses every other key.
inline fn seed_both<n>(edit by_seat: [Generators<n>; 2], seed: u64, batch: fn(Int) -> Int) {
  for i in 0..n {
    (a, b, c, d) = random.stream(seed, batch(i)).stand_in()
    by_seat[0].put(i, a, b, c, d)
    by_seat[1].put(i, a, b, c, d)
  }

  for i in 0..n { by_seat[1].step(i) }
}

inline fn Generators.put<n>(edit self, i: Int, a: u64, b: u64, c: u64, d: u64) {
  (@a[i], @b[i], @c[i], @d[i]) = (a, b, c, d)
}

inline fn Generators.key<n>(self, i: Int) -> u64 { (@b[i] *% 5).rotate_left(7) *% 9 }

inline fn Generators.step<n>(edit self, i: Int) {
  (a, b, c, d) = (@a[i], @b[i], @c[i], @d[i])
  @put(i, a ^ d ^ b, b ^ c ^ a, c ^ a ^ (b <<% 17), (d ^ b).rotate_left(45))
}

// The two halves of each generator's key.
type Keys<n> { starts: [u32; n], salts: [u32; n] }

inline fn Generators.next_keys<n>(edit self) -> Keys<n> {
  var starts = [u32(0); n], salts = [u32(0); n]
  for i in 0..n {
    key = @key(i)
    @step(i)
    @step(i)
    (starts[i], salts[i]) = (u32.wrap(key), u32.wrap(key >> 32))
  }

  Keys { starts, salts }
}

pub const batches_per_block = lane_count / batch_size

// The dice of 512 games in a row.
pub type BlockCups { by_seat: [Generators<batches_per_block>; 2] }

pub inline fn BlockCups.new(seed: u64, first_batch: Int) -> BlockCups {
  var by_seat = [Generators.blank<batches_per_block>(); 2]
  seed_both(edit by_seat, seed, i => first_batch + i)
  BlockCups { by_seat }
}

// Returns the rolls of this side's next turn.
pub inline fn BlockCups.throw(edit self, seat: Seat) -> Rolls {
  block_rolls(@by_seat[Int(seat)].next_keys())
}

simd fn block_rolls(keys: Keys<batches_per_block>) -> Rolls {
  rolls_of(bit => {
    first_lane = bit * word_count
    batch = first_lane / batch_size
    Inputs {
      words: plane(k => keys.starts[batch] +% offset((first_lane + k) % batch_size)),
      salts: [keys.salts[batch]; word_count],
    }
  })
}

// The dice of any 512 games. They cost about three times as much, since no two share a key.
pub type ScatteredCups { offsets: [u32; lane_count], by_seat: [Generators<lane_count>; 2] }

pub inline fn ScatteredCups.blank() -> ScatteredCups {
  ScatteredCups { offsets: [0; lane_count], by_seat: [Generators.blank<lane_count>(); 2] }
}

// Starts the dice of these games, one for each lane.
pub simd fn ScatteredCups.fill(edit self, seed: u64, games: [Game; lane_count]) {
  seed_both(edit @by_seat, seed, lane => games[lane] / batch_size)
  for lane in 0..lane_count { @offsets[lane] = offset(games[lane] % batch_size) }
}

pub simd fn ScatteredCups.throw(edit self, seat: Seat) -> Rolls {
  keys = @by_seat[Int(seat)].next_keys()
  rolls_of(bit => Inputs {
    words: plane(k => keys.starts[bit * word_count + k] +% @offsets[bit * word_count + k]),
    salts: plane(k => keys.salts[bit * word_count + k]),
  })
}

inline fn offset(place_in_batch: Int) -> u32 { u32(place_in_batch) *% 0x9e37_79b9 }

// What's hashed for sixteen lanes in a row.
type Inputs { words: [u32; word_count], salts: [u32; word_count] }

// This is MurmurHash3's finalizer with a salt added halfway, up to its last step. Each step can be
// undone, so a uniform word gives a uniform result. Multiplying is slow to finish, so each step is
// done for eight vectors before the next.
inline fn hashes(inputs: fn(Int) -> Inputs) -> [[u32; word_count]; 8] {
  claim every i in 0..8 {
    every k in 0..word_count {
      result[i][k] == second_mix(first_mix(inputs(i).words[k]), inputs(i).salts[k])
    }
  }

  var bits = [[u32(0); word_count]; 8]
  for i in 0..8 {
    invariant every done in 0..i {
      every k in 0..word_count { bits[done][k] == first_mix(inputs(done).words[k]) }
    }

    words = inputs(i).words
    bits[i] = plane(k => (words[k] ^ (words[k] >> 16)) *% 0x85eb_ca6b)
  }

  spec halfway = bits
  for i in 0..8 {
    invariant every left in i..8 { bits[left] == halfway[left] }
    invariant every done in 0..i {
      every k in 0..word_count {
        bits[done][k] == second_mix(halfway[done][k], inputs(done).salts[k])
      }
    }

    (half, salts) = (bits[i], inputs(i).salts)
    bits[i] = plane(k => {
      salted = half[k] +% salts[k]
      (salted ^ (salted >> 13)) *% 0xc2b2_ae35
    })
  }

  bits
}

const fraction_mask: u32 = (1 << 29) - 1

// Does the hash's last step, and keeps 29 bits. In this order, those take one instruction.
inline fn fraction(bits: u32) -> u32 { (bits & fraction_mask) ^ (bits >> 16) }

// Multiplies a fraction of 29 bits by 36. The whole part, which is the two dice as digits in base
// 6, ends up in the top six bits.
inline fn times_36(part: u32) -> u32 { part * 4 + part / 2 }

// `inputs` gives those of the lanes that have a certain bit of each word.
inline fn rolls_of(inputs: fn(Int) -> Inputs) -> Rolls {
  claim every lane: Lane {
    result.shows(
      lane,
      hashed_roll(
        inputs(lane / word_count).words[lane % word_count],
        inputs(lane / word_count).salts[lane % word_count],
      ),
    )
  }

  // Each lane gets a byte, and transposing eight rows of those gives a plane for each of its bits.
  var rows = [no_lanes; 8]
  for byte in 0..4 {
    invariant every row in 0..8 {
      every k in 0..word_count { has_bytes(rows[row][k], byte) }
    }

    invariant every bit in 0..8 * byte {
      every k in 0..word_count {
        number_at(rows[bit % 8][k], bit / 8)
          == number_of(second_mix(first_mix(inputs(bit).words[k]), inputs(bit).salts[k]))
      }
    }

    add_bytes(edit rows, hashes(row => inputs(8 * byte + row)), byte)
  }

  spec bytes = rows
  transpose(edit rows)
  rolls = digits_of(rows)
  prove every lane: Lane {
    rolls.shows(
      lane,
      hashed_roll(
        inputs(lane / word_count).words[lane % word_count],
        inputs(lane / word_count).salts[lane % word_count],
      ),
    )
  } by {
    (word, salt) = (
      inputs(lane / word_count).words[lane % word_count],
      inputs(lane / word_count).salts[lane % word_count],
    )
    prove lane_number(rows, lane) == number_of(second_mix(first_mix(word), salt))
    number_is_roll(word, salt)
  }

  rolls
}

// Puts the number from each hash in one byte of its word.
inline fn add_bytes(edit rows: [Plane; 8], bits: [[u32; word_count]; 8], byte: Int) {
  proved require 0 <= byte < 4
  claim every row in 0..8 {
    every k in 0..word_count {
      rows[row][k] == with_number((old rows)[row][k], bits[row][k], byte)
    }
  }

  for row in 0..8 {
    invariant every left in row..8 { rows[left] == (old rows)[left] }
    invariant every done in 0..row {
      every k in 0..word_count {
        rows[done][k] == with_number((old rows)[done][k], bits[done][k], byte)
      }
    }

    was = copy rows[row]
    rows[row] = plane(
      k => was[k] | ((times_36(fraction(bits[row][k])) >> (24 - 8 * byte)) & (0xff << (8 * byte)))
    )
  }
}

inline fn transpose(edit rows: [Plane; 8]) {
  claim every lane: Lane {
    lane_number(rows, lane)
      == number_at((old rows)[lane / word_count % 8][lane % word_count], lane / word_count / 8)
  }

  swap_bits<4>(edit rows, 0x0f0f_0f0f)
  spec first = rows
  swap_bits<2>(edit rows, 0x3333_3333)
  spec second = rows
  swap_bits<1>(edit rows, 0x5555_5555)
  prove every lane: Lane {
    lane_number(rows, lane)
      == number_at((old rows)[lane / word_count % 8][lane % word_count], lane / word_count / 8)
  } by {
    k = lane % word_count
    three_swaps_transpose(column(old rows, k), lane / word_count)
    prove column(first, k) == column(old rows, k).swapped(4)
    prove column(second, k) == column(first, k).swapped(2)
    prove column(rows, k) == column(second, k).swapped(1)
    prove lane_number(rows, lane) == column(rows, k).number(lane / word_count)
  }
}

// The number is in rows 2 to 7. Dividing it by 6 is long division by 3 of all but its lowest bit.
inline fn digits_of(rows: [Plane; 8]) -> Rolls {
  claim every lane: Lane {
    if lane_number(rows, lane) < 36 {
      6 * (die_in(result.first, lane) - 1) + die_in(result.second, lane) - 1
          == lane_number(rows, lane)
        and die_in(result.second, lane) <= 6
    }
  }

  var first = [no_lanes; 3], ones = rows[6], twos = rows[7]
  for bit in reverse 0..3 {
    (next, had_one, had_two) = (rows[bit + 3], ones, twos)
    first[bit] = either(had_two, both(had_one, next))
    ones = without(differing(had_two, next), had_one)
    twos = either(without(had_one, next), both(had_two, next))
  }

  Rolls { first, second: [rows[2], ones, twos] }
}

// One of the three stages of transposing 8 by 8 bits.
inline fn swap_bits<distance>(edit rows: [Plane; 8], low_bits: u32) {
  proved require low_bits == low_bits_of(distance)
  claim every k in 0..word_count { column(rows, k) == column(old rows, k).swapped(distance) }

  for row in 0..8 {
    invariant every i in 0..8 {
      if is_swapped_by(row, i, distance) {
        every k in 0..word_count { rows[i][k] == column(old rows, k).swapped_row(i, distance) }
      } else {
        rows[i] == (old rows)[i]
      }
    }

    if (row & distance) == 0 {
      (upper, lower) = (rows[row], rows[row + distance])
      rows[row] = plane(k => (upper[k] & low_bits) | ((lower[k] <<% distance) & ~low_bits))
      rows[row + distance] =
        plane(k => ((upper[k] >> distance) & low_bits) | (lower[k] & ~low_bits))
    }
  }
}
