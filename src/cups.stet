// Throws one side's dice in 512 lanes at once.
//
// Games are numbered from 0, and come in batches of 64. Each batch has a generator, which gives a
// key for each turn, and a game's roll is a hash of that key and its place in the batch. So the
// dice depend only on the seed and the game's number, and every play gets the same ones.
import random
import ./board { Roll }
import ./games { Dice, Generator, generator_of, hashed_roll, scramble }
import ./planes {
  Lane, Plane, Word, both, differing, either, is_set, lane_count, no_lanes, plane, without,
  word_count,
}

part proofs/cups

pub const batch_size = 64

pub type Game = Int where it >= 0

// The opponent rolls first.
pub type Seat = opponent | player

// One turn's roll in each lane. A die is a number of three bits, from 0 for a 1 to 5 for a 6.
pub data Rolls { first: [Plane; 3], second: [Plane; 3] }

pub spec fn die_in(die: [Plane; 3], lane: Lane) -> Int { 1 + planes.value_in(die, lane) }

pub spec fn Rolls.is_valid(self) -> Bool {
  opaque
  every lane: Lane { die_in(@first, lane) <= 6 and die_in(@second, lane) <= 6 }
}

pub spec fn Rolls.shows(self, lane: Lane, roll: Roll) -> Bool {
  (first, second) = (die_in(@first, lane), die_in(@second, lane))
  max(first, second) == roll.high and min(first, second) == roll.low
}

// Which of a seed's games is in each lane.
pub spec data Lineup { seed: u64, games: List<Int> }

pub spec fn Lineup.game(self, lane: Lane) -> Int {
  opaque
  @games.get(lane) else 0
}

pub spec fn Lineup.dice(self, lane: Lane, seat: Seat) -> Dice {
  Dice { seed: @seed, game: @game(lane), seat }
}

// Whose dice are in some cups, and how many turns each side has had.
pub spec data Progress { lineup: Lineup, opponent: Int = 0, player: Int = 0 }

pub spec fn Progress.turns(self, seat: Seat) -> Int {
  if seat == :player { @player } else { @opponent }
}

pub spec fn Progress.after_turn(self, seat: Seat) -> Progress {
  Progress {
    lineup: @lineup,
    opponent: @opponent + Int(seat == :opponent),
    player: @player + Int(seat == :player),
  }
}

pub trait Cups {
  spec progress(self) -> Progress

  // Returns the rolls of this side's next turn.
  throw(edit self, seat: Seat) -> Rolls
    claim result.is_valid()
    claim @progress() == (old self).progress().after_turn(seat)
    claim every lane: Lane {
      result.shows(
        lane,
        @progress().lineup.dice(lane, seat).roll((old self).progress().turns(seat)),
      )
    }
}

// Several `random.Rng`s, laid out so that they can be stepped together.
type Generators<n> { a: [u64; n], b: [u64; n], c: [u64; n], d: [u64; n] }

spec fn Generators.at<n>(self, i: Int) -> Generator {
  opaque

  require 0 <= i < n

  Generator { a: @a[i], b: @b[i], c: @c[i], d: @d[i] }
}

inline fn Generators.blank<n>() -> Generators<n> {
  Generators { a: [0; n], b: [0; n], c: [0; n], d: [0; n] }
}

// Each side has generators of its own, and uses every other key.
inline fn seed_both<n>(edit by_seat: [Generators<n>; 2], seed: u64, batch: fn(Int) -> Int) {
  claim every i in 0..n {
    if batch(i) >= 0 {
      by_seat[0].at(i) == generator_of(seed, batch(i))
        and by_seat[1].at(i) == generator_of(seed, batch(i)).stepped()
    }
  }

  for i in 0..n {
    invariant every done in 0..i {
      if batch(done) >= 0 {
        by_seat[0].at(done) == generator_of(seed, batch(done))
          and by_seat[1].at(done) == generator_of(seed, batch(done))
      }
    }

    (a, b, c, d) = random.stream(seed, batch(i)).stand_in()
    by_seat[0].put(i, a, b, c, d)
    by_seat[1].put(i, a, b, c, d)
  }

  spec seeded = by_seat
  for i in 0..n {
    invariant every j in 0..n {
      by_seat[1].at(j) == if j < i { seeded[1].at(j).stepped() } else { seeded[1].at(j) }
    }

    by_seat[1].step(i)
  }
}

inline fn Generators.put<n>(edit self, i: Int, a: u64, b: u64, c: u64, d: u64) {
  claim every j in 0..n {
    @at(j) == if j == i { Generator { a, b, c, d } } else { (old self).at(j) }
  }

  (@a[i], @b[i], @c[i], @d[i]) = (a, b, c, d)
}

inline fn Generators.key<n>(self, i: Int) -> u64 {
  proved require 0 <= i < n
  claim result == @at(i).key()

  (@b[i] *% 5).rotate_left(7) *% 9
}

inline fn Generators.step<n>(edit self, i: Int) {
  claim every j in 0..n {
    @at(j) == if j == i { (old self).at(j).stepped() } else { (old self).at(j) }
  }

  (a, b, c, d) = (@a[i], @b[i], @c[i], @d[i])
  @put(i, a ^ d ^ b, b ^ c ^ a, c ^ a ^ (b <<% 17), (d ^ b).rotate_left(45))
}

// The two halves of each generator's key.
type Keys<n> { starts: [u32; n], salts: [u32; n] }

spec fn Keys.has<n>(self, i: Int, key: u64) -> Bool {
  0 <= i < n and @starts[i] == u32.wrap(key) and @salts[i] == u32.wrap(key >> 32)
}

inline fn Generators.next_keys<n>(edit self) -> Keys<n> {
  claim every i in 0..n {
    result.has(i, (old self).at(i).key()) and @at(i) == (old self).at(i).stepped().stepped()
  }

  var starts = [u32(0); n], salts = [u32(0); n]
  for i in 0..n {
    invariant every j in 0..n {
      @at(j) == if j < i { (old self).at(j).stepped().stepped() } else { (old self).at(j) }
    }

    key = @key(i)
    @step(i)
    @step(i)
    (starts[i], salts[i]) = (u32.wrap(key), u32.wrap(key >> 32))
  }

  Keys { starts, salts }
}

pub const batches_per_block = lane_count / batch_size

// The dice of 512 games in a row.
pub type BlockCups {
  by_seat: [Generators<batches_per_block>; 2],
  first_batch: ProofOnly<Game>,
  so_far: ProofOnly<Progress>,
}
  claim @so_far.opponent >= 0 and @so_far.player >= 0
  claim every lane: Lane {
    @so_far.lineup.game(lane) == batch_size * @first_batch + lane
  }
  claim every i in 0..batches_per_block {
    start = generator_of(@so_far.lineup.seed, @first_batch + i)
    @by_seat[0].at(i) == start.after(2 * @so_far.opponent)
      and @by_seat[1].at(i) == start.after(2 * @so_far.player + 1)
  }

pub spec fn block_lineup(seed: u64, first: Int) -> Lineup {
  opaque

  claim result.seed == seed
  claim every lane: Lane { result.game(lane) == first + lane }

  Lineup { seed, games: range_list(first, first + lane_count) }
}

pub inline fn BlockCups.new(seed: u64, first_batch: Game) -> BlockCups {
  claim result.progress() == Progress { lineup: block_lineup(seed, batch_size * first_batch) }

  var by_seat = [Generators.blank<batches_per_block>(); 2]
  seed_both(edit by_seat, seed, i => first_batch + i)
  BlockCups {
    by_seat,
    first_batch: proof_only(first_batch),
    so_far: proof_only(Progress { lineup: block_lineup(seed, batch_size * first_batch) }),
  }
}

pub BlockCups is Cups {
  spec fn progress(self) -> Progress { @so_far }

  inline fn throw(edit self, seat: Seat) -> Rolls {
    spec turn = @so_far.turns(seat)
    keys = @by_seat[Int(seat)].next_keys()
    @so_far = proof_only(@so_far.after_turn(seat))
    rolls = block_rolls(keys)
    prove every lane: Lane {
      rolls.shows(lane, @so_far.lineup.dice(lane, seat).roll(turn))
    } by {
      dice = @so_far.lineup.dice(lane, seat)
      prove dice.game.floor_div(64) == @first_batch + lane / 64
        and dice.game.floor_mod(64) == lane % 64
      prove keys.has(lane / 64, dice.generator(turn).key())
      unfold dice.roll(turn)
    }

    rolls
  }
}

simd fn block_rolls(keys: Keys<batches_per_block>) -> Rolls {
  claim every lane: Lane {
    result.shows(
      lane,
      hashed_roll(
        keys.starts[lane / batch_size] +% offset(lane % batch_size),
        keys.salts[lane / batch_size],
      ),
    )
  }

  rolls_of(
    (bit, k) => keys.starts[bit * word_count / batch_size]
      +% offset((bit * word_count + k) % batch_size),
    (bit, _) => keys.salts[bit * word_count / batch_size],
  )
}

// The dice of any 512 games. They cost about three times as much, since no two share a key.
pub type ScatteredCups {
  offsets: [u32; lane_count],
  by_seat: [Generators<lane_count>; 2],
  so_far: ProofOnly<Progress>,
}
  claim @so_far.opponent >= 0 and @so_far.player >= 0
  claim every lane: Lane {
    game = @so_far.lineup.game(lane)
    start = generator_of(@so_far.lineup.seed, game.floor_div(64))
    @offsets[lane] == offset(game.floor_mod(64))
      and @by_seat[0].at(lane) == start.after(2 * @so_far.opponent)
      and @by_seat[1].at(lane) == start.after(2 * @so_far.player + 1)
  }

// Starts the dice of these games, one for each lane.
pub simd fn ScatteredCups.new(seed: u64, games: [Game; lane_count]) -> ScatteredCups {
  claim result.progress() == Progress { lineup: Lineup { seed, games } }

  var by_seat = [Generators.blank<lane_count>(); 2], offsets = [u32(0); lane_count]
  seed_both(edit by_seat, seed, lane => games[lane] / batch_size)
  for lane in 0..lane_count { offsets[lane] = offset(games[lane] % batch_size) }
  ScatteredCups {
    offsets,
    by_seat,
    so_far: proof_only(Progress { lineup: Lineup { seed, games } }),
  }
}

pub ScatteredCups is Cups {
  spec fn progress(self) -> Progress { @so_far }

  simd fn throw(edit self, seat: Seat) -> Rolls {
    keys = @by_seat[Int(seat)].next_keys()
    @so_far = proof_only(@so_far.after_turn(seat))
    scattered_rolls(keys, @offsets)
  }
}

inline fn scattered_rolls(keys: Keys<lane_count>, offsets: [u32; lane_count]) -> Rolls {
  claim every lane: Lane {
    result.shows(lane, hashed_roll(keys.starts[lane] +% offsets[lane], keys.salts[lane]))
  }

  rolls_of(
    (bit, k) => keys.starts[bit * word_count + k] +% offsets[bit * word_count + k],
    (bit, k) => keys.salts[bit * word_count + k],
  )
}

inline fn offset(place_in_batch: Int) -> u32 { u32(place_in_batch) *% 0x9e37_79b9 }

type Bit = Int where 0 <= it < 32
type Row = Int where 0 <= it < 8

// This is MurmurHash3's finalizer with a salt added halfway, up to its last step. Each step can be
// undone, so a uniform word gives a uniform result. Multiplying is slow to finish, so each step is
// done for eight vectors before the next.
inline fn hashes(word: fn(Row, Word) -> u32, salt: fn(Row, Word) -> u32) -> [[u32; word_count]; 8] {
  claim every i in 0..8 {
    every k in 0..word_count {
      result[i][k] == second_mix(first_mix(word(i, k)), salt(i, k))
    }
  }

  var bits = [[u32(0); word_count]; 8]
  for i in 0..8 {
    invariant every done in 0..i {
      every k in 0..word_count { bits[done][k] == first_mix(word(done, k)) }
    }

    words = plane(k => word(i, k))
    bits[i] = plane(k => (words[k] ^ (words[k] >> 16)) *% 0x85eb_ca6b)
  }

  spec halfway = bits
  for i in 0..8 {
    invariant every left in i..8 { bits[left] == halfway[left] }
    invariant every done in 0..i {
      every k in 0..word_count { bits[done][k] == second_mix(halfway[done][k], salt(done, k)) }
    }

    (half, salts) = (bits[i], plane(k => salt(i, k)))
    bits[i] = plane(k => {
      salted = half[k] +% salts[k]
      (salted ^ (salted >> 13)) *% 0xc2b2_ae35
    })
  }

  bits
}

const fraction_mask: u32 = (1 << 29) - 1

// Does the hash's last step, and keeps 29 bits. In this order, those take one instruction.
inline fn fraction(bits: u32) -> u32 { (bits & fraction_mask) ^ (bits >> 16) }

// Multiplies a fraction of 29 bits by 36. The whole part, which is the two dice as digits in base
// 6, ends up in the top six bits.
inline fn times_36(part: u32) -> u32 { part * 4 + part / 2 }

// `word` and `salt` give what's hashed for the lane at a certain bit of a certain word.
inline fn rolls_of(word: fn(Bit, Word) -> u32, salt: fn(Bit, Word) -> u32) -> Rolls {
  claim every lane: Lane {
    result.shows(
      lane,
      hashed_roll(
        word(lane / word_count, lane % word_count),
        salt(lane / word_count, lane % word_count),
      ),
    )
  }

  // Each lane gets a byte, and transposing eight rows of those gives a plane for each of its bits.
  var rows = [no_lanes; 8]
  for byte in 0..4 {
    invariant every row in 0..8 {
      every k in 0..word_count { has_bytes(rows[row][k], byte) }
    }

    invariant every bit in 0..8 * byte {
      every k in 0..word_count {
        number_at(rows[bit % 8][k], bit / 8)
          == number_of(second_mix(first_mix(word(bit, k)), salt(bit, k)))
      }
    }

    add_bytes(
      edit rows,
      hashes((row, k) => word(8 * byte + row, k), (row, k) => salt(8 * byte + row, k)),
      byte,
    )
  }

  spec bytes = rows
  transpose(edit rows)
  rolls = digits_of(rows)
  prove every lane: Lane {
    rolls.shows(
      lane,
      hashed_roll(
        word(lane / word_count, lane % word_count),
        salt(lane / word_count, lane % word_count),
      ),
    )
  } by {
    (bit, k) = (lane / word_count, lane % word_count)
    number_is_roll(word(bit, k), salt(bit, k))
  }

  rolls
}

// Puts the number from each hash in one byte of its word.
inline fn add_bytes(edit rows: [Plane; 8], bits: [[u32; word_count]; 8], byte: Int) {
  proved require 0 <= byte < 4
  claim every row in 0..8 {
    every k in 0..word_count {
      rows[row][k] == with_number((old rows)[row][k], bits[row][k], byte)
    }
  }

  for row in 0..8 {
    was = copy rows[row]
    rows[row] = plane(
      k => was[k] | ((times_36(fraction(bits[row][k])) >> (24 - 8 * byte)) & (0xff << (8 * byte)))
    )
  }
}

inline fn transpose(edit rows: [Plane; 8]) {
  claim every lane: Lane {
    lane_number(rows, lane)
      == number_at((old rows)[lane / word_count % 8][lane % word_count], lane / word_count / 8)
  }

  swap_bits<4>(edit rows, 0x0f0f_0f0f)
  swap_bits<2>(edit rows, 0x3333_3333)
  swap_bits<1>(edit rows, 0x5555_5555)
  prove every lane: Lane {
    lane_number(rows, lane)
      == number_at((old rows)[lane / word_count % 8][lane % word_count], lane / word_count / 8)
  } by {
    k = lane % word_count
    three_swaps_transpose(column(old rows, k), lane / word_count)
    prove lane_number(rows, lane) == column(rows, k).number(lane / word_count)
  }
}

// The number is in rows 2 to 7. Dividing it by 6 is long division by 3 of all but its lowest bit.
inline fn digits_of(rows: [Plane; 8]) -> Rolls {
  claim every lane: Lane {
    if lane_number(rows, lane) < 36 {
      6 * (die_in(result.first, lane) - 1) + die_in(result.second, lane) - 1
          == lane_number(rows, lane)
        and die_in(result.second, lane) <= 6
    }
  }

  var first = [no_lanes; 3], ones = rows[6], twos = rows[7]
  for bit in reverse 0..3 {
    (next, had_one, had_two) = (rows[bit + 3], ones, twos)
    first[bit] = either(had_two, both(had_one, next))
    ones = without(differing(had_two, next), had_one)
    twos = either(without(had_one, next), both(had_two, next))
  }

  Rolls { first, second: [rows[2], ones, twos] }
}

// One of the three stages of transposing 8 by 8 bits.
inline fn swap_bits<distance>(edit rows: [Plane; 8], low_bits: u32) {
  proved require low_bits == low_bits_of(distance)
  claim every k in 0..word_count { column(rows, k) == column(old rows, k).swapped(distance) }

  for row in 0..8 {
    if (row & distance) == 0 {
      (upper, lower) = (rows[row], rows[row + distance])
      rows[row] = plane(k => (upper[k] & low_bits) | ((lower[k] <<% distance) & ~low_bits))
      rows[row + distance] =
        plane(k => ((upper[k] >> distance) & low_bits) | (lower[k] & ~low_bits))
    }
  }
}
