part of cups

spec fn first_mix(word: u32) -> u32 { (word ^ (word >> 16)) *% 0x85eb_ca6b }

spec fn second_mix(half: u32, salt: u32) -> u32 {
  salted = half +% salt
  (salted ^ (salted >> 13)) *% 0xc2b2_ae35
}

// The two dice that a hash gives, as a number below 36.
spec fn number_of(bits: u32) -> Int {
  opaque
  Int(times_36(fraction(bits)) >> 26)
}

proof fn number_is_share(bits: u32) {
  claim number_of(bits) == Int((bits ^ (bits >> 16)) & 0x1fff_ffff) * 36 / (1 << 29)
  claim 0 <= number_of(bits) < 36

  prove fraction(bits) == (bits ^ (bits >> 16)) & 0x1fff_ffff by bits
}

proof fn number_is_roll(word: u32, salt: u32) {
  spec number = number_of(second_mix(first_mix(word), salt))
  claim 0 <= number < 36
  claim hashed_roll(word, salt).high == max(number / 6, number % 6) + 1
  claim hashed_roll(word, salt).low == min(number / 6, number % 6) + 1

  number_is_share(second_mix(first_mix(word), salt))
}

// The number in the top six bits of one of a word's bytes.
spec fn number_at(word: u32, byte: Int) -> Int {
  opaque
  match byte {
    0 => Int((word >> 2) & 63)
    1 => Int((word >> 10) & 63)
    2 => Int((word >> 18) & 63)
    else => Int(word >> 26)
  }
}

// Says that only a word's lowest bytes have been filled.
spec fn has_bytes(word: u32, bytes: Int) -> Bool {
  opaque
  match bytes {
    0 => word == 0
    1 => word < 0x100
    2 => word < 0x1_0000
    3 => word < 0x100_0000
    else => true
  }
}

spec fn with_number(word: u32, bits: u32, byte: Int) -> u32 {
  opaque

  require 0 <= byte < 4
  claim if has_bytes(word, byte) {
    has_bytes(result, byte + 1)
      and number_at(result, byte) == number_of(bits)
      and every lower in 0..byte { number_at(result, lower) == number_at(word, lower) }
  } by {
    cases byte
  }

  word | ((times_36(fraction(bits)) >> (24 - 8 * byte)) & (0xff << (8 * byte)))
}

// A lane's number, once the rows have been transposed.
spec fn lane_number(rows: [Plane; 8], lane: Lane) -> Int {
  opaque
  Int(is_set(rows[2], lane))
    + 2 * Int(is_set(rows[3], lane))
    + 4 * Int(is_set(rows[4], lane))
    + 8 * Int(is_set(rows[5], lane))
    + 16 * Int(is_set(rows[6], lane))
    + 32 * Int(is_set(rows[7], lane))
}

// The same word of all eight rows.
spec data Column { r0: u32, r1: u32, r2: u32, r3: u32, r4: u32, r5: u32, r6: u32, r7: u32 }

spec fn column(rows: [Plane; 8], k: Int) -> Column {
  require 0 <= k < word_count

  Column {
    r0: rows[0][k],
    r1: rows[1][k],
    r2: rows[2][k],
    r3: rows[3][k],
    r4: rows[4][k],
    r5: rows[5][k],
    r6: rows[6][k],
    r7: rows[7][k],
  }
}

spec fn Column.row(self, row: Int) -> u32 {
  match row {
    0 => @r0
    1 => @r1
    2 => @r2
    3 => @r3
    4 => @r4
    5 => @r5
    6 => @r6
    else => @r7
  }
}

spec fn Column.number(self, bit: Int) -> Int {
  opaque

  require 0 <= bit < 32

  Int((@r2 >> bit) & 1)
    + 2 * Int((@r3 >> bit) & 1)
    + 4 * Int((@r4 >> bit) & 1)
    + 8 * Int((@r5 >> bit) & 1)
    + 16 * Int((@r6 >> bit) & 1)
    + 32 * Int((@r7 >> bit) & 1)
}

spec fn low_bits_of(distance: Int) -> u32 {
  if distance == 4 { 0x0f0f_0f0f } else if distance == 2 { 0x3333_3333 } else { 0x5555_5555 }
}

spec fn Column.swapped_row(self, row: Int, distance: Int) -> u32 {
  require distance is 1 | 2 | 4

  low = low_bits_of(distance)
  if row / distance % 2 == 0 {
    (@row(row) & low) | ((@row(row + distance) <<% distance) & ~low)
  } else {
    ((@row(row - distance) >> distance) & low) | (@row(row) & ~low)
  }
}

spec fn Column.swapped(self, distance: Int) -> Column {
  require distance is 1 | 2 | 4

  Column {
    r0: @swapped_row(0, distance),
    r1: @swapped_row(1, distance),
    r2: @swapped_row(2, distance),
    r3: @swapped_row(3, distance),
    r4: @swapped_row(4, distance),
    r5: @swapped_row(5, distance),
    r6: @swapped_row(6, distance),
    r7: @swapped_row(7, distance),
  }
}

proof fn three_swaps_transpose(words: Column, bit: Int) {
  require 0 <= bit < 32
  claim words.swapped(4).swapped(2).swapped(1).number(bit) == number_at(words.row(bit % 8), bit / 8)
}
