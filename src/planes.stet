// A plane has one bit for each of 512 lanes, so one vector instruction acts on 512 games. A small
// number in each lane takes a plane for each of its bits.
import masks

part proofs/planes

pub const lane_count = 512
pub const word_count = 16

pub type Lane = Int where 0 <= it < lane_count
pub type Word = Int where 0 <= it < word_count

// Lane n is bit `n / 16` of word `n % 16`.
pub type Plane = [u32; word_count]

pub const no_lanes: Plane = [0; word_count]
pub const all_lanes: Plane = [0xffff_ffff; word_count]

// A lane's bit in its word. Proofs only need to know how the bit operators act on it.
pub spec fn bit_in(word: u32, lane: Lane) -> Bool {
  opaque
  ((word >> (lane / word_count)) & 1) == 1
}

pub spec fn is_set(lanes: Plane, lane: Lane) -> Bool { bit_in(lanes[lane % word_count], lane) }

// One lane's number, given a plane for each of up to seven bits, from the lowest up.
pub spec fn value_in(digits: [Plane], lane: Lane) -> Int {
  opaque

  claim result >= 0

  Int(digits.size > 0 and is_set(digits[0], lane))
    + 2 * Int(digits.size > 1 and is_set(digits[1], lane))
    + 4 * Int(digits.size > 2 and is_set(digits[2], lane))
    + 8 * Int(digits.size > 3 and is_set(digits[3], lane))
    + 16 * Int(digits.size > 4 and is_set(digits[4], lane))
    + 32 * Int(digits.size > 5 and is_set(digits[5], lane))
    + 64 * Int(digits.size > 6 and is_set(digits[6], lane))
}

pub inline fn plane(word: fn(Word) -> u32) -> Plane {
  claim every k in 0..word_count { result[k] == word(k) }

  var words = [u32(0); word_count]
  for k in 0..word_count { words[k] = word(k) }
  words
}

pub inline fn has(lanes: Plane, lane: Lane) -> Bool {
  claim result == is_set(lanes, lane)

  ((lanes[lane % word_count] >> (lane / word_count)) & 1) == 1
}

pub inline fn both(a: Plane, b: Plane) -> Plane {
  claim every lane: Lane {
    is_set(result, lane) == (is_set(a, lane) and is_set(b, lane))
  }

  plane(k => a[k] & b[k])
}

pub inline fn either(a: Plane, b: Plane) -> Plane {
  claim every lane: Lane { is_set(result, lane) == (is_set(a, lane) or is_set(b, lane)) }

  plane(k => a[k] | b[k])
}

pub inline fn differing(a: Plane, b: Plane) -> Plane {
  claim every lane: Lane { is_set(result, lane) == (is_set(a, lane) != is_set(b, lane)) }

  plane(k => a[k] ^ b[k])
}

pub inline fn without(a: Plane, b: Plane) -> Plane {
  claim every lane: Lane {
    is_set(result, lane) == (is_set(a, lane) and not is_set(b, lane))
  }

  plane(k => a[k] & ~b[k])
}

pub inline fn outside(a: Plane) -> Plane {
  claim every lane: Lane { is_set(result, lane) == not is_set(a, lane) }

  plane(k => ~a[k])
}

pub spec fn size_of(lanes: Plane) -> Int {
  opaque

  claim result >= 0
  claim (result == 0) == every lane: Lane { not is_set(lanes, lane) }

  range_list(0, lane_count).count(lane => is_set(lanes, lane))
}

pub inline fn count(lanes: Plane) -> Size {
  claim result == size_of(lanes) by { words_add_up(lanes) }

  var total: u32 = 0
  for k in 0..word_count { total += u32(lanes[k].count_ones()) }

  total
}

pub inline fn is_empty(lanes: Plane) -> Bool {
  claim if result {
    every lane: Lane { not is_set(lanes, lane) }
  }

  masks.bitmask_x16(k => lanes[k] != 0) == 0
}

pub inline fn first_lanes(lanes: Size) -> Plane {
  require lanes <= lane_count
  claim every lane: Lane { is_set(result, lane) == (lane < lanes) }

  plane(k => u32((1 << ((lanes + word_count - 1 - k) / word_count)) - 1))
}

// Takes each lane from `chosen` if it's in `lanes`, and otherwise from `rest`.
pub inline fn choose(lanes: Plane, chosen: Plane, rest: Plane) -> Plane {
  claim every lane: Lane {
    is_set(result, lane)
      == if is_set(lanes, lane) { is_set(chosen, lane) } else { is_set(rest, lane) }
  }

  either(both(lanes, chosen), without(rest, lanes))
}

const by_bit = [no_lanes, all_lanes]

// Returns the plane for one bit of a number that's the same in every lane.
pub inline fn of_bit(number: u8, bit: Int) -> Plane {
  claim every lane: Lane { is_set(result, lane) == (((number >> bit) & 1) == 1) }

  by_bit[(number >> bit) & 1]
}

// Returns the lanes in which `a` is less than `b`. The lowest bit's plane comes first.
pub inline fn less<bits>(a: [Plane; bits], b: [Plane; bits]) -> Plane {
  claim every lane: Lane {
    is_set(result, lane) == (value_in(a, lane) < value_in(b, lane))
  }

  var lanes = no_lanes
  for bit in 0..bits {
    lanes = either(without(b[bit], a[bit]), without(lanes, without(a[bit], b[bit])))
  }

  lanes
}
