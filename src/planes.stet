// A plane has one bit for each of 512 lanes, so one vector instruction acts on 512 games. A small
// number in each lane takes a plane for each of its bits.
import masks

pub const lane_count = 512
pub const word_count = 16

pub type Lane = Int where 0 <= it < lane_count
pub type Word = Int where 0 <= it < word_count

// Lane n is bit `n / 16` of word `n % 16`.
pub type Plane = [u32; word_count]

pub const no_lanes: Plane = [0; word_count]
pub const all_lanes: Plane = [0xffff_ffff; word_count]

pub inline fn plane(word: fn(Word) -> u32) -> Plane {
  var words = [u32(0); word_count]
  for k in 0..word_count { words[k] = word(k) }
  words
}

pub inline fn has(lanes: Plane, lane: Lane) -> Bool {
  ((lanes[lane % word_count] >> (lane / word_count)) & 1) == 1
}

pub inline fn count(lanes: Plane) -> Size {
  var total: u32 = 0
  for k in 0..word_count { total += u32(lanes[k].count_ones()) }
  total
}

pub inline fn is_empty(lanes: Plane) -> Bool { masks.bitmask_x16(k => lanes[k] != 0) == 0 }

pub inline fn first_lanes(lanes: Size) -> Plane {
  require lanes <= lane_count

  plane(k => u32((1 << ((lanes + word_count - 1 - k) / word_count)) - 1))
}

// Takes each lane from `chosen` if it's in `lanes`, and otherwise from `rest`.
pub inline fn choose(lanes: Plane, chosen: Plane, rest: Plane) -> Plane {
  plane(k => (lanes[k] & chosen[k]) | (~lanes[k] & rest[k]))
}

const by_bit = [no_lanes, all_lanes]

// Returns the plane for one bit of a number that's the same in every lane.
pub inline fn of_bit(number: u8, bit: Int) -> Plane { by_bit[(number >> bit) & 1] }

// Returns the lanes in which `a` is less than `b`. The lowest bit's plane comes first.
pub inline fn less<bits>(a: [Plane; bits], b: [Plane; bits]) -> Plane {
  var lanes = no_lanes
  for bit in 0..bits {
    lanes = plane(k => (~a[bit][k] & b[bit][k]) | (lanes[k] & (~a[bit][k] | b[bit][k])))
  }

  lanes
}
