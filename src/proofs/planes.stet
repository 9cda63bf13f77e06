part of planes

// With these, a proof about one lane of a circuit is a proof about Bools.
proof fn and_in_lane(a: u32, b: u32, lane: Lane) {
  about bit_in(a & b, lane)
  claim bit_in(a & b, lane) == (bit_in(a, lane) and bit_in(b, lane))
}

proof fn or_in_lane(a: u32, b: u32, lane: Lane) {
  about bit_in(a | b, lane)
  claim bit_in(a | b, lane) == (bit_in(a, lane) or bit_in(b, lane))
}

proof fn xor_in_lane(a: u32, b: u32, lane: Lane) {
  about bit_in(a ^ b, lane)
  claim bit_in(a ^ b, lane) == (bit_in(a, lane) != bit_in(b, lane))
}

proof fn not_in_lane(a: u32, lane: Lane) {
  about bit_in(~a, lane)
  claim bit_in(~a, lane) == not bit_in(a, lane)
}

proof fn constant_in_lane(word: u32, lane: Lane) {
  about bit_in(word, lane)
  claim if word == 0 { not bit_in(word, lane) }
  claim if word == 0xffff_ffff { bit_in(word, lane) }
}

spec fn ones_below(word: u32, bits: Int) -> Int {
  require 0 <= bits <= 32

  if bits == 0 { 0 } else { ones_below(word, bits - 1) + Int((word >> (bits - 1)) & 1) }
}

proof fn ones_are_bits(word: u32) { claim word.count_ones() == ones_below(word, 32) }

// How many of the lanes below `end` are set in word `k`.
spec fn set_below(lanes: Plane, k: Int, end: Int) -> Int {
  require 0 <= k < word_count, 0 <= end <= lane_count

  ones_below(lanes[k], (end + word_count - 1 - k) / word_count)
}

proof fn lanes_add_up(lanes: Plane, end: Int) {
  require 0 <= end <= lane_count
  decreases end
  claim range_list(0, end).count(lane => is_set(lanes, lane))
    == range_list(0, word_count).sum(k => set_below(lanes, k, end))

  if end > 0 {
    last = end - 1
    lanes_add_up(lanes, last)
    sum_differs_at(
      range_list(0, word_count),
      last % word_count,
      k => set_below(lanes, k, end),
      k => set_below(lanes, k, last),
    )
  }
}

proof fn words_add_up(lanes: Plane) {
  claim size_of(lanes) == range_list(0, word_count).sum(k => lanes[k].count_ones())

  lanes_add_up(lanes, lane_count)
  prove every k in 0..word_count { set_below(lanes, k, lane_count) == lanes[k].count_ones() } by {
    ones_are_bits(lanes[k])
  }
}
