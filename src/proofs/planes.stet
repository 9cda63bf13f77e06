part of planes

// With these, a proof about one lane of a circuit is a proof about Bools.
proof fn and_in_lane(a: u32, b: u32, lane: Lane) {
  about bit_in(a & b, lane)
  claim bit_in(a & b, lane) == (bit_in(a, lane) and bit_in(b, lane))
}

proof fn or_in_lane(a: u32, b: u32, lane: Lane) {
  about bit_in(a | b, lane)
  claim bit_in(a | b, lane) == (bit_in(a, lane) or bit_in(b, lane))
}

proof fn xor_in_lane(a: u32, b: u32, lane: Lane) {
  about bit_in(a ^ b, lane)
  claim bit_in(a ^ b, lane) == (bit_in(a, lane) != bit_in(b, lane))
}

proof fn not_in_lane(a: u32, lane: Lane) {
  about bit_in(~a, lane)
  claim bit_in(~a, lane) == not bit_in(a, lane)
}

proof fn constant_in_lane(word: u32, lane: Lane) {
  about bit_in(word, lane)
  claim if word == 0 { not bit_in(word, lane) }
  claim if word == 0xffff_ffff { bit_in(word, lane) }
}
