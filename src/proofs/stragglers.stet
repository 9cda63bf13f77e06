part of stragglers

// How far a bit's game is from its piece's first.
spec fn distance_of(bit: Int) -> Int { bit % 32 * word_count + bit / 32 }

spec fn has_game(bits: u64, first: Int, sample: Sample, bit: Int) -> Bool {
  opaque
  has_bit(bits, bit) and sample.has(first + distance_of(bit))
}

spec fn in_bits(bits: u64, first: Int, sample: Sample) -> Int {
  opaque

  claim result >= 0 and (bits != 0 or result == 0)

  range_list(0, 64).count(bit => has_game(bits, first, sample, bit))
}

spec fn in_pieces(pieces: [Piece], sample: Sample) -> Int {
  pieces.sum(piece => in_bits(piece.bits, piece.first, sample))
}

proof fn lowest_bit_is_one_game(bits: u64, first: Int, sample: Sample) {
  require bits != 0
  claim in_bits(bits, first, sample)
    == in_bits(bits & (bits - 1), first, sample)
      + Int(sample.has(first + distance_of(bits.trailing_zeros())))

  (lowest, rest) = (bits.trailing_zeros(), bits & (bits - 1))
  prove lowest < 64 and has_bit(bits, lowest)
  prove every bit in 0..64 { has_bit(rest, bit) == (has_bit(bits, bit) and bit != lowest) }
  count_differs_at(
    range_list(0, 64),
    lowest,
    bit => has_game(bits, first, sample, bit),
    bit => has_game(rest, first, sample, bit),
  )
}

spec fn two_words(lanes: Plane, piece: Int) -> u64 {
  require 0 <= piece < 8

  u64(lanes[2 * piece]) | (u64(lanes[2 * piece + 1]) << 32)
}

// How many of a sample's games one piece of a plane has in the lanes below `end`.
spec fn in_piece_below(lanes: Plane, first: Int, sample: Sample, piece: Int, end: Int) -> Int {
  opaque

  require 0 <= piece < 8

  range_list(0, 64).count(bit => is_below(lanes, first, sample, piece, end, bit))
}

spec fn is_below(lanes: Plane, first: Int, sample: Sample, piece: Int, end: Int, bit: Int) -> Bool {
  require 0 <= piece < 8

  2 * piece + distance_of(bit) < end
    and has_game(two_words(lanes, piece), first + 2 * piece, sample, bit)
}

proof fn one_more_lane(lanes: Plane, first: Int, sample: Sample, piece: Int, lane: Int) {
  require 0 <= piece < 8, 0 <= lane < lane_count
  claim in_piece_below(lanes, first, sample, piece, lane + 1)
    == in_piece_below(lanes, first, sample, piece, lane)
      + Int(piece == lane % 16 / 2 and is_set(lanes, lane) and sample.has(first + lane))

  unfold in_piece_below(lanes, first, sample, piece, lane + 1)
  at = lane / 16 + 32 * (lane % 2)
  prove every bit in 0..64 {
    (2 * piece + distance_of(bit) == lane) == (bit == at and piece == lane % 16 / 2)
  }

  if piece == lane % 16 / 2 {
    words_side_by_side(lanes[2 * piece], lanes[2 * piece + 1], lane / 16)
  }

  count_differs_at(
    range_list(0, 64),
    at,
    bit => is_below(lanes, first, sample, piece, lane + 1, bit),
    bit => is_below(lanes, first, sample, piece, lane, bit),
  )
}

proof fn words_side_by_side(low: u32, high: u32, bit: Int) {
  require 0 <= bit < 32
  claim has_bit(u64(low) | (u64(high) << 32), bit) == has_bit32(low, bit)
  claim has_bit(u64(low) | (u64(high) << 32), bit + 32) == has_bit32(high, bit)
}

proof fn first_lanes_add_up(lanes: Plane, first: Int, sample: Sample, end: Int) {
  require 0 <= end <= lane_count
  decreases end
  claim range_list(0, end).count(lane => is_set(lanes, lane) and sample.has(first + lane))
    == range_list(0, 8).sum(piece => in_piece_below(lanes, first, sample, piece, end))

  if end == 0 {
    prove every piece in 0..8 { in_piece_below(lanes, first, sample, piece, 0) == 0 }
  } else {
    last = end - 1
    first_lanes_add_up(lanes, first, sample, last)
    prove every piece in 0..8 {
      in_piece_below(lanes, first, sample, piece, end)
        == in_piece_below(lanes, first, sample, piece, last)
          + Int(piece == last % 16 / 2 and is_set(lanes, last) and sample.has(first + last))
    } by {
      one_more_lane(lanes, first, sample, piece, last)
    }

    sum_differs_at(
      range_list(0, 8),
      last % 16 / 2,
      piece => in_piece_below(lanes, first, sample, piece, end),
      piece => in_piece_below(lanes, first, sample, piece, last),
    )
  }
}

proof fn pieces_add_up(lanes: Plane, first: Int, sample: Sample) {
  claim in_lanes(lanes, first, sample)
    == range_list(0, 8).sum(piece => in_bits(two_words(lanes, piece), first + 2 * piece, sample))

  first_lanes_add_up(lanes, first, sample, lane_count)
  prove every piece in 0..8 {
    in_piece_below(lanes, first, sample, piece, lane_count)
      == in_bits(two_words(lanes, piece), first + 2 * piece, sample)
  }

  unfold in_lanes(lanes, first, sample)
}
