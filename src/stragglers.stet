// Collects games from many blocks, until there are enough to fill the lanes.
import ./cups { Game }
import ./games { Sample }
import ./planes { Plane, bit_in, is_set, lane_count, word_count }

part proofs/stragglers

// Two words of a plane, and the game at the lowest bit of the first.
data Piece { bits: u64, first: Game }

pub type Stragglers {
  pub readonly size: Size = 0,
  pieces: List<Piece> = [],
  listed: List<Game> = [],
}
  claim @size == @held(:every_game)

// How many of a sample's games are here. A game that was here twice would count twice.
pub spec fn Stragglers.held(self, sample: Sample) -> Int {
  opaque

  claim 0 <= result <= among(@listed, :every_game) + in_pieces(@pieces, :every_game)

  among(@listed, sample) + in_pieces(@pieces, sample)
}

pub spec fn among(games: [Game], sample: Sample) -> Int { games.count(game => sample.has(game)) }

// The same of some lanes of the block that starts with game `first`.
pub spec fn in_lanes(lanes: Plane, first: Int, sample: Sample) -> Int {
  opaque
  range_list(0, lane_count).count(lane => is_set(lanes, lane) and sample.has(first + lane))
}

pub fn Stragglers.new() -> Stragglers {
  claim every sample: Sample { result.held(sample) == 0 }

  Stragglers {}
}

// Adds some lanes of the block that starts with game `first`.
pub inline fn Stragglers.add(edit self, lanes: Plane, first: Game) {
  claim @size <= old @size + lane_count
  claim every sample: Sample {
    @held(sample) == (old self).held(sample) + in_lanes(lanes, first, sample)
  }

  count = planes.count(lanes)
  prove in_lanes(lanes, first, :every_game) == count
  if count == 0 { return }

  @size += count
  add_pieces(edit @pieces, lanes, first)
}

inline fn add_pieces(edit pieces: List<Piece>, lanes: Plane, first: Game) {
  claim every sample: Sample {
    in_pieces(pieces, sample) == in_pieces(old pieces, sample) + in_lanes(lanes, first, sample)
  } by {
    pieces_add_up(lanes, first, sample)
  }

  for i in 0..word_count / 2 {
    invariant every sample: Sample {
      in_pieces(pieces, sample)
        == in_pieces(old pieces, sample)
          + range_list(0, i).sum(done => in_bits(two_words(lanes, done), first + 2 * done, sample))
    }

    pieces.push(Piece {
      bits: u64(lanes[2 * i]) | (u64(lanes[2 * i + 1]) << 32),
      first: first + 2 * i,
    })
  }
}

// Moves as many games as will fit to the front of `games`, in no particular order.
pub simd fn Stragglers.take_some(edit self, edit games: [Game; lane_count]) -> Size {
  claim result == min(old @size, lane_count) and @size == old @size - result

  // No game is lost, repeated or made up.
  claim every sample: Sample {
    among(games[..result], sample) + @held(sample) == (old self).held(sample)
  }

  @list_pieces()
  count = min(@size, lane_count)
  @size -= count
  games[..count].copy_from(@listed[@size..])
  @listed.truncate(@size)
  count
}

// Each pass takes one game from every piece. Emptying one piece at a time would take a branch that
// can't be predicted.
inline fn Stragglers.list_pieces(edit self) {
  claim @pieces.is_empty() and @size == old @size and @listed.size == @size
  claim every sample: Sample { @held(sample) == (old self).held(sample) }

  edit pieces = @pieces[..]
  var left = drop_empty(edit pieces), listed = @listed.size
  @listed.grow_to(@size, 0)
  while left > 0 {
    invariant 0 <= left <= pieces.size and 0 <= listed <= @listed.size and @listed.size == @size
    invariant every i in 0..left { pieces[i].bits != 0 }
    invariant every sample: Sample {
      among(@listed[..listed], sample) + in_pieces(pieces[..left], sample)
        == (old self).held(sample)
    }

    decreases @listed.size - listed

    spec before = @listed
    kept = take_one_each(edit pieces[..left], edit @listed[listed..listed + left])
    prove @listed[..listed + left] == before[..listed] + @listed[listed..listed + left]
    (listed, left) = (listed + left, kept)
  }

  prove among(@listed[..listed], :every_game) == listed
  @pieces.clear()
}

// Moves the pieces that have games to the front, and returns how many there are.
inline fn drop_empty(edit pieces: [Piece]) -> Size {
  claim result <= pieces.size and every i in 0..result { pieces[i].bits != 0 }
  claim every sample: Sample {
    in_pieces(pieces[..result], sample) == in_pieces(old pieces, sample)
  }

  var kept: Size = 0
  for at in 0..pieces.size {
    piece = copy pieces[at]
    pieces[kept] = piece
    kept += Int(piece.bits != 0)
  }

  kept
}

// Lists one game from each piece, and then does as `drop_empty` does.
inline fn take_one_each(edit pieces: [Piece], edit games: [Game]) -> Size {
  require games.size == pieces.size
  proved require every piece in pieces { piece.bits != 0 }
  claim result <= pieces.size and every i in 0..result { pieces[i].bits != 0 }
  claim every sample: Sample {
    among(games, sample) + in_pieces(pieces[..result], sample) == in_pieces(old pieces, sample)
  }

  var kept: Size = 0
  for at in 0..pieces.size {
    invariant kept <= at and every i in 0..kept { pieces[i].bits != 0 }
    invariant every i in at..pieces.size { pieces[i] == (old pieces)[i] }
    invariant every sample: Sample {
      among(games[..at], sample) + in_pieces(pieces[..kept], sample)
        == in_pieces((old pieces)[..at], sample)
    }

    Piece { bits, first } = copy pieces[at]
    bit = bits.trailing_zeros()
    games[at] = first + bit % 32 * word_count + bit / 32

    rest = bits & (bits - 1)
    prove every sample: Sample {
      in_bits(bits, first, sample) == in_bits(rest, first, sample) + Int(sample.has(games[at]))
    } by {
      lowest_bit_is_one_game(bits, first, sample)
    }

    pieces[kept] = Piece { bits: rest, first }
    kept += Int(rest != 0)
  }

  kept
}
