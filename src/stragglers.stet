// Collects games from many blocks, until there are enough to fill the lanes.
import ./cups { Game }
import ./planes { Plane, lane_count, word_count }

// Two words of a plane, and the game at the lowest bit of the first.
data Piece { bits: u64, first: Game }

pub type Stragglers {
  pub readonly size: Size = 0,
  pieces: List<Piece> = [],
  listed: List<Game> = [],
}

pub fn Stragglers.new() -> Stragglers { Stragglers {} }

// Adds some lanes of the block that starts with game `first`.
pub inline fn Stragglers.add(edit self, lanes: Plane, first: Game) {
  count = planes.count(lanes)
  if count == 0 { return }

  @size += count
  for k in 0..word_count by 2 {
    @pieces.push(Piece { bits: u64(lanes[k]) | (u64(lanes[k + 1]) << 32), first: first + k })
  }
}

// Moves as many games as will fit to the front of `games`, in no particular order.
pub simd fn Stragglers.take_some(edit self, edit games: [Game; lane_count]) -> Size {
  @list_pieces()
  count = min(@size, lane_count)
  @size -= count
  games[..count].copy_from(@listed[@size..])
  @listed.truncate(@size)
  count
}

// Each pass takes one game from every piece. Emptying one piece at a time would take a branch that
// can't be predicted.
inline fn Stragglers.list_pieces(edit self) {
  edit pieces = @pieces[..]
  var left = 0
  for i in 0..pieces.size {
    piece = copy pieces[i]
    pieces[left] = piece
    left += Int(piece.bits != 0)
  }

  var listed = @listed.size
  @listed.grow_to(@size, 0)
  while left > 0 {
    var kept = 0
    for i in 0..left {
      Piece { bits, first } = copy pieces[i]
      bit = bits.trailing_zeros()
      @listed[listed + i] = first + bit % 32 * word_count + bit / 32

      rest = bits & (bits - 1)
      pieces[kept] = Piece { bits: rest, first }
      kept += Int(rest != 0)
    }

    (listed, left) = (listed + left, kept)
  }

  @pieces.clear()
}
