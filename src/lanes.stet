// Finishes a batch of games side by side, one in each lane.
import masks
import ./board { Counts, Side, checkers, total }
import ./dice { Rolls, batch_size }
import ./policy { Step, is_legal_step }

// A set of a batch's games, with a bit for each lane.
pub type Games = u64

type Row = [u8; batch_size]

// One side's checkers in every game. There's a row for each entry of `Counts`.
type Boards { rows: [Row; 7] }
  claim every lane in 0..batch_size { total(column(@rows, lane)) == 15 }

inline fn column(rows: [Row; 7], lane: masks.Lane64) -> Counts {
  [
    rows[0][lane],
    rows[1][lane],
    rows[2][lane],
    rows[3][lane],
    rows[4][lane],
    rows[5][lane],
    rows[6][lane],
  ]
}

inline fn Boards.of(side: Side) -> Boards {
  claim every lane in 0..batch_size { column(result.rows, lane) == side.counts }

  var rows = [[u8(0); batch_size]; 7]
  for point in 0..7 { rows[point] = [side.counts[point]; batch_size] }
  Boards { rows }
}

inline fn Boards.finished(self) -> Games { masks.bitmask_x64(lane => @rows[0][lane] == checkers) }

// This is the only place where a simulated checker moves.
inline fn Boards.play_die(edit self, dice: [Step; batch_size]) {
  claim every lane in 0..batch_size {
    is_legal_step(column(old @rows, lane), column(@rows, lane), dice[lane])
  }

  for lane in 0..batch_size {
    invariant every done in 0..lane {
      is_legal_step(column(old @rows, done), column(@rows, done), dice[done])
    }

    invariant every left in lane..batch_size { column(@rows, left) == column(old @rows, left) }

    counts = policy.play(column(@rows, lane), dice[lane])
    for point in 0..7 { @rows[point][lane] = counts[point] }
  }
}

inline fn Boards.play_roll(edit self, rolls: Rolls) {
  var high = [Step(0); batch_size], low = copy high, doubled = copy high
  for lane in 0..batch_size {
    high[lane] = rolls.high[lane]
    low[lane] = rolls.low[lane]
    doubled[lane] = if high[lane] == low[lane] { high[lane] } else { 0 }
  }

  @play_die(high)
  @play_die(low)
  @play_die(doubled)
  @play_die(doubled)
}

// One of the player's turns. `open` is the games in which the opponent hasn't finished before it.
type Turn { rolls: Rolls, open: Games }

// Sets `wins[i]` to the games that the player wins from `positions[i]`. The opponent rolls first,
// and `throw` gives each turn's dice in order.
//
// The two sides never touch, and every position gets the same dice, so the opponent's half of the
// games is played only once.
pub simd fn finish_games(
  positions: [Side],
  opponent: Side,
  edit wins: [Games],
  throw: fn() -> Rolls,
) {
  require wins.size == positions.size, not opponent.has_finished()

  var turns = List<Turn>(), theirs = Boards.of(opponent)
  loop {
    theirs.play_roll(throw())
    open = ~theirs.finished()
    if open == 0 { break }
    turns.push(Turn { rolls: throw(), open })
  }

  for i, position in positions { wins[i] = games_won(position, turns) }
}

inline fn games_won(position: Side, turns: [Turn]) -> Games {
  var ours = Boards.of(position)
  var won = ours.finished()
  for turn in turns {
    if (turn.open & ~won) == 0 { break }
    ours.play_roll(turn.rolls)
    won |= ours.finished() & turn.open
  }

  won
}
