// Reads positions, rolls and plays, and writes plays, as the players do.
import ./board { Die, Move, Point, Roll, Side }

pub table ParseError | message: LogLine {
  not_six_counts     | "must be six counts, from the 1-point to the 6-point, such as 2,0,3,1,0,4"
  too_many           | "has more than fifteen checkers"
  game_over          | "has no checkers left, so the game is over"
  not_two_dice       | "must be two dice from 1 to 6, such as 6-5 or 65"
  not_moves          | "must be moves such as 6/2 4/off(2)"
}

pub fn parse_side(text: Str) -> Side {
  claim if succeeds { not result.has_finished() }

  counts = text.split(',').list()
  if counts.size != 6 { fail ParseError.not_six_counts }

  var points = [u8(0); 6]
  for i, digits in counts {
    count = digits.trim().parse_digits(10) else fail ParseError.not_six_counts
    points[i] = u8.of(count) else fail ParseError.too_many
  }

  side = Side.of(points) else fail ParseError.too_many
  if side.has_finished() { fail ParseError.game_over }
  side
}

pub fn parse_roll(text: Str) -> Roll {
  match text.bytes {
    [first, '-', second] | [first, second] => Roll.of(parse_die(first), parse_die(second))
    else => fail ParseError.not_two_dice
  }
}

fn parse_die(digit: u8) -> Die {
  if digit is not '1'..='6' { fail ParseError.not_two_dice }
  digit - '0'
}

// Reads a play such as "6/1 4/off(2)". It doesn't say which dice were used, so each move is given
// the die that goes exactly that far.
pub fn parse_play(text: Str) -> List<Move> {
  var moves = List<Move>()
  for word in text.split(' ') {
    match word.bytes {
      [] => continue
      [.., '(', times, ')'] if times is '2'..='4' => {
        moves.grow_by(times - '0', parse_move(word.bytes[..word.size - 3]))
      }
      else => moves.push(parse_move(word))
    }
  }

  if moves.is_empty() { fail ParseError.not_moves }
  moves
}

fn parse_move(word: [u8]) -> Move {
  (from, to) = match word {
    [start, '/', 'o', 'f', 'f'] => (parse_point(start), u8(0))
    [start, '/', end] => (parse_point(start), u8(parse_point(end)))
    else => fail ParseError.not_moves
  }

  if to >= from { fail ParseError.not_moves }
  Move { from, die: from - to }
}

fn parse_point(digit: u8) -> Point {
  if digit is not '1'..='6' { fail ParseError.not_moves }
  digit - '0'
}

// Writes a play such as "6/2 4/off(3)", where the 3 says how often that move is made.
pub fn play_text(moves: [Move]) -> Text {
  var words = List<Text>()
  for same in moves.chunks_by(move => (move.from, move.to())) {
    move = same[0]
    to: Text = if move.to() == 0 { "off" } else { "{move.to()}" }
    times: Text = if same.size > 1 { "({same.size})" } else { "" }
    words.push("{move.from}/{to}{times}")
  }

  words.join(" ")
}
