// Reads positions as the players type them.
import ./board { Side }

pub table Mistake | message: LogLine {
  not_six_counts  | "must be six counts, from the 1-point to the 6-point, such as 2,0,3,1,0,4"
  too_many        | "has more than fifteen checkers"
  game_over       | "has no checkers left, so the game is over"
}

pub fn parse_side(text: Str) -> Side {
  claim if succeeds { not result.has_finished() }

  counts = text.split(',').list()
  if counts.size != 6 { fail Mistake.not_six_counts }

  var points = [u8(0); 6]
  for i, digits in counts {
    count = digits.trim().parse_digits(10) else fail Mistake.not_six_counts
    points[i] = u8.of(count) else fail Mistake.too_many
  }

  side = Side.of(points) else fail Mistake.too_many
  if side.has_finished() { fail Mistake.game_over }
  side
}
