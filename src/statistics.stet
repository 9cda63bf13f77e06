// Says what a count of games does and doesn't show.
import ./board { throws }

pub type Count = Int where it >= 0

// Returns the distance to the farther end of Wilson's 95% interval. Unlike the textbook margin, it
// isn't 0 just because every game so far went the same way.
pub fn margin_of(chance: F64, games: Count) -> F64 {
  spread = 1.96 * 1.96 / F64(games)
  center = (chance + spread / 2.0) / (1.0 + spread)
  half_width = (spread * chance * (1.0 - chance) + spread * spread / 4.0).sqrt() / (1.0 + spread)
  (center - chance).abs() + half_width
}

// Two plays on the games that both played. Those that both won or both lost don't tell them apart.
pub data Duel { games: Count, only_first: Count, only_second: Count }

// Returns how much more often the first play won, as a share of the games.
pub fn Duel.gap(self) -> F64 {
  require @games > 0

  F64(@only_first - @only_second) / F64(@games)
}

pub fn Duel.verdict(self) -> Verdict {
  claim result == verdict_on(@only_first, @only_second)

  judge(@only_first, @only_second)
}

pub type Verdict = ahead | behind | too_close

// The rule in README.md: a lead only counts if it's over four standard deviations.
pub spec fn verdict_on(ours: Int, theirs: Int) -> Verdict {
  opaque

  claim if ours == theirs >= 0 { result == :too_close }
  claim if result == :ahead { ours > theirs }
  claim if result == :behind { ours < theirs or ours < 0 }

  if (ours - theirs) * (ours - theirs) <= 16 * (ours + theirs) { return :too_close }
  if ours > theirs { :ahead } else { :behind }
}

// A lead has to be this many standard deviations. The usual two would be too few, since many pairs
// are compared, and again after every round. Luck gives four about once in 16,000 comparisons.
const deviations = 4

// Says whether one count is further from the other than tosses of a fair coin would explain.
pub fn judge(ours: Count, theirs: Count) -> Verdict {
  claim result == verdict_on(ours, theirs)
  claim (result == :too_close) == ((ours - theirs) * (ours - theirs) <= 16 * (ours + theirs))

  // It never favors the side that won less, or decides on a handful of games.
  claim if result == :ahead { ours > theirs + 16 }
  claim if result == :behind { theirs > ours + 16 }

  lead = i128(ours) - theirs
  if lead * lead <= (i128(ours) + theirs) * deviations * deviations { return :too_close }
  if lead > 0 { :ahead } else { :behind }
}

// The same rule for the race before the roll, whose wins are counted in 36ths of a game.
pub spec fn verdict_on_weighted(wins: Int, games: Int) -> Verdict {
  opaque

  losses = 36 * games - wins
  if (wins - losses) * (wins - losses) <= 16 * games * 36 * 36 { return :too_close }
  if wins > losses { :ahead } else { :behind }
}

pub fn judge_weighted(wins: i128, games: Count) -> Verdict {
  require 0 <= wins <= i128(games) * throws
  claim result == verdict_on_weighted(wins, games)

  // A whole number of wins is judged just as a play's is.
  claim if wins % 36 == 0 { result == verdict_on(wins / 36, games - wins / 36) }

  // It never favors the side that won less, or decides on a handful of games.
  claim if result == :ahead { wins > 18 * games and games > 16 }
  claim if result == :behind { wins < 18 * games and games > 16 }

  lead = 2 * wins - i128(games) * throws
  limit = i128(games) * deviations * deviations * throws * throws

  // A square that's too large for an i128 is far over the limit.
  if lead.checked_mul(lead) is some(square) and square <= limit { return :too_close }
  if lead > 0 { :ahead } else { :behind }
}
