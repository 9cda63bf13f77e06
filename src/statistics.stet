// Says what a count of games does and doesn't show.
import ./board { throws }

pub type Count = Int where it >= 0

// The part of some games that one side won. The wins before the roll are an average over the 36
// throws, so a share counts in 36ths of a game, and nothing is rounded.
pub data Share { won_36ths: i128, games: Count } where 0 <= won_36ths <= i128(games) * throws

pub fn Share.of(wins: Count, games: Count) -> Share {
  Share { won_36ths: i128(wins) * throws, games }
}

pub fn Share.all_36ths(self) -> i128 { i128(@games) * throws }

// Returns the other side's share of the same games.
pub fn Share.rest(self) -> Share {
  Share { won_36ths: @all_36ths() - @won_36ths, games: @games }
}

pub fn Share.chance(self) -> F64 {
  require @games > 0

  F64(@won_36ths) / F64(@all_36ths())
}

// Returns the distance to the farther end of Wilson's 95% interval. Unlike the textbook margin, it
// isn't 0 just because every game so far went the same way.
pub fn Share.margin(self) -> F64 {
  chance = @chance()
  spread = 1.96 * 1.96 / F64(@games)
  center = (chance + spread / 2.0) / (1.0 + spread)
  half_width = (spread * chance * (1.0 - chance) + spread * spread / 4.0).sqrt() / (1.0 + spread)
  (center - chance).abs() + half_width
}

// Says whether the games show this side to be ahead of the other.
pub fn Share.verdict(self) -> Verdict {
  spec won = @won_36ths
  claim result == verdict_on_weighted(won, @games)

  // A whole number of wins is judged just as two plays are.
  claim if won % 36 == 0 { result == verdict_on(won / 36, @games - won / 36) }

  // It never favors the side that won less, or decides on a handful of games.
  claim if result == :ahead { won > 18 * @games and @games > 16 }
  claim if result == :behind { won < 18 * @games and @games > 16 }

  judge(@won_36ths, @rest().won_36ths)
}

// Two plays on the games that both played. Those that both won or both lost don't tell them apart.
pub data Duel { games: Count, only_first: Count, only_second: Count }

// Returns how much more often the first play won, as a share of the games.
pub fn Duel.gap(self) -> F64 {
  require @games > 0

  F64(@only_first - @only_second) / F64(@games)
}

// Says whether the games show the first play to be ahead of the second.
pub fn Duel.verdict(self) -> Verdict {
  spec ours = @only_first
  spec theirs = @only_second
  claim result == verdict_on(ours, theirs)
  claim (result == :too_close) == ((ours - theirs) * (ours - theirs) <= 16 * (ours + theirs))

  // It never favors the play that won less, or decides on a handful of games.
  claim if result == :ahead { ours > theirs + 16 }
  claim if result == :behind { theirs > ours + 16 }

  judge(i128(@only_first) * throws, i128(@only_second) * throws)
}

pub type Verdict = ahead | behind | too_close

// The rule in README.md: a lead only counts if it's over four standard deviations.
pub spec fn verdict_on(ours: Int, theirs: Int) -> Verdict {
  opaque

  claim if ours == theirs >= 0 { result == :too_close }
  claim if result == :ahead { ours > theirs }
  claim if result == :behind { ours < theirs or ours < 0 }

  if (ours - theirs) * (ours - theirs) <= 16 * (ours + theirs) { return :too_close }
  if ours > theirs { :ahead } else { :behind }
}

// The same rule for the race before the roll, whose wins are counted in 36ths of a game.
pub spec fn verdict_on_weighted(wins: Int, games: Int) -> Verdict {
  opaque

  losses = 36 * games - wins
  if (wins - losses) * (wins - losses) <= 16 * games * 36 * 36 { return :too_close }
  if wins > losses { :ahead } else { :behind }
}

// A lead has to be this many standard deviations. The usual two would be too few, since many pairs
// are compared, and again after every round. Luck gives four about once in 16,000 comparisons.
const deviations = 4

// Says whether one count of wins is further from the other than tosses of a fair coin would
// explain. Both are in 36ths of a game.
fn judge(ours: i128, theirs: i128) -> Verdict {
  lead = ours - theirs
  limit = (ours + theirs) * throws * deviations * deviations

  // A square that's too large for an i128 is far over the limit.
  if lead.checked_mul(lead) is some(square) and square <= limit { return :too_close }
  if lead > 0 { :ahead } else { :behind }
}
