// Keeps a play's results, and says what they do and don't show.
import ./dice { batch_size }
import ./lanes { Games }

pub type BatchCount = Int where 1 <= it <= batch_size

// Which games a play won. Game n has the same dice in every record, so any two can be compared
// game by game, for as long as both went on.
pub type Record { pub readonly games: Size, pub readonly wins: Size, batches: List<Games> }

pub fn Record.new() -> Record { Record { games: 0, wins: 0, batches: [] } }

// Adds the first `count` games of the next batch. Only a record's last batch may be partly used.
pub fn Record.add(edit self, won: Games, count: BatchCount) {
  require @games % batch_size == 0

  counted = won & first_games(count)
  @batches.push(counted)
  @games += count
  @wins += counted.count_ones()
}

fn first_games(count: BatchCount) -> Games { u64.max_value() >> (batch_size - count) }

pub fn Record.losses(self) -> Size { @games - @wins }

pub fn Record.chance(self) -> F64 {
  require @games > 0

  F64(@wins) / F64(@games)
}

// Returns the distance to the farther end of Wilson's 95% interval. Unlike the textbook margin, it
// isn't 0 just because every game so far went the same way.
pub fn Record.margin(self) -> F64 {
  chance = @chance()
  games = F64(@games)
  spread = 1.96 * 1.96 / games
  center = (chance + spread / 2.0) / (1.0 + spread)
  half_width = (spread * chance * (1.0 - chance) + spread * spread / 4.0).sqrt() / (1.0 + spread)
  (center - chance).abs() + half_width
}

// Two plays on the games that both played. Those that both won or both lost don't tell them apart.
pub data Duel { games: Size, only_first: Size, only_second: Size }

pub simd fn duel(first: Record, second: Record) -> Duel {
  games = min(first.games, second.games)
  var only_first = 0, only_second = 0
  for batch in 0..games.ceil_div(batch_size) {
    shared = first_games(min(games - batch * batch_size, batch_size))
    (a, b) = (first.batches[batch] & shared, second.batches[batch] & shared)
    only_first += (a & ~b).count_ones()
    only_second += (b & ~a).count_ones()
  }

  Duel { games, only_first, only_second }
}

// Returns how much more often the first play won, as a share of the games.
pub fn Duel.gap(self) -> F64 {
  require @games > 0

  F64(@only_first - @only_second) / F64(@games)
}

pub fn Duel.verdict(self) -> Verdict { judge(@only_first, @only_second) }

pub type Verdict = ahead | behind | too_close

// A lead has to be this many standard deviations. The usual two would be too few, since many pairs
// are compared, and again after every round. Luck gives four about once in 16,000 comparisons.
const deviations = 4

// Says whether one count is further from the other than tosses of a fair coin would explain.
pub fn judge(ours: Size, theirs: Size) -> Verdict {
  claim (result == :too_close) == ((ours - theirs) * (ours - theirs) <= 16 * (ours + theirs))

  // It never favors the side that won less, or decides on a handful of games.
  claim if result == :ahead { ours > theirs + 16 }
  claim if result == :behind { theirs > ours + 16 }

  lead = i128(ours) - theirs
  if lead * lead <= i128(ours + theirs) * deviations * deviations { return :too_close }
  if lead > 0 { :ahead } else { :behind }
}
