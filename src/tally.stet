// Counts the plays' results.
import ./cups { Seat }
import ./planes { Lane, Plane, both, either, is_set, lane_count, no_lanes, without }
import ./statistics { Count, Duel, Share, Verdict, verdict_on }

part proofs/tally

// How some plays did on the same games. It only keeps counts, so its size doesn't depend on how
// many games there were.
pub type Tally {
  pub readonly plays: Size,
  all_won: Count,

  // For each pair, out of the other games. `pair_at` says where. It's empty until two plays differ.
  both_won: List<Count>,
}
  claim @both_won.is_empty() or @both_won.size == triangle(@plays)

// How many games both of two plays won. A play is paired with itself too, which counts its wins.
pub spec fn Tally.together(self, a: Int, b: Int) -> Int {
  opaque
  @all_won + (@both_won.get(place_of(a, b)) else 0)
}

// How many of the `counted` lanes are in both `a` and `b`.
pub spec fn shared_lanes(a: Plane, b: Plane, counted: Plane) -> Int {
  opaque
  range_list(0, lane_count)
    .count(lane => is_set(a, lane) and is_set(b, lane) and is_set(counted, lane))
}

fn pair_at(a: Size, b: Size) -> Size {
  claim result == place_of(a, b)

  max(a, b) * (max(a, b) + 1) / 2 + min(a, b)
}

pub fn Tally.new(plays: Size) -> Tally {
  claim result.plays == plays
  claim every a in 0..plays {
    every b in 0..plays { result.together(a, b) == 0 }
  }

  Tally { plays, all_won: 0, both_won: [] }
}

// Adds the games in `counted`. `wins` has those that each play won.
pub simd fn Tally.add(edit self, wins: [Plane], counted: Plane) {
  require wins.size == @plays
  claim @plays == old @plays
  claim every a in 0..@plays {
    every b in 0..@plays {
      @together(a, b) == (old self).together(a, b) + shared_lanes(wins[a], wins[b], counted)
    }
  }

  var by_all = counted, by_any = no_lanes
  for at, won in wins {
    invariant every lane: Lane {
      is_set(by_all, lane) == (is_set(counted, lane) and every i in 0..at { is_set(wins[i], lane) })
    }

    by_all = both(by_all, won)
    by_any = either(by_any, won)
  }

  @all_won += planes.count(by_all)
  split = both(without(by_any, by_all), counted)
  prove every a in 0..@plays {
    every b in 0..@plays {
      shared_lanes(wins[a], wins[b], counted)
        == planes.size_of(by_all) + shared_lanes(wins[a], wins[b], split)
    }
  } by {
    shared_lanes_split(wins[a], wins[b], counted, by_all, split)
  }

  if planes.is_empty(split) { return }

  @both_won.grow_to(pair_at(@plays, 0), 0)
  add_pairs(edit @both_won, wins, split)
}

inline fn add_pairs(edit counts: [Count], wins: [Plane], lanes: Plane) {
  proved require counts.size == triangle(wins.size)
  claim has_added(counts, old counts, wins, lanes, counts.size)

  for a, won in wins {
    invariant has_added(counts, old counts, wins, lanes, triangle(a))

    for b, other in wins[..a + 1] {
      invariant has_added(counts, old counts, wins, lanes, triangle(a) + b)

      spec before = counts
      shared = both(both(won, other), lanes)
      prove planes.size_of(shared)
        == shared_lanes(won, other, lanes)
        == shared_lanes(other, won, lanes)
      counts[pair_at(a, b)] += planes.count(shared)
      proof one_more_pair(counts, before, old counts, wins, lanes, a, b)
    }
  }
}

// Adds games that one seat won from every position.
pub fn Tally.add_won_by(edit self, winner: Seat, games: Count) {
  claim @plays == old @plays
  claim every a in 0..@plays {
    every b in 0..@plays {
      @together(a, b) == (old self).together(a, b) + if winner == :player { games } else { 0 }
    }
  }

  if winner == :player { @all_won += games }
}

// Adds a tally of the same plays on other games.
pub fn Tally.join(edit self, other: Tally) {
  require other.plays == @plays
  claim @plays == old @plays
  claim every a in 0..@plays {
    every b in 0..@plays {
      @together(a, b) == (old self).together(a, b) + other.together(a, b)
    }
  }

  @all_won += other.all_won
  @both_won.grow_to(max(@both_won.size, other.both_won.size), 0)
  for at, count in other.both_won { @both_won[at] += count }
}

fn Tally.both(self, a: Size, b: Size) -> Count {
  claim @all_won + result == @together(a, b)

  if @both_won.is_empty() { 0 } else { @both_won[pair_at(a, b)] }
}

pub fn Tally.wins(self, play: Size) -> Count {
  claim result == @together(play, play)

  @all_won + @both(play, play)
}

// Returns how many games `play` won and `other` lost.
pub fn Tally.won_alone(self, play: Size, other: Size) -> Count {
  claim result == @together(play, play) - @together(play, other)

  @both(play, play) - @both(play, other)
}

// Every play's results so far. Game n has the same dice for all of them, so any two can be compared
// game by game, for as long as both went on.
pub type Scores {
  pub readonly records: List<Record>,
  won_alone: List<Count>,  // A row for each play, and a column for the one that lost.
}
  claim @won_alone.size == @records.size * @records.size

// How many games one play won and another lost.
pub spec fn Scores.alone(self, winner: Int, loser: Int) -> Int {
  cell_in(@won_alone, @records.size, winner, loser)
}

pub fn Scores.new(plays: Size) -> Scores {
  claim result.records.size == plays
    and every record in result.records { record == Record { games: 0, wins: 0 } }
  claim every i in 0..plays {
    every j in 0..plays { result.alone(i, j) == 0 }
  }

  Scores {
    records: List.filled(plays, Record { games: 0, wins: 0 }),
    won_alone: List.filled(plays * plays, Count(0)),
  }
}

pub spec fn are_distinct(plays: [Size], size: Int) -> Bool {
  every b in 0..plays.size {
    plays[b] < size and every a in 0..b { plays[a] != plays[b] }
  }
}

// Where a play is among `plays`, or -1.
pub spec fn entry_of(plays: [Size], play: Int) -> Int {
  opaque

  claim if result == -1 {
    every other in plays { other != play }
  } else {
    0 <= result < plays.size and plays[result] == play
  }

  plays.find_where(other => other == play) else -1
}

// Says that each play that had had `start` games has had the round added, and so has each pair
// that it's in. Nothing else has changed.
pub spec fn Scores.has_added(
  self,
  before: Scores,
  plays: [Size],
  start: Int,
  end: Int,
  round: Tally,
) -> Bool {
  @records.size == before.records.size
    and (every i in 0..@records.size {
      (a, was) = (entry_of(plays, i), before.records[i])
      if a >= 0 and was.games == start {
        @records[i].games == end and @records[i].wins == was.wins + round.together(a, a)
      } else {
        @records[i] == was
      }
    })
    and every i in 0..@records.size {
      every j in 0..@records.size {
        (a, b) = (entry_of(plays, i), entry_of(plays, j))
        is_new = a >= 0
          and b >= 0
          and (before.records[i].games == start or before.records[j].games == start)
        @alone(i, j)
          == before.alone(i, j)
            + if is_new { round.together(a, a) - round.together(a, b) } else { 0 }
      }
    }
}

// Adds a tally of games `start..end` for `plays`. Some may have had those games already, and are
// only there to be compared with the others. Every play that has had them must be there.
pub fn Scores.add(edit self, plays: [Size], start: Count, end: Count, round: Tally) {
  require plays.size == round.plays
  proved require are_distinct(plays, @records.size)
  claim @has_added(old self, plays, start, end, round)

  add_duels(edit @won_alone, @records, plays, start, round)
  for at, play in plays {
    invariant every i in 0..@records.size {
      (a, was) = (entry_of(plays, i), (old @records)[i])
      if 0 <= a < at and was.games == start {
        @records[i].games == end and @records[i].wins == was.wins + round.together(a, a)
      } else {
        @records[i] == was
      }
    }

    if @records[play].games == start {
      @records[play] = Record { games: end, wins: @records[play].wins + round.wins(at) }
    }
  }
}

// Adds the round to each pair in which either play hasn't had its games yet.
fn add_duels(
  edit won_alone: [Count],
  records: [Record],
  plays: [Size],
  start: Count,
  round: Tally,
) {
  proved require are_distinct(plays, records.size)
  claim has_duels(won_alone, old won_alone, records, plays, start, round, plays.size, 0)

  for a, play in plays {
    for b, other in plays {
      invariant has_duels(won_alone, old won_alone, records, plays, start, round, a, b)

      if records[play].games == start or records[other].games == start {
        add_to_cell(edit won_alone, records.size, play, other, round.won_alone(a, b))
      }
    }
  }
}

inline fn add_to_cell(edit cells: [Count], width: Size, row: Size, column: Size, count: Count) {
  proved require column < width
  claim every i in 0..width {
    every j in 0..width {
      cell_in(cells, width, i, j)
        == cell_in(old cells, width, i, j) + if i == row and j == column { count } else { 0 }
    }
  }

  cells[row * width + column] += count
}

pub fn Scores.duel(self, first: Size, second: Size) -> Duel {
  claim result.games == min(@records[first].games, @records[second].games)
  claim result.only_first == @alone(first, second) and result.only_second == @alone(second, first)

  Duel {
    games: min(@records[first].games, @records[second].games),
    only_first: @won_alone[first * @records.size + second],
    only_second: @won_alone[second * @records.size + first],
  }
}

pub data Record { games: Count, wins: Count }

pub fn Record.share(self) -> Share { Share.of(@wins, @games) }

// What the games that two plays shared say of the first.
pub spec fn Scores.verdict(self, first: Int, second: Int) -> Verdict {
  verdict_on(@alone(first, second), @alone(second, first))
}
