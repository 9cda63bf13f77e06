// Plays a range of games from some positions, and tallies them.
import parallel
import ./board { Side }
import ./cups { BlockCups, Game, ScatteredCups, Seat, batch_size }
import ./forced { wins_from_all }
import ./games { Pairing, Sample, counts_join }
import ./lanes { Race }
import ./planes { Lane, Plane, all_lanes, both, first_lanes, is_set, lane_count, without }
import ./sieves { Sieve }
import ./stragglers { Stragglers, among, in_lanes }
import ./tally { Tally, shared_lanes }

part proofs/rounds

// The games are from each of `positions`, with the opponent to roll.
pub data Match { positions: List<Side>, opponent: Side, seed: u64 }

// The games that the model wins from both of two positions.
pub spec fn Match.won_by_both(self, a: Int, b: Int) -> Sample {
  require 0 <= a < @positions.size, 0 <= b < @positions.size

  :won_by_both(Pairing {
    first: @positions[a],
    second: @positions[b],
    opponent: @opponent,
    seed: @seed,
  })
}

// Says that a tally has exactly the model's counts for games `start..end`.
pub spec fn Match.is_tallied(self, round: Tally, start: Int, end: Int) -> Bool {
  round.plays == @positions.size and every a in 0..@positions.size {
    every b in 0..@positions.size { round.together(a, b) == @won_by_both(a, b).count(start, end) }
  }
}

// When a shortcut begins to pay. These don't affect any result, and tests lower them.
pub data Thresholds {
  // Building a sieve takes as long as playing about this many games would without one.
  sifted_games: Int = 400_000,

  // Starting the threads takes longer than this much work, which is counted in turns on one board.
  shared_work: Int = 3_000_000,
}

// Plays games `start..end`.
pub fn Match.play(self, start: Game, end: Game, least: Thresholds = Thresholds {}) -> Tally {
  require start % batch_size == 0, start <= end
  proved require not @opponent.has_finished()
  claim @is_tallied(result, start, end)

  if forced.winner(@positions, @opponent) is some(winner) {
    var round = Tally.new(@positions.size)
    round.add_won_by(winner, end - start)
    prove every a in 0..@positions.size {
      every b in 0..@positions.size {
        @won_by_both(a, b).count(start, end) == if winner == :player { end - start } else { 0 }
      }
    } by {
      forced_games_count(self, winner, start, end, a, b)
    }

    return round
  }

  sieve = if end - start >= least.sifted_games { sieves.find(@positions, @opponent) } else { none }
  part_count = @parts_for(end - start, least.shared_work)
  if part_count == 1 { return @play_part(sieve, start, end) }

  @share_out(sieve, start, end, (end - start).ceil_div(part_count).ceil_div(lane_count))
}

// Plays a round on all the cores, in parts of this many blocks.
fn Match.share_out(self, sieve: Sieve?, start: Game, end: Game, blocks: Int) -> Tally {
  require blocks > 0
  proved require start % batch_size == 0, start <= end, @can_use(sieve)
  claim @is_tallied(result, start, end)

  part_size = blocks * lane_count
  part_count = (end - start).ceil_div(part_size)
  parts = parallel.filled_by(part_count, part => {
    first = start + part * part_size
    @play_part(sieve, first, first + min(part_size, end - first))
  })

  var round = Tally.new(@positions.size)
  for at, part in parts {
    invariant @is_tallied(round, start, min(start + at * part_size, end))

    spec first = start + at * part_size
    spec last = min(first + part_size, end)
    round.join(part)
    prove every a in 0..@positions.size {
      every b in 0..@positions.size {
        round.together(a, b) == @won_by_both(a, b).count(start, last)
      }
    } by {
      counts_join(@won_by_both(a, b), start, first, last)
    }
  }

  round
}

// An average roll moves just over this many.
const pips_per_turn = 8

// The work that's worth starting the threads for is cut in four, so that four cores, which is what
// this was tuned on, get equally many parts.
const parts_per_share = 4

// More parts keep the cores busy to the end, but each has a count for every pair of plays. With
// more plays than this, those counts take over 6 KB a part, so there are fewer parts.
const many_plays = 40

// Returns how many parts to share a round out in. It doesn't affect any result.
fn Match.parts_for(self, games: Game, least_shared_work: Int) -> Int {
  turns = min(@positions[0].pips(), @opponent.pips()) / pips_per_turn + 1
  boards = @positions.size + 5  // The opponent and the dice take about as long as five.
  shares = games / (least_shared_work / (turns * boards))

  // Four cores get up to eight parts each, or only two if the parts are large.
  most_shares = if @positions.size > many_plays { 2 } else { 8 }
  if shares == 0 { 1 } else { parts_per_share * min(shares, most_shares) }
}

// A block's last few games would each cost a whole vector's work. So once this few are undecided,
// they're set aside, and played from the start with those of other blocks.
const most_stragglers = 24

// Playing any stragglers at all costs about as much as four blocks, since each lane needs a
// generator of its own. A part with fewer games than this would gain little, so it sets none aside.
const least_games_for_stragglers = 64 * lane_count

// One core's work. Its methods are told the `whole` match that it's part of, for their claims.
type Part { seed: u64, race: Race, stragglers: Stragglers, tally: Tally }

simd fn Match.play_part(self, sieve: Sieve?, start: Game, end: Game) -> Tally {
  proved require start % batch_size == 0, start <= end, @can_use(sieve)
  claim @is_tallied(result, start, end)
  claim terminates

  var part = Part {
    seed: @seed,
    race: Race.new(@positions, @opponent),
    stragglers: Stragglers.new(),
    tally: Tally.new(@positions.size),
  }

  var scratch = sieve.map(it => it.scratch()) else []
  spare = if end - start >= least_games_for_stragglers { most_stragglers } else { 0 }
  for block in 0..(end - start).ceil_div(lane_count) {
    invariant part.is_for(self) and part.stragglers.size < lane_count

    // Every game so far has been counted or set aside, once.
    invariant every a in 0..@positions.size {
      every b in 0..@positions.size {
        part.accounts(self, a, b)
          == @won_by_both(a, b).count(start, min(start + block * lane_count, end))
      }
    }

    first = start + block * lane_count
    spec last = min(first + lane_count, end)
    lanes = if end - first < lane_count { first_lanes(end - first) } else { all_lanes }
    if sieve is some(it) {
      part.sift_block(first, lanes, it, edit scratch, proof_only(self))
    } else {
      part.play_block(first, lanes, spare, proof_only(self))
    }

    prove every a in 0..@positions.size {
      every b in 0..@positions.size {
        part.accounts(self, a, b) == @won_by_both(a, b).count(start, last)
      }
    } by {
      first_lanes_count(@won_by_both(a, b), lanes, first, last - first)
      counts_join(@won_by_both(a, b), start, first, last)
    }

    if part.stragglers.size >= lane_count { part.play_stragglers(proof_only(self)) }
  }

  if part.stragglers.size > 0 { part.play_stragglers(proof_only(self)) }
  take part.tally
}

// Counts the games of a block that a sieve decides, and sets the others aside.
inline fn Part.sift_block(
  edit self,
  first: Game,
  lanes: Plane,
  sieve: Sieve,
  edit scratch: [Plane],
  whole: ProofOnly<Match>,
) {
  proved require @is_for(whole),
    first % batch_size == 0,
    whole.can_use(sieve),
    sieves.is_scratch(scratch)
  proved require every lane: Lane { not is_set(lanes, lane) or first + lane <= Int.max_value() }
  claim @has_added(old self, whole, lanes, first) and sieves.is_scratch(scratch)

  var cups = BlockCups.new(@seed, first / batch_size)
  doubtful = sieve.doubtful(edit cups, edit scratch)
  (sure, unsure) = (without(lanes, doubtful), both(lanes, doubtful))

  @tally.add_won_by(sieve.favorite, planes.count(sure))
  @stragglers.add(unsure, first)
  prove every a in 0..whole.positions.size {
    every b in 0..whole.positions.size {
      @accounts(whole, a, b)
        == (old self).accounts(whole, a, b) + in_lanes(lanes, first, whole.won_by_both(a, b))
    }
  } by {
    lanes_split(whole.won_by_both(a, b), lanes, sure, unsure, first)
    sure_lanes_count(whole, sieve.favorite, sure, first, a, b)
  }
}

// Plays a block until at most `spare` of its games are undecided, and sets those aside.
inline fn Part.play_block(
  edit self,
  first: Game,
  lanes: Plane,
  spare: Size,
  whole: ProofOnly<Match>,
) {
  proved require @is_for(whole), first % batch_size == 0
  claim @has_added(old self, whole, lanes, first)

  var cups = BlockCups.new(@seed, first / batch_size)
  undecided = @race.finish(lanes, spare, edit cups)
  decided = without(lanes, undecided)
  @tally.add(@race.wins, decided)
  @stragglers.add(undecided, first)
  prove every a in 0..whole.positions.size {
    every b in 0..whole.positions.size {
      @accounts(whole, a, b)
        == (old self).accounts(whole, a, b) + in_lanes(lanes, first, whole.won_by_both(a, b))
    }
  } by {
    lanes_split(whole.won_by_both(a, b), lanes, decided, undecided, first)
    decided_lanes_count(whole.won_by_both(a, b), @race.wins[a], @race.wins[b], decided, first)
  }
}

// Plays as many of them as there are lanes.
simd fn Part.play_stragglers(edit self, whole: ProofOnly<Match>) {
  proved require @is_for(whole)
  claim @is_for(whole) and @stragglers.size == max(old @stragglers.size - lane_count, 0)
  claim every a in 0..whole.positions.size {
    every b in 0..whole.positions.size {
      @accounts(whole, a, b) == (old self).accounts(whole, a, b)
    }
  }

  var numbers = [Game(0); lane_count]
  count = @stragglers.take_some(edit numbers)
  lanes = first_lanes(count)
  var cups = ScatteredCups.new(@seed, numbers)
  _ = @race.finish(lanes, 0, edit cups)
  @tally.add(@race.wins, lanes)
  prove every a in 0..whole.positions.size {
    every b in 0..whole.positions.size {
      shared_lanes(@race.wins[a], @race.wins[b], lanes)
        == among(numbers[..count], whole.won_by_both(a, b))
    }
  } by {
    scattered_lanes_count(
      whole.won_by_both(a, b),
      @race.wins[a],
      @race.wins[b],
      lanes,
      numbers[..count],
    )
  }
}
