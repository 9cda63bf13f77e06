// Plays a range of games from some positions, and tallies them.
import parallel
import ./board { Side }
import ./cups { BlockCups, Game, ScatteredCups, batch_size }
import ./forced
import ./lanes { Race }
import ./planes { all_lanes, both, first_lanes, lane_count, without }
import ./sieves { Sieve }
import ./stragglers { Stragglers }
import ./tally { Tally }

// The games are from each of `positions`, with the opponent to roll.
pub data Match { positions: List<Side>, opponent: Side, seed: u64 }

// When a shortcut begins to pay. These don't affect any result, and tests lower them.
pub data Thresholds {
  // Building a sieve takes as long as playing about this many games would without one.
  sifted_games: Int = 400_000,

  // Starting the threads takes longer than this much work, which is counted in turns on one board.
  shared_work: Int = 3_000_000,
}

// Plays games `start..end`.
pub fn Match.play(self, start: Game, end: Game, least: Thresholds = Thresholds {}) -> Tally {
  require start % batch_size == 0
  proved require not @opponent.has_finished()

  var round = Tally.new(@positions.size)
  if forced.winner(@positions, @opponent) is some(winner) {
    round.add_won_by(winner, end - start)
    return round
  }

  sieve = if end - start >= least.sifted_games { sieves.find(@positions, @opponent) } else { none }
  part_count = @parts_for(end - start, least.shared_work)
  if part_count == 1 { return @play_part(sieve, start, end) }

  part_size = (end - start).ceil_div(part_count).round_up(lane_count)
  parts = parallel.filled_by((end - start).ceil_div(part_size), part => {
    first = start + part * part_size
    @play_part(sieve, first, first + min(part_size, end - first))
  })

  for part in parts { round.join(part) }
  round
}

// Returns how many parts to share a round out in. It doesn't affect any result.
fn Match.parts_for(self, games: Game, least_shared_work: Int) -> Int {
  turns = min(@positions[0].pips(), @opponent.pips()) / 8 + 1
  boards = @positions.size + 5  // The opponent and the dice take about as long as five.
  shares = games / (least_shared_work / (turns * boards))

  // More parts keep the cores busy to the end, but each has a count for every pair of plays.
  most_shares = if @positions.size > 40 { 2 } else { 8 }
  if shares == 0 { 1 } else { 4 * min(shares, most_shares) }
}

// A block's last few games would each cost a whole vector's work. So once this few are undecided,
// they're set aside, and played from the start with those of other blocks.
const most_stragglers = 24

// One core's work.
type Part { seed: u64, race: Race, stragglers: Stragglers, tally: Tally }

simd fn Match.play_part(self, sieve: Sieve?, start: Game, end: Game) -> Tally {
  var part = Part {
    seed: @seed,
    race: Race.new(@positions, @opponent),
    stragglers: Stragglers.new(),
    tally: Tally.new(@positions.size),
  }

  var scratch = sieve.map(it => it.scratch()) else []
  spare = if end - start >= 64 * lane_count { most_stragglers } else { 0 }
  for first in start..end by lane_count {
    invariant sieve is none or sieves.is_scratch(scratch)

    var cups = BlockCups.new(@seed, first / batch_size)
    games = if end - first < lane_count { first_lanes(end - first) } else { all_lanes }
    if sieve is some(it) {
      doubtful = it.doubtful(edit cups, edit scratch)
      part.tally.add_won_by(it.favorite, planes.count(without(games, doubtful)))
      part.stragglers.add(both(games, doubtful), first)
    } else {
      undecided = part.race.finish(games, spare, edit cups)
      part.tally.add(part.race.wins, without(games, undecided))
      part.stragglers.add(undecided, first)
    }

    if part.stragglers.size >= lane_count { part.play_stragglers() }
  }

  if part.stragglers.size > 0 { part.play_stragglers() }
  take part.tally
}

// Plays as many of them as there are lanes.
simd fn Part.play_stragglers(edit self) {
  var numbers = [Game(0); lane_count]
  games = first_lanes(@stragglers.take_some(edit numbers))
  var cups = ScatteredCups.new(@seed, numbers)
  _ = @race.finish(games, 0, edit cups)
  @tally.add(@race.wins, games)
}
