// Plays a range of games from some positions, and tallies them.
import hint
import parallel
import cpu/simd512
import ./board { Side }
import ./cups { BlockCups, Game, ScatteredCups, batch_size }
import ./forced
import ./lanes { Race }
import ./planes { lane_count, plane }
import ./stragglers { Stragglers }
import ./tally { Tally }

// Plays games `start..end` from each position.
pub fn play(positions: [Side], opponent: Side, seed: u64, start: Game, end: Game) -> Tally {
  require start % batch_size == 0

  if forced.winner(positions, opponent) is some(winner) {
    return Tally.new(positions.size, all_won: if winner == :player { end - start } else { 0 })
  }

  part_count = parts_for(positions, opponent, end - start)
  if part_count == 1 { return play_part(positions, opponent, seed, start, end) }

  part_size = (end - start).ceil_div(part_count).round_up(lane_count)
  parts = parallel.filled_by((end - start).ceil_div(part_size), part => {
    first = start + part * part_size
    play_part(positions, opponent, seed, first, first + min(part_size, end - first))
  })

  var round = Tally.new(positions.size)
  for part in parts { round.join(part) }
  round
}

// Starting the threads takes longer than this much work, which is counted in turns on one board.
const least_shared_work = 3_000_000

// Returns how many parts to share a round out in. It doesn't affect any result.
fn parts_for(positions: [Side], opponent: Side, games: Game) -> Int {
  turns = min(positions[0].pips(), opponent.pips()) / 8 + 1
  boards = positions.size + 5  // The opponent and the dice take about as long as five.
  shares = games / (least_shared_work / (turns * boards))
  if shares == 0 { 1 } else { 4 * min(shares, 8) }
}

// A block's last few games would each cost a whole vector's work. So once this few are undecided,
// they're set aside, and played from the start with those of other blocks.
const most_stragglers = 24

simd fn play_part(positions: [Side], opponent: Side, seed: u64, start: Game, end: Game) -> Tally {
  simd512.enable()
  var race = Race.new(positions, opponent), round = Tally.new(positions.size)
  var stragglers = Stragglers.new()
  spare = if end - start >= 64 * lane_count { most_stragglers } else { 0 }
  for first in start..end by lane_count {
    var cups = BlockCups.new(seed, first / batch_size)
    games = if end - first < lane_count {
      planes.first_lanes(end - first)
    } else {
      planes.all_lanes
    }

    undecided = race.finish(games, spare, seat => cups.throw(seat))
    round.add(race.wins, plane(k => games[k] & ~undecided[k]))

    stragglers.add(undecided, first)
    if stragglers.size >= lane_count {
      play_stragglers(edit race, seed, edit stragglers, edit round)
    }
  }

  if stragglers.size > 0 {
    play_stragglers(edit race, seed, edit stragglers, edit round)
  }

  round
}

// Plays as many of the games as there are lanes, and takes them off the list.
simd fn play_stragglers(
  edit race: Race,
  seed: u64,
  edit stragglers: Stragglers,
  edit round: Tally,
) {
  simd512.enable()
  hint.no_inline()
  var numbers = [Game(0); lane_count], cups = ScatteredCups.blank()
  games = planes.first_lanes(stragglers.take_some(edit numbers))
  cups.fill(seed, numbers)
  _ = race.finish(games, 0, seat => cups.throw(seat))
  round.add(race.wins, games)
}
