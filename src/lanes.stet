// Finishes 512 games side by side, one in each lane.
//
// The two sides never touch, so each is played by itself, and only as far as it takes to see which
// finishes first. Every position gets the same dice, so they all share one opponent.
import ./board { Side }
import ./boards { Boards, Circuit }
import ./cups { Rolls, Seat }
import ./pairs { Dealer, Pair, Turns }
import ./planes { Plane, all_lanes, both, either, no_lanes, without }

// In a lane that's `open`, `turn` is the soonest that the side could finish. In any other, it's the
// turn in which it does.
data Finish { open: Plane, turn: Turns }

// Closes the lanes that aren't `still_open`, and moves the turn on in those that `go_on`.
inline fn Finish.update(edit self, go_on: Plane, still_open: Plane, soonest: Turns) {
  for bit in 0..6 { @turn[bit] = planes.choose(go_on, soonest[bit], @turn[bit]) }
  @open = still_open
}

const unstarted = Finish { open: all_lanes, turn: [no_lanes; 6] }

type Runner { start: Side, boards: Boards, finish: Finish }

// The positions that share one side's dice.
type Team {
  runners: List<Runner>,
  circuit: Circuit,
  fewest_pairs: Size,
  dealer: Dealer = Dealer.new(),
  slowest: Finish = unstarted,

  // No checker is moved until a side is near enough to the end for it to matter. Until then, the
  // runners aren't set up, and the dice wait here.
  is_set_up: Bool = false,
  unplayed: List<Pair> = [],
}

fn Team.new(starts: [Side]) -> Team {
  fewest = starts.map(side => side.on_board()).min() else panic("a team has a position")
  Team {
    runners: starts.map(start => Runner { start, boards: Boards.empty(), finish: unstarted }),
    circuit: boards.smallest_circuit(starts),
    fewest_pairs: max(fewest.ceil_div(2), 1),
  }
}

simd fn Team.restart(edit self) {
  @dealer.restart(@fewest_pairs)
  @is_set_up = false
  @unplayed.clear()
  @slowest = Finish { open: all_lanes, turn: @dealer.soonest_finish() }
  if @dealer.is_near_end() { @move_checkers() }
}

simd fn Team.advance(edit self) {
  @unplayed.push(@dealer.deal())
  if @dealer.is_near_end() { @move_checkers() } else { @slowest.turn = @dealer.soonest_finish() }
}

inline fn Team.move_checkers(edit self) {
  match @circuit {
    :three_points => @move_within<3, 3>()
    :four_points => @move_within<4, 3>()
    :three_checkers => @move_within<6, 2>()
    :seven_checkers => @move_within<6, 3>()
    :full => @move_within<6, 4>()
  }
}

simd fn Team.move_within<points, bits>(edit self) {
  if not @is_set_up {
    for edit runner in @runners {
      runner.boards.set_up<points, bits>(runner.start)
      runner.finish = unstarted
    }

    @is_set_up = true
  }

  soonest = @dealer.soonest_finish()
  var any_go_on = no_lanes, any_open = no_lanes
  for edit runner in @runners {
    for pair in @unplayed {
      runner.boards.play<points, bits>(pair.high)
      runner.boards.play<points, bits>(pair.low)
    }

    // If the next turn can't miss, there's no need to throw its dice.
    remaining = runner.boards.remaining<points, bits>()
    go_on = both(runner.finish.open, remaining.any_checker)
    open = both(go_on, either(remaining.could_miss, @dealer.mid_double))
    runner.finish.update(go_on, open, soonest)
    any_go_on = either(any_go_on, go_on)
    any_open = either(any_open, open)
  }

  @unplayed.clear()
  @slowest.update(any_go_on, any_open, soonest)
}

// It's used for one block of games after another, to save allocating.
pub type Race {
  ours: Team,
  theirs: Team,
  pub readonly wins: List<Plane>,  // The games that the player won from each position.
}

pub fn Race.new(positions: [Side], opponent: Side) -> Race {
  require positions.size > 0, not opponent.has_finished()

  Race {
    ours: Team.new(positions),
    theirs: Team.new([opponent]),
    wins: List.filled(positions.size, no_lanes),
  }
}

// Plays the lanes in `games` until at most `spare` are undecided, and returns those. It sets `wins`
// for the others. `throw` gives a side's next turn. The opponent rolls first, so the player has to
// finish in fewer turns.
pub inline fn Race.finish(edit self, games: Plane, spare: Size, throw: fn(Seat) -> Rolls) -> Plane {
  @ours.restart()
  @theirs.restart()
  loop {
    (ours, theirs) = (@ours.slowest, @theirs.slowest)
    leads = planes.less(ours.turn, theirs.turn)

    // A game waits for a side that seems to be winning it, but hasn't finished.
    waiting_for_us = planes.count(both(both(games, ours.open), leads))
    waiting_for_them = planes.count(without(both(games, theirs.open), leads))
    undecided = both(games, planes.choose(leads, ours.open, theirs.open))
    if waiting_for_us + waiting_for_them <= spare {
      @find_wins()
      return undecided
    }

    seat: Seat = if waiting_for_us > waiting_for_them { :player } else { :opponent }
    edit team = if seat == :player { @ours } else { @theirs }
    if team.dealer.needs_throw(both(undecided, team.slowest.open)) { team.dealer.add(throw(seat)) }

    team.advance()
  }
}

inline fn Race.find_wins(edit self) {
  for i, runner in @ours.runners {
    finish = runner.finish
    @wins[i] = if @ours.is_set_up {
      planes.less(finish.turn, @theirs.slowest.turn)
    } else {
      no_lanes
    }
  }
}
