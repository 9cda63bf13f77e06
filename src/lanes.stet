// Finishes 512 games side by side, one in each lane.
//
// The two sides never touch, so each is played by itself, and only as far as it takes to see which
// finishes first. Every position gets the same dice, so they all share one opponent.
import ./board { Side }
import ./boards { Boards, Circuit, has_room }
import ./cups { Cups, Lineup, Progress, Rolls, Seat }
import ./games {
  Dice, after_pairs, finishes_next, finishes_no_sooner, half_turns, player_wins, turns_taken,
}
import ./model { board_of }
import ./pairs { Dealer, Pair, Turns, most_pairs }
import ./planes { Lane, Plane, all_lanes, both, either, is_set, no_lanes, value_in, without }

part proofs/lanes

// In a lane that's `open`, `turn` is the soonest that the side could finish. In any other, it's the
// turn in which it does.
data Finish { open: Plane, turn: Turns }

// Closes the lanes that aren't `still_open`, and moves the turn on in those that `go_on`.
inline fn Finish.update(edit self, go_on: Plane, still_open: Plane, soonest: Turns) {
  claim every lane: Lane {
    @at(lane) == LaneState {
      is_open: is_set(still_open, lane),
      turn: if is_set(go_on, lane) { value_in(soonest, lane) } else { (old self).at(lane).turn },
    }
  }

  for bit in 0..6 { @turn[bit] = planes.choose(go_on, soonest[bit], @turn[bit]) }
  @open = still_open
}

const unstarted = Finish { open: all_lanes, turn: [no_lanes; 6] }

type Runner { start: Side, boards: Boards, finish: Finish }

inline fn play_pairs<points, bits>(edit all: Boards, dice: [Pair]) {
  proved require all.is_valid(points, bits), every pair in dice { pair.is_valid() }
  claim all.is_valid(points, bits)
  claim every lane: Lane {
    all.in_lane(points, bits, lane)
      == after_dealt((old all).in_lane(points, bits, lane), dice, lane)
  }

  for at, pair in dice {
    invariant every lane: Lane {
      all.in_lane(points, bits, lane)
        == after_dealt((old all).in_lane(points, bits, lane), dice[..at], lane)
    }

    all.play<points, bits>(pair.high)
    all.play<points, bits>(pair.low)
  }
}

// Plays the pairs that have been dealt, and returns the lanes that were open and haven't finished.
inline fn Runner.catch_up<points, bits>(
  edit self,
  unplayed: [Pair],
  mid_double: Plane,
  soonest: Turns,
) -> Plane {
  proved require @boards.is_valid(points, bits), every pair in unplayed { pair.is_valid() }
  claim @boards.is_valid(points, bits) and @start == old @start
  claim every lane: Lane {
    @at(points, bits, lane) == (old self).at(points, bits, lane)
      .caught_up(unplayed, lane, is_set(mid_double, lane), value_in(soonest, lane))
  }

  claim every lane: Lane {
    is_set(result, lane) == (old self).at(points, bits, lane).goes_on(unplayed, lane)
  }

  play_pairs<points, bits>(edit @boards, unplayed)

  // If the next turn can't miss, there's no need to throw its dice.
  remaining = @boards.remaining<points, bits>()
  go_on = both(@finish.open, remaining.any_checker)
  @finish.update(go_on, both(go_on, either(remaining.could_miss, mid_double)), soonest)
  go_on
}

// The positions that share one side's dice.
type Team {
  runners: List<Runner>,
  circuit: Circuit,
  fewest_pairs: Size,
  dealer: Dealer = Dealer.new(),
  slowest: Finish = unstarted,

  // No checker is moved until a side is near enough to the end for it to matter. Until then, the
  // runners aren't set up, and the dice wait here.
  is_set_up: Bool = false,
  unplayed: List<Pair> = [],
  starts: ProofOnly<List<Side>>,
}
  claim @runners.size == @starts.size and @starts.size > 0 and @fewest_pairs >= 1
  claim every i in 0..@runners.size { @runners[i].start == @starts[i] }
  claim every start in @starts { suits(start, @circuit, @fewest_pairs) }

fn Team.new(starts: [Side]) -> Team {
  claim result.starts == starts

  fewest = starts.map(side => side.on_board()).min() else panic("a team has a position")
  Team {
    runners: starts.map(start => Runner { start, boards: Boards.empty(), finish: unstarted }),
    circuit: boards.smallest_circuit(starts),
    fewest_pairs: max(fewest.ceil_div(2), 1),
    starts: proof_only(starts),
  }
}

simd fn Team.restart(edit self) {
  claim @is_running() and @starts == old @starts and @dealer.turns_thrown() == 0
  claim every lane: Lane {
    every dice: Dice { @follows(lane, dice) }
  }

  @dealer.restart(@fewest_pairs)
  @is_set_up = false
  @unplayed.clear()
  @slowest = Finish { open: all_lanes, turn: @dealer.soonest_finish() }
  prove every lane: Lane {
    every dice: Dice { @follows_unplayed(lane, dice) }
  }

  @settle()
}

// Deals one more pair. A lane that's open and has no roll waiting gets the wrong dice.
simd fn Team.advance(edit self) {
  proved require @is_running(), @dealer.dealt < most_pairs
  claim @is_running() and @starts == old @starts
  claim @dealer.dealt == old @dealer.dealt + 1
  claim @dealer.turns_thrown() == (old @dealer).turns_thrown()
  claim every lane: Lane { @comes_after(old self, lane) }
  claim every lane: Lane {
    every dice: Dice {
      if (old self).follows(lane, dice) and (old self).is_supplied(lane) { @follows(lane, dice) }
    }
  }

  @unplayed.push(@dealer.deal())
  prove every lane: Lane {
    every dice: Dice {
      if (old self).follows(lane, dice) and (old self).is_supplied(lane) {
        @follows_unplayed(lane, dice)
      }
    }
  } by {
    dealt_lane_follows(old self, self, lane, dice)
  }

  @settle()
}

// Brings `slowest` up to date with the pairs that have been dealt.
inline fn Team.settle(edit self) {
  proved require @is_dealt()
  claim @has_moved(old self)

  if not @dealer.is_near_end() {
    @slowest.turn = @dealer.soonest_finish()
    prove every lane: Lane { @is_coherent(lane) and @comes_after(old self, lane) }
    prove every lane: Lane {
      every dice: Dice {
        if (old self).follows_unplayed(lane, dice) { @follows(lane, dice) }
      }
    } by {
      waiting_lane_follows(self, lane, dice)
    }

    return
  }

  match @circuit {
    :three_points => @move_within<3, 3>()
    :four_points => @move_within<4, 3>()
    :three_checkers => @move_within<6, 2>()
    :seven_checkers => @move_within<6, 3>()
    :full => @move_within<6, 4>()
  }
}

simd fn Team.move_within<points, bits>(edit self) {
  proved require @is_dealt(),
    @dealer.is_near_end(),
    @circuit.points == points and @circuit.bits == bits
  claim @has_moved(old self)

  if not @is_set_up {
    set_up_all<points, bits>(edit @runners)
    @is_set_up = true
  }

  catch_up_all<points, bits>(
    edit @runners,
    edit @slowest,
    @unplayed,
    @dealer.mid_double,
    @dealer.soonest_finish(),
  )
  @unplayed.clear()
  prove every lane: Lane { @has_caught_up(old self, lane) }
  prove every lane: Lane {
    @is_coherent(lane)
      and ((not old @is_set_up and @fewest_pairs == 1) or @comes_after(old self, lane))
  } by {
    caught_up_lane_is_coherent(old self, self, lane)
  }

  prove every lane: Lane {
    every dice: Dice {
      if (old self).follows_unplayed(lane, dice) { @follows(lane, dice) }
    }
  } by {
    caught_up_lane_follows(old self, self, lane, dice)
  }
}

inline fn set_up_all<points, bits>(edit runners: [Runner]) {
  proved require every runner in runners { has_room(points, bits, board_of(runner.start.counts)) }
  claim every i in 0..runners.size { runners[i].is_fresh(points, bits, (old runners)[i].start) }

  for at, edit runner in runners {
    invariant every i in 0..at { runners[i].is_fresh(points, bits, (old runners)[i].start) }

    runner.boards.set_up<points, bits>(runner.start)
    runner.finish = unstarted
  }
}

inline fn catch_up_all<points, bits>(
  edit runners: [Runner],
  edit slowest: Finish,
  unplayed: [Pair],
  mid_double: Plane,
  soonest: Turns,
) {
  proved require every runner in runners { runner.boards.is_valid(points, bits) }
  proved require every pair in unplayed { pair.is_valid() }
  claim every i in 0..runners.size {
    runners[i].has_caught_up((old runners)[i], points, bits, unplayed, mid_double, soonest)
  }

  claim every lane: Lane {
    slowest.at(lane) == LaneState {
      is_open: any i in 0..runners.size { runners[i].finish.at(lane).is_open },
      turn: if any i in 0..runners.size {
        (old runners)[i].at(points, bits, lane).goes_on(unplayed, lane)
      } {
        value_in(soonest, lane)
      } else {
        (old slowest).at(lane).turn
      },
    }
  }

  var any_go_on = no_lanes, any_open = no_lanes
  for at, edit runner in runners {
    invariant every lane: Lane {
      is_set(any_open, lane) == any i in 0..at { runners[i].finish.at(lane).is_open }
    }

    any_go_on = either(any_go_on, runner.catch_up<points, bits>(unplayed, mid_double, soonest))
    any_open = either(any_open, runner.finish.open)
  }

  slowest.update(any_go_on, any_open, soonest)
}

// Throws a turn's dice if any of the `needed` lanes has run out, and deals one more pair.
inline fn Team.go_on(edit self, edit cups: any Cups, seat: Seat, needed: Plane) {
  spec lineup = (old cups).progress().lineup
  proved require @is_running(),
    @dealer.dealt < most_pairs,
    cups.progress().turns(seat) == @dealer.turns_thrown()
  claim @is_running()
    and @starts == old @starts
    and cups.progress().turns(seat) == @dealer.turns_thrown()
  claim @dealer.dealt == old @dealer.dealt + 1
  claim cups.progress() == (old cups).progress()
    or cups.progress() == (old cups).progress().after_turn(seat)
  claim every lane: Lane {
    @has_gone_on(old self, lane, lineup.dice(lane, seat), is_set(needed, lane))
  }

  if @dealer.needs_throw(both(needed, @slowest.open)) { @add(cups.throw(seat)) }
  @advance()
}

inline fn Team.add(edit self, rolls: Rolls) {
  proved require @is_running(), rolls.is_valid()
  claim @is_running() and @starts == old @starts and @dealer.dealt == old @dealer.dealt
  claim @dealer.turns_thrown() == (old @dealer).turns_thrown() + 1
  claim @slowest == old @slowest
  claim every lane: Lane {
    @is_supplied(lane)
      and every i in 0..@starts.size { @state(i, lane) == (old self).state(i, lane) }
  }

  claim every lane: Lane {
    every dice: Dice {
      if (old self).follows(lane, dice)
          and rolls.shows(lane, dice.roll((old @dealer).turns_thrown())) {
        @follows(lane, dice)
      }
    }
  }

  @dealer.add(rolls)
  prove every lane: Lane {
    every i in 0..@starts.size {
      @state(i, lane) == (old self).state(i, lane) and @run(i, lane) == (old self).run(i, lane)
    }
  }

  prove every lane: Lane { @is_coherent(lane) }
}

// It's used for one block of games after another, to save allocating.
pub type Race {
  ours: Team,
  theirs: Team,
  pub readonly wins: List<Plane>,  // The games that the player won from each position.
}
  claim @wins.size == @ours.starts.size
    and @theirs.starts.size == 1
    and @theirs.start(0).is_racing()

pub spec fn Race.positions(self) -> [Side] { @ours.starts }

pub spec fn Race.opponent(self) -> Side { @theirs.starts[0] }

pub fn Race.new(positions: [Side], opponent: Side) -> Race {
  require positions.size > 0, not opponent.has_finished()
  claim result.positions() == positions and result.opponent() == opponent

  Race {
    ours: Team.new(positions),
    theirs: Team.new([opponent]),
    wins: List.filled(positions.size, no_lanes),
  }
}

// Plays the lanes in `games` until at most `spare` are undecided, and returns those. It sets `wins`
// for the others. The opponent rolls first, so the player has to finish in fewer turns.
pub inline fn Race.finish(edit self, games: Plane, spare: Size, edit cups: any Cups) -> Plane {
  spec lineup = (old cups).progress().lineup
  proved require cups.progress().opponent == 0 and cups.progress().player == 0
  claim @positions() == (old self).positions() and @opponent() == (old self).opponent()
  claim every lane: Lane {
    if is_set(result, lane) { is_set(games, lane) and spare > 0 }
  }

  // Each decided game has the model's winner, from every position.
  claim every lane: Lane {
    every i in 0..@wins.size {
      if is_set(games, lane) and not is_set(result, lane) {
        is_set(@wins[i], lane) == player_wins(
          board_of(@positions()[i].counts),
          board_of(@opponent().counts),
          lineup.seed,
          lineup.game(lane),
        )
      }
    }
  }

  undecided = play_until(edit @ours, edit @theirs, games, spare, edit cups)
  find_wins(edit @wins, @ours, @theirs.slowest.turn)
  prove every lane: Lane {
    every i in 0..@wins.size {
      if is_set(games, lane) and not is_set(undecided, lane) {
        is_set(@wins[i], lane)
          == player_wins(@ours.start(i), @theirs.start(0), lineup.seed, lineup.game(lane))
      }
    }
  } by {
    unfold is_sound(@ours, @theirs, lineup, lane)
    unfold @ours.is_coherent(lane)
    unfold @ours.state(i, lane)
  }

  undecided
}

inline fn play_until(
  edit ours: Team,
  edit theirs: Team,
  games: Plane,
  spare: Size,
  edit cups: any Cups,
) -> Plane {
  spec lineup = (old cups).progress().lineup
  proved require cups.progress().opponent == 0 and cups.progress().player == 0
  proved require theirs.starts.size == 1 and theirs.start(0).is_racing()
  claim ours.starts == old ours.starts and theirs.starts == old theirs.starts and ours.is_running()
  claim every lane: Lane {
    is_set(result, lane) == (is_set(games, lane) and not is_decided(ours, theirs, lane))
  }

  claim every lane: Lane { spare > 0 or not is_set(result, lane) }
  claim every lane: Lane {
    not is_set(games, lane) or is_sound(ours, theirs, lineup, lane)
  }

  ours.restart()
  theirs.restart()
  prove every lane: Lane { is_sound(ours, theirs, lineup, lane) } by {
    followed_game_is_sound(ours, theirs, lineup, lane)
  }

  loop {
    invariant ours.is_running() and theirs.is_running()
    invariant cups.progress() == Progress {
      lineup,
      opponent: theirs.dealer.turns_thrown(),
      player: ours.dealer.turns_thrown(),
    }

    invariant every lane: Lane {
      not is_set(games, lane) or is_sound(ours, theirs, lineup, lane)
    }

    decreases max(most_pairs - ours.dealer.dealt, 0) + max(most_pairs - theirs.dealer.dealt, 0)

    leads = planes.less(ours.slowest.turn, theirs.slowest.turn)

    // A game waits for a side that seems to be winning it, but hasn't finished.
    for_us = both(both(games, ours.slowest.open), leads)
    for_them = without(both(games, theirs.slowest.open), leads)
    undecided = either(for_us, for_them)
    (waiting_for_us, waiting_for_them) = (planes.count(for_us), planes.count(for_them))
    prove every lane: Lane {
      is_set(undecided, lane) == (is_set(games, lane) and not is_decided(ours, theirs, lane))
    }

    if waiting_for_us + waiting_for_them <= spare { return undecided }

    prove every lane: Lane {
      if is_set(undecided, lane) {
        (not is_set(ours.slowest.open, lane) or ours.dealer.dealt < most_pairs)
          and (not is_set(theirs.slowest.open, lane) or theirs.dealer.dealt < most_pairs)
      }
    } by {
      unfold is_sound(ours, theirs, lineup, lane)
      followed_lane_is_true(ours, lane, lineup.dice(lane, :player))
      followed_lane_is_true(theirs, lane, lineup.dice(lane, :opponent))
    }

    spec (our_last, their_last) = (ours, theirs)
    seat: Seat = if waiting_for_us > waiting_for_them { :player } else { :opponent }
    edit team = if seat == :player { ours } else { theirs }
    team.go_on(edit cups, seat, undecided)
    prove every lane: Lane {
      if is_set(games, lane) { is_sound(ours, theirs, lineup, lane) }
    } by {
      game_stays_sound(our_last, their_last, ours, theirs, lineup, lane)
    }
  }
}

inline fn find_wins(edit wins: [Plane], ours: Team, their_turn: Turns) {
  proved require wins.size == ours.runners.size
  claim every i in 0..wins.size {
    every lane: Lane {
      is_set(wins[i], lane)
        == (ours.is_set_up and ours.state(i, lane).turn < value_in(their_turn, lane))
    }
  }

  for at, runner in ours.runners {
    wins[at] = if ours.is_set_up { planes.less(runner.finish.turn, their_turn) } else { no_lanes }
  }
}
