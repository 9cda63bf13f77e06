part of lanes

// One lane of a `Finish`.
spec data LaneState { is_open: Bool, turn: Int }

spec fn Finish.at(self, lane: Lane) -> LaneState {
  LaneState { is_open: is_set(@open, lane), turn: value_in(@turn, lane) }
}

// A closed lane stays as it is, and no turn goes back.
spec fn LaneState.comes_after(self, before: LaneState) -> Bool {
  if before.is_open { @turn >= before.turn } else { self == before }
}

// One lane of a `Runner`.
spec data Run { side: model.Board, state: LaneState }

spec fn Runner.at(self, points: Int, bits: Int, lane: Lane) -> Run {
  Run { side: @boards.in_lane(points, bits, lane), state: @finish.at(lane) }
}

spec fn after_dealt(side: model.Board, dice: [Pair], lane: Lane) -> model.Board {
  decreases dice.size
  claim if side.is_valid() and every pair in dice { pair.is_valid() } {
    result.is_valid() and result.checkers() >= side.checkers() - 2 * dice.size
  }

  pair = dice.last() else return side
  after_dealt(side, dice[..dice.size - 1], lane)
    .after_die(boards.face_in(pair.high, lane))
    .after_die(boards.face_in(pair.low, lane))
}

spec fn Run.goes_on(self, unplayed: [Pair], lane: Lane) -> Bool {
  opaque
  @state.is_open and after_dealt(@side, unplayed, lane).checkers() > 0
}

spec fn Run.caught_up(
  self,
  unplayed: [Pair],
  lane: Lane,
  is_mid_double: Bool,
  soonest: Int,
) -> Run {
  side = after_dealt(@side, unplayed, lane)
  could_miss = side.checkers() > 2 or side.pips() > 3 or is_mid_double
  Run {
    side,
    state: LaneState {
      is_open: @goes_on(unplayed, lane) and could_miss,
      turn: if @goes_on(unplayed, lane) { soonest } else { @state.turn },
    },
  }
}

spec fn Runner.is_fresh(self, points: Int, bits: Int, start: Side) -> Bool {
  @start == start
    and @boards.is_valid(points, bits)
    and every lane: Lane { @at(points, bits, lane) == fresh_run(start) }
}

spec fn fresh_run(start: Side) -> Run {
  Run { side: board_of(start.counts), state: LaneState { is_open: true, turn: 0 } }
}

spec fn Runner.has_caught_up(
  self,
  before: Runner,
  points: Int,
  bits: Int,
  unplayed: [Pair],
  mid_double: Plane,
  soonest: Turns,
) -> Bool {
  opaque
  @start == before.start and @boards.is_valid(points, bits) and every lane: Lane {
    @at(points, bits, lane) == before.at(points, bits, lane)
      .caught_up(unplayed, lane, is_set(mid_double, lane), value_in(soonest, lane))
  }
}

spec fn suits(start: Side, circuit: Circuit, fewest_pairs: Int) -> Bool {
  has_room(circuit.points, circuit.bits, board_of(start.counts))
    and (fewest_pairs == 1 or board_of(start.counts).checkers() > 2 * (fewest_pairs - 1))
}

// How a runner stands, as far as the race can see.
spec fn Team.state(self, i: Int, lane: Lane) -> LaneState {
  opaque
  if @is_set_up and 0 <= i < @runners.size {
    @runners[i].finish.at(lane)
  } else {
    @slowest.at(lane)
  }
}

// What a runner will start from when the unplayed pairs are played.
spec fn Team.run(self, i: Int, lane: Lane) -> Run {
  opaque

  require 0 <= i < @runners.size

  if @is_set_up {
    @runners[i].at(@circuit.points, @circuit.bits, lane)
  } else {
    fresh_run(@runners[i].start)
  }
}

spec fn Team.start(self, i: Int) -> model.Board {
  require 0 <= i < @starts.size

  board_of(@starts[i].counts)
}

// Says that `slowest` sums up the runners. It does so whatever dice the lane has had.
spec fn Team.is_coherent(self, lane: Lane) -> Bool {
  opaque
  slowest = @slowest.at(lane)
  slowest.turn <= @dealer.soonest(lane)
    and (@is_set_up or slowest.is_open)
    and (every i in 0..@starts.size {
      @state(i, lane).turn <= slowest.turn
        and (not @state(i, lane).is_open or @state(i, lane) == slowest)
    })
    and (not slowest.is_open or any i in 0..@starts.size { @state(i, lane).is_open })
    and (@starts.size > 1 or not @start(0).is_racing() or @state(0, lane) == slowest)
}

spec fn Team.is_dealt(self) -> Bool {
  @dealer.fewest_pairs == @fewest_pairs
    and (every pair in @unplayed { pair.is_valid() })
    and (every lane: Lane { @is_coherent(lane) })
    and if @is_set_up {
      @dealer.dealt + 1 >= @fewest_pairs
        and every runner in @runners { runner.boards.is_valid(@circuit.points, @circuit.bits) }
    } else {
      @unplayed.size == @dealer.dealt and @dealer.dealt < @fewest_pairs
    }
}

// This holds between a team's calls.
spec fn Team.is_running(self) -> Bool {
  opaque
  @is_dealt() and if @is_set_up { @unplayed.is_empty() } else { @dealer.dealt + 1 < @fewest_pairs }
}

spec fn Team.comes_after(self, before: Team, lane: Lane) -> Bool {
  opaque
  @slowest.at(lane).comes_after(before.slowest.at(lane))
    and every i in 0..@starts.size { @state(i, lane).comes_after(before.state(i, lane)) }
}

spec fn Team.is_supplied(self, lane: Lane) -> Bool {
  not is_set(@slowest.open, lane) or @dealer.has_roll(lane)
}

// Says that a runner is where these dice put it, or that it has closed on the right turn.
spec fn Team.runner_follows(self, i: Int, lane: Lane, dice: Dice) -> Bool {
  opaque

  require 0 <= i < @starts.size

  (run, turns) = (@run(i, lane), turns_taken(@start(i), dice))
  if not run.state.is_open { return run.state.turn == turns }
  side = after_pairs(@start(i), dice, @dealer.dealt)
  after_dealt(run.side, @unplayed, lane) == side and (side.is_racing() or run.state.turn == turns)
}

spec fn Team.follows_unplayed(self, lane: Lane, dice: Dice) -> Bool {
  opaque
  (not is_set(@slowest.open, lane) or @dealer.follows(lane, dice))
    and every i in 0..@starts.size { @runner_follows(i, lane, dice) }
}

// Says that an open runner hasn't finished, and that its turn will be right if it does next.
spec fn Team.runner_is_ready(self, i: Int, lane: Lane, dice: Dice) -> Bool {
  opaque

  require 0 <= i < @starts.size

  turns = turns_taken(@start(i), dice)
  not @state(i, lane).is_open
    or (after_pairs(@start(i), dice, @dealer.dealt).is_racing()
      and @state(i, lane).turn <= turns
      and (after_pairs(@start(i), dice, @dealer.dealt + 1).is_racing()
        or @run(i, lane).state.turn == turns))
}

// Says that a lane has been played with just these dice, for as long as it was open.
spec fn Team.follows(self, lane: Lane, dice: Dice) -> Bool {
  opaque
  @follows_unplayed(lane, dice) and every i in 0..@starts.size { @runner_is_ready(i, lane, dice) }
}

spec fn Team.is_like(self, before: Team) -> Bool {
  @starts == before.starts and @circuit == before.circuit and @fewest_pairs == before.fewest_pairs
}

spec fn Team.has_moved(self, before: Team) -> Bool {
  @is_running()
    and @is_like(before)
    and @dealer == before.dealer
    and (every lane: Lane {
      (not before.is_set_up and @fewest_pairs == 1) or @comes_after(before, lane)
    })
    and every lane: Lane {
      every dice: Dice {
        not before.follows_unplayed(lane, dice) or @follows(lane, dice)
      }
    }
}

// Says exactly what playing the unplayed pairs does in one lane.
spec fn Team.has_caught_up(self, before: Team, lane: Lane) -> Bool {
  opaque
  soonest = before.dealer.soonest(lane)
  @is_like(before)
    and @dealer == before.dealer
    and @is_set_up
    and @unplayed.is_empty()
    and (every i in 0..@starts.size {
      @run(i, lane) == before.run(i, lane)
        .caught_up(before.unplayed, lane, is_set(before.dealer.mid_double, lane), soonest)
    })
    and @slowest.at(lane) == LaneState {
      is_open: any i in 0..@starts.size { @run(i, lane).state.is_open },
      turn: if any i in 0..@starts.size { before.run(i, lane).goes_on(before.unplayed, lane) } {
        soonest
      } else {
        before.slowest.at(lane).turn
      },
    }
}

proof fn state_of_run(team: Team, i: Int, lane: Lane) {
  require 0 <= i < team.starts.size

  about team.run(i, lane)
  claim if team.is_set_up {
    team.state(i, lane) == team.run(i, lane).state
  } else {
    team.state(i, lane) == team.slowest.at(lane) and team.run(i, lane) == fresh_run(team.starts[i])
  }
}

proof fn caught_up_lane_is_coherent(before: Team, after: Team, lane: Lane) {
  require before.is_dealt(), after.has_caught_up(before, lane)
  claim after.is_coherent(lane)
  claim (not before.is_set_up and before.fewest_pairs == 1) or after.comes_after(before, lane)

  prove every i in 0..before.starts.size {
    before.is_set_up
      or not before.start(i).is_racing()
      or before.run(i, lane).goes_on(before.unplayed, lane)
  }

  prove every i in 0..after.starts.size { after.state(i, lane) == after.run(i, lane).state }
}

proof fn caught_up_runner_follows(before: Team, after: Team, i: Int, lane: Lane, dice: Dice) {
  require 0 <= i < before.starts.size,
    before.dealer.dealt + 1 >= before.fewest_pairs,
    before.dealer.fewest_pairs == before.fewest_pairs
  require after.has_caught_up(before, lane), before.runner_follows(i, lane, dice)
  require not before.run(i, lane).state.is_open or before.dealer.follows(lane, dice)
  claim after.runner_follows(i, lane, dice) and after.runner_is_ready(i, lane, dice)

  if before.run(i, lane).goes_on(before.unplayed, lane) {
    finishes_next(before.start(i), dice, before.dealer.dealt)
    finishes_no_sooner(before.start(i), dice, before.dealer.dealt, 0)
  }
}

proof fn caught_up_lane_follows(before: Team, after: Team, lane: Lane, dice: Dice) {
  require before.is_dealt(), before.dealer.dealt + 1 >= before.fewest_pairs
  require after.has_caught_up(before, lane), before.follows_unplayed(lane, dice)
  claim after.follows(lane, dice)

  unfold before.is_coherent(lane)
  prove every i in 0..after.starts.size {
    after.runner_follows(i, lane, dice) and after.runner_is_ready(i, lane, dice)
  } by {
    caught_up_runner_follows(before, after, i, lane, dice)
  }
}

// Says that one more pair has been dealt, and nothing has been played.
spec fn Team.has_dealt(self, before: Team) -> Bool {
  @is_like(before)
    and @runners == before.runners
    and @slowest == before.slowest
    and @is_set_up == before.is_set_up
    and @dealer.dealt == before.dealer.dealt + 1
    and @unplayed.size == before.unplayed.size + 1
    and @unplayed[..before.unplayed.size] == before.unplayed
}

proof fn dealt_lane_follows(before: Team, after: Team, lane: Lane, dice: Dice) {
  require before.is_coherent(lane), after.has_dealt(before), before.follows(lane, dice)
  require not is_set(before.slowest.open, lane)
    or (after.dealer.follows(lane, dice)
      and after.unplayed[before.unplayed.size].shows(lane, dice.pair(before.dealer.dealt)))
  claim after.follows_unplayed(lane, dice)

  prove every i in 0..after.starts.size { after.runner_follows(i, lane, dice) }
}

// Far from the end, the dealer's clock is the soonest that any runner could finish.
proof fn waiting_lane_follows(team: Team, lane: Lane, dice: Dice) {
  require not team.is_set_up,
    team.dealer.dealt + 1 < team.fewest_pairs,
    team.dealer.fewest_pairs == team.fewest_pairs
  require team.slowest.at(lane) == LaneState { is_open: true, turn: team.dealer.soonest(lane) }
  require team.follows_unplayed(lane, dice)
  claim team.follows(lane, dice)

  prove every i in 0..team.starts.size { team.runner_is_ready(i, lane, dice) } by {
    finishes_no_sooner(
      team.start(i),
      dice,
      team.dealer.dealt,
      team.fewest_pairs - 1 - team.dealer.dealt,
    )
  }
}

// What the race needs to know of a lane that follows its dice.
proof fn followed_lane_is_true(team: Team, lane: Lane, dice: Dice) {
  require team.is_coherent(lane), team.follows(lane, dice)
  claim not is_set(team.slowest.open, lane) or team.dealer.dealt < most_pairs
  claim every i in 0..team.starts.size {
    (state, turns) = (team.state(i, lane), turns_taken(team.start(i), dice))
    if state.is_open { state.turn <= turns } else { state.turn == turns }
  }
}

spec fn is_decided(ours: Team, theirs: Team, lane: Lane) -> Bool {
  (us, them) = (ours.slowest.at(lane), theirs.slowest.at(lane))
  if us.turn < them.turn { not us.is_open } else { not them.is_open }
}

// A game follows its dice until it's decided. After that it may miss rolls, but its turns still
// compare as the real ones do.
spec fn is_sound(ours: Team, theirs: Team, lineup: Lineup, lane: Lane) -> Bool {
  opaque

  require theirs.starts.size == 1

  if is_decided(ours, theirs, lane) {
    every i in 0..ours.starts.size {
      (ours.state(i, lane).turn < theirs.slowest.at(lane).turn)
        == player_wins(ours.start(i), theirs.start(0), lineup.seed, lineup.game(lane))
    }
  } else {
    ours.follows(lane, lineup.dice(lane, :player))
      and theirs.follows(lane, lineup.dice(lane, :opponent))
  }
}

proof fn followed_game_is_sound(ours: Team, theirs: Team, lineup: Lineup, lane: Lane) {
  require theirs.starts.size == 1,
    theirs.start(0).is_racing(),
    ours.is_coherent(lane),
    theirs.is_coherent(lane)
  require ours.follows(lane, lineup.dice(lane, :player)),
    theirs.follows(lane, lineup.dice(lane, :opponent))
  claim is_sound(ours, theirs, lineup, lane)

  followed_lane_is_true(ours, lane, lineup.dice(lane, :player))
  followed_lane_is_true(theirs, lane, lineup.dice(lane, :opponent))
}

// Says that a team has gone on, or stayed as it was, and has had its own dice if the game needed
// them.
spec fn Team.has_gone_on(self, before: Team, lane: Lane, dice: Dice, is_needed: Bool) -> Bool {
  @starts == before.starts
    and @is_coherent(lane)
    and before.is_coherent(lane)
    and (self == before or @comes_after(before, lane))
    and (not is_needed or not before.follows(lane, dice) or @follows(lane, dice))
}

proof fn game_stays_sound(
  ours: Team,
  theirs: Team,
  our_next: Team,
  their_next: Team,
  lineup: Lineup,
  lane: Lane,
) {
  require theirs.starts.size == 1, theirs.start(0).is_racing(), is_sound(ours, theirs, lineup, lane)
  require our_next.has_gone_on(
    ours,
    lane,
    lineup.dice(lane, :player),
    not is_decided(ours, theirs, lane),
  )
  require their_next.has_gone_on(
    theirs,
    lane,
    lineup.dice(lane, :opponent),
    not is_decided(ours, theirs, lane),
  )
  claim is_sound(our_next, their_next, lineup, lane)

  // A decided game needs no help, since a closed lane stays as it is, and no turn goes back.
  if not is_decided(ours, theirs, lane) {
    followed_game_is_sound(our_next, their_next, lineup, lane)
  }
}
