part of rounds

spec fn Match.can_use(self, sieve: Sieve?) -> Bool {
  some(it) = sieve else return true
  it.target.decides(@positions, @opponent)
}

spec fn Part.is_for(self, whole: Match) -> Bool {
  @seed == whole.seed
    and @race.positions() == whole.positions
    and @race.opponent() == whole.opponent
    and @tally.plays == whole.positions.size
}

// How many games that both plays win have been counted, or are waiting to be.
spec fn Part.accounts(self, whole: Match, a: Int, b: Int) -> Int {
  require 0 <= a < whole.positions.size, 0 <= b < whole.positions.size

  @tally.together(a, b) + @stragglers.held(whole.won_by_both(a, b))
}

// Says that each of a block's games in `lanes` has been counted or set aside, once.
spec fn Part.has_added(self, before: Part, whole: Match, lanes: Plane, first: Int) -> Bool {
  @is_for(whole)
    and @stragglers.size <= before.stragglers.size + lane_count
    and every a in 0..whole.positions.size {
      every b in 0..whole.positions.size {
        @accounts(whole, a, b)
          == before.accounts(whole, a, b) + in_lanes(lanes, first, whole.won_by_both(a, b))
      }
    }
}

proof fn forced_games_count(whole: Match, winner: Seat, start: Game, end: Game, a: Int, b: Int) {
  require 0 <= a < whole.positions.size,
    0 <= b < whole.positions.size,
    start <= end <= Int.max_value()
  require every game: Int {
    wins_from_all(winner, whole.positions, whole.opponent, whole.seed, game)
  }

  claim whole.won_by_both(a, b).count(start, end) == if winner == :player { end - start } else { 0 }

  prove every game in start..end { whole.won_by_both(a, b).has(game) == (winner == :player) }
}

proof fn lanes_split(sample: Sample, lanes: Plane, some_lanes: Plane, the_rest: Plane, first: Int) {
  require every lane: Lane {
    Int(is_set(lanes, lane)) == Int(is_set(some_lanes, lane)) + Int(is_set(the_rest, lane))
  }

  claim in_lanes(lanes, first, sample)
    == in_lanes(some_lanes, first, sample) + in_lanes(the_rest, first, sample)
}

proof fn sure_lanes_count(whole: Match, winner: Seat, lanes: Plane, first: Int, a: Int, b: Int) {
  require 0 <= a < whole.positions.size, 0 <= b < whole.positions.size
  require every lane: Lane {
    not is_set(lanes, lane)
      or wins_from_all(winner, whole.positions, whole.opponent, whole.seed, first + lane)
  }

  claim in_lanes(lanes, first, whole.won_by_both(a, b))
    == if winner == :player { planes.size_of(lanes) } else { 0 }

  prove every lane: Lane {
    not is_set(lanes, lane) or whole.won_by_both(a, b).has(first + lane) == (winner == :player)
  }
}

proof fn decided_lanes_count(sample: Sample, a: Plane, b: Plane, lanes: Plane, first: Int) {
  require every lane: Lane {
    not is_set(lanes, lane) or (is_set(a, lane) and is_set(b, lane)) == sample.has(first + lane)
  }

  claim shared_lanes(a, b, lanes) == in_lanes(lanes, first, sample)

  unfold shared_lanes(a, b, lanes)
}

proof fn scattered_lanes_count(sample: Sample, a: Plane, b: Plane, lanes: Plane, numbers: [Game]) {
  require numbers.size <= lane_count,
    every lane: Lane { is_set(lanes, lane) == (lane < numbers.size) }
  require every lane in 0..numbers.size {
    (is_set(a, lane) and is_set(b, lane)) == sample.has(numbers[lane])
  }

  claim shared_lanes(a, b, lanes) == among(numbers, sample)

  unfold shared_lanes(a, b, lanes)
  prove every end in 0..lane_count + 1 {
    range_list(0, end).count(lane => is_set(a, lane) and is_set(b, lane) and is_set(lanes, lane))
      == among(numbers[..min(end, numbers.size)], sample)
  }
}

proof fn first_lanes_count(sample: Sample, lanes: Plane, first: Int, size: Int) {
  require 0 <= size <= lane_count, every lane: Lane { is_set(lanes, lane) == (lane < size) }
  claim in_lanes(lanes, first, sample) == sample.count(first, first + size)

  unfold in_lanes(lanes, first, sample)
  prove every end in 0..lane_count + 1 {
    range_list(0, end).count(lane => is_set(lanes, lane) and sample.has(first + lane))
      == range_list(first, first + min(end, size)).count(game => sample.has(game))
  }
}
