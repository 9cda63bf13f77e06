part of sieves

spec fn is_in(slots: [Plane], lane: Lane, slot: Int) -> Bool {
  0 <= slot < slots.size and is_set(slots[slot], lane)
}

spec fn passes_in(slots: [Plane], lane: Lane, branches: [Branch]) -> Bool {
  opaque
  any branch in branches {
    is_in(slots, lane, branch.roll) and is_in(slots, lane, branch.then)
  }
}

spec fn refers_below(branches: [Branch], end: Int) -> Bool {
  every branch in branches { branch.roll < end and branch.then < end }
}

// Says that each test's slot follows the last one's, and that it only refers to earlier slots.
spec fn are_numbered(slots: Map<List<Branch>, Slot>) -> Bool {
  every i, entry in slots.entry_list() {
    entry.value == first_test + i and refers_below(entry.key, first_test + i)
  }
}

// One lane of some slots, and the dice of its game.
spec data Reading { slots: List<Plane>, lane: Lane, dice: Dice }

spec fn Reading.has(self, slot: Int) -> Bool { is_in(@slots, @lane, slot) }

spec fn Reading.passes(self, branches: [Branch]) -> Bool { passes_in(@slots, @lane, branches) }

spec fn Reading.has_rolls(self, throws: Int) -> Bool {
  @has(every_lane) and every turn in 0..throws { @has(1 + 21 * turn + @dice.roll(turn).index()) }
}

// Says that the slots hold the game's first rolls, and each of these tests that it passes.
spec fn Reading.follows(self, tests: [List<Branch>], throws: Int) -> Bool {
  opaque

  claim if result { @has_rolls(throws) }

  @has_rolls(throws) and every i in 0..tests.size { not @passes(tests[i]) or @has(first_test + i) }
}

// Says that a side that stands like this after `turn` rolls doesn't finish within `turns`.
spec fn Reading.misses(self, side: Side, turn: Int, turns: Int) -> Bool {
  turns_from(board_of(side.counts), @dice, turn) > turns
}

// Says that a slot has every game in which the side misses.
spec fn covers(
  tests: [List<Branch>],
  throws: Int,
  turns: Int,
  side: Side,
  turn: Int,
  slot: Slot?,
) -> Bool {
  opaque
  (slot else 0) < first_test + tests.size and every reading: Reading {
    if reading.follows(tests, throws) and reading.misses(side, turn, turns) {
      slot is some(at) and reading.has(at)
    }
  }
}

// The same of a test's branches, for the games whose next roll is among the first `rolls`.
spec fn covers_rolls(
  tests: [List<Branch>],
  throws: Int,
  turns: Int,
  side: Side,
  turn: Int,
  branches: [Branch],
  rolls: Int,
) -> Bool {
  refers_below(branches, first_test + tests.size) and every reading: Reading {
    if reading.follows(tests, throws)
        and reading.misses(side, turn, turns)
        and reading.dice.roll(turn).index() < rolls {
      reading.passes(branches)
    }
  }
}

proof fn follows_fewer_tests(
  reading: Reading,
  tests: [List<Branch>],
  more: [List<Branch>],
  throws: Int,
) {
  about tests.is_prefix_of(more), reading.follows(more, throws)
  claim if tests.is_prefix_of(more) and reading.follows(more, throws) {
    reading.follows(tests, throws)
  }
}

proof fn more_tests_still_cover(
  tests: [List<Branch>],
  more: [List<Branch>],
  throws: Int,
  turns: Int,
  side: Side,
  turn: Int,
  slot: Slot?,
) {
  about tests.is_prefix_of(more), covers(tests, throws, turns, side, turn, slot)
  claim if tests.is_prefix_of(more) and covers(tests, throws, turns, side, turn, slot) {
    covers(more, throws, turns, side, turn, slot)
  }
}

proof fn one_more_roll(
  tests: [List<Branch>],
  more: [List<Branch>],
  throws: Int,
  turns: Int,
  side: Side,
  turn: Int,
  earlier: [Branch],
  branches: [Branch],
  i: Int,
  next: Side,
  found: Slot?,
) {
  require tests.is_prefix_of(more),
    0 <= turn < throws <= min(most_throws, turns),
    0 <= i < all_rolls.size
  require covers_rolls(tests, throws, turns, side, turn, earlier, i)
  require board_of(next.counts) == board_of(side.counts).after_roll(all_rolls[i])
  require covers(more, throws, turns, next, turn + 1, found)
  require branches
    == if found is some(then) {
      earlier + [Branch { roll: 1 + 21 * turn + i, then }]
    } else {
      earlier
    }

  claim covers_rolls(more, throws, turns, side, turn, branches, i + 1)

  prove every reading: Reading {
    if reading.follows(more, throws)
        and reading.misses(side, turn, turns)
        and reading.dice.roll(turn).index() < i + 1 {
      reading.passes(branches)
    }
  }
}
