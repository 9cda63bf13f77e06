part of games

// How many turns a side takes in all, if it stands like this after `used` of them.
pub spec fn turns_from(side: Board, dice: Dice, used: Int) -> Int {
  opaque

  decreases max(side.pips(), 0)
  claim result >= used + Int(side.is_racing())

  if not side.is_racing() { return used }
  turns_from(side.after_roll(dice.roll(used)), dice, used + 1)
}

pub spec fn turns_taken(side: Board, dice: Dice) -> Int { turns_from(side, dice, 0) }

proof fn sooner_side_wins_from(player: Board, opponent: Board, seed: u64, game: Int, turn: Int) {
  require player.is_valid(), opponent.is_racing()
  decreases opponent.pips()
  claim plays_out(player, opponent, seed, game, turn)
    == (turns_from(player, Dice { seed, game, seat: :player }, turn)
      < turns_from(opponent, Dice { seed, game, seat: :opponent }, turn))

  theirs = opponent.after_roll(Dice { seed, game, seat: :opponent }.roll(turn))
  ours = player.after_roll(Dice { seed, game, seat: :player }.roll(turn))
  if theirs.is_racing() { sooner_side_wins_from(ours, theirs, seed, game, turn + 1) }
}

// The two sides never touch, so each can be played by itself.
pub proof fn sooner_side_wins(player: Board, opponent: Board, seed: u64, game: Int) {
  require player.is_valid(), opponent.is_racing()

  about player_wins(player, opponent, seed, game)
  claim player_wins(player, opponent, seed, game)
    == (turns_taken(player, Dice { seed, game, seat: :player })
      < turns_taken(opponent, Dice { seed, game, seat: :opponent }))

  sooner_side_wins_from(player, opponent, seed, game, 0)
}

// No roll takes off more than four checkers.
pub proof fn four_a_turn_at_most(side: Board, dice: Dice, used: Int) {
  require side.is_valid()
  decreases side.pips()
  claim 4 * (turns_from(side, dice, used) - used) >= side.checkers()

  if side.is_racing() {
    four_a_turn_at_most(side.after_roll(dice.roll(used)), dice, used + 1)
  }
}

// How many half turns a side's first pairs of dice take. A double has two pairs, of half a turn
// each.
pub spec fn half_turns(dice: Dice, pairs: Int) -> Int {
  opaque

  decreases max(pairs, 0)
  claim max(pairs, 0) <= result <= 2 * max(pairs, 0)
  claim result % 2 == 0 or dice.roll(result / 2).high == dice.roll(result / 2).low

  if pairs <= 0 { return 0 }
  before = half_turns(dice, pairs - 1)
  roll = dice.roll(before / 2)
  before + if roll.high == roll.low { 1 } else { 2 }
}

pub spec fn Dice.pair(self, n: Int) -> Roll { @roll(half_turns(self, n) / 2) }

pub spec fn after_pairs(start: Board, dice: Dice, pairs: Int) -> Board {
  opaque

  decreases max(pairs, 0)
  claim if start.is_valid() and pairs >= 0 {
    result.is_valid()
      and start.checkers() - 2 * pairs <= result.checkers()
      and (result.checkers() == 0 or result.pips() <= start.pips() - 2 * pairs)
  }

  if pairs <= 0 {
    start
  } else {
    after_pairs(start, dice, pairs - 1).after_pair(dice.pair(pairs - 1))
  }
}

// How many turns a side takes in all, if it stands like this after some half turns.
spec fn turns_from_half(side: Board, dice: Dice, halves: Int) -> Int {
  if halves % 2 == 0 {
    turns_from(side, dice, halves / 2)
  } else {
    turns_from(side.after_pair(dice.roll(halves / 2)), dice, halves / 2 + 1)
  }
}

proof fn pairs_make_turns(start: Board, dice: Dice, pairs: Int) {
  require start.is_valid(), pairs >= 0, after_pairs(start, dice, pairs).is_racing()
  decreases pairs
  claim turns_taken(start, dice)
    == turns_from_half(after_pairs(start, dice, pairs), dice, half_turns(dice, pairs))

  if pairs > 0 {
    (side, halves) = (after_pairs(start, dice, pairs - 1), half_turns(dice, pairs - 1))
    pairs_make_turns(start, dice, pairs - 1)
    unfold turns_from(side, dice, halves / 2)
  }
}

// A side that needs over `more` further pairs can't finish sooner than if they were all doubles.
pub proof fn finishes_no_sooner(start: Board, dice: Dice, pairs: Int, more: Int) {
  require start.is_valid(),
    pairs >= 0,
    more >= 0,
    after_pairs(start, dice, pairs).checkers() > 2 * more
  claim turns_taken(start, dice) >= (half_turns(dice, pairs) + more) / 2 + 1

  (side, halves) = (after_pairs(start, dice, pairs), half_turns(dice, pairs))
  pairs_make_turns(start, dice, pairs)
  four_a_turn_at_most(side, dice, halves / 2)
  four_a_turn_at_most(side.after_pair(dice.roll(halves / 2)), dice, halves / 2 + 1)
}

proof fn three_pips_cannot_miss(side: Board, roll: Roll) {
  require side.is_valid(), side.checkers() <= 2, side.pips() <= 3
  claim side.after_roll(roll).checkers() == 0
}

// A side finishes in the turn of its next pair if that's its last, or if no roll could miss.
pub proof fn finishes_next(start: Board, dice: Dice, pairs: Int) {
  spec side = after_pairs(start, dice, pairs)
  spec halves = half_turns(dice, pairs)

  require start.is_valid(), pairs >= 0, side.is_racing()

  claim if after_pairs(start, dice, pairs + 1).checkers() == 0
      or (halves % 2 == 0 and side.checkers() <= 2 and side.pips() <= 3) {
    turns_taken(start, dice) == halves / 2 + 1
  }

  roll = dice.roll(halves / 2)
  pairs_make_turns(start, dice, pairs)
  unfold turns_from(side, dice, halves / 2) 2
  if side.checkers() <= 2 and side.pips() <= 3 { three_pips_cannot_miss(side, roll) }
}

pub proof fn counts_join(sample: Sample, start: Int, middle: Int, end: Int) {
  require start <= middle <= end
  claim sample.count(start, end) == sample.count(start, middle) + sample.count(middle, end)
}
