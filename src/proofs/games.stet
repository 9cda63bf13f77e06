part of games

// How many turns a side takes in all, if it stands like this after `used` of them.
pub spec fn turns_from(side: Board, dice: Dice, used: Int) -> Int {
  opaque

  decreases max(side.pips(), 0)
  claim result >= used + Int(side.is_racing())

  if not side.is_racing() { return used }
  turns_from(side.after_roll(dice.roll(used)), dice, used + 1)
}

pub spec fn turns_taken(side: Board, dice: Dice) -> Int { turns_from(side, dice, 0) }

proof fn sooner_side_wins_from(player: Board, opponent: Board, seed: u64, game: Int, turn: Int) {
  require player.is_valid(), opponent.is_racing()
  decreases opponent.pips()
  claim plays_out(player, opponent, seed, game, turn)
    == (turns_from(player, Dice { seed, game, seat: :player }, turn)
      < turns_from(opponent, Dice { seed, game, seat: :opponent }, turn))

  theirs = opponent.after_roll(Dice { seed, game, seat: :opponent }.roll(turn))
  ours = player.after_roll(Dice { seed, game, seat: :player }.roll(turn))
  unfold turns_from(player, Dice { seed, game, seat: :player }, turn)
  unfold turns_from(opponent, Dice { seed, game, seat: :opponent }, turn) 2
  if theirs.is_racing() { sooner_side_wins_from(ours, theirs, seed, game, turn + 1) }
}

// The two sides never touch, so each can be played by itself.
pub proof fn sooner_side_wins(player: Board, opponent: Board, seed: u64, game: Int) {
  require player.is_valid(), opponent.is_racing()

  about player_wins(player, opponent, seed, game)
  claim player_wins(player, opponent, seed, game)
    == (turns_taken(player, Dice { seed, game, seat: :player })
      < turns_taken(opponent, Dice { seed, game, seat: :opponent }))

  sooner_side_wins_from(player, opponent, seed, game, 0)
}

// No roll takes off more than four checkers.
pub proof fn four_a_turn_at_most(side: Board, dice: Dice, used: Int) {
  require side.is_valid()
  decreases side.pips()
  claim 4 * (turns_from(side, dice, used) - used) >= side.checkers()

  unfold turns_from(side, dice, used)
  if side.is_racing() {
    four_a_turn_at_most(side.after_roll(dice.roll(used)), dice, used + 1)
  }
}

// How many half turns a side's first pairs of dice take. A double has two pairs, of half a turn
// each.
pub spec fn half_turns(dice: Dice, pairs: Int) -> Int {
  opaque

  decreases max(pairs, 0)
  claim max(pairs, 0) <= result <= 2 * max(pairs, 0)
  claim result % 2 == 0 or dice.roll(result / 2).high == dice.roll(result / 2).low

  if pairs <= 0 { return 0 }
  before = half_turns(dice, pairs - 1)
  roll = dice.roll(before / 2)
  before + if roll.high == roll.low { 1 } else { 2 }
}

pub spec fn Dice.pair(self, n: Int) -> Roll { @roll(half_turns(self, n) / 2) }
