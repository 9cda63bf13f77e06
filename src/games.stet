// The model of a game and its dice, for claims to refer to. Nothing here runs.
import random
import ./board { Die, Roll, Side }
import ./cups { Seat }
import ./model { Board, board_of }

part proofs/games

// The four words of a `random.Rng`.
pub spec data Generator { a: u64, b: u64, c: u64, d: u64 }

pub spec fn Generator.key(self) -> u64 {
  opaque
  (@b *% 5).rotate_left(7) *% 9
}

pub spec fn Generator.stepped(self) -> Generator {
  opaque
  Generator {
    a: @a ^ @d ^ @b,
    b: @b ^ @c ^ @a,
    c: @c ^ @a ^ (@b <<% 17),
    d: (@d ^ @b).rotate_left(45),
  }
}

pub spec fn Generator.after(self, steps: Int) -> Generator {
  if steps <= 0 { self } else { @after(steps - 1).stepped() }
}

// Each batch of 64 games has a generator of its own.
pub spec fn generator_of(seed: u64, batch: Int) -> Generator {
  opaque
  (a, b, c, d) = random.stream(seed, batch.clamp(0, Int.max_value())).stand_in()
  Generator { a, b, c, d }
}

// This is MurmurHash3's finalizer with a salt added halfway.
pub spec fn scramble(word: u32, salt: u32) -> u32 {
  salted = (word ^ (word >> 16)) *% 0x85eb_ca6b +% salt
  bits = (salted ^ (salted >> 13)) *% 0xc2b2_ae35
  bits ^ (bits >> 16)
}

// Reads 29 bits of the hash as a fraction, whose first two digits in base 6 are the dice.
pub spec fn hashed_roll(word: u32, salt: u32) -> Roll {
  opaque
  digits = Int(scramble(word, salt) & 0x1fff_ffff) * 36 / (1 << 29)
  (first, second) = (Die(digits / 6 + 1), Die(digits % 6 + 1))
  Roll { high: max(first, second), low: min(first, second) }
}

// One side's dice in one game. They don't depend on the position, so every play gets the same ones.
pub spec data Dice { seed: u64, game: Int, seat: Seat }

// The sides take turns with the keys of their batch's generator.
pub spec fn Dice.generator(self, turn: Int) -> Generator {
  generator_of(@seed, @game.floor_div(64)).after(2 * turn + Int(@seat == :player))
}

// A side's turns count from 0.
pub spec fn Dice.roll(self, turn: Int) -> Roll {
  opaque
  key = @generator(turn).key()
  hashed_roll(u32.wrap(key) +% u32(@game.floor_mod(64)) *% 0x9e37_79b9, u32.wrap(key >> 32))
}

// Plays a game to its end, from a turn in which the opponent is to roll.
spec fn plays_out(player: Board, opponent: Board, seed: u64, game: Int, turn: Int) -> Bool {
  decreases max(opponent.pips(), 0)

  if player.checkers() == 0 { return true }
  if not opponent.is_racing() { return false }

  theirs = opponent.after_roll(Dice { seed, game, seat: :opponent }.roll(turn))
  if theirs.checkers() == 0 { return false }

  ours = player.after_roll(Dice { seed, game, seat: :player }.roll(turn))
  plays_out(ours, theirs, seed, game, turn + 1)
}

// Says whether the player wins a seed's game. Every count that's printed is a count of these.
pub spec fn player_wins(player: Board, opponent: Board, seed: u64, game: Int) -> Bool {
  opaque
  plays_out(player, opponent, seed, game, 0)
}

// Two positions against the same opponent and dice. They may be the same one.
pub spec data Pairing { first: Side, second: Side, opponent: Side, seed: u64 }

// Some of a seed's games, by their numbers.
pub spec type Sample = every_game | won_by_both(Pairing)

pub spec fn Sample.has(self, game: Int) -> Bool {
  opaque
  :won_by_both(pair) = self else return true
  opponent = board_of(pair.opponent.counts)
  player_wins(board_of(pair.first.counts), opponent, pair.seed, game)
    and player_wins(board_of(pair.second.counts), opponent, pair.seed, game)
}

// How many of games `start..end` are in a sample.
pub spec fn Sample.count(self, start: Int, end: Int) -> Int {
  opaque

  claim result >= 0 and (start < end or result == 0)

  range_list(start, max(start, end)).count(game => @has(game))
}
