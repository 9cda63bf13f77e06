import ./plain_dice { Cup }
import ./fixtures { roll_in }

test "a block gets the plain version's dice, whichever side throws first" (
  seed: u64,
  first_batch: Size,
) {
  var cups = BlockCups.new(seed, first_batch)
  ours = List.filled_by(3, _ => cups.throw(:player))
  theirs = List.filled_by(3, _ => cups.throw(:opponent))

  for batch in 0..batches_per_block {
    var cup = Cup.new(seed, first_batch + batch)
    for turn in 0..6 {
      plain = cup.throw()
      rolls = if turn % 2 == 0 { theirs[turn / 2] } else { ours[turn / 2] }
      for game in 0..batch_size {
        expect roll_in(rolls, batch * batch_size + game) == (plain.high[game], plain.low[game])
      }
    }
  }
}

test "the dice change at exactly each 36th of the fraction" {
  number = each(1..36)
  edge = u32((number << 29).ceil_div(36))
  expect times_36(edge) >> 26 == number and times_36(edge - 1) >> 26 == number - 1
  expect times_36(fraction_mask) >> 26 == 35
}

test "scattered games get the plain version's dice" (seed: u64, most: Size) {
  var rng = random.new(seed), games = [Game(0); lane_count]
  for edit game in games { game = rng.below(most + 1) }
  var cups = ScatteredCups.new(seed, games)
  turns = [cups.throw(:opponent), cups.throw(:player), cups.throw(:opponent), cups.throw(:player)]

  for lane, game in games {
    var cup = Cup.new(seed, game / batch_size)
    for rolls in turns {
      plain = cup.throw()
      expect roll_in(rolls, lane) == (plain.high[game % batch_size], plain.low[game % batch_size])
    }
  }
}
