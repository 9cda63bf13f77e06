import ./fixtures { Placing, all_rolls, all_sides, placed, side }
import ./plain

fn expect_plain_plays(start: Side, roll: Roll) {
  checkers = plain.checkers_of(start.counts)
  orders = [plain.dice_of(roll.high, roll.low), plain.dice_of(roll.low, roll.high)]
  expected = plain.reachable(checkers, orders[0]).union(plain.reachable(checkers, orders[1]))

  plays = legal_plays(start, roll)
  expect Set.of(plays.map(play => plain.checkers_of(play.position.counts))) == expected
  expect plays.size == expected.size

  // The moves that are shown use the roll's dice, and lead to the position that's played out.
  for play in plays {
    dice = play.moves.map(move => Int(move.die))
    expect orders.any(order => order[..dice.size] == dice[..])

    var replayed = checkers
    for move in play.moves {
      replayed = plain.moved(replayed, move.from, move.die) else panic("an illegal move")
    }

    expect replayed == plain.checkers_of(play.position.counts)
    expect dice.size == orders[0].size or replayed.is_empty()
  }
}

test "every small position has the plain version's plays" {
  for start in all_sides(4) {
    for roll in all_rolls() { expect_plain_plays(start, roll) }
  }
}

test "any position has the plain version's plays" (placing: Placing, roll: Roll) {
  expect_plain_plays(placed(placing), roll)
}

test "a full board has the plain version's plays" {
  expect_plain_plays(side([2, 2, 2, 3, 3, 3]), each(all_rolls()))
}

test "the order of the dice can matter" {
  // With the 6 first, it is 5/off 4/3. With the 1 first, it can also be 5/4 4/off.
  ends = legal_plays(side([0, 0, 0, 1, 1, 0]), Roll.of(6, 1)).map(play => play.position)
  expect ends == [side([0, 0, 1, 0, 0, 0]), side([0, 0, 0, 1, 0, 0])]
}
