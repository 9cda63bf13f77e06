import ./fixtures { Placing, all_rolls, all_sides, placed, side }
import ./notation
import ./plain

fn expect_plain_plays(start: Side, roll: Roll) {
  checkers = plain.checkers_of(start.counts)
  orders = [plain.dice_of(roll.high, roll.low), plain.dice_of(roll.low, roll.high)]
  expected = plain.reachable(checkers, orders[0]).union(plain.reachable(checkers, orders[1]))

  plays = legal_plays(start, roll)
  expect Set.of(plays.map(play => plain.checkers_of(play.position.counts))) == expected
  expect plays.size == expected.size

  // The moves that are shown use the roll's dice, and lead to the position that's played out.
  for play in plays {
    dice = play.moves.map(move => Int(move.die))
    expect orders.any(order => order[..dice.size] == dice[..])

    var replayed = checkers
    for move in play.moves {
      replayed = plain.moved(replayed, move.from, move.die) else panic("an illegal move")
    }

    expect replayed == plain.checkers_of(play.position.counts)
    expect dice.size == orders[0].size or replayed.is_empty()
  }
}

test "every small position has the plain version's plays" {
  for start in all_sides(4) {
    for roll in all_rolls() { expect_plain_plays(start, roll) }
  }
}

test "any position has the plain version's plays" (placing: Placing, roll: Roll) {
  expect_plain_plays(placed(placing), roll)
}

test "a full board has the plain version's plays" {
  expect_plain_plays(side([2, 2, 2, 3, 3, 3]), each(all_rolls()))
}

test "the order of the dice can matter" {
  // With the 6 first, it is 5/off 4/3. With the 1 first, it can also be 5/4 4/off.
  ends = legal_plays(side([0, 0, 0, 1, 1, 0]), Roll.of(6, 1)).map(play => play.position)
  expect ends == [side([0, 0, 1, 0, 0, 0]), side([0, 0, 0, 1, 0, 0])]
}

// Returns how the list writes the play that this text names.
fn named(start: Side, roll: Roll, text: Str) -> Text? {
  plays = legal_plays(start, roll)
  at = try find_played(start, notation.parse_play(text), plays)
  notation.play_text(plays[at].moves)
}

test "a play is named by the position that it leaves" {
  text = each("6/2 2/1", "6/1", "6/5 5/1", "6/3 3/1", "3/1 6/3", "6/5 5/4 4/3 3/2 2/1")
  expect named(side([2, 0, 3, 1, 0, 4]), Roll.of(4, 1), text) == "6/2 2/1"
}

test "a move needs a checker on its point, in its turn" {
  expect named(side([2, 0, 3, 1, 0, 4]), Roll.of(4, 1), "2/1 6/2") is none
  expect named(side([0, 0, 0, 1, 0, 0]), Roll.of(6, 6), each("4/off(2)", "4/off 1/off")) is none
}

test "moves that leave a position that the roll can't lead to name no play" {
  // The last has the roll's five pips, but a 4 and a 1 can't make it.
  text = each("4/off", "6/off", "4/off 1/off(2)", "6/3 6/4")
  expect named(side([2, 0, 3, 1, 0, 4]), Roll.of(4, 1), text) is none
}

fn expect_plays_name_themselves(start: Side, roll: Roll) {
  plays = legal_plays(start, roll)
  for at, play in plays {
    expect find_played(start, notation.parse_play(notation.play_text(play.moves)), plays) == at
  }
}

test "every play of a small position is accepted as it's written" {
  for start in all_sides(4) {
    for roll in all_rolls() { expect_plays_name_themselves(start, roll) }
  }
}

test "every play of any position is accepted as it's written" (placing: Placing, roll: Roll) {
  if not placing.is_empty() { expect_plays_name_themselves(placed(placing), roll) }
}

test "any two moves name a play just if the plain version's roll leads to their position" {
  start = side(each([0, 1, 0, 1, 0, 1], [2, 0, 1, 0, 0, 0], [0, 0, 0, 0, 1, 0], [2, 2, 2, 3, 3, 3]))
  roll = each(all_rolls())
  checkers = plain.checkers_of(start.counts)
  ends = plain.reachable(checkers, plain.dice_of(roll.high, roll.low))
    .union(plain.reachable(checkers, plain.dice_of(roll.low, roll.high)))

  plays = legal_plays(start, roll)
  moves = all_rolls().map(pair => Move { from: pair.high, die: pair.low })
  for first in moves {
    for second in moves {
      middle = plain.moved(checkers, first.from, first.die)
      end = if middle is some(rest) { plain.moved(rest, second.from, second.die) } else { none }
      found = find_played(start, [first, second], plays)
      expect found.map(at => plain.checkers_of(plays[at].position.counts))
        == if end is some(left) and ends.has(left) { end } else { none }
    }
  }
}
