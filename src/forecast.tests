import ./fixtures { forecast_of, side }
import ./notation

test "a roll's choice is its leading play, with a count of those that are too close to it" {
  // In README.md's example, the first of six plays is too close to one other.
  (player, opponent) = (side([0, 1, 0, 1, 0, 1]), side([1, 1, 0, 0, 1, 0]))
  plan = Plan { seed: 1, most_games: 1_000_000 }
  close = choose(player, opponent, Roll.of(2, 1), plan)
  expect notation.play_text(close.play.moves) == "2/off 4/3" and close.rivals == 1

  clear = choose(player, opponent, Roll.of(6, 2), plan)
  expect notation.play_text(clear.play.moves) == "6/off 2/off" and clear.rivals == 0
}

test "when every play loses, the choice is too close to all the others" {
  plan = Plan { seed: 1, most_games: 100 }
  choice = choose(side([2, 2, 2, 3, 3, 3]), side([1, 0, 0, 0, 0, 0]), Roll.of(1, 1), plan)
  expect notation.play_text(choice.play.moves) == "6/5(3) 5/4" and choice.rivals == 107
}

test "a double counts once, and any other roll twice" {
  expect forecast_of(100, roll => if roll == Roll.of(3, 3) { 7 } else { 0 }).weighted_wins() == 7
  expect forecast_of(100, roll => if roll == Roll.of(3, 4) { 7 } else { 0 }).weighted_wins() == 14

  most = Int.max_value()
  expect forecast_of(most, _ => most).weighted_wins() == i128(most) * 36
}

test "a fraction of a win can decide who's ahead" {
  expect forecast_of(10_000, _ => 5200).race() == :too_close
  expect forecast_of(10_000, roll => 5200 + Int(roll == Roll.of(1, 1))).race() == :ahead
  expect forecast_of(10_000, roll => 4800 - Int(roll == Roll.of(1, 1))).race() == :behind
}
