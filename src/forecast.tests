import ./fixtures { Placing, forecast_of, placed, plain_results, side }
import ./notation

test "a roll's choice is its leading play, with a count of those that are too close to it" {
  // In README.md's example, the first of six plays is too close to one other.
  (player, opponent) = (side([0, 1, 0, 1, 0, 1]), side([1, 1, 0, 0, 1, 0]))
  plan = Plan { seed: 1, most_games: 1_000_000 }
  close = choose(player, opponent, Roll.of(2, 1), plan)
  expect notation.play_text(close.play.moves) == "2/off 4/3" and close.rivals == 1

  clear = choose(player, opponent, Roll.of(6, 2), plan)
  expect notation.play_text(clear.play.moves) == "6/off 2/off" and clear.rivals == 0
}

test "when every play loses, the choice is too close to all the others" {
  plan = Plan { seed: 1, most_games: 100 }
  choice = choose(side([2, 2, 2, 3, 3, 3]), side([1, 0, 0, 0, 0, 0]), Roll.of(1, 1), plan)
  expect notation.play_text(choice.play.moves) == "6/5(3) 5/4" and choice.rivals == 107
}

test "a double counts once, and any other roll twice" {
  expect forecast_of(100, roll => if roll == Roll.of(3, 3) { 7 } else { 0 }).share().won_36ths == 7
  expect forecast_of(100, roll => if roll == Roll.of(3, 4) { 7 } else { 0 }).share().won_36ths == 14

  most = Int.max_value()
  expect forecast_of(most, _ => most).share().won_36ths == i128(most) * 36
}

test "a fraction of a win can decide who's ahead" {
  expect forecast_of(10_000, _ => 5200).share().verdict() == :too_close
  expect forecast_of(10_000, roll => 5200 + Int(roll == Roll.of(1, 1))).share().verdict() == :ahead
  expect forecast_of(10_000, roll => 4800 - Int(roll == Roll.of(1, 1))).share().verdict() == :behind
}

// Works out the games and the verdict again, from the plain version's results.
fn expect_plain_forecast(player: Side, opponent: Side, plan: Plan) -> Forecast {
  forecast = run(player, opponent, plan)
  results = forecast.prospects.map(prospect => {
    plain_results(prospect.choice.play.position, opponent, plan.seed, forecast.games)
  })

  for i, prospect in forecast.prospects {
    expect prospect.wins == results[i].count(is_win => is_win)
  }

  var games = min(plan.first_round, plan.most_games)
  while games < plan.most_games and plain_verdict(results, games) == :too_close {
    games = min(2 * games, plan.most_games)
  }

  expect forecast.games == games and forecast.share().verdict() == plain_verdict(results, games)
  forecast
}

// `results` has each roll's games, and this goes by the first few.
fn plain_verdict(results: [List<Bool>], games: Int) -> Verdict {
  var lead = 0
  for first in 1..7 {
    for second in 1..7 {
      at = all_rolls.find(Roll.of(Die(first), Die(second))) else panic("every roll is listed")
      for is_win in results[at][..games] {
        lead += if is_win { 1 } else { -1 }
      }
    }
  }

  if lead * lead <= 16 * games * 36 * 36 { return :too_close }
  if lead > 0 { :ahead } else { :behind }
}

test "the games double until the race is clear, and never go past the trials" {
  // The player comes off with 19 throws in 36, and otherwise loses. That takes 5,185 games to show.
  (player, opponent) = (side([0, 1, 0, 0, 1, 0]), side([1, 0, 0, 0, 0, 0]))
  (most_games, games, verdict) = each(
    (1, 1, Verdict.too_close),
    (5184, 5184, Verdict.too_close),
    (5185, 5185, Verdict.ahead),
    (Int.max_value(), 8192, Verdict.ahead),
  )

  forecast = run(player, opponent, Plan { seed: 1, most_games, first_round: 64 })
  expect forecast.games == games and forecast.share().verdict() == verdict
  expect forecast.share().won_36ths == 19 * games
}

test "each roll's wins are the plain version's, over several rounds and a partly used batch" {
  plan = Plan { seed: 3, most_games: 601, first_round: 64 }
  forecast = expect_plain_forecast(side([0, 0, 0, 1, 2, 1]), side([2, 0, 0, 0, 1, 1]), plan)
  expect forecast.games == 601 and forecast.share().verdict() == :too_close
}

type Racing = Placing where it.size > 0
type FewTrials = Int where 1 <= it <= 300

test "any forecast's wins, games and verdict are the plain version's" (
  ours: Racing,
  theirs: Racing,
  seed: u64,
  most_games: FewTrials,
) {
  plan = Plan { seed, most_games, first_round: 64 }
  _ = expect_plain_forecast(placed(ours), placed(theirs), plan)
}
