// These tests run the real main on a simulated machine.
import server/scenarios { CommandResult, run_command }
import ./fixtures { plain_wins, side }

fn with_tool(scene: fn()) { scenarios.run(main, autostart: false, scene) }

test "a roll that ends the game" with scenarios {
  expected = """
    Point     1  2  3  4  5  6  Off  Pips
    Player    1  0  0  0  0  1   13     7
    Opponent  0  1  0  0  0  0   14     2

    The player rolled 6-1, and has 2 legal plays.

    #  Play            Wins   Margin  Games   Behind  Too close to separate from
    1  6/off 1/off  100.00%  certain    100
    2  6/5 5/off      0.00%   ±3.70%    100  100.00%

    The best play is 6/off 1/off.
    The player is ahead, and wins 100.00% of the games.

    """
  with_tool(() => {
    expect run_command("1,0,0,0,0,1 0,1,0,0,0,0 1-6 --trials 100")
      == CommandResult { stdout: expected }
  })
}

test "the seed decides the dice" with scenarios {
  race = "2,0,3,1,0,4 2,0,3,1,1,2 6-5 --trials 500"
  with_tool(() => {
    first = run_command(race)
    expect first.stdout.contains("The only play is 6/off 6/1.")
    expect run_command("{race} --seed 1") == first
    expect run_command("{race} --seed 2").stdout != first.stdout
  })
}

table Refusal | arguments: Str                           | message: Str {
  too_many    | "9,9,0,0,0,0 1,0,0,0,0,0 6-5"            | "PLAYER has more than fifteen checkers"
  game_over   | "1,0,0,0,0,0 0,0,0,0,0,0 6-5"            | "OPPONENT has no checkers left"
  too_short   | "1,0,0 1,0,0,0,0,0 6-5"                  | "PLAYER must be six counts"
  bad_die     | "1,0,0,0,0,0 1,0,0,0,0,0 7-5"            | "ROLL must be two dice"
  no_trials   | "1,0,0,0,0,0 1,0,0,0,0,0 6-5 --trials 0" | "--trials"
}

test "a mistake is named, and exits with 2" with scenarios {
  refusal = each(Refusal.all)
  with_tool(() => {
    run = run_command(refusal.arguments)
    expect run.exit_code == 2 and run.stdout == ""
    expect run.stderr.contains(refusal.message)
  })
}

test "the win counts that test/run.sh expects of the built program are the plain version's" {
  opponent = side([2, 2, 2, 3, 3, 3])
  expect plain_wins(side([1, 2, 2, 3, 2, 3]), opponent, seed: 7, games: 1000) == 604
  expect plain_wins(side([2, 2, 2, 3, 3, 2]), opponent, seed: 7, games: 1000) == 566
}
