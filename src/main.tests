// These tests run the real main on a simulated machine.
import server/scenarios { CommandResult, run_command }

fn with_tool(scene: fn()) { scenarios.run(main, autostart: false, scene) }

test "the position and its legal plays are shown" with scenarios {
  expected = """
    Point     1  2  3  4  5  6  Off  Pips
    Player    2  0  3  1  0  4    5    39
    Opponent  0  1  0  0  0  0   14     2

    The player rolled 6-5, and has 1 legal play.

    6/off 6/1

    """
  with_tool(() => {
    expect run_command("2,0,3,1,0,4 0,1,0,0,0,0 5-6") == CommandResult { stdout: expected }
  })
}

table Refusal | arguments: Str                | message: Str {
  too_many    | "9,9,0,0,0,0 1,0,0,0,0,0 6-5" | "PLAYER has more than fifteen checkers"
  game_over   | "1,0,0,0,0,0 0,0,0,0,0,0 6-5" | "OPPONENT has no checkers left"
  too_short   | "1,0,0 1,0,0,0,0,0 6-5"       | "PLAYER must be six counts"
  bad_die     | "1,0,0,0,0,0 1,0,0,0,0,0 7-5" | "ROLL must be two dice"
}

test "a mistake is named, and exits with 2" with scenarios {
  refusal = each(Refusal.all)
  with_tool(() => {
    run = run_command(refusal.arguments)
    expect run.exit_code == 2 and run.stdout == ""
    expect run.stderr.contains(refusal.message)
  })
}
