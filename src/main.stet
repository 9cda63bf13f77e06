import cli
import io
import ./contest
import ./forecast
import ./notation
import ./plays
import ./report
import ./wording

// Settles a backgammon race in which both sides are bearing off.
data Options {
  player: Text,  // the checkers of the side whose turn it is, on points 1 to 6, as in 2,0,3,1,0,4
  opponent: Text,  // the other side's checkers, on its own points 1 to 6
  roll: Text?,  // the player's dice, as in 6-5; leave it out if the player is about to roll
  trials: contest.Trials = 1_000_000,  // the most games to play for any one play
  seed: u64 = 1,  // another seed gives other dice
  played: Text?,  // say what this play of the ROLL cost, as in "6/2 4/off"
}

Options is cli.Cli {
  player as "PLAYER", opponent as "OPPONENT", roll as "ROLL", played as "--played PLAY"
}

fn refuse(operand: LogLine, reason: LogLine) -> u8 {
  cli.report(cli.invalid("bearoff", "{operand} {reason}"))
}

fn main() -> u8 {
  options = cli.read<Options>("bearoff") catch e { return cli.report(e) }
  player = notation.parse_side(options.player) catch e { return refuse("PLAYER", e.message) }
  opponent = notation.parse_side(options.opponent) catch e { return refuse("OPPONENT", e.message) }
  plan = contest.Plan { seed: options.seed, most_games: options.trials }

  results = if options.roll is some(dice) {
    roll = notation.parse_roll(dice) catch e { return refuse("ROLL", e.message) }
    choices = plays.legal_plays(player, roll)
    played: Size? = if options.played is some(written) {
      moves = notation.parse_play(written) catch e { return refuse("--played", e.message) }
      plays.find_played(player, moves, choices)
        else return refuse("--played", "isn't a legal play of this roll")
    } else {
      none
    }

    outcome = contest.run(choices.map(play => play.position), opponent, plan)
    last_line = played.map(at => wording.played_line(choices, outcome, at)) else ""
    report.after_roll(roll, choices, outcome) + last_line
  } else {
    if options.played is not none { return refuse("--played", "needs a ROLL") }
    report.before_roll(forecast.run(player, opponent, plan))
  }

  text = "{report.position_table(player, opponent)}\n{results}"
  io.write_stdout(text) catch e { return io.report(1, "bearoff: the output was lost: {e}") }
  0
}
