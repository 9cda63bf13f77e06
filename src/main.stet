import cli
import io
import ./board { Side }
import ./contest
import ./forecast
import ./notation
import ./plays { Play }
import ./report
import ./wording

// Settles a backgammon race in which both sides are bearing off.
data Options {
  player: Text,  // the checkers of the side whose turn it is, on points 1 to 6, as in 2,0,3,1,0,4
  opponent: Text,  // the other side's checkers, on its own points 1 to 6
  roll: Text?,  // the player's dice, as in 6-5; leave it out if the player is about to roll
  trials: contest.Trials = 1_000_000,  // the most games to play for any one play
  seed: u64 = 1,  // another seed gives other dice
  played: Text?,  // say what this play of the ROLL cost, as in "6/2 4/off"
}

Options is cli.Cli {
  player as "PLAYER", opponent as "OPPONENT", roll as "ROLL", played as "--played PLAY"
}

fn refuse(operand: LogLine, mistake: notation.Mistake) -> u8 {
  cli.report(cli.invalid("bearoff", "{operand} {mistake.message}"))
}

// Returns which of the choices --played names, or none if it was left out.
fn read_played(option: Text?, player: Side, choices: [Play]) -> Size? {
  moves = notation.parse_play(try option)
  at = plays.find_played(player, moves, choices) else fail notation.Mistake.not_legal
  at
}

fn main() -> u8 {
  options = cli.read<Options>("bearoff") catch e { return cli.report(e) }
  player = notation.parse_side(options.player) catch e { return refuse("PLAYER", e) }
  opponent = notation.parse_side(options.opponent) catch e { return refuse("OPPONENT", e) }
  plan = contest.Plan { seed: options.seed, most_games: options.trials }

  results = if options.roll is some(dice) {
    roll = notation.parse_roll(dice) catch e { return refuse("ROLL", e) }
    choices = plays.legal_plays(player, roll)
    played = read_played(options.played, player, choices) catch e { return refuse("--played", e) }
    outcome = contest.run(choices.map(play => play.position), opponent, plan)
    last_line = played.map(at => wording.played_line(choices, outcome, at)) else ""
    report.after_roll(roll, choices, outcome) + last_line
  } else {
    if options.played is not none { return refuse("--played", :no_roll) }
    report.before_roll(forecast.run(player, opponent, plan))
  }

  text = "{report.position_table(player, opponent)}\n{results}"
  io.write_stdout(text) catch e { return io.report(1, "bearoff: the output was lost: {e}") }
  0
}
