// Lays out what the command prints.
import unicode
import ./board { Roll, Side }
import ./notation
import ./plays { Play }

pub fn position(player: Side, opponent: Side) -> Text {
  heading: List<Text> = ["Point", "1", "2", "3", "4", "5", "6", "Off", "Pips"]
  rows = [heading, side_row("Player", player), side_row("Opponent", opponent)]
  unicode.format_table(rows, [:left] + List.filled(8, unicode.Align.right))
}

fn side_row(name: Str, side: Side) -> List<Text> {
  var row: List<Text> = [name]
  for count in side.counts[1..] { row.push("{count}") }
  row + ["{side.counts[0]}", "{side.pips()}"]
}

pub fn choices(roll: Roll, plays: [Play]) -> Text {
  count = plays.size.with_noun("legal play", "legal plays")
  var text = "The player rolled {roll.high}-{roll.low}, and has {count}.\n\n"
  for play in plays { text.add("{notation.play_text(play.moves)}\n") }
  text
}
