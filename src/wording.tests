import ./board { Roll }
import ./fixtures { scores_of, side }

// Returns the line about each of the plays of 2-1 from the 6-point and the 5-point.
fn played_lines(records: [List<u64>], leader: Size) -> List<Text> {
  outcome = Outcome { scores: scores_of(records), leader }
  choices = plays.legal_plays(side([0, 0, 0, 0, 1, 1]), Roll.of(2, 1))
  List.filled_by(choices.size, at => played_line(choices, outcome, at))
}

test "a mistake's cost is on the games that it shared with the best play" {
  // The first has the highest chance, but the leader won all of its games.
  all = u64.max_value()
  expect played_lines([[0xffff_ffff], [all, 0, 0], [all, 0x1_ffff, 0]], 2) == [
    "The player played 6/4 5/4, which was a mistake and cost 50.00%.\n",
    "The player played 6/4 4/3, which was a mistake and cost 8.85%.\n",
    "The player played 5/3 3/2, which was the best play.\n",
  ]
}

test "a play that's too close to separate is neither the best nor a mistake" {
  // A lead of 16 games to none is one short of clear.
  all = u64.max_value()
  expect played_lines([[0xffff_ffff], [all, 0, 0], [all, 0xffff, 0]], 2) == [
    "The player played 6/4 5/4, which was a mistake and cost 50.00%.\n",
    "The player played 6/4 4/3, which was too close to separate from 5/3 3/2.\n",
    "The player played 5/3 3/2, which was too close to separate from 1 other play.\n",
  ]
}

test "no play is a mistake if they all tie" {
  expect played_lines([[0xffff_ffff], [0xffff_ffff], [0xffff_ffff]], 0) == [
    "The player played 6/4 5/4, which was too close to separate from 2 other plays.\n",
    "The player played 6/4 4/3, which was too close to separate from 6/4 5/4.\n",
    "The player played 5/3 3/2, which was too close to separate from 6/4 5/4.\n",
  ]
}
