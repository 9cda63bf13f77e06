// Puts a roll's plays in the order that the table lists them.
import ./contest { Outcome }
import ./plays { Play }
import ./statistics { Duel }
import ./tally { Record, Scores }

part proofs/ranking

// A play's line in the table. `duel` compares the leader with it, on the games that both played.
pub data Standing { index: Size, play: read Play, record: Record, duel: Duel }

// Says that every play has one line, with its own counts, and that the leader's is the first.
pub spec fn is_ranking(standings: [Standing], plays: [Play], outcome: Outcome) -> Bool {
  plays.size == outcome.scores.records.size == standings.size
    and standings[0].index == outcome.leader
    and (every standing in standings { standing.is_of(plays, outcome) })
    and (every i in 0..plays.size {
      any standing in standings { standing.index == i }
    })
    and every b in 0..standings.size {
      every a in 0..b { standings[a].index != standings[b].index }
    }
}

spec fn Standing.is_of(self, plays: [Play], outcome: Outcome) -> Bool {
  @index < plays.size == outcome.scores.records.size
    and @play == plays[@index]
    and @record == outcome.scores.records[@index]
}

// Says that one of the `others` has been shown to beat this play.
spec fn Standing.is_beaten(self, others: [Standing], scores: Scores) -> Bool {
  any other in others { scores.verdict(other.index, @index) == :ahead }
}

// Says that the first of these plays hasn't been beaten by another, unless they all have. Pairs are
// compared on different numbers of games, so luck could make plays beat each other in a circle.
spec fn starts_unbeaten(standings: [Standing], scores: Scores) -> Bool {
  standings.is_empty()
    or not standings[0].is_beaten(standings, scores)
    or every standing in standings { standing.is_beaten(standings, scores) }
}

// Plays are ranked by their gaps and not their own chances, since one that stopped early may have
// had a lucky run of dice that the leader shared. Two gaps may be over different games, so where
// two plays' own games show which is better, that comes first.
pub fn rank(plays: [Play], outcome: Outcome) -> List<Standing> {
  proved require plays.size == outcome.scores.records.size, outcome.is_led()
  claim is_ranking(result, plays, outcome)

  // No play is listed above one that has been shown to beat it, if any could take its place.
  claim every at in 0..result.size { starts_unbeaten(result[at..], outcome.scores) }

  var standings = List<Standing>()
  for i, record in outcome.scores.records {
    invariant standings.size == i
    invariant every at, standing in standings {
      standing.index == at and standing.is_of(plays, outcome)
    }

    duel = outcome.scores.duel(outcome.leader, i)
    standings.push(Standing { index: i, play: plays[i], record, duel })
  }

  leading = standings.remove(outcome.leader)
  prove every i in 0..plays.size {
    i == outcome.leader or standings[i - Int(i > outcome.leader)].index == i
  }

  standings.sort_by(standing => standing.duel.gap())
  [leading] + winners_first(standings, outcome.scores)
}

// Holds each play back until those that have beaten it are listed, and otherwise keeps their order.
fn winners_first(take standings: List<Standing>, scores: Scores) -> List<Standing> {
  decreases standings.size
  claim is_permutation(result, old standings)
  claim every at in 0..result.size { starts_unbeaten(result[at..], scores) }

  if standings.is_empty() { return [] }

  first = standings.remove(first_unbeaten(standings, scores))
  ordered = [first] + winners_first(standings, scores)
  proof order_is_ignored(ordered, old standings, scores)
  ordered
}

// Returns where the first play is that none of the others has beaten. In a circle, it's the first.
fn first_unbeaten(standings: [Standing], scores: Scores) -> Size {
  proved require standings.size > 0
  claim result < standings.size
  claim not standings[result].is_beaten(standings, scores)
    or every standing in standings { standing.is_beaten(standings, scores) }

  standings.find_where(standing => {
    standings.all(other => scores.duel(other.index, standing.index).verdict() != :ahead)
  }) else 0
}

// Returns the places, counting from 1, of the other plays that this one can't be separated from.
pub fn rival_places(standings: [Standing], scores: Scores, at: Size) -> List<Int> {
  proved require at < standings.size
  claim every place in result { 1 <= place <= standings.size }
  claim every i, other in standings {
    result.has(i + 1)
      == (i != at and scores.verdict(standings[at].index, other.index) == :too_close)
  }

  var places = List<Int>()
  for i, other in standings {
    invariant every place in places { 1 <= place <= i }

    if i != at and scores.duel(standings[at].index, other.index).verdict() == :too_close {
      places.push(i + 1)
    }
  }

  places
}
