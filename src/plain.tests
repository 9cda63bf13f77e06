// The plain version, which the tests compare the program with. It's written from the rules of the
// game, keeps a list of where each checker stands, and calls neither the program nor its model.
import ./board { Side }
import ./plain_dice { Rolls }

pub type Checkers = List<Int>

pub fn checkers_of(counts: [u8; 7]) -> Checkers {
  var checkers = List<Int>()
  for point in 1..7 { checkers.grow_by(counts[point], point) }
  checkers
}

// Returns none if the move is illegal.
pub fn moved(checkers: Checkers, from: Int, die: Int) -> Checkers? {
  at = try checkers.find(from)
  if die > from and checkers.any(other => other > from) { return none }

  var rest = copy checkers
  _ = rest.remove(at)
  if from > die { rest.push(from - die) }
  rest.sorted()
}

pub fn dice_of(first: Int, second: Int) -> List<Int> {
  if first == second { [first, first, first, first] } else { [first, second] }
}

// Returns every position that these dice can lead to, if they're played in this order.
pub fn reachable(checkers: Checkers, dice: [Int]) -> Set<Checkers> {
  if checkers.is_empty() or dice.is_empty() { return Set.of([checkers]) }

  var ends = Set<Checkers>()
  for from in 1..7 {
    if moved(checkers, from, dice[0]) is some(next) { ends.add_all(reachable(next, dice[1..])) }
  }

  ends
}

// Plays one die by the policy that README.md gives.
pub fn after_die(checkers: Checkers, die: Int) -> Checkers {
  farthest = checkers.max() else return checkers
  filling = checkers.filter(from => from > die and not checkers.has(from - die))
  from = if checkers.has(die) { die } else { filling.max() else farthest }
  moved(checkers, from, die) else panic("the policy chose an illegal move")
}

pub fn after_roll(checkers: Checkers, first: Int, second: Int) -> Checkers {
  var rest = checkers
  for die in dice_of(max(first, second), min(first, second)) { rest = after_die(rest, die) }
  rest
}

// Plays one game, in which the opponent rolls first. `roll` gives the dice of each turn from 0.
pub fn player_wins(player: Side, opponent: Side, roll: fn(Int) -> (Int, Int)) -> Bool {
  var sides = [checkers_of(opponent.counts), checkers_of(player.counts)], turn = 0
  while not sides[0].is_empty() and not sides[1].is_empty() {
    (first, second) = roll(turn)
    sides[turn % 2] = after_roll(sides[turn % 2], first, second)
    turn += 1
  }

  sides[1].is_empty()
}

// No game is this long: a side has at most 90 pips, and each roll uses two or more.
pub const most_turns = 90

// Returns the fewest and the most turns that a side can take to finish.
pub fn turn_range(checkers: Checkers, edit known: Map<Checkers, (Int, Int)>) -> (Int, Int) {
  if checkers.is_empty() { return (0, 0) }
  if known.get(checkers) is some(range) { return range }

  var fewest = most_turns, most = 0
  for pair in 0..36 {
    (low, high) = turn_range(after_roll(checkers, pair / 6 + 1, pair % 6 + 1), edit known)
    (fewest, most) = (min(fewest, low + 1), max(most, high + 1))
  }

  known[checkers] = (fewest, most)
  (fewest, most)
}

// Plays a batch's games one at a time, and returns whether the player won each.
pub fn batch_wins(player: Side, opponent: Side, turns: [Rolls]) -> List<Bool> {
  List.filled_by(64, game => {
    player_wins(player, opponent, turn => (turns[turn].high[game], turns[turn].low[game]))
  })
}
