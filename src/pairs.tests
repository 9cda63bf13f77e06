import ./cups { BlockCups }
import ./fixtures { number_in, roll_in }
import ./planes { Lane }

type FewestPairs = Int where 1 <= it <= 8

// A pair of one lane's dice, and the turn that it belongs to.
data Dealt { high: Int, low: Int, turn: Int }

fn plain_pairs(turns: [Rolls], lane: Lane) -> List<Dealt> {
  var pairs = List<Dealt>()
  for i, rolls in turns {
    (high, low) = roll_in(rolls, lane)
    pairs.grow_by(if high == low { 2 } else { 1 }, Dealt { high, low, turn: i + 1 })
  }

  pairs
}

test "a lane gets its own rolls in order, each double twice, and knows its turn" (
  seed: u64,
  fewest_pairs: FewestPairs,
  lane: Lane,
) {
  var cups = BlockCups.new(seed, 0), dealer = Dealer.new(), used = 0
  turns = List.filled_by(46, _ => cups.throw(:player))
  pairs = plain_pairs(turns, lane)

  dealer.restart(fewest_pairs)
  for at, expected in pairs[..45] {
    is_mid_double = at > 0 and pairs[at - 1].turn == expected.turn
    expect planes.has(dealer.mid_double, lane) == is_mid_double

    soonest = expected.turn + (Int(is_mid_double) + max(fewest_pairs - 1 - at, 0)) / 2
    expect number_in(dealer.soonest_finish(), lane) == soonest

    if dealer.needs_throw(all_lanes) {
      dealer.add(turns[used])
      used += 1
    }

    pair = dealer.deal()
    expect number_in(pair.high, lane) == 1 << (expected.high - 1)
    expect number_in(pair.low, lane) == 1 << (expected.low - 1)
  }
}
