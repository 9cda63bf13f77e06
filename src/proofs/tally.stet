part of tally

// How many pairs `n` plays make.
spec fn triangle(n: Int) -> Int {
  opaque

  claim result >= 0

  n * (n + 1) / 2
}

spec fn place_of(a: Int, b: Int) -> Int { triangle(max(a, b)) + min(a, b) }

proof fn triangle_grows(m: Int, n: Int) {
  about triangle(m), triangle(n)
  claim if 0 <= m < n { triangle(m) + m + 1 <= triangle(n) }
  claim if n == m + 1 { triangle(n) == triangle(m) + n }
}

// Says that each pair whose place is below `end` has had its games added, and no other has.
spec fn has_added(counts: [Count], before: [Count], wins: [Plane], lanes: Plane, end: Int) -> Bool {
  counts.size == before.size == triangle(wins.size) and every a in 0..wins.size {
    every b in 0..wins.size {
      at = place_of(a, b)
      counts[at] == before[at] + if at < end { shared_lanes(wins[a], wins[b], lanes) } else { 0 }
    }
  }
}

proof fn one_more_pair(
  counts: [Count],
  last: [Count],
  before: [Count],
  wins: [Plane],
  lanes: Plane,
  a: Int,
  b: Int,
) {
  require 0 <= b <= a < wins.size, has_added(last, before, wins, lanes, triangle(a) + b)
  require shared_lanes(wins[a], wins[b], lanes) == shared_lanes(wins[b], wins[a], lanes)
  require counts.size == last.size,
    every i in 0..counts.size {
      counts[i]
        == last[i] + if i == triangle(a) + b { shared_lanes(wins[a], wins[b], lanes) } else { 0 }
    }

  claim has_added(counts, before, wins, lanes, triangle(a) + b + 1)
}

proof fn shared_lanes_split(a: Plane, b: Plane, counted: Plane, by_all: Plane, split: Plane) {
  require every lane: Lane {
    is_shared = is_set(a, lane) and is_set(b, lane)
    Int(is_shared and is_set(counted, lane))
      == Int(is_set(by_all, lane)) + Int(is_shared and is_set(split, lane))
  }

  claim shared_lanes(a, b, counted) == planes.size_of(by_all) + shared_lanes(a, b, split)
}

spec fn cell_in(cells: [Count], width: Int, row: Int, column: Int) -> Int {
  opaque

  claim result >= 0

  cells.get(row * width + column) else 0
}

// Says that a round has been added for each pair of `plays` before (`row`, `column`), and no other.
spec fn has_duels(
  cells: [Count],
  before: [Count],
  records: [Record],
  plays: [Size],
  start: Count,
  round: Tally,
  row: Int,
  column: Int,
) -> Bool {
  every i in 0..records.size {
    every j in 0..records.size {
      (a, b) = (entry_of(plays, i), entry_of(plays, j))
      is_done = a >= 0 and b >= 0 and (a < row or (a == row and b < column))
      is_new = records[i].games == start or records[j].games == start
      cell_in(cells, records.size, i, j)
        == cell_in(before, records.size, i, j)
          + if is_done and is_new { round.together(a, a) - round.together(a, b) } else { 0 }
    }
  }
}
