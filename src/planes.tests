import ./fixtures { number_in, plane_where }

test "the first lanes are those with the lowest numbers" {
  lanes = each(0, 1, 15, 16, 17, 128, 511, 512)
  expect first_lanes(lanes) == plane_where(lane => lane < lanes)
  expect count(first_lanes(lanes)) == lanes
  expect is_empty(first_lanes(lanes)) == (lanes == 0)
}

test "each lane has a bit of its own" (lane: Lane, other: Lane) {
  alone = plane_where(it => it == lane)
  expect count(alone) == 1 and not is_empty(alone)
  expect has(alone, other) == (other == lane)
  expect has(choose(alone, all_lanes, no_lanes), other) == (other == lane)
}

test "numbers are compared in each lane" {
  limit = each(0..8)
  var numbers = [no_lanes; 3]
  for bit in 0..3 { numbers[bit] = plane_where(lane => ((lane >> bit) & 1) == 1) }

  var limits = [no_lanes; 3]
  for bit in 0..3 { limits[bit] = of_bit(u8(limit), bit) }
  expect number_in(limits, 100) == limit
  expect less(numbers, limits) == plane_where(lane => lane % 8 < limit)
}
