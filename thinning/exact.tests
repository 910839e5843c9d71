fn path(pairs: [(F64, F64)]) -> List<Point> { pairs.map(((x, y)) => Point { x, y }) }

fn next_above(number: F64) -> F64 { F64.from_bits(number.bits() + 1) }

const unit = 1.0 / F64(units_per_cell)

test "a tiny loop's area is exact, even in the far corner of the largest grid" {
  at = each(1.0, F64((1 << 25) - 2))
  diamond =
    path([(at, at - unit), (at + unit, at), (at, at + unit), (at - unit, at), (at, at - unit)])
  points = each(diamond, diamond.reversed())
  expect not encloses_less(points, each(0.0, 5e-324, 2.0 * unit * unit))
  expect encloses_less(points, each(next_above(2.0 * unit * unit), F64.max_value()))
}

test "an area that only rounds to the limit is under it" {
  (width, height) = (1.0 + unit, 1.0 - unit)
  points = path([(0.0, 0.0), (width, 0.0), (width, height), (0.0, height), (0.0, 0.0)])
  expect width * height == 1.0 and encloses_less(points, 1.0)
}

test "a point that's exactly at the tolerance is within it, and not within the next F64 down" {
  scale = each(unit, 1.0, 1_000_001.0 + unit)
  (x, y) = each((5.0, 15.0), (13.0, 9.0), (6.0, 3.0), (17.0, 16.0))
  [from, to, point] = path(
    [(6.0, 8.0), (12.0, 16.0), (x, y)].map(((i, j)) => (i * scale, j * scale))
  ) else panic("there are three points")

  reach = Reach.of([point], from, to)
  expect reach.is_within(each(5.0 * scale, F64.max_value()))
  expect not reach.is_within(each(F64.from_bits((5.0 * scale).bits() - 1), 5e-324))
}

test "a point on the segment is within the least tolerance" {
  points = path([(0.0, 0.5), (1.0, 1.5), (3.0, 3.5)])
  expect Reach.of(points, points[0], points[2]).is_within(5e-324)
}

test "the farthest point may be beside the segment or past its end" {
  points = path([(0.0, 0.0), (1.0, 2.0), (7.0, 0.0), (2.0, -4.0), (4.0, 0.0)])
  expect Reach.of(points, points[0], points[4]).farthest == 3
  expect Reach.of(points[..3], points[0], points[4]).farthest == 2
  expect Reach.of(points, points[0], points[0]).farthest == 2
}
