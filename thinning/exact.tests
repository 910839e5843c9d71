fn path(pairs: [(F64, F64)]) -> List<Point> { pairs.map(((x, y)) => Point { x, y }) }

fn next_above(number: F64) -> F64 { F64.from_bits(number.bits() + 1) }

const step = 1.0 / F64(steps)

test "a tiny loop's area is exact, even in the far corner of the largest grid" {
  at = each(1.0, F64((1 << 25) - 2))
  diamond =
    path([(at, at - step), (at + step, at), (at, at + step), (at - step, at), (at, at - step)])
  points = each(diamond, diamond.reversed())
  expect not encloses_less(points, each(0.0, 5e-324, 2.0 * step * step))
  expect encloses_less(points, each(next_above(2.0 * step * step), F64.max_value()))
}

test "an area that only rounds to the limit is under it" {
  (width, height) = (1.0 + step, 1.0 - step)
  points = path([(0.0, 0.0), (width, 0.0), (width, height), (0.0, height), (0.0, 0.0)])
  expect width * height == 1.0 and encloses_less(points, 1.0)
}
