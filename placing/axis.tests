fn good(origin: F64, step: F64, samples: Size) -> Axis {
  Axis.of(origin, step, samples) else panic("the axis was refused")
}

test "a tick is the space between F64s at the farther end" {
  expect good(9_999_000.0, -0.02, 50_000).tick == 1e7.nextafter(2e7) - 1e7
  expect good(-1.0, -1.0, 4).tick == 4.0 * F64.epsilon()
}

test "the grid's own axis moves nothing, even at the end of the longest side" {
  axis = good(0.0, 1.0, 1 << 25)
  cells = each(0.0, 0.25, F64((1 << 25) - 1) - 1.0 / F64(1 << 28))
  expect axis.coordinate(axis.nearest(cells)) == cells
}

test "a step is refused only beyond the limits" {
  sign = each(1.0, -1.0)
  (origin, allowed, refused) =
    each((1e7, 1.01e-4, 0.99e-4), (0.0, 1e-300, 9e-301), (0.0, 8e307, 9e307))
  expect Axis.of(origin, sign * allowed, 3) is not none
  expect Axis.of(origin, sign * refused, 3) is none
}

test "a side with no cells still needs a good origin and step" {
  samples = each(0, 1)
  expect good(0.0, each(1e-300, 1.0, 1e308), samples).slack > 0
  expect Axis.of(0.0, each(0.0, F64.nan(), F64.infinity()), samples) is none
  expect Axis.of(F64.nan(), 1.0, samples) is none
}

test "a point that's moved by all the slack is within a thousandth of a step" (share: u16) {
  (origin, step) =
    each((1e7, -0.02), (-180.0, 1.0 / 3600.0), (8388608.0, 8.4e-5), (0.0, 1e-300), (-8e307, 4e304))
  (axis, cells) = (good(origin, step, 4097), F64(share) / 16.0)
  expect axis.slack >= 28
  for shift in [-axis.slack, axis.slack] {
    expect ((axis.coordinate(axis.nearest(cells) + shift) - origin) / step).is_near(cells, 0.001)
  }
}
