fn positions_of(levels: [F64], low: F64, high: F64) -> List<Int> {
  var positions: List<Int> = [7]
  find_positions(levels, low, high, edit positions)
  positions
}

test "crossings are interpolated linearly" {
  expect positions_of([12.0, 14.0], 10.0, 18.0) == [units_per_cell / 4, units_per_cell / 2]
}

test "a crossing stops one unit short of a sample that's on its level" {
  expect positions_of([1.0], 0.0, 1.0) == [units_per_cell - 1]
}

test "levels that are too close to tell apart keep their order" {
  expect positions_of([1.0, 2.0, 3.0], 0.0, 1e300) == [1, 2, 3]
  expect positions_of([1.0, 2.0, 3.0], -1e300, 3.0)
    == [units_per_cell - 3, units_per_cell - 2, units_per_cell - 1]
  expect positions_of([1.0, 2.0], -1e300, 1e300) == [units_per_cell / 2, units_per_cell / 2 + 1]
}

test "the largest and smallest samples are interpolated correctly" {
  huge = F64.max_value()
  expect positions_of([0.0, huge / 2.0], -huge, huge)
    == [units_per_cell / 2, units_per_cell / 4 * 3]

  tiny = F64.from_bits(1)
  expect positions_of([tiny], 0.0, 4.0 * tiny) == [units_per_cell / 4]
}

test "any level between two finite samples has a position" (a: F64, b: F64, c: F64) {
  [low, level, high] = [a, b, c].sorted() else panic("there are three")
  if low.is_finite() and high.is_finite() and low < level {
    expect 0 < positions_of([level], low, high)[0] < units_per_cell
  }
}

// The claim on `interpolate` leaves these out. Dividing by a power of two changes no ratio.
test "samples whose difference overflows give the position that smaller ones do" (
  below: u16,
  above: u16,
  share: u16,
) {
  huge = F64.max_value()
  (low, high) = (-huge / (1.0 + F64(below) / 65536.0), huge / (1.0 + F64(above) / 65536.0))
  level = high * (1.0 - F64(share) / 65536.0) + low * (F64(share) / 65536.0)
  expect not (high - low).is_finite()
  expect positions_of([level], low, high)
    == positions_of([level / 1024.0], low / 1024.0, high / 1024.0)
}
