test "a contour turns so that higher ground is on its left" {
  expect Cell { corners: [1, 0, 0, 0], center: 0 }.exit(0, 0) == 3
  expect Cell { corners: [1, 0, 0, 1], center: 0 }.exit(0, 0) == 2
  expect Cell { corners: [1, 0, 1, 1], center: 0 }.exit(0, 0) == 1
}

test "a saddle's high corners are joined for the levels that its center reaches" {
  saddle = Cell { corners: [2, 0, 2, 0], center: 1 }
  expect saddle.exit(0, 0) == 1 and saddle.exit(2, 0) == 3
  expect saddle.exit(0, 1) == 3 and saddle.exit(2, 1) == 1
}

test "the center is the mean of the corners, however large they are" {
  expect center_value([1.0, 2.0, 4.0, 9.0]) == 4.0
  expect center_value([F64.max_value(); 4]) == F64.max_value()
}

// Sums of tenths often round differently in different orders.
test "the center is the same however the cell is turned or mirrored" {
  for digits in 0..10_000 {
    [a, b, c, d] =
      [1, 10, 100, 1000].map(place => F64(digits / place % 10) / 10.0) else panic("there are four")
    center = center_value([a, b, c, d])
    expect center.is_near((a + b + c + d) / 4.0, F64.epsilon())
    expect center_value([b, c, d, a]) == center and center_value([d, c, b, a]) == center
  }
}
