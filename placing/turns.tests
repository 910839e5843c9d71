type Reach = Int where -9 <= it <= 9
type Aside = Int where -30 <= it <= 30

// A turn's area is linear in each coordinate, so the extremes of the errors are enough to try.
test "a turn that errors of a thousandth of a cell can undo is slight" (
  x: Reach,
  y: Reach,
  share: u8,
  aside: Aside,
) {
  (error, scale) = (units_per_cell / 1000, each(units_per_cell, units_per_cell / 1000))
  (from, to) = (Vector { x: 0, y: 0 }, Vector { x: x * scale, y: y * scale })
  point = Vector { x: to.x * share / 200, y: to.y * share / 200 + aside * error / 5 }
  side = to.cross(point).sign()
  if Turn.if_slight(from, to, point) is some(Turn { corners: [a, b, c] }) {
    expect b.minus(a).cross(c.minus(a)) > 0
  } else if side != 0 {
    for signs in 0..16 {
      [a, b, c, d] =
        [0, 1, 2, 3].map(bit => (((signs >> bit) & 1) * 4 - 2) * error) else panic("there are four")
      expect to.minus(Vector { x: a, y: b }).cross(point.minus(Vector { x: c, y: d })).sign()
        == side
    }
  }
}
