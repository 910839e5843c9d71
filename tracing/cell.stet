// The rule that joins the crossings on a cell's four sides into segments.
//
// Corners and sides are numbered counterclockwise, from the corner with the least x and y. Side n
// runs from corner n to the next one.

pub type Side = Int where 0 <= it < 4

// The band of each corner, and of the center, which settles saddles. One center serves all the
// levels, since two levels that settled a saddle independently could cross.
pub data Cell { corners: [Size; 4], center: Size }

// Returns the mean of the corners, in a way that can't overflow and that rounds the same however
// the grid is turned or mirrored.
pub fn center_value(corners: [F64; 4]) -> F64 {
  (corners[0] / 4.0 + corners[2] / 4.0) + (corners[1] / 4.0 + corners[3] / 4.0)
}

// A contour has higher ground on its left, so it comes in where a side falls through its level, and
// goes out where one rises.
pub fn Cell.falls(self, side: Side, level: Int) -> Bool {
  @corners[(side + 1) % 4] <= level < @corners[side]
}

pub fn Cell.rises(self, side: Side, level: Int) -> Bool {
  @corners[side] <= level < @corners[(side + 1) % 4]
}

// Returns the side by which a contour leaves. Only a saddle has two that rise, and there the
// contour cuts off a corner that's on the other side of the level from the center.
pub fn Cell.exit(self, entry: Side, level: Int) -> Side {
  require @falls(entry, level)

  claim @rises(result, level)
  claim if @falls((entry + 2) % 4, level) {
    cut_off = if result == (entry + 1) % 4 { result } else { entry }
    (level < @corners[cut_off]) != (level < @center)
  }

  right = (entry + 1) % 4
  left = (entry + 3) % 4
  if @rises(right, level) and (level < @center or not @rises(left, level)) { return right }
  if @rises(left, level) { left } else { (entry + 2) % 4 }
}

// Contours don't merge in a cell, and every crossing that leads out of it is reached.
pub proof fn each_exit_has_one_entry(cell: Cell, exit: Side, level: Int) {
  require cell.rises(exit, level)

  claim any entry: Side { cell.falls(entry, level) and cell.exit(entry, level) == exit }
  claim every a: Side {
    every b: Side {
      if a != b and cell.falls(a, level) and cell.falls(b, level) {
        cell.exit(a, level) != cell.exit(b, level)
      }
    }
  }
}

// Two straight segments across a square cross only if their ends alternate around its outline.
pub proof fn segments_never_cross(cell: Cell, a: Side, a_level: Size, b: Side, b_level: Size) {
  require cell.falls(a, a_level), cell.falls(b, b_level), a != b or a_level != b_level

  spec a_in = place_on_outline(cell, a, a_level)
  spec a_out = place_on_outline(cell, cell.exit(a, a_level), a_level)
  spec b_in = place_on_outline(cell, b, b_level)
  spec b_out = place_on_outline(cell, cell.exit(b, b_level), b_level)

  claim is_between(b_in, a_in, a_out) == is_between(b_out, a_in, a_out)
}

// A number that grows as crossings are met on a walk around the cell. A level is far below 2^60.
spec fn place_on_outline(cell: Cell, side: Side, level: Size) -> Int {
  is_uphill = cell.corners[side] < cell.corners[(side + 1) % 4]
  (side << 60) + if is_uphill { level } else { -level }
}

spec fn is_between(place: Int, a: Int, b: Int) -> Bool { min(a, b) < place < max(a, b) }
