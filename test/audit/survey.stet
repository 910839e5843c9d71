// A grid and its levels, and the terms in which the audits describe a result. The audits check
// whole results exactly, in about the time that it takes to read them, so they suit any size. They
// share no code with the package.

import ../support/geometry { Exact, units_per_cell }
import ../support/grid { Grid }
import ../support/mismatch { Mismatch }

// The levels rise, and have no repeats.
pub data Survey { grid: Grid, levels: List<F64> }

pub fn Survey.of(width: Size, height: Size, levels: [F64], sample: fn(Int, Int) -> F64?) -> Survey {
  Survey { grid: Grid.filled_by(width, height, sample), levels }
}

pub fn Survey.band_of(self, value: F64) -> Size { @levels.partition_point(level => level <= value) }

// The edge from the sample (x, y) to the one above it or to its right.
pub data GridEdge { x: Int, y: Int, is_upright: Bool }

// The sides of a cell go counterclockwise from its bottom.
pub fn GridEdge.of_side(x: Int, y: Int, side: Int) -> GridEdge {
  GridEdge { x: x + Int(side == 1), y: y + Int(side == 2), is_upright: side % 2 == 1 }
}

// Returns the edge that a point is strictly inside, and how many units it's along it.
pub fn GridEdge.under(point: Exact) -> (GridEdge, Int) {
  (across, up) = (point.x % units_per_cell, point.y % units_per_cell)
  if (across == 0) == (up == 0) {
    fail Mismatch { message: "{point} isn't between two samples" }
  }

  (x, y) = (point.x / units_per_cell, point.y / units_per_cell)
  (GridEdge { x, y, is_upright: up > 0 }, across + up)
}

pub fn GridEdge.index_in(self, grid: Grid) -> Size { 2 * (@y * grid.width + @x) + Int(@is_upright) }

// Whether there's a known cell on one side of the edge, and not on the other.
pub fn GridEdge.is_on_rim(self, grid: Grid) -> Bool {
  grid.has_cell(@x, @y) != grid.has_cell(@x - Int(@is_upright), @y - Int(not @is_upright))
}
