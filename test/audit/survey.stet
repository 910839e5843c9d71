// A grid and its levels, and the terms in which the audits describe a result. The audits check
// whole results exactly, in about the time that it takes to read them, so they suit any size. They
// share no code with the package.

import contours { Contours, Thinning }
import ../support/geometry { Exact, unit }

pub data Mismatch { message: Text }

// The levels rise, and have no repeats.
pub data Survey { width: Size, height: Size, samples: List<F64?>, levels: List<F64> }

pub fn Survey.of(width: Size, height: Size, levels: [F64], sample: fn(Int, Int) -> F64?) -> Survey {
  samples = List.filled_by(width * height, i => sample(i % width, i / width))
  Survey { width, height, samples, levels }
}

pub fn Survey.trace(self) -> Contours {
  contours.trace(@width, @height, @levels, (x, y) => @at(x, y))
}

pub fn Survey.thinned(self, thinning: Thinning) -> Contours {
  contours.trace_thinned(@width, @height, @levels, thinning, (x, y) => @at(x, y))
}

// Everything outside the grid is missing.
pub fn Survey.at(self, x: Int, y: Int) -> F64? {
  if 0 <= x < @width and 0 <= y < @height { @samples[y * @width + x] } else { none }
}

// Returns a known cell's values, counterclockwise from its least corner.
pub fn Survey.cell(self, x: Int, y: Int) -> [F64; 4]? {
  [try @at(x, y), try @at(x + 1, y), try @at(x + 1, y + 1), try @at(x, y + 1)]
}

pub fn Survey.band_of(self, value: F64) -> Size { @levels.partition_point(level => level <= value) }

// The edge from the sample (x, y) to the one above it or to its right.
pub data GridEdge { x: Int, y: Int, is_upright: Bool }

// The sides of a cell go counterclockwise from its bottom.
pub fn GridEdge.of_side(x: Int, y: Int, side: Int) -> GridEdge {
  GridEdge { x: x + Int(side == 1), y: y + Int(side == 2), is_upright: side % 2 == 1 }
}

// Returns the edge that a point is strictly inside, and how many units it's along it.
pub fn GridEdge.under(point: Exact) -> (GridEdge, Int) {
  (across, up) = (point.x % unit, point.y % unit)
  if (across == 0) == (up == 0) {
    fail Mismatch { message: "{point} isn't between two samples" }
  }

  (GridEdge { x: point.x / unit, y: point.y / unit, is_upright: up > 0 }, across + up)
}

pub fn Survey.index_of(self, edge: GridEdge) -> Size {
  2 * (edge.y * @width + edge.x) + Int(edge.is_upright)
}

// Whether there's a known cell on one side of an edge, and not on the other.
pub fn Survey.is_on_rim(self, edge: GridEdge) -> Bool {
  other = @cell(edge.x - Int(edge.is_upright), edge.y - Int(not edge.is_upright))
  (@cell(edge.x, edge.y) is none) != (other is none)
}
