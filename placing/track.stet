// An edge between two samples as a map has it, along which its crossings can be moved.

import ../thinning/exact { Vector }
import ../tracing/shapes { Point }
import ./axis { Axis }

// A track faces one way along its edge. A position on it is a tick of its axis times `sign`, so
// positions always rise that way, from the sample at `start` to the one at `end`.
pub type Track {
  edge: (Point, Point),
  is_upright: Bool,
  pub readonly axis: Axis,
  pub readonly sign: Int,
  pub readonly start: Int,
  pub readonly end: Int,
}

// Returns the track that a crossing is on, facing the way in which the grid's coordinates rise.
pub fn Track.under(crossing: Point, x: Axis, y: Axis) -> Track {
  (from, to) = edge_under(crossing)
  is_upright = is_on_column(crossing)
  (axis, first, last) = if is_upright { (y, from.y, to.y) } else { (x, from.x, to.x) }
  sign = if axis.step > 0.0 { 1 } else { -1 }
  (start, end) = (sign * axis.nearest(first), sign * axis.nearest(last))
  Track { edge: (from, to), is_upright, axis, sign, start, end }
}

pub fn Track.turn_round(edit self) { (@sign, @start, @end) = (-@sign, -@end, -@start) }

pub fn Track.has(self, crossing: Point) -> Bool { edge_under(crossing) == @edge }

// Returns the position that's nearest to where a crossing belongs.
pub fn Track.nearest(self, crossing: Point) -> Int {
  @sign * @axis.nearest(if @is_upright { crossing.y } else { crossing.x })
}

// Converts a point of the map, in ticks.
pub fn Track.position_of(self, ticks: Vector) -> Int {
  @sign * if @is_upright { ticks.y } else { ticks.x }
}

// Returns how many ticks a crossing is shifted by on the map, if it's at this position.
pub fn Track.shift_to(self, crossing: Point, position: Int) -> Vector {
  shift = @sign * (position - @nearest(crossing))
  if @is_upright { Vector { x: 0, y: shift } } else { Vector { x: shift, y: 0 } }
}

// Returns the samples on either side of a crossing, with the lesser first.
pub fn edge_under(point: Point) -> (Point, Point) {
  (Point { x: point.x.floor(), y: point.y.floor() }, Point { x: point.x.ceil(), y: point.y.ceil() })
}

pub fn is_on_column(point: Point) -> Bool { point.x == point.x.floor() }
