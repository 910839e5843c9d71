// Puts the points of one grid on a map.
//
// A map's F64s can be coarser than the grid's, so rounding alone would make lines touch and small
// loops collapse. Crossings are shifted as needed to stay strictly between their edge's samples,
// and in order. Rows and columns stay straight, so that keeps all unthinned lines apart.

part settle

import random
import ../thinning/exact { Vector }
import ../tracing/mesh { Crossing }
import ../tracing/shapes { Band, Line, Placement, Point, Polygon }
import ./axis { Axis, slack_is_accurate }
import ./laws {
  are_placed_bands, are_placed_lines, is_accurate, is_placed_band, is_placed_path,
  is_placed_polygon,
}
import ./turns { Turn }

pub type Chart {
  pub readonly x: Axis,
  pub readonly y: Axis,

  // For each point of the grid that can't go on its nearest ticks, how many it's moved by.
  shifts: Map<Vector, Vector> = Map(),
}
  claim every _, shift in @shifts { shift.x.abs() <= @x.slack and shift.y.abs() <= @y.slack }

pub spec fn Chart.placement(self) -> Placement {
  Placement { origin: Point { x: @x.origin, y: @y.origin }, step_x: @x.step, step_y: @y.step }
}

// Crossings are kept `room` cells apart where the slack allows that, and always at least a tick.
// Returns none if some edge has too many crossings close together to part them within the slack.
pub fn Chart.of(x: Axis, y: Axis, crossings: [Crossing], room: F64 = 0.0) -> Chart? {
  claim if result is some(chart) { identical(chart.x, x) and identical(chart.y, y) }

  var chart = Chart { x, y }
  for run in crossings.chunks_by(crossing => edge_under(crossing.point)) {
    if not chart.spread(run, room) { return none }
  }

  chart
}

// Returns the samples on either side of a crossing, with the lesser first.
fn edge_under(point: Point) -> (Point, Point) {
  (Point { x: point.x.floor(), y: point.y.floor() }, Point { x: point.x.ceil(), y: point.y.ceil() })
}

// Moves the crossings of one edge off its samples and off each other. They're in order, one way or
// the other. Returns false if one would have to move too far.
fn Chart.spread(edit self, run: [Crossing], room: F64) -> Bool {
  (first, last) = (run[0].point, run[run.size - 1].point)
  (start, end) = edge_under(first)
  is_upright = is_on_column(first)
  axis = if is_upright { @y } else { @x }

  // Times this, ticks rise along the run.
  sign = if (first.x <= last.x and first.y <= last.y) == (axis.step > 0.0) { 1 } else { -1 }
  a = sign * axis.nearest(along(start, is_upright))
  b = sign * axis.nearest(along(end, is_upright))
  gap = max(1, min(axis.ticks_in(room).abs(), axis.slack / (2 * run.size)))
  if (b - a).abs() < (run.size + 1) * gap { return false }

  var previous = min(a, b)
  for i, crossing in run {
    wanted = sign * axis.nearest(along(crossing.point, is_upright))
    last_with_room = max(a, b) - (run.size - i) * gap
    previous = min(max(wanted, previous + gap), last_with_room)
    shift = sign * (previous - wanted)
    if shift == 0 { continue }
    if shift.abs() > axis.slack { return false }
    @set_shift(crossing.point, shift)
  }

  true
}

fn Chart.set_shift(edit self, crossing: Point, shift: Int) {
  require shift.abs() <= if is_on_column(crossing) { @y.slack } else { @x.slack }

  (x, y) = if is_on_column(crossing) { (0, shift) } else { (shift, 0) }
  @shifts[Vector.of(crossing)] = Vector { x, y }
}

fn is_on_column(point: Point) -> Bool { point.x == point.x.floor() }

fn along(point: Point, is_upright: Bool) -> F64 {
  if is_upright { point.y } else { point.x }
}

// Returns where a sample or a crossing goes, in ticks.
pub fn Chart.ticks(self, point: Point) -> Vector {
  shift = @shifts.get(Vector.of(point)) else Vector { x: 0, y: 0 }
  Vector { x: @x.nearest(point.x) + shift.x, y: @y.nearest(point.y) + shift.y }
}

fn Chart.point(self, point: Point) -> Point {
  claim is_accurate(result.x, point.x, @x.origin, @x.step)
  claim is_accurate(result.y, point.y, @y.origin, @y.step)

  at = @ticks(point)
  proof slack_is_accurate(@x, point.x, at.x)
  proof slack_is_accurate(@y, point.y, at.y)
  Point { x: @x.coordinate(at.x), y: @y.coordinate(at.y) }
}

fn Chart.is_mirrored(self) -> Bool { (@x.step < 0.0) != (@y.step < 0.0) }

// A mirror image swaps left and right, so there the path is turned round.
fn Chart.place_path(self, edit points: List<Point>) {
  claim is_placed_path(points, old points, @placement())

  for edit point in points { point = @point(point) }
  if @is_mirrored() { points.reverse() }
}

pub fn Chart.place_lines(self, edit lines: List<Line>) {
  claim are_placed_lines(lines, old lines, @placement())

  for edit line in lines { @place_path(edit line.points) }
}

pub fn Chart.place_bands(self, edit bands: List<Band>) {
  claim are_placed_bands(bands, old bands, @placement())

  for edit band in bands { @place_band(edit band) }
}

fn Chart.place_band(self, edit band: Band) {
  claim is_placed_band(band, old band, @placement())

  for edit polygon in band.polygons { @place_polygon(edit polygon) }
}

fn Chart.place_polygon(self, edit polygon: Polygon) {
  claim is_placed_polygon(polygon, old polygon, @placement())

  @place_path(edit polygon.outline)
  for edit hole in polygon.holes { @place_path(edit hole) }
}
