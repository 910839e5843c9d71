// Puts the points of one grid on a map.
//
// A map's F64s can be coarser than the grid's, so rounding alone would make lines touch and small
// loops collapse. Crossings are shifted as needed to stay strictly between their edge's samples,
// and in order. Rows and columns stay straight, so that keeps all unthinned lines apart.

part settle

import random
import ../thinning/exact { Vector }
import ../tracing/mesh { Crossing }
import ../tracing/shapes { Band, Line, Placement, Point, Polygon }
import ./axis { Axis, slack_is_accurate }
import ./laws {
  are_placed_bands, are_placed_lines, is_accurate, is_placed_band, is_placed_path,
  is_placed_polygon,
}
import ./track { Track, edge_under, is_on_column }
import ./turns { Turn }

pub type Chart {
  pub readonly x: Axis,
  pub readonly y: Axis,

  // For each point of the grid that can't go on its nearest ticks, how many it's moved by.
  shifts: Map<Vector, Vector> = Map(),
}
  claim every _, shift in @shifts { shift.x.abs() <= @x.slack and shift.y.abs() <= @y.slack }

pub spec fn Chart.placement(self) -> Placement {
  Placement { origin: Point { x: @x.origin, y: @y.origin }, step_x: @x.step, step_y: @y.step }
}

// Crossings are kept `room` cells apart where the slack allows that, and always at least a tick.
// Returns none if some edge has too many crossings close together to part them within the slack.
pub fn Chart.of(x: Axis, y: Axis, crossings: [Crossing], room: F64 = 0.0) -> Chart? {
  claim if result is some(chart) { identical(chart.x, x) and identical(chart.y, y) }

  var chart = Chart { x, y }
  for run in crossings.chunks_by(crossing => edge_under(crossing.point)) {
    if not chart.spread(run, room) { return none }
  }

  chart
}

// Moves the crossings of one edge off its samples and off each other. They're in order, one way or
// the other. Returns false if one would have to move too far.
fn Chart.spread(edit self, run: [Crossing], room: F64) -> Bool {
  (first, last) = (run[0].point, run[run.size - 1].point)
  var track = Track.under(first, @x, @y)
  if last.x < first.x or last.y < first.y { track.turn_round() }

  gap = max(1, min(track.axis.ticks_in(room).abs(), track.axis.slack / (2 * run.size)))
  if track.end - track.start < (run.size + 1) * gap { return false }

  var position = track.start
  for i, crossing in run {
    wanted = track.nearest(crossing.point)
    last_with_room = track.end - (run.size - i) * gap
    position = min(max(wanted, position + gap), last_with_room)
    if position == wanted { continue }
    if (position - wanted).abs() > track.axis.slack { return false }
    @move_to(track, crossing.point, position)
  }

  true
}

fn Chart.move_to(edit self, track: Track, crossing: Point, position: Int) {
  shift = track.shift_to(crossing, position)
  if shift.x.abs() > @x.slack or shift.y.abs() > @y.slack { panic("a shift is within the slack") }
  @shifts[Vector.of(crossing)] = shift
}

// Returns where a sample or a crossing goes, in ticks.
pub fn Chart.ticks(self, point: Point) -> Vector {
  shift = @shifts.get(Vector.of(point)) else Vector { x: 0, y: 0 }
  Vector { x: @x.nearest(point.x) + shift.x, y: @y.nearest(point.y) + shift.y }
}

fn Chart.point(self, point: Point) -> Point {
  claim is_accurate(result.x, point.x, @x.origin, @x.step)
  claim is_accurate(result.y, point.y, @y.origin, @y.step)

  at = @ticks(point)
  proof slack_is_accurate(@x, point.x, at.x)
  proof slack_is_accurate(@y, point.y, at.y)
  Point { x: @x.coordinate(at.x), y: @y.coordinate(at.y) }
}

fn Chart.is_mirrored(self) -> Bool { (@x.step < 0.0) != (@y.step < 0.0) }

// A mirror image swaps left and right, so there the path is turned round.
fn Chart.place_path(self, edit points: List<Point>) {
  claim is_placed_path(points, old points, @placement())

  for edit point in points { point = @point(point) }
  if @is_mirrored() { points.reverse() }
}

pub fn Chart.place_lines(self, edit lines: List<Line>) {
  claim are_placed_lines(lines, old lines, @placement())

  for edit line in lines { @place_path(edit line.points) }
}

pub fn Chart.place_bands(self, edit bands: List<Band>) {
  claim are_placed_bands(bands, old bands, @placement())

  for edit band in bands { @place_band(edit band) }
}

fn Chart.place_band(self, edit band: Band) {
  claim is_placed_band(band, old band, @placement())

  for edit polygon in band.polygons { @place_polygon(edit polygon) }
}

fn Chart.place_polygon(self, edit polygon: Polygon) {
  claim is_placed_polygon(polygon, old polygon, @placement())

  @place_path(edit polygon.outline)
  for edit hole in polygon.holes { @place_path(edit hole) }
}
