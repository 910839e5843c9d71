// Checks results on a map, in exact arithmetic on the F64s that the caller gets.

import contours { Contours, Placement, Point, Polygon, Thinning }
import /test/support/geometry {
  Exact, are_disjoint, boundary, double_area, rings_of, segments_of, winding,
}
import /test/support/grid { Grid }
import ./band_checks { expect_valid }
import ./line_checks { is_clear_of_rim }
import ./results { hole_counts }

fn paths_of(traced: Contours) -> List<List<Point>> {
  traced.lines.map(line => line.points)
    + traced.bands.flat_map(band => band.polygons.flat_map(rings_of))
}

pub fn expect_same_parts(placed: Contours, plain: Contours) {
  expect placed.lines.map(line => (line.level, line.is_closed()))
    == plain.lines.map(line => (line.level, line.is_closed()))
  expect placed.bands.map(band => (band.lower, band.upper))
    == plain.bands.map(band => (band.lower, band.upper))
  expect hole_counts(placed.bands) == hole_counts(plain.bands)
}

// Each point of the grid has one place on the map, wherever it's used, and no two share one.
pub fn expect_same_points(placed: Contours, plain: Contours, placement: Placement) {
  Placement { origin, step_x, step_y } = placement
  originals = paths_of(plain)
  var places = Map<Exact, (u64, u64)>()
  for i, path in paths_of(placed) {
    expect path.size == originals[i].size
    for k, point in if (step_x < 0.0) == (step_y < 0.0) { path } else { path.reversed() } {
      original = originals[i][k]
      bits = (point.x.bits(), point.y.bits())
      expect ((point.x - origin.x) / step_x).is_near(original.x, 0.001)
      expect ((point.y - origin.y) / step_y).is_near(original.y, 0.001)
      expect places.get_or_insert(Exact.of(original), bits) == bits
    }
  }

  expect Set.of(places.values()).size == places.size
}

// Powers of two that bring a map's coordinates into the range of `Exact`, and lose nothing.
pub data Scale { x: Int, y: Int }

pub fn Scale.of(grid: Grid, placement: Placement) -> Scale {
  Placement { origin, step_x, step_y } = placement
  x = max(origin.x.abs(), (origin.x + F64(grid.width - 1) * step_x).abs())
  y = max(origin.y.abs(), (origin.y + F64(grid.height - 1) * step_y).abs())
  Scale { x: 25 - x.frexp().1, y: 25 - y.frexp().1 }
}

pub fn Scale.path(self, points: [Point]) -> List<Point> {
  points.map(point => Point { x: point.x.ldexp(@x), y: point.y.ldexp(@y) })
}

fn Scale.polygons(self, traced: Contours) -> List<Polygon> {
  traced.bands.flat_map(band => band.polygons.map(polygon => {
    Polygon { outline: @path(polygon.outline), holes: polygon.holes.map(hole => @path(hole)) }
  }))
}

// Lines meet neither each other nor the rim, and valid polygons tile the known cells.
pub fn expect_valid_map(grid: Grid, placed: Contours, placement: Placement) {
  scale = Scale.of(grid, placement)
  rim = scale.polygons(grid.placed([], placement)).flat_map(boundary)
  lines = placed.lines.map(line => scale.path(line.points))
  expect are_disjoint(lines.flat_map(points => segments_of(points)))
  expect lines.all(points => is_clear_of_rim(points, rim))

  polygons = scale.polygons(placed)
  for polygon in polygons { expect_valid(polygon) }
  boundaries = polygons.map(boundary)
  expect boundaries.sum(segments => double_area(segments)) == double_area(rim)
  for probe in Set.of(boundaries.flat_map(segments => segments.map(segment => segment.from))) {
    turns = boundaries.map(segments => winding(segments, probe))
    expect turns.all(count => count >= 0) and turns.sum() == winding(rim, probe)
  }
}

// The map is valid and has the grid's points, and asking for lines alone gives the same ones.
pub fn expect_moved(grid: Grid, levels: [F64], placement: Placement, tolerance: F64) {
  thinning = Thinning { tolerance }
  placed = grid.placed(levels, placement, thinning)
  expect_same_points(placed, grid.thinned(levels, thinning), placement)
  expect_valid_map(grid, placed, placement)
  expect placed.lines == grid.placed_lines(levels, placement, thinning)
}
