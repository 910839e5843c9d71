// Checks the rules about thinning on generated grids, by brute force.

import contours { Band, Line, Polygon, Thinning }
import /test/audit/thinned { audit_course, distance }
import /test/support/geometry {
  Exact, Segment, boundary, double_area, double_cell_area, rings_of, segments_of, winding,
}
import /test/support/grid { Grid }
import ./helpers/band_checks { expect_shared_boundaries, expect_tiling, expect_valid }
import ./helpers/grids { Recipe }
import ./helpers/line_checks { expect_line_rules, is_clear_of_rim }

fn expect_thinning_rules(grid: Grid, levels: [F64], thinning: Thinning) {
  (whole, traced) = (grid.trace(levels), grid.thinned(levels, thinning))
  expect traced.lines == grid.thinned_lines(levels, thinning)

  remaining = whole.lines.filter(line => not is_small(grid, line, thinning.least_area))
  expect traced.lines.size == remaining.size
  expect thinning.tolerance > 0.0 or traced.lines == remaining
  expect_line_rules(grid, traced.lines)

  rim = rim_of(grid)
  for i, line in traced.lines {
    expect audit_course(remaining[i], line, thinning.tolerance) succeeds
    expect is_clear_of_rim(line.points, rim)
    if not line.is_closed() and line.points.size > 2 and is_near_ends(remaining[i], thinning) {
      expect is_blocked(remaining, i, rim) and is_blocked(traced.lines, i, rim)
    }
  }

  dropped = points_of(whole.lines).difference(points_of(traced.lines))
  expect traced.bands == whole.bands.map(band => without(band, dropped))
  for band in traced.bands {
    for polygon in band.polygons { expect_valid(polygon) }
    expect_shared_boundaries(grid, traced, band)
  }

  expect_tiling(grid, traced.bands.flat_map(band => band.polygons.map(boundary)))
}

fn is_small(grid: Grid, line: Line, least_area: F64) -> Bool {
  ring = segments_of(line.points)
  if not line.is_closed() { return false }
  for y in 0..grid.height {
    for x in 0..grid.width {
      middle = Exact.at_middle_of_cell(x, y)
      if not grid.has_cell(x, y) and winding(ring, middle) != 0 { return false }
    }
  }

  eighths = (least_area * 8.0).to_int() else panic("these tests use whole eighths")
  double_area(ring).abs() * 8 < i128(eighths) * double_cell_area
}

fn rim_of(grid: Grid) -> List<Segment> { grid.trace([]).bands[0].polygons.flat_map(boundary) }

fn is_near_ends(line: Line, thinning: Thinning) -> Bool {
  (first, last) = (line.points[0], line.points[line.points.size - 1])
  line.points.all(point => distance(point, first, last) + 1e-12 < thinning.tolerance)
}

// Whether a line would meet the rim or another line, or pass over one, if it were just its ends.
fn is_blocked(lines: [Line], index: Size, rim: [Segment]) -> Bool {
  points = lines[index].points
  ends = [points[0], points[points.size - 1]]
  (shortcut, passed) = (segments_of(ends)[0], segments_of(points + [points[0]]))
  others = (lines[..index] + lines[index + 1..]).flat_map(line => segments_of(line.points))
  not is_clear_of_rim(ends, rim)
    or others.any(other => other.meets(shortcut))
    or (others + rim).any(other => winding(passed, other.from) != 0)
}

fn points_of(lines: [Line]) -> Set<Exact> {
  Set.of(lines.flat_map(line => line.points.map(point => Exact.of(point))))
}

// Returns a band less some points, and less the rings that have no others.
fn without(band: Band, dropped: Set<Exact>) -> Band {
  var polygons = List<Polygon>()
  for polygon in band.polygons {
    rings = rings_of(polygon)
      .map(ring => ring.filter(point => not dropped.has(Exact.of(point))))
      .filter(ring => not ring.is_empty())
    if not rings.is_empty() {
      polygons.push(Polygon { outline: rings[0], holes: rings[1..] })
    }
  }

  Band { ..band, polygons }
}

type Choice = Int where 0 <= it < 6

test "thinned lines and bands follow the rules" (recipe: Recipe, tolerance: Choice, area: Choice) {
  set_time_limit(120s)
  (grid, levels) = recipe.make()
  expect_thinning_rules(grid, levels, Thinning {
    tolerance: [0.5, 1.0, 0.0, 1e-300, 0.25, F64.max_value()][tolerance],
    least_area: [0.0, 0.125, 0.5, 1.0, 3.0, 999.0][area],
  })
}

// With one level and few gaps, lines are long and winding, and many points are in line.
test "long lines follow the rules of thinning" (seed: u32, tolerance: Choice) {
  set_time_limit(120s)
  (grid, _) =
    Recipe { seed, width: 12, height: 12, values: :digits, gap_percent: 2, level_count: 1 }.make()
  maze = Grid { ..grid, samples: grid.samples.map(sample => sample.map(value => value % 2.0)) }
  expect_thinning_rules(maze, [0.5], Thinning {
    tolerance: [99.0, 3.0, 2.0, 1.0, 0.5, 1.5][tolerance],
    least_area: F64(seed % 3),
  })
}

test "with no tolerance and no least area, nothing is thinned" (recipe: Recipe) {
  (grid, levels) = recipe.make()
  expect grid.thinned(levels, Thinning {}) == grid.trace(levels)
  expect grid.thinned(levels, Thinning { tolerance: -0.0, least_area: -0.0 }) == grid.trace(levels)
}
