// Checks lines by brute force, in exact arithmetic.

import contours { Line, Point }
import /test/support/geometry { Exact, Segment, are_disjoint, segments_of, units_per_cell }
import /test/support/grid { Grid }

pub fn expect_line_rules(grid: Grid, lines: [Line]) {
  expect are_disjoint(lines.flat_map(line => segments_of(line.points)))
  for line in lines {
    expect line.points.size >= 2
    ends = [line.points[0], line.points[line.points.size - 1]]
    expect line.is_closed() == (ends[0] == ends[1])
    expect ends.all(end => is_on_rim(grid, Exact.of(end)) != line.is_closed())
  }
}

// Whether a point has a known cell on one side and not on the other.
fn is_on_rim(grid: Grid, point: Exact) -> Bool {
  (x, y) = (point.x / units_per_cell, point.y / units_per_cell)
  if point.x % units_per_cell == 0 { return grid.has_cell(x - 1, y) != grid.has_cell(x, y) }
  point.y % units_per_cell == 0 and grid.has_cell(x, y - 1) != grid.has_cell(x, y)
}

// Whether a line meets the rim only at its two ends.
pub fn is_clear_of_rim(points: [Point], rim: [Segment]) -> Bool {
  segments = segments_of(points)
  for i, segment in segments {
    for edge in rim {
      starts_there = i == 0 and edge.has(segment.from) and edge.side_of(segment.to) > 0
      ends_there =
        i == segments.size - 1 and edge.has(segment.to) and edge.side_of(segment.from) > 0
      if segment.meets(edge) and not starts_there and not ends_there { return false }
    }
  }

  true
}
