// Checks bands by brute force, in exact arithmetic.

import contours { Band, Contours, Polygon }
import /test/support/geometry {
  Exact, Segment, are_disjoint, boundary, double_area, double_cell_area, rings_of, segments_of,
  units_per_cell, winding,
}
import /test/support/grid { Grid }

// Each ring is closed, simple and wound the right way, and together they leave the inside
// connected.
pub fn expect_valid(polygon: Polygon) {
  rings = rings_of(polygon)
  var ring_at = Map<Exact, Int>(), groups = List.filled_by(rings.size, i => i)
  for i, ring in rings {
    segments = segments_of(ring)
    expect ring.first() == ring.last() and are_disjoint(segments)
    expect if i == 0 { double_area(segments) > 0 } else { double_area(segments) < 0 }

    // Rings may touch, but a loop of rings that touch would cut the polygon in two.
    for segment in segments {
      if ring_at.get(segment.from) is some(other) {
        (mine, theirs) = (groups[i], groups[other])
        expect mine != theirs
        groups = groups.map(group => if group == theirs { mine } else { group })
      }

      ring_at[segment.from] = i
    }
  }
}

// Away from the rim, a band's boundary is exactly its lower lines, and its upper lines in reverse.
pub fn expect_shared_boundaries(grid: Grid, traced: Contours, band: Band) {
  var expected = List<Segment>()
  for line in traced.lines {
    if band.lower == line.level { expected.extend(segments_of(line.points)) }
    if band.upper == line.level { expected.extend(segments_of(line.points.reversed())) }
  }

  inner = band.polygons.flat_map(boundary).filter(segment => not is_along_rim(grid, segment))
  expect inner.size == expected.size and Set.of(inner) == Set.of(expected)
}

fn is_along_rim(grid: Grid, segment: Segment) -> Bool {
  Segment { from, to } = segment
  (x, y) = (min(from.x, to.x) / units_per_cell, min(from.y, to.y) / units_per_cell)
  if from.x == to.x and from.x % units_per_cell == 0 {
    return grid.has_cell(x - 1, y) != grid.has_cell(x, y)
  }

  from.y == to.y and from.y % units_per_cell == 0 and grid.has_cell(x, y - 1) != grid.has_cell(x, y)
}

// The areas add up exactly, and a point is in one polygon if its cell is known, and otherwise none.
// A hole that's in the wrong polygon makes that one wind backward.
pub fn expect_tiling(grid: Grid, polygons: [List<Segment>]) {
  var known_cells: i128 = 0, probes = Set<Exact>()
  for y in -1..grid.height {
    for x in -1..grid.width {
      if grid.has_cell(x, y) { known_cells += 1 }
      probes.add(Exact.at_sample(x, y))
      probes.add(Exact.at_middle_of_cell(x, y))
    }
  }

  expect polygons.sum(polygon => double_area(polygon)) == known_cells * double_cell_area

  for polygon in polygons { probes.extend(polygon.map(segment => segment.from)) }
  for probe in probes {
    turns = polygons.map(polygon => winding(polygon, probe))
    expect turns.all(count => count >= 0)
    expect turns.sum()
      == Int(grid.has_cell(probe.x.floor_div(units_per_cell), probe.y.floor_div(units_per_cell)))
  }
}
