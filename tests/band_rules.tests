// Checks the rules about bands on generated grids, and on every small one.

import contours { Band, Contours, Polygon }
import /test/support/geometry {
  Exact, Segment, are_disjoint, boundary, double_area, rings_of, segments_of, unit, winding,
}
import /test/support/grid { Grid }
import ./helpers/recipes { Recipe }
import ./line_rules { expect_line_rules }

fn expect_band_rules(grid: Grid, levels: [F64]) {
  traced = grid.trace(levels)
  expect traced.lines == grid.lines(levels)
  expect traced.bands.size == levels.size + 1
  for i, band in traced.bands {
    expect band.lower == levels.get(i - 1) and band.upper == levels.get(i)
    for polygon in band.polygons { expect_valid(polygon) }
    expect_shared_boundaries(grid, traced, band)
    expect_right_samples(grid, band)
  }

  expect_tiling(grid, traced.bands.flat_map(band => band.polygons.map(boundary)))
}

// Each ring is closed, simple and wound the right way, and together they leave the inside
// connected.
pub fn expect_valid(polygon: Polygon) {
  rings = rings_of(polygon)
  var ring_at = Map<Exact, Int>(), groups = List.filled_by(rings.size, i => i)
  for i, ring in rings {
    segments = segments_of(ring)
    expect ring.first() == ring.last() and are_disjoint(segments)
    expect if i == 0 { double_area(segments) > 0 } else { double_area(segments) < 0 }

    // Rings may touch, but a loop of rings that touch would cut the polygon in two.
    for segment in segments {
      if ring_at.get(segment.from) is some(other) {
        (mine, theirs) = (groups[i], groups[other])
        expect mine != theirs
        groups = groups.map(group => if group == theirs { mine } else { group })
      }

      ring_at[segment.from] = i
    }
  }
}

// Away from the rim, a band's boundary is exactly its lower lines, and its upper lines in reverse.
pub fn expect_shared_boundaries(grid: Grid, traced: Contours, band: Band) {
  var expected = List<Segment>()
  for line in traced.lines {
    if band.lower == line.level { expected.extend(segments_of(line.points)) }
    if band.upper == line.level { expected.extend(segments_of(line.points.reversed())) }
  }

  inner = band.polygons.flat_map(boundary).filter(segment => not is_along_rim(grid, segment))
  expect inner.size == expected.size and Set.of(inner) == Set.of(expected)
}

fn is_along_rim(grid: Grid, segment: Segment) -> Bool {
  Segment { from, to } = segment
  (x, y) = (min(from.x, to.x) / unit, min(from.y, to.y) / unit)
  if from.x == to.x and from.x % unit == 0 { return grid.has_cell(x - 1, y) != grid.has_cell(x, y) }
  from.y == to.y and from.y % unit == 0 and grid.has_cell(x, y - 1) != grid.has_cell(x, y)
}

// A known cell's first corner is in the band that its value belongs to, and in no other.
fn expect_right_samples(grid: Grid, band: Band) {
  segments = band.polygons.flat_map(boundary)
  for y in 0..grid.height {
    for x in 0..grid.width {
      value = grid.at(x, y) else continue
      belongs = (band.lower else -F64.infinity()) <= value < (band.upper else F64.infinity())
      expect winding(segments, Exact { x: x * unit, y: y * unit })
        == Int(belongs and grid.has_cell(x, y))
    }
  }
}

// The areas add up exactly, and a point is in one polygon if its cell is known, and otherwise none.
// A hole that's in the wrong polygon makes that one wind backward.
pub fn expect_tiling(grid: Grid, polygons: [List<Segment>]) {
  var known_cells: i128 = 0, probes = Set<Exact>()
  for y in -1..grid.height {
    for x in -1..grid.width {
      if grid.has_cell(x, y) { known_cells += 1 }
      probes.add(Exact { x: x * unit, y: y * unit })
      probes.add(Exact { x: x * unit + unit / 2, y: y * unit + unit / 2 })
    }
  }

  expect polygons.sum(polygon => double_area(polygon)) == 2 * known_cells * unit * unit

  for polygon in polygons { probes.extend(polygon.map(segment => segment.from)) }
  for probe in probes {
    turns = polygons.map(polygon => winding(polygon, probe))
    expect turns.all(count => count >= 0)
    expect turns.sum() == Int(grid.has_cell(probe.x.floor_div(unit), probe.y.floor_div(unit)))
  }
}

test "bands tile the known cells, and share their lines' points" (recipe: Recipe) {
  (grid, levels) = recipe.make()
  expect_band_rules(grid, levels)
}

// Only a larger grid has room for many holes, and for gaps that touch at their corners.
test "bands tile a grid that's riddled with gaps" (seed: u32) {
  (grid, _) =
    Recipe { seed, width: 16, height: 16, values: :digits, gap_percent: 7, level_count: 1 }.make()
  expect_band_rules(grid, [])
  expect_band_rules(grid, [1.0])
}

test "every grid of two cells follows the rules" {
  choices: [F64?; 4] = [none, 0.0, 1.0, 2.0]
  for code in 0..1 << 12 {
    samples = List.filled_by(6, i => choices[(code >> (2 * i)) & 3])
    for grid in [Grid { width: 3, height: 2, samples }, Grid { width: 2, height: 3, samples }] {
      expect_line_rules(grid, grid.lines([1.0, 2.0]))
      expect_band_rules(grid, [1.0, 2.0])
    }
  }
}
