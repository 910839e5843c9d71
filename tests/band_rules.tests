// Checks the rules about bands on generated grids, and on every small one.

import contours { Band }
import /test/support/geometry { Exact, boundary, winding }
import /test/support/grid { Grid }
import ./helpers/band_checks { expect_shared_boundaries, expect_tiling, expect_valid }
import ./helpers/grids { Recipe }
import ./helpers/line_checks { expect_line_rules }

fn expect_band_rules(grid: Grid, levels: [F64]) {
  traced = grid.trace(levels)
  expect traced.lines == grid.lines(levels)
  expect traced.bands.size == levels.size + 1
  for i, band in traced.bands {
    expect band.lower == levels.get(i - 1) and band.upper == levels.get(i)
    for polygon in band.polygons { expect_valid(polygon) }
    expect_shared_boundaries(grid, traced, band)
    expect_right_samples(grid, band)
  }

  expect_tiling(grid, traced.bands.flat_map(band => band.polygons.map(boundary)))
}

// A known cell's first corner is in the band that its value belongs to, and in no other.
fn expect_right_samples(grid: Grid, band: Band) {
  segments = band.polygons.flat_map(boundary)
  for y in 0..grid.height {
    for x in 0..grid.width {
      value = grid.at(x, y) else continue
      belongs = (band.lower else -F64.infinity()) <= value < (band.upper else F64.infinity())
      expect winding(segments, Exact.at_sample(x, y)) == Int(belongs and grid.has_cell(x, y))
    }
  }
}

test "bands tile the known cells, and share their lines' points" (recipe: Recipe) {
  (grid, levels) = recipe.make()
  expect_band_rules(grid, levels)
}

// Only a larger grid has room for many holes, and for gaps that touch at their corners.
test "bands tile a grid that's riddled with gaps" (seed: u32) {
  (grid, _) =
    Recipe { seed, width: 16, height: 16, values: :digits, gap_percent: 7, level_count: 1 }.make()
  expect_band_rules(grid, [])
  expect_band_rules(grid, [1.0])
}

test "every grid of two cells follows the rules" {
  choices: [F64?; 4] = [none, 0.0, 1.0, 2.0]
  for code in 0..1 << 12 {
    samples = List.filled_by(6, i => choices[(code >> (2 * i)) & 3])
    for grid in [Grid { width: 3, height: 2, samples }, Grid { width: 2, height: 3, samples }] {
      expect_line_rules(grid, grid.lines([1.0, 2.0]))
      expect_band_rules(grid, [1.0, 2.0])
    }
  }
}
