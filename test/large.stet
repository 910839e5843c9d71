// Traces grids of a million samples, and checks the whole of each result.

import contours { Contours }
import ./audit/bands { audit_bands }
import ./audit/lines { audit_lines }
import ./audit/terrains { Terrain }
import ./support/geometry { boundary, double_area, double_cell_area }
import ./support/grid { Grid }
import ./support/mismatch { ensure }

const side = 1001
const cells = (side - 1) * (side - 1)

fn ensure_area(traced: Contours, expected: Int) {
  covered = traced.bands.sum(band => double_area(band.polygons.flat_map(boundary)))
  ensure(covered == i128(expected) * double_cell_area, "the bands don't cover {expected} cells")
}

fn most_holes(traced: Contours) -> Int? {
  traced.bands.flat_map(band => band.polygons.map(polygon => polygon.holes.size)).max()
}

// `lines` has to agree with `trace`, and each has to ask for every sample once, in order.
fn trace_both_ways(grid: Grid, levels: [F64]) -> Contours {
  var asked = 0
  (width, height) = (grid.width, grid.height)
  traced = contours.trace(width, height, levels, (x, y) => next_sample(grid, edit asked, x, y))
  ensure(replace(edit asked, 0) == width * height, "trace left out a sample")
  lines = contours.lines(width, height, levels, (x, y) => next_sample(grid, edit asked, x, y))
  ensure(asked == width * height, "lines left out a sample")
  ensure(lines == traced.lines, "the two calls have different lines")
  traced
}

fn next_sample(grid: Grid, edit asked: Int, x: Int, y: Int) -> F64? {
  ensure((x, y) == (asked % grid.width, asked / grid.width), "a sample is out of turn")
  asked += 1
  grid.at(x, y)
}

fn check(terrain: Terrain) {
  Console.print(terrain.name)
  survey = terrain.survey(side)
  traced = trace_both_ways(survey.grid, survey.levels)
  audit_lines(survey, traced.lines)
  audit_bands(survey, traced)

  match terrain {
    :hills | :noise => ensure_area(traced, cells)
    :nested_islands => {
      ensure_area(traced, cells)
      ensure(most_holes(traced) == 1, "an island has more than the next one as its hole")
    }
    :dots => {
      ensure_area(traced, cells)
      ensure(most_holes(traced) == cells / 4, "the dots aren't all holes in one polygon")
    }
    :chessboard_of_gaps => {
      ensure_area(traced, cells / 2)
      ensure(traced.bands[0].polygons.size == cells / 8, "squares that only touch were joined")
    }
    :levels_in_one_cell => {
      ensure_area(traced, 1)
      ensure(traced.bands.all(band => band.polygons.size == 1), "a band is missing")
    }
    :ties_and_gaps | :wide_strip | :tall_strip => {}
  }
}

fn tallest_grid() {
  last = contours.max_side - 1
  start = Clock.monotonic()
  traced = contours.trace(2, contours.max_side, [1.0], (_, y) => {
    if y < last - 1 { none } else { F64(y - last + 1) }
  })

  ensure(Clock.monotonic() - start < 60s, "the tallest grid took too long")
  ensure(F64(last) - 1e-8 < traced.lines[0].points[0].y < F64(last), "a line touches a sample")
}

fn main() {
  for terrain in Terrain.all { check(terrain) }
  tallest_grid()
}
