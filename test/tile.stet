// Thins a whole elevation tile, and checks the result, how many points it has, and the time.

import contours { Contours, Thinning }
import ./audit/survey { Survey }
import ./audit/terrains { rugged_ground }
import ./audit/thinned { audit_apart, audit_course, textbook_count }
import ./support/geometry { double_area, double_cell_area, segments_of }
import ./support/grid { Grid }
import ./support/mismatch { ensure }
import ./support/timing { ensure_fast, seconds }

const thinning = Thinning { tolerance: 0.5, least_area: 1.0 }

// A ring that had been turned inside out would change this.
fn double_area_covered(traced: Contours) -> i128 {
  traced.bands.sum(band => band.polygons.sum(polygon => {
    double_area(segments_of(polygon.outline)).abs()
      - polygon.holes.sum(hole => double_area(segments_of(hole)).abs())
  }))
}

fn check_result(grid: Grid, levels: [F64]) {
  (whole, traced) = (grid.trace(levels), grid.thinned(levels, thinning))

  // A loop of less than a cell can't surround a gap.
  remaining = whole.lines.filter(line => {
    not line.is_closed() or double_area(segments_of(line.points)).abs() >= double_cell_area
  })

  ensure(traced.lines.size == remaining.size, "the wrong loops were left out")
  for i, line in remaining { audit_course(line, traced.lines[i], thinning.tolerance) }
  audit_apart(grid, traced.lines)
  ensure(double_area_covered(traced) == double_area_covered(whole), "the bands' area has changed")

  before = whole.lines.sum(line => line.points.size)
  after = traced.lines.sum(line => line.points.size)
  alone = remaining.sum(line => textbook_count(line.points, thinning.tolerance))
  Console.print("{before} points became {after}, or {alone} with each line thinned alone")
  ensure(before > 3_000_000 and 2 * after <= 3 * alone, "too many points are left")
}

fn check_time(grid: Grid, levels: [F64]) {
  ensure_fast("thinning", () => {
    whole = seconds(() => { _ = grid.trace(levels) })
    thinned = seconds(() => { _ = grid.thinned(levels, thinning) })
    Console.print("{whole.to_fixed(2)} s unthinned, {thinned.to_fixed(2)} s thinned")
    thinned <= 10.0 * whole
  })
}

fn main() {
  Survey { grid, levels } = rugged_ground(3601)
  check_result(grid, levels)
  check_time(grid, levels)
}
