// Places a large survey with 2 cm cells where UTM's F64s are coarsest, and checks the result and
// the time.

import contours { Contours, Line, Placement, Point, Thinning }
import random
import ./audit/survey { Survey }
import ./audit/terrains { rugged_ground }
import ./audit/thinned { audit_clear }
import ./support/geometry { rings_of }
import ./support/mismatch { ensure }
import ./support/timing { ensure_fast, seconds }

const origin = Point { x: 833_000.1, y: 9_999_000.3 }
const placement = Placement { origin, step_x: 0.02, step_y: -0.02 }

fn all_rings(traced: Contours) -> List<List<Point>> {
  traced.bands.flat_map(band => band.polygons.flat_map(rings_of))
}

fn check_points(paths: [List<Point>], originals: [List<Point>]) {
  ensure(paths.map(path => path.size) == originals.map(path => path.size), "the points differ")
  for i, path in paths {
    for k, original in originals[i].reversed() {
      (x, y) = ((path[k].x - origin.x) * 50.0, (origin.y - path[k].y) * 50.0)
      ensure(x.is_near(original.x, 0.001) and y.is_near(original.y, 0.001), "a point is misplaced")
    }
  }
}

// Moves and enlarges part of the map to suit the audit, with no rounding.
fn enlarged(points: [Point]) -> List<Point> {
  points.map(point => Point { x: (point.x - 833_000.0) * 64.0, y: (point.y - 9_998_000.0) * 64.0 })
}

fn check_result(survey: Survey, thinning: Thinning) {
  Survey { grid, levels } = survey
  (placed, plain) = (grid.placed(levels, placement, thinning), grid.thinned(levels, thinning))
  check_points(placed.lines.map(line => line.points), plain.lines.map(line => line.points))
  check_points(all_rings(placed), all_rings(plain))

  rim = all_rings(grid.placed([], placement, thinning))
  audit_clear(
    placed.lines.map(line => Line { level: line.level, points: enlarged(line.points) }),
    rim.map(ring => enlarged(ring)),
  )
}

fn check_time(survey: Survey, thinning: Thinning) {
  Survey { grid, levels } = survey
  ensure_fast("placing", () => {
    plain = seconds(() => { _ = grid.thinned(levels, thinning) })
    placed = seconds(() => { _ = grid.placed(levels, placement, thinning) })
    Console.print("{plain.to_fixed(2)} s on the grid, {placed.to_fixed(2)} s on the map")
    placed <= 10.0 * plain
  })
}

// Noise, with a third of its samples left at a marker for no data. Thousands of its shortcuts only
// just clear another line.
fn speckled(side: Size) -> Survey {
  var rng = random.new(4)
  Survey.of(side, side, List.filled_by(10, i => F64(i)), (_, _) => {
    [-9999.0, -32768.0, F64(rng.below(10))][min(rng.below(6), 2)]
  })
}

fn main() {
  // Many samples are on a level. In half the rows, a marker for no data is left in, as a cliff.
  Survey { grid, levels } = rugged_ground(1201)
  survey = Survey.of(grid.width, grid.height, levels, (x, y) => {
    if 2 * y < grid.height { grid.at(x, y) } else { grid.at(x, y) else -3.4e38 }
  })

  for thinning in [Thinning {}, Thinning { tolerance: 2.0 }] {
    check_result(survey, thinning)
    check_time(survey, thinning)
  }

  check_result(speckled(401), Thinning { tolerance: 2.0 })
}
