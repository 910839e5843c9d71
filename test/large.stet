// Traces large grids, and prints how long each took. Anything that's quadratic in the number of
// lines or holes would be far over the time limit.

import contours { Contours, Point }
import random
import ./audit/bands { audit_bands }
import ./audit/lines { audit_lines }
import ./audit/survey { Mismatch, Survey }

const side = 1001
const time_limit = 60s

fn ensure(holds: Bool, message: Str) {
  if not holds { fail Mismatch { message } }
}

fn timed(
  name: Str,
  width: Int,
  height: Int,
  levels: [F64],
  sample: fn(Int, Int) -> F64?,
) -> Contours {
  start = Clock.monotonic()
  traced = contours.trace(width, height, levels, sample)
  elapsed = Clock.monotonic() - start
  Console.print("{name}: {traced.lines.sum(line => line.points.size)} points in {elapsed}")
  ensure(elapsed < time_limit, "{name} took too long")
  traced
}

fn audited(
  name: Str,
  width: Int,
  height: Int,
  levels: [F64],
  sample: fn(Int, Int) -> F64?,
) -> Contours {
  survey = Survey.of(width, height, levels, sample)
  traced = timed(name, width, height, levels, (x, y) => survey.at(x, y))
  audit_lines(survey, traced.lines)
  audit_bands(survey, traced)
  traced
}

fn ring_area(ring: [Point]) -> F64 {
  var area = 0.0
  for i in 1..ring.size {
    area += (ring[i - 1].x - ring[i].x) * (ring[i - 1].y + ring[i].y) / 2.0
  }

  area
}

fn ensure_area(traced: Contours, cells: Int) {
  area = traced.bands.sum(band => {
    band.polygons.sum(
      polygon => ring_area(polygon.outline) + polygon.holes.sum(hole => ring_area(hole))
    )
  })

  ensure(area.is_near(F64(cells), 1e-3), "the bands cover {area} cells, and not {cells}")
}

fn most_holes(traced: Contours) -> Int? {
  traced.bands.flat_map(band => band.polygons.map(polygon => polygon.holes.size)).max()
}

fn whole_grids() {
  cells = (side - 1) * (side - 1)
  levels = List.filled_by(9, i => F64(i + 1) / 10.0)
  hills = audited(
    "hills",
    side,
    side,
    levels,
    (x, y) => 0.5 + 0.5 * (F64(x) / 70.0).sin() * (F64(y) / 90.0).cos(),
  )
  ensure_area(hills, cells)

  var rng = random.new(1)
  ensure_area(audited("noise", side, side, levels, (_, _) => rng.float()), cells)

  nested = audited("nested islands", side, side, [0.5], (x, y) => {
    F64(max((x - side / 2).abs(), (y - side / 2).abs()) % 2)
  })

  ensure_area(nested, cells)
  ensure(most_holes(nested) == 1, "an island has more than the next one as its hole")

  dots = audited("dots", side, side, [0.5], (x, y) => F64((x % 2) * (y % 2)))
  ensure_area(dots, cells)
  ensure(most_holes(dots) == cells / 4, "the dots aren't all holes in one polygon")
}

// Each gap takes four cells, and touches its neighbours at its corners, as on a chessboard.
fn chessboard_of_gaps() {
  traced = audited("gaps", side, side, [], (x, y) => {
    if x % 2 == 1 and y % 2 == 1 and (x + y) % 4 == 0 { none } else { 0.0 }
  })

  cells = (side - 1) * (side - 1) / 2
  ensure_area(traced, cells)
  ensure(traced.bands[0].polygons.size == cells / 4, "squares that only touch weren't kept apart")
}

// Whole numbers put many samples and saddles exactly on a level.
fn rough_ground(name: Str, width: Int, height: Int, gap_percent: Int) {
  var rng = random.new(2)
  _ = audited(name, width, height, [1.0, 2.0, 2.5], (_, _) => {
    if rng.below(100) < gap_percent { none } else { F64(rng.below(5)) }
  })
}

fn many_levels() {
  levels = List.filled_by(1_000_000, i => F64(i + 1))
  traced = audited("a million levels in one cell", 2, 2, levels, (x, _) => F64(x) * 1e300)
  ensure_area(traced, 1)
  ensure(traced.bands.all(band => band.polygons.size == 1), "a band is missing")
}

fn tallest_grid() {
  last = contours.max_side - 1
  traced = timed("the tallest grid", 2, contours.max_side, [1.0], (_, y) => {
    if y < last - 1 { none } else { F64(y - last + 1) }
  })

  ensure(F64(last) - 1e-8 < traced.lines[0].points[0].y < F64(last), "a line touches a sample")
}

fn main() {
  whole_grids()
  chessboard_of_gaps()
  rough_ground("ties and gaps", side, side, 7)
  rough_ground("a wide strip", 200_000, 4, 2)
  rough_ground("a tall strip", 4, 200_000, 2)
  many_levels()
  tallest_grid()
}
