// Audits thinned lines against the unthinned ones.

import contours { Line, Point }
import ./survey { Mismatch }

// A line has to keep its level, its ends and the order of its points, and stay near those that it
// drops. The slack is for this audit's own rounding.
pub fn audit_course(whole: Line, thinned: Line, tolerance: F64) {
  kept = thinned.points
  if thinned.level != whole.level
      or kept.first() != whole.points.first()
      or kept.last() != whole.points.last()
      or kept.size < if whole.is_closed() { 4 } else { 2 } {
    fail Mismatch { message: "the line from {whole.points[0]} is lost, cut short or collapsed" }
  }

  var next = 1
  for point in whole.points[1..] {
    if point == kept[next] {
      next += 1
    } else if distance(point, kept[next - 1], kept[next]) - 1e-12 > tolerance {
      fail Mismatch { message: "a line strays from {point}" }
    }
  }

  if next != kept.size {
    fail Mismatch { message: "{kept[next]} is new, or out of order" }
  }
}

// The distance from a point to a segment.
pub fn distance(point: Point, from: Point, to: Point) -> F64 {
  (dx, dy, x, y) = (to.x - from.x, to.y - from.y, point.x - from.x, point.y - from.y)
  share = if from == to { 0.0 } else { ((x * dx + y * dy) / (dx * dx + dy * dy)).clamp(0.0, 1.0) }
  (x - share * dx).hypot(y - share * dy)
}
