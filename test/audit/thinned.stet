// Audits thinned lines against the unthinned ones.

import contours { Line, Point }
import ./survey { Exact, Mismatch, Survey, unit }

// A line has to keep its level, its ends and the order of its points, and stay near those that it
// drops. The slack is for this audit's own rounding.
pub fn audit_course(whole: Line, thinned: Line, tolerance: F64) {
  kept = thinned.points
  if thinned.level != whole.level
      or kept.first() != whole.points.first()
      or kept.last() != whole.points.last()
      or kept.size < if whole.is_closed() { 4 } else { 2 } {
    fail Mismatch { message: "the line from {whole.points[0]} is lost, cut short or collapsed" }
  }

  var next = 1
  for point in whole.points[1..] {
    if point == kept[next] {
      next += 1
    } else if distance(point, kept[next - 1], kept[next]) - 1e-12 > tolerance {
      fail Mismatch { message: "a line strays from {point}" }
    }
  }

  if next != kept.size {
    fail Mismatch { message: "{kept[next]} is new, or out of order" }
  }
}

// The distance from a point to a segment.
pub fn distance(point: Point, from: Point, to: Point) -> F64 {
  (dx, dy, x, y) = (to.x - from.x, to.y - from.y, point.x - from.x, point.y - from.y)
  share = if from == to { 0.0 } else { ((x * dx + y * dy) / (dx * dx + dy * dy)).clamp(0.0, 1.0) }
  (x - share * dx).hypot(y - share * dy)
}

// Returns how many points Douglas and Peucker's method leaves of a line on its own.
pub fn textbook_count(points: [Point], tolerance: F64) -> Int {
  var count = 2, stretches: List<(Int, Int)> = [(0, points.size - 1)]
  while stretches.pop() is some((from, to)) {
    found = points[from + 1..to].find_max_by(point => distance(point, points[from], points[to]))
    split = from + 1 + (found else continue)
    if distance(points[split], points[from], points[to]) <= tolerance { continue }
    count += 1
    stretches.extend([(from, split), (split, to)])
  }

  count
}

data Segment { from: Exact, to: Exact, is_rim: Bool }

pub fn audit_apart(survey: Survey, lines: [Line]) {
  known = Survey { ..survey, levels: [] }.trace().bands[0].polygons
  audit_clear(lines, known.flat_map(polygon => [polygon.outline] + polygon.holes))
}

// No two segments may meet, unless one leads to the next, or a line ends on the rim from inside it.
// Only those whose boxes share a square of some cells are compared.
pub fn audit_clear(lines: [Line], rim: [List<Point>]) {
  var squares = Map<(Int, Int), List<Segment>>(), ends = Set<Exact>()
  for line in lines {
    file_segments(line.points, false, edit squares)
    if line.is_closed() { continue }
    ends.extend([Exact.of(line.points[0]), Exact.of(line.points[line.points.size - 1])])
  }

  for ring in rim { file_segments(ring, true, edit squares) }

  for _, segments in squares {
    for i, a in segments {
      for b in segments[i + 1..] {
        if not a.is_rim and a.meets(b) and not a.may_meet(b, ends) {
          fail Mismatch { message: "{a} meets {b}" }
        }
      }
    }
  }
}

fn file_segments(points: [Point], is_rim: Bool, edit squares: Map<(Int, Int), List<Segment>>) {
  width = 4 * unit
  for i in 1..points.size {
    (from, to) = (Exact.of(points[i - 1]), Exact.of(points[i]))
    for y in min(from.y, to.y) / width..=max(from.y, to.y) / width {
      for x in min(from.x, to.x) / width..=max(from.x, to.x) / width {
        squares.get_or_insert((x, y), []).push(Segment { from, to, is_rim })
      }
    }
  }
}

fn Segment.may_meet(self, other: Segment, ends: Set<Exact>) -> Bool {
  if not other.is_rim { return @leads_to(other) or other.leads_to(self) }
  (ends.has(@from) and other.has(@from) and other.side_of(@to) > 0)
    or (ends.has(@to) and other.has(@to) and other.side_of(@from) > 0)
}

fn Segment.side_of(self, point: Exact) -> i128 {
  (i128(@to.x - @from.x) * (point.y - @from.y) - i128(@to.y - @from.y) * (point.x - @from.x)).sign()
}

fn Segment.has(self, point: Exact) -> Bool {
  min(@from.x, @to.x) <= point.x <= max(@from.x, @to.x)
    and min(@from.y, @to.y) <= point.y <= max(@from.y, @to.y)
    and @side_of(point) == 0
}

fn Segment.meets(self, other: Segment) -> Bool {
  crosses =
    @side_of(other.from) * @side_of(other.to) < 0 and other.side_of(@from) * other.side_of(@to) < 0
  crosses or @has(other.from) or @has(other.to) or other.has(@from) or other.has(@to)
}

fn Segment.leads_to(self, other: Segment) -> Bool {
  @to == other.from and not @has(other.to) and not other.has(@from)
}
