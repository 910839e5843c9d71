// Audits thinned lines against the unthinned ones.

import contours { Line, Point }
import ../support/geometry { Exact, Segment, rings_of, segments_of, units_per_cell }
import ../support/grid { Grid }
import ../support/mismatch { Mismatch }

// A line has to keep its level, its ends and the order of its points, and stay near those that it
// drops. The slack is for this audit's own rounding.
pub fn audit_course(whole: Line, thinned: Line, tolerance: F64) {
  kept = thinned.points
  if thinned.level != whole.level
      or kept.first() != whole.points.first()
      or kept.last() != whole.points.last()
      or kept.size < if whole.is_closed() { 4 } else { 2 } {
    fail Mismatch { message: "the line from {whole.points[0]} is lost, cut short or collapsed" }
  }

  var next = 1
  for point in whole.points[1..] {
    if point == kept[next] {
      next += 1
    } else if distance(point, kept[next - 1], kept[next]) - 1e-12 > tolerance {
      fail Mismatch { message: "a line strays from {point}" }
    }
  }

  if next != kept.size {
    fail Mismatch { message: "{kept[next]} is new, or out of order" }
  }
}

// The distance from a point to a segment.
pub fn distance(point: Point, from: Point, to: Point) -> F64 {
  (dx, dy, x, y) = (to.x - from.x, to.y - from.y, point.x - from.x, point.y - from.y)
  share = if from == to { 0.0 } else { ((x * dx + y * dy) / (dx * dx + dy * dy)).clamp(0.0, 1.0) }
  (x - share * dx).hypot(y - share * dy)
}

// Returns how many points Douglas and Peucker's method leaves of a line on its own.
pub fn textbook_count(points: [Point], tolerance: F64) -> Int {
  var count = 2, stretches: List<(Int, Int)> = [(0, points.size - 1)]
  while stretches.pop() is some((from, to)) {
    found = points[from + 1..to].find_max_by(point => distance(point, points[from], points[to]))
    split = from + 1 + (found else continue)
    if distance(points[split], points[from], points[to]) <= tolerance { continue }
    count += 1
    stretches.extend([(from, split), (split, to)])
  }

  count
}

// A segment of a line or of the rim.
data Entry { segment: Segment, is_rim: Bool }

pub fn audit_apart(grid: Grid, lines: [Line]) {
  known = grid.trace([]).bands[0].polygons
  audit_clear(lines, known.flat_map(rings_of))
}

// No two segments may meet, unless one leads to the next, or a line ends on the rim from inside it.
// Only those whose boxes share a square of some cells are compared.
pub fn audit_clear(lines: [Line], rim: [List<Point>]) {
  var squares = Map<(Int, Int), List<Entry>>(), ends = Set<Exact>()
  for line in lines {
    file_segments(line.points, false, edit squares)
    if line.is_closed() { continue }
    ends.extend([Exact.of(line.points[0]), Exact.of(line.points[line.points.size - 1])])
  }

  for ring in rim { file_segments(ring, true, edit squares) }

  for _, entries in squares {
    for i, a in entries {
      for b in entries[i + 1..] {
        if not a.is_rim and a.segment.meets(b.segment) and not may_meet(a.segment, b, ends) {
          fail Mismatch { message: "{a} meets {b}" }
        }
      }
    }
  }
}

fn file_segments(points: [Point], is_rim: Bool, edit squares: Map<(Int, Int), List<Entry>>) {
  width = 4 * units_per_cell
  for segment in segments_of(points) {
    Segment { from, to } = segment
    for y in min(from.y, to.y) / width..=max(from.y, to.y) / width {
      for x in min(from.x, to.x) / width..=max(from.x, to.x) / width {
        squares.get_or_insert((x, y), []).push(Entry { segment, is_rim })
      }
    }
  }
}

fn may_meet(line: Segment, entry: Entry, ends: Set<Exact>) -> Bool {
  other = entry.segment
  if not entry.is_rim { return line.leads_to(other) or other.leads_to(line) }
  (ends.has(line.from) and other.has(line.from) and other.side_of(line.to) > 0)
    or (ends.has(line.to) and other.has(line.to) and other.side_of(line.from) > 0)
}
