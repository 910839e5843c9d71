// Exact plane geometry for checking results, with no tolerances.

import contours { Point }

// A point in fixed point, with this many units to a cell.
pub data Exact { x: Int, y: Int }

pub const unit = 1 << 28

pub fn Exact.of(point: Point) -> Exact { Exact { x: to_units(point.x), y: to_units(point.y) } }

fn to_units(coordinate: F64) -> Int {
  scaled = coordinate * F64(unit)
  if scaled != scaled.floor() { panic("{coordinate} isn't a whole number of units") }
  scaled.to_int() else panic("{coordinate} is out of range")
}

pub data Segment { from: Exact, to: Exact }

pub fn segments_of(points: [Point]) -> List<Segment> {
  List.filled_by(points.size - 1, i => Segment {
    from: Exact.of(points[i]),
    to: Exact.of(points[i + 1]),
  })
}

// This is positive if the point is on the left, and 0 if it's in line.
pub fn Segment.side_of(self, point: Exact) -> i128 {
  i128(@to.x - @from.x) * i128(point.y - @from.y) - i128(@to.y - @from.y) * i128(point.x - @from.x)
}

pub fn Segment.has(self, point: Exact) -> Bool {
  min(@from.x, @to.x) <= point.x <= max(@from.x, @to.x)
    and min(@from.y, @to.y) <= point.y <= max(@from.y, @to.y)
    and @side_of(point) == 0
}

fn Segment.separates(self, other: Segment) -> Bool {
  (a, b) = (@side_of(other.from), @side_of(other.to))
  a < 0 < b or b < 0 < a
}

pub fn Segment.meets(self, other: Segment) -> Bool {
  @has(other.from)
    or @has(other.to)
    or other.has(@from)
    or other.has(@to)
    or (@separates(other) and other.separates(self))
}

// Whether the other segment carries on from this one, without going back over it.
fn Segment.leads_to(self, other: Segment) -> Bool {
  @to == other.from and not @has(other.to) and not other.has(@from)
}

// Whether no two segments have a point in common, other than where one leads to the next. That
// rules out crossing, touching, branching and repeated points.
pub fn are_disjoint(segments: [Segment]) -> Bool {
  if Set.of(segments.map(segment => segment.from)).size < segments.size { return false }
  for i, a in segments {
    if a.from == a.to { return false }
    for b in segments[..i] {
      if a.meets(b) and not a.leads_to(b) and not b.leads_to(a) { return false }
    }
  }

  true
}

// This is twice the ring's area, and is negative if it runs clockwise.
pub fn double_area(ring: [Segment]) -> i128 {
  ring.sum(segment => segment.side_of(Exact { x: 0, y: 0 }))
}

// Returns how many times some rings wind counterclockwise around a point. One that's on a ring
// counts as being very slightly to the right, and even more slightly above.
pub fn winding(rings: [Segment], point: Exact) -> Int {
  var turns = 0
  for segment in rings {
    if segment.from.y <= point.y < segment.to.y and segment.side_of(point) > 0 { turns += 1 }
    if segment.to.y <= point.y < segment.from.y and segment.side_of(point) < 0 { turns -= 1 }
  }

  turns
}

fn path(pairs: [(Int, Int)]) -> List<Segment> {
  segments_of(pairs.map(((x, y)) => Point { x: F64(x), y: F64(y) }))
}

test "paths that cross, touch or turn back aren't disjoint" {
  expect are_disjoint(path([(0, 0), (2, 0), (2, 2), (0, 0)]))
  expect not are_disjoint(path([(0, 0), (2, 2)]) + path([(0, 2), (2, 0)]))
  expect not are_disjoint(path([(0, 0), (2, 0)]) + path([(1, 1), (1, 0)]))
  expect not are_disjoint(path([(0, 0), (2, 0), (1, 0)]))
}
