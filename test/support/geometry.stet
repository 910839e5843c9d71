// Exact plane geometry for checking results, with no tolerances. It shares no code with the
// package.

import contours { Point, Polygon }

// A point in whole units.
pub data Exact { x: Int, y: Int }

pub const units_per_cell = 1 << 28

pub fn Exact.of(point: Point) -> Exact { Exact { x: to_units(point.x), y: to_units(point.y) } }

pub fn Exact.at_sample(x: Int, y: Int) -> Exact {
  Exact { x: x * units_per_cell, y: y * units_per_cell }
}

pub fn Exact.at_middle_of_cell(x: Int, y: Int) -> Exact {
  Exact.of(Point { x: F64(x) + 0.5, y: F64(y) + 0.5 })
}

fn to_units(coordinate: F64) -> Int {
  scaled = coordinate * F64(units_per_cell)
  if scaled != scaled.floor() { panic("{coordinate} isn't a whole number of units") }
  scaled.to_int() else panic("{coordinate} is out of range")
}

pub data Segment { from: Exact, to: Exact }

pub fn segments_of(points: [Point]) -> List<Segment> {
  List.filled_by(points.size - 1, i => Segment {
    from: Exact.of(points[i]),
    to: Exact.of(points[i + 1]),
  })
}

pub fn rings_of(polygon: Polygon) -> List<List<Point>> { [polygon.outline] + polygon.holes }

pub fn boundary(polygon: Polygon) -> List<Segment> {
  rings_of(polygon).flat_map(ring => segments_of(ring))
}

// This is positive if the point is on the left, and 0 if it's in line.
pub fn Segment.side_of(self, point: Exact) -> i128 {
  i128(@to.x - @from.x) * i128(point.y - @from.y) - i128(@to.y - @from.y) * i128(point.x - @from.x)
}

pub fn Segment.has(self, point: Exact) -> Bool {
  min(@from.x, @to.x) <= point.x <= max(@from.x, @to.x)
    and min(@from.y, @to.y) <= point.y <= max(@from.y, @to.y)
    and @side_of(point) == 0
}

fn Segment.separates(self, other: Segment) -> Bool {
  (a, b) = (@side_of(other.from), @side_of(other.to))
  a < 0 < b or b < 0 < a
}

pub fn Segment.meets(self, other: Segment) -> Bool {
  @has(other.from)
    or @has(other.to)
    or other.has(@from)
    or other.has(@to)
    or (@separates(other) and other.separates(self))
}

// Whether the other segment carries on from this one, without going back over it.
pub fn Segment.leads_to(self, other: Segment) -> Bool {
  @to == other.from and not @has(other.to) and not other.has(@from)
}

// Whether no two segments have a point in common, other than where one leads to the next. That
// rules out crossing, touching, branching and repeated points.
pub fn are_disjoint(segments: [Segment]) -> Bool {
  if Set.of(segments.map(segment => segment.from)).size < segments.size { return false }
  for i, a in segments {
    if a.from == a.to { return false }
    for b in segments[..i] {
      if a.meets(b) and not a.leads_to(b) and not b.leads_to(a) { return false }
    }
  }

  true
}

// What `double_area` gives for one cell.
pub const double_cell_area = 2 * units_per_cell * units_per_cell

// This is twice the area of some rings, in square units. One that runs clockwise counts as
// negative.
pub fn double_area(rings: [Segment]) -> i128 {
  rings.sum(segment => segment.side_of(Exact { x: 0, y: 0 }))
}

// Returns how many times some rings wind counterclockwise around a point. One that's on a ring
// counts as being very slightly to the right, and even more slightly above.
pub fn winding(rings: [Segment], point: Exact) -> Int {
  var turns = 0
  for segment in rings {
    if segment.from.y <= point.y < segment.to.y and segment.side_of(point) > 0 { turns += 1 }
    if segment.to.y <= point.y < segment.from.y and segment.side_of(point) < 0 { turns -= 1 }
  }

  turns
}
