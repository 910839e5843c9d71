// Plane geometry with no rounding. Lines can be a single unit apart, and a caller's limit can be
// exactly a distance or an area, so F64s alone would misjudge them.

import big { Integer }
import ../tracing/shapes { Point }
import ../tracing/spacing { units_per_cell }

// A point, or the way from one to another, in units.
pub data Vector { x: Int, y: Int }

pub fn Vector.of(point: Point) -> Vector {
  claim result == in_units(point)

  Vector { x: to_units(point.x), y: to_units(point.y) }
}

fn to_units(coordinate: F64) -> Int {
  (coordinate * F64(units_per_cell)).to_int() else panic("a point is in the grid")
}

pub fn Vector.point(self) -> Point {
  Point { x: F64(@x) / F64(units_per_cell), y: F64(@y) / F64(units_per_cell) }
}

pub fn Vector.minus(self, other: Vector) -> Vector { Vector { x: @x - other.x, y: @y - other.y } }

// This is positive if the other points to the left of this one.
pub fn Vector.cross(self, other: Vector) -> i128 { i128(@x) * other.y - i128(@y) * other.x }

pub fn Vector.dot(self, other: Vector) -> i128 { i128(@x) * other.x + i128(@y) * other.y }

// How far some points stray from a segment.
pub data Reach {
  length_squared: i128,

  // Of the points that are alongside the segment, the greatest distance times the segment's length.
  aside: i128,

  // Of the others, the greatest square of the distance to the nearer end.
  beyond: i128,

  // The index of the point that's farthest, give or take rounding.
  farthest: Size,
}

pub fn Reach.of(points: [Point], from: Point, to: Point) -> Reach {
  claim every point in points { result.covers(point, from, to) }

  (start, end) = (Vector.of(from), Vector.of(to))
  way = end.minus(start)
  length_squared = way.dot(way)
  var aside: i128 = 0, beyond: i128 = 0, aside_at: Size = 0, beyond_at: Size = 0
  for i, point in points {
    invariant every j in 0..i {
      Reach { length_squared, aside, beyond, farthest: 0 }.covers(points[j], from, to)
    }

    spec before = Reach { length_squared, aside, beyond, farthest: 0 }
    at = Vector.of(point)
    offset = at.minus(start)
    along = way.dot(offset)
    if 0 < along < length_squared {
      across = way.cross(offset).abs()
      if across > aside { (aside, aside_at) = (across, i) }
    } else {
      past = if along <= 0 { offset } else { at.minus(end) }
      if past.dot(past) > beyond { (beyond, beyond_at) = (past.dot(past), i) }
    }

    spec after = Reach { length_squared, aside, beyond, farthest: 0 }
    prove after.covers(point, from, to)
    proof more_reach_covers_more(before, after, from, to)
  }

  is_aside = F64(aside) * F64(aside) > F64(beyond) * F64(length_squared)
  Reach { length_squared, aside, beyond, farthest: if is_aside { aside_at } else { beyond_at } }
}

// Whether a point is within this reach of either end of a segment, or of somewhere between them.
pub spec fn Reach.covers(self, point: Point, from: Point, to: Point) -> Bool {
  opaque

  (p, a, b) = (in_units(point), in_units(from), in_units(to))
  along = (b.x - a.x) * (p.x - a.x) + (b.y - a.y) * (p.y - a.y)
  across = (b.x - a.x) * (p.y - a.y) - (b.y - a.y) * (p.x - a.x)
  distance_squared(a, p) <= @beyond
    or distance_squared(b, p) <= @beyond
    or (0 < along < @length_squared
      and @length_squared == distance_squared(a, b)
      and across.abs() <= @aside)
}

proof fn more_reach_covers_more(less: Reach, more: Reach, from: Point, to: Point) {
  require less.length_squared == more.length_squared
  require less.aside <= more.aside, less.beyond <= more.beyond

  claim every point: Point {
    if less.covers(point, from, to) { more.covers(point, from, to) }
  }
}

spec fn in_units(point: Point) -> Vector {
  opaque

  Vector {
    x: (point.x * F64(units_per_cell)).to_int() else 0,
    y: (point.y * F64(units_per_cell)).to_int() else 0,
  }
}

spec fn distance_squared(a: Vector, b: Vector) -> Int {
  (b.x - a.x) * (b.x - a.x) + (b.y - a.y) * (b.y - a.y)
}

// The tolerance is in cell widths.
pub fn Reach.is_within(self, tolerance: F64) -> Bool {
  is_root_within(@aside, @aside, @length_squared, tolerance)
    and is_root_within(@beyond, 1, 1, tolerance)
}

// Whether a distance of sqrt(a * b / divisor) units is at most the tolerance. F64s settle all but
// the near ties, with a margin that's a thousand times what they can be off by.
fn is_root_within(a: i128, b: i128, divisor: i128, tolerance: F64) -> Bool {
  if a == 0 { return true }
  limit = tolerance * F64(units_per_cell)
  (found, allowed) = (F64(a) * F64(b), limit * limit * F64(divisor))
  if (found - allowed).abs() > found * 1e-12 { return found < allowed }

  (digits, exponent) = parts_of(limit)
  compare(to_big(a).mul(to_big(b)), digits.mul(digits).mul(to_big(divisor)), 2 * exponent) <= 0
}

// Whether a loop encloses less than some number of cells.
pub fn encloses_less(points: [Point], cells: F64) -> Bool {
  var sum: i128 = 0
  for i in 1..points.size { sum += Vector.of(points[i - 1]).cross(Vector.of(points[i])) }

  // Rounding can make two numbers equal, but it never swaps them.
  (area, limit) = (sum.abs(), cells * F64(2 * units_per_cell * units_per_cell))
  if F64(area) != limit { return F64(area) < limit }
  (digits, exponent) = parts_of(limit)
  compare(to_big(area), digits, exponent) < 0
}

// A finite F64 is its digits times 2 to the power of its exponent.
fn parts_of(number: F64) -> (Integer, Int) {
  (fraction, exponent) = number.frexp()
  (Integer.from_int(fraction.ldexp(53).to_int() else panic("the number is finite")), exponent - 53)
}

fn to_big(number: i128) -> Integer {
  Integer.from_int(Int(number / (1 << 60))).shl(60).add_int(Int(number % (1 << 60)))
}

// Returns the sign of left - right * 2^exponent.
fn compare(left: Integer, right: Integer, exponent: Int) -> Int {
  left.shl(max(-exponent, 0)).compare(right.shl(max(exponent, 0)))
}
