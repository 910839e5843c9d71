// Plane geometry with no rounding. Lines can be a single step apart, and a caller's limit can be
// exactly a distance or an area, so F64s alone would misjudge them.

import big { Integer }
import ../tracing/shapes { Point }
import ../tracing/spacing { steps }

// A point, or the way from one to another, in steps.
pub data Vector { x: Int, y: Int }

pub fn Vector.of(point: Point) -> Vector { Vector { x: to_steps(point.x), y: to_steps(point.y) } }

fn to_steps(coordinate: F64) -> Int {
  (coordinate * F64(steps)).to_int() else panic("a point is in the grid")
}

pub fn Vector.minus(self, other: Vector) -> Vector { Vector { x: @x - other.x, y: @y - other.y } }

// This is positive if the other points to the left of this one.
pub fn Vector.cross(self, other: Vector) -> i128 { i128(@x) * other.y - i128(@y) * other.x }

// Whether a loop encloses less than some number of cells.
pub fn encloses_less(points: [Point], cells: F64) -> Bool {
  var sum: i128 = 0
  for i in 1..points.size { sum += Vector.of(points[i - 1]).cross(Vector.of(points[i])) }

  // Rounding can make two numbers equal, but it never swaps them.
  (area, limit) = (sum.abs(), cells * F64(2 * steps * steps))
  if F64(area) != limit { return F64(area) < limit }
  (digits, exponent) = parts_of(limit)
  compare(to_big(area), digits, exponent) < 0
}

// A finite F64 is its digits times 2 to the power of its exponent.
fn parts_of(number: F64) -> (Integer, Int) {
  (fraction, exponent) = number.frexp()
  (Integer.from_int(fraction.ldexp(53).to_int() else panic("the number is finite")), exponent - 53)
}

fn to_big(number: i128) -> Integer {
  Integer.from_int(Int(number / (1 << 60))).shl(60).add_int(Int(number % (1 << 60)))
}

// Returns the sign of left - right * 2^exponent.
fn compare(left: Integer, right: Integer, exponent: Int) -> Int {
  left.shl(max(-exponent, 0)).compare(right.shl(max(exponent, 0)))
}
