// What tracing returns, and where that goes on a map.

// On the grid, sample (x, y) is at the point (x, y). The calls that take a Placement return points
// in its map's coordinates instead.
pub data Point { x: F64, y: F64 }

// A contour, which has higher ground on its left if y points up.
pub data Line { level: F64, points: List<Point> }

// A closed line repeats its first point at the end. An open one has both ends on the edge of the
// known data.
pub fn Line.is_closed(self) -> Bool { @points.first() == @points.last() }

// One connected part of a band. If y points up, the outline runs counterclockwise and the holes run
// clockwise. Each repeats its first point at the end. An island in a hole is a polygon of its own.
pub data Polygon { outline: List<Point>, holes: List<List<Point>> }

// The area where lower <= value < upper. The first band has no lower level, and the last no upper.
pub data Band { lower: F64?, upper: F64?, polygons: List<Polygon> }

// Where a grid is on a map. Its point (x, y) goes to (origin.x + x * step_x, origin.y + y *
// step_y). If its first row is the northernmost, step_y is negative.
pub data Placement { origin: Point, step_x: F64, step_y: F64 }
