// Thins lines to a map's scale.
//
// This is Douglas and Peucker's method, except that a stretch is also split if something is in the
// way of its shortcut. Shortcuts are taken one at a time, and the map is valid after each.

import ../tracing/mesh { Mesh }
import ../tracing/paths { Paths }
import ../tracing/shapes { Line, Point }
import ./exact { Reach }
import ./loops
import ./obstacles { Obstacles }

// Returns what's left of each path's line. A loop that's too small has no points.
pub fn lines(mesh: Mesh, paths: Paths, tolerance: F64, least_area: F64) -> List<Line> {
  is_small = loops.find_small(mesh, paths, least_area)
  var thinned = List.filled_by(paths.lines.size, i => {
    if is_small[i] { Line { level: paths.lines[i].level, points: [] } } else { paths.lines[i] }
  })

  if tolerance == 0.0 { return thinned }

  var obstacles = Obstacles.new(thinned, mesh.rim)
  for index, line in paths.lines {
    if not is_small[index] {
      thinned[index].points = thin(line, index, tolerance, edit obstacles)
    }
  }

  thinned
}

// A point that will be kept, and how many splits made the stretch that ends there.
data Stop { at: Size, depth: Int = 0 }

fn thin(line: Line, index: Size, tolerance: F64, edit obstacles: Obstacles) -> List<Point> {
  points = line.points
  usual_depth = 2 * (F64(points.size).log2().to_int() else panic("a line has points"))
  var kept: List<Point> = [points[0]], from: Size = 0, stops = first_stops(line)
  while stops.pop() is some(Stop { at: to, depth }) {
    reach = Reach.of(points[from + 1..to], points[from], points[to])
    if to == from + 1
        or (reach.is_within(tolerance)
          and obstacles.try_shortcut(obstacles.stretch(index, from, to)) is :taken) {
      kept.push(points[to])
      from = to
      continue
    }

    // In a spiral or a zigzag, the farthest point is always near an end, which would take quadratic
    // time. So after too many splits, only the middle half is searched.
    split = if depth <= usual_depth {
      from + 1 + reach.farthest
    } else {
      farthest(points, from, to, margin: (to - from) / 4)
    }

    stops.push(Stop { at: to, depth: depth + 1 })
    stops.push(Stop { at: split, depth: depth + 1 })
  }

  kept
}

// Returns them last first. A loop starts with three, so it can't collapse.
fn first_stops(line: Line) -> List<Stop> {
  (points, last) = (line.points[..], line.points.size - 1)
  if not line.is_closed() { return [Stop { at: last }] }

  far = farthest(points, 0, last)
  wide = Reach.of(points, points[0], points[far]).farthest
  [Stop { at: last }, Stop { at: max(far, wide) }, Stop { at: min(far, wide) }]
}

// Returns the point of a stretch that's farthest from its shortcut, leaving out some at each end.
fn farthest(points: [Point], from: Size, to: Size, margin: Size = 0) -> Size {
  start = from + 1 + margin
  start + Reach.of(points[start..to - margin], points[from], points[to]).farthest
}
