// Thins lines to a map's scale.
//
// This is Douglas and Peucker's method, except that a stretch is also split if something is in the
// way of its shortcut. Shortcuts are taken one at a time, and no lines meet after any.

import ../tracing/mesh { Mesh }
import ../tracing/paths { Paths }
import ../tracing/shapes { Line, Point }
import ./exact { Reach }
import ./laws { Pairing, follows, follows_up_to, is_shortcut }
import ./loops
import ./obstacles { Obstacles, Stretch }

// Returns what's left of each path's line. A loop that's too small has no points. `veto` can block
// a shortcut that's otherwise clear, as in `Obstacles.try_shortcut`.
pub fn lines(
  mesh: Mesh,
  paths: Paths,
  tolerance: F64,
  least_area: F64,
  veto: fn(Obstacles, Stretch) -> Size? = no_veto,
) -> List<Line> {
  claim Pairing { whole: paths.lines, thinned: result }.is_valid(tolerance, least_area)

  var thinned = without_small_loops(mesh, paths, least_area)
  if tolerance == 0.0 { return thinned }

  var obstacles = Obstacles.new(thinned, mesh.rim)
  drop_points(edit thinned, paths.lines, tolerance, edit obstacles, veto)
  thinned
}

pub fn no_veto(_obstacles: Obstacles, _stretch: Stretch) -> Size? { none }

// Returns each path's line, with no points if it's a loop that's too small.
pub fn without_small_loops(mesh: Mesh, paths: Paths, least_area: F64) -> List<Line> {
  claim every tolerance: F64 {
    Pairing { whole: paths.lines, thinned: result }.is_valid(tolerance, least_area)
  }

  is_small = loops.find_small(mesh, paths, least_area)
  List.filled_by(paths.lines.size, i => {
    if is_small[i] { Line { level: paths.lines[i].level, points: [] } } else { paths.lines[i] }
  })
}

// Thins the lines that `without_small_loops` has left of `whole`. The obstacles have to be theirs.
pub fn drop_points(
  edit thinned: List<Line>,
  whole: [Line],
  tolerance: F64,
  edit obstacles: Obstacles,
  veto: fn(Obstacles, Stretch) -> Size?,
) {
  proved require tolerance != 0.0

  claim every least_area: F64 {
    if Pairing { whole, thinned: old thinned }.is_valid(tolerance, least_area) {
      Pairing { whole, thinned }.is_valid(tolerance, least_area)
    }
  }

  for index, line in whole {
    if not thinned[index].points.is_empty() {
      thinned[index].points = thin(line, index, tolerance, edit obstacles, veto)
    }
  }

  for index, is_straight in straighten(whole, thinned, tolerance, edit obstacles, veto) {
    if not is_straight { continue }
    points = whole[index].points
    last = points.size - 1
    thinned[index].points = [points[0], points[last]]
    prove follows_up_to(thinned[index].points, [0, last], points, last, tolerance)
  }
}

// A point that will be kept, and how many splits made the stretch that ends there.
data Stop { at: Size, depth: Int = 0 }

fn thin(
  line: Line,
  index: Size,
  tolerance: F64,
  edit obstacles: Obstacles,
  veto: fn(Obstacles, Stretch) -> Size?,
) -> List<Point> {
  claim follows(result, line.points, tolerance)

  points = line.points
  usual_depth = 2 * (F64(points.size).log2().to_int() else panic("a line has points"))
  var kept: List<Point> = [points[0]], from: Size = 0, stops = first_stops(line)
  spec var indexes: List<Int> = [0]
  while stops.pop() is some(Stop { at: to, depth }) {
    invariant follows_up_to(kept, indexes, points, from, tolerance)
    invariant (stops.first()?.at else from) == points.size - 1

    reach = Reach.of(points[from + 1..to], points[from], points[to])
    if to == from + 1
        or (reach.is_within(tolerance)
          and obstacles.try_shortcut(obstacles.stretch(index, from, to), veto) is :taken) {
      prove is_shortcut(points, from, to, tolerance)
      kept.push(points[to])
      spec indexes = indexes + [to]
      from = to
      continue
    }

    // In a spiral or a zigzag, the farthest point is always near an end, which would take quadratic
    // time. So after too many splits, only the middle half is searched.
    split = if depth <= usual_depth {
      from + 1 + reach.farthest
    } else {
      farthest(points, from, to, margin: (to - from) / 4)
    }

    stops.push(Stop { at: to, depth: depth + 1 })
    stops.push(Stop { at: split, depth: depth + 1 })
  }

  kept
}

// Returns them last first. A loop starts with three, so it can't collapse.
fn first_stops(line: Line) -> List<Stop> {
  claim result.first()?.at == line.points.size - 1

  (points, last) = (line.points[..], line.points.size - 1)
  if not line.is_closed() { return [Stop { at: last }] }

  far = farthest(points, 0, last)
  wide = Reach.of(points, points[0], points[far]).farthest
  [Stop { at: last }, Stop { at: max(far, wide) }, Stop { at: min(far, wide) }]
}

// Returns the point of a stretch that's farthest from its shortcut, leaving out some at each end.
fn farthest(points: [Point], from: Size, to: Size, margin: Size = 0) -> Size {
  start = from + 1 + margin
  start + Reach.of(points[start..to - margin], points[from], points[to]).farthest
}

// What kept an open line from being just its two ends may have been dropped since. This takes those
// shortcuts until no more can be, and returns which lines took one.
fn straighten(
  whole: [Line],
  thinned: [Line],
  tolerance: F64,
  edit obstacles: Obstacles,
  veto: fn(Obstacles, Stretch) -> Size?,
) -> List<Bool> {
  claim result.size == whole.size
  claim every i, line in whole {
    if result[i] { is_shortcut(line.points, 0, line.points.size - 1, tolerance) }
  }

  // Short lines go first, so that a long one isn't tried again for each that's in its way.
  var ready = Heap<Candidate>()
  for index, line in whole {
    if not line.is_closed() and thinned[index].points.size > 2 {
      ready.push(Candidate { index, last: line.points.size - 1 }, is_shorter)
    }
  }

  var is_straight = List.filled(whole.size, false), waiting_for = Map<Size, List<Candidate>>()
  var is_waiting = List.filled(whole.size, false)
  while ready.pop(is_shorter) is some(candidate) {
    Candidate { index, last } = candidate
    if not is_nearly_straight(whole[index].points, tolerance) { continue }

    stretch = obstacles.stretch(index, 0, last)
    if obstacles.try_shortcut(stretch, veto) is :blocked(blocker) {
      is_waiting[index] = true
      match blocker {
        :post(post) => waiting_for.get_or_insert(post, []).push(candidate)
        :pair(pair) => for post in pair { waiting_for.get_or_insert(post, []).push(candidate) }
      }

      continue
    }

    is_straight[index] = true
    for post in stretch.first + 1..stretch.last {
      for other in waiting_for.swap_remove(post) else [] {
        if replace(edit is_waiting[other.index], false) { ready.push(other, is_shorter) }
      }
    }
  }

  is_straight
}

// The index of an open line, and of its last point.
data Candidate { index: Size, last: Size }

fn is_shorter(a: Candidate, b: Candidate) -> Bool { (a.last, a.index) < (b.last, b.index) }

fn is_nearly_straight(points: [Point], tolerance: F64) -> Bool {
  claim if result { is_shortcut(points, 0, points.size - 1, tolerance) }

  last = points.size - 1
  Reach.of(points[1..last], points[0], points[last]).is_within(tolerance)
}
