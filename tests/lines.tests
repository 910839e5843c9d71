import contours
import /test/support/grid { Grid }
import ./helpers/results { path_text }

fn paths(rows: [Str], levels: [F64]) -> List<Text> {
  Grid.of(rows).lines(levels).map(line => path_text(line.points))
}

test "a hill has a closed line that runs counterclockwise" {
  [line] = Grid.of(["000", "040", "000"]).lines([2.0]) else panic("expected one line")
  expect line.level == 2.0 and line.is_closed()
  expect path_text(line.points) == "1,0.5 1.5,1 1,1.5 0.5,1 1,0.5"
}

test "a slope has an open line for each level, lowest first" {
  lines = Grid.of(["40", "40", "40"]).lines([3.0, 1.0, 3.0, 9.0])
  expect lines.map(line => line.level) == [1.0, 3.0]
  expect path_text(lines[0].points) == "0.75,0 0.75,1 0.75,2" and not lines[0].is_closed()
}

test "a line stops at a cell that has a missing corner" {
  expect paths(["40", "40", "4.", "40", "40"], [2.0]) == ["0.5,0 0.5,1", "0.5,3 0.5,4"]
}

test "a saddle joins its high corners if its mean is at least the level" {
  expect paths(["40", "04"], [2.0]) == ["0.5,0 1,0.5", "0.5,1 0,0.5"]
  expect paths(["40", "04"], [3.0]) == ["0.25,0 0,0.25", "0.75,1 1,0.75"]
}

// Whether a saddle's first line cuts off the low corner at (1, 0).
fn joins_high_corners(samples: [F64?], level: F64) -> Bool {
  Grid { width: 2, height: 2, samples }.lines([level])[0].points[1].x == 1.0
}

test "a saddle follows its rounded mean" {
  // Both of these exact means are on the level.
  expect joins_high_corners([5e-324, 0.0, 0.0, 1.5e-323], 5e-324)
  expect not joins_high_corners([1e-323, 0.0, 0.0, 1e-323], 5e-324)

  // This one is just below it.
  expect joins_high_corners([2.0, -1e-20, 0.0, 2.0], 1.0)
}

test "a sample on a level is above it" {
  expect paths(["111", "121", "111"], [1.0]).is_empty()

  [line] = Grid.of(["000", "010", "000"]).lines([1.0]) else panic("expected one line")
  expect line.points.size == 5
  expect line.points.all(point => 0.0 < (point.x - 1.0).hypot(point.y - 1.0) < 1e-8)
}

test "a grid with no cells has no lines" {
  (width, height) = each((0, 0), (0, 5), (5, 0), (1, 5), (5, 1))
  expect contours.lines(width, height, [1.5], (x, y) => F64(x + y)).is_empty()
}
