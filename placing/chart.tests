import ../tracing/levels { Levels }
import ../tracing/mesh { Mesh }
import ../tracing/sample_meshes { mesh_of }

// Puts a 2 cm cell that rises from 0 to `high` along x at 9,000 km, where a tick is 25 of the
// grid's units. Returns the ticks of its bottom side's samples and crossings, from the low end.
fn ticks_along(levels: [F64], high: F64, high_x: Int, step: F64) -> List<Int>? {
  mesh = Mesh.new(2, 2, Levels.new(levels), (x, _) => if x == high_x { high } else { 0.0 })
  axis = Axis.of(9e6, step, 2) else panic("the axis was refused")
  chart = try Chart.of(axis, axis, mesh.crossings)
  between = mesh.crossings.map(crossing => crossing.point).filter(point => point.y == 0.0)
  points = [Point { x: F64(1 - high_x), y: 0.0 }] + between + [Point { x: F64(high_x), y: 0.0 }]
  points.map(point => chart.ticks(point).x)
}

test "crossings that are closer than a tick stay in order, and off the samples" {
  (count, near, step) = (each(1, 3, 9000), each(0.0, 0.5, 1.0 - 1e-11), each(0.02, -0.02))
  levels = List.filled_by(count, i => near + F64(i + 1) * 1e-15)
  (high_x, uphill) = each((1, step), (0, -step))
  ticks = ticks_along(levels, 1.0, high_x, step) else panic("they were refused")
  expect ticks.size == count + 2
  for i in 1..ticks.size { expect F64(ticks[i] - ticks[i - 1]) * uphill > 0.0 }
}

test "a great many levels are refused only if they're crowded together" {
  (levels, high_x) = (List.filled_by(20_000, i => F64(i + 1)), each(0, 1))
  expect ticks_along(levels, 20_000.0, high_x, 0.02) is not none
  expect ticks_along(levels, 1e300, high_x, 0.02) is none
}

// But for rounding, the line from (0.5, 2) to (3, 4/3) would go through (2, 1.6).
test "a turn that rounding has undone is settled" {
  mesh = mesh_of(["0111", "0650", "1306"], Levels.new([2.0]))
  turn = Turn.if_slight(
    Vector.of(Point { x: 0.5, y: 2.0 }),
    Vector.of(Point { x: 3.0, y: 1.33333333209157 }),
    Vector.of(Point { x: 2.0, y: 1.6000000014901161 }),
  ) else panic("it's slight")

  east = Axis.of(5e5, 0.02, 4) else panic("the axis was refused")
  north = Axis.of(9e6, -0.02, 3) else panic("the axis was refused")
  var chart = Chart.of(east, north, mesh.crossings) else panic("there's room")
  expect not chart.keeps(turn)
  expect chart.settle([turn], mesh.crossings)
  expect chart.keeps(turn)
}

test "a crossing that slides pushes the others on its edge, until one has no room to go on" {
  (high_x, step) = (each(0, 1), each(0.02, -0.02))
  levels = Levels.new([1.0, 2.0, 3.0])
  mesh = Mesh.new(2, 2, levels, (x, _) => if x == high_x { 3.0 } else { -9999.0 })
  axis = Axis.of(9e6, step, 2) else panic("the axis was refused")
  var chart = Chart.of(axis, axis, mesh.crossings) else panic("there's room")
  [low, middle, high] = mesh.crossings[..3].map(crossing => crossing.point) else panic("it's three")
  uphill = if (high_x == 1) == (step > 0.0) { 1 } else { -1 }

  // They're about 1,074 ticks apart, so the first two are all that meet.
  start = chart.ticks(low).x
  expect chart.slide(mesh.crossings, 0, uphill, 1500) == 2
  expect [low, middle].map(point => (chart.ticks(point).x - start) * uphill) == [1500, 1501]

  expect chart.slide(mesh.crossings, 0, uphill, 1 << 80) == 3
  top = axis.nearest(F64(high_x))
  expect [low, middle, high].map(point => (top - chart.ticks(point).x) * uphill) == [3, 2, 1]

  expect chart.slide(mesh.crossings, 2, -uphill, 1 << 80) == 3
  expect (axis.nearest(high.x) - chart.ticks(high).x) * uphill == axis.slack
  expect [low, middle].map(point => (chart.ticks(high).x - chart.ticks(point).x) * uphill) == [2, 1]
}
