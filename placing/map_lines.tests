import ../tracing/levels { Levels }
import ./axis { Axis }

// The other line has a point at (2, 1.6), which only rounding keeps off the shortcut.
test "a shortcut that's barely clear on the grid is blocked if it isn't clear on the map" {
  (rows, levels): ([Str; 3], Levels) = (["0111", "0650", "1306"], Levels.new([2.0]))
  mesh = Mesh.new(4, 3, levels, (x, y) => rows[y][x].to_digit(10).map(n => F64(n)))
  east = Axis.of(5e5, 0.02, 4) else panic("the axis was refused")
  north = Axis.of(9e6, -0.02, 3) else panic("the axis was refused")
  chart = Chart.of(east, north, mesh.crossings) else panic("there's room")

  var obstacles = Obstacles.new(Paths.new(mesh, levels).lines, mesh.rim)
  stretch = obstacles.stretch(0, 0, 5)
  expect obstacles.try_shortcut(stretch, (so_far, _) => find_flipped(so_far, stretch, chart))
      is :blocked(:post(post))
    and obstacles.at(post).point().x == 2.0
  expect obstacles.try_shortcut(stretch, (_, _) => none) is :taken
}
