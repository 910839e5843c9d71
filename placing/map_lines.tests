import ../tracing/levels { Levels }
import ../tracing/sample_meshes { mesh_of }
import ./axis { Axis }

// The other line has a point at (2, 1.6), which only rounding keeps off the shortcut.
test "a shortcut that's barely clear on the grid is blocked if it isn't clear on the map" {
  levels = Levels.new([2.0])
  mesh = mesh_of(["0111", "0650", "1306"], levels)
  east = Axis.of(5e5, 0.02, 4) else panic("the axis was refused")
  north = Axis.of(9e6, -0.02, 3) else panic("the axis was refused")
  chart = Chart.of(east, north, mesh.crossings) else panic("there's room")

  var obstacles = Obstacles.new(Paths.new(mesh, levels).lines, mesh.rim)
  stretch = obstacles.stretch(0, 0, 5)
  expect obstacles.try_shortcut(stretch, (so_far, _) => find_flipped(so_far, stretch, chart))
      is :blocked(:post(post))
    and obstacles.at(post).point().x == 2.0
  expect obstacles.try_shortcut(stretch, (_, _) => none) is :taken
}
