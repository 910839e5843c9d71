import ../tracing/levels { Levels }
import ../tracing/paths { Paths }
import ../tracing/sample_meshes { mesh_of }

// Tries shortcuts in turn on the lines at level 2, and returns which were taken. Each is a line's
// index and two of its points'.
fn taken(rows: [Str], shortcuts: [(Size, Size, Size)]) -> List<Bool> {
  levels = Levels.new([2.0])
  mesh = mesh_of(rows, levels)
  var obstacles = Obstacles.new(Paths.new(mesh, levels).lines, mesh.rim)
  shortcuts.map(((line, from, to)) => {
    obstacles.try_shortcut(obstacles.stretch(line, from, to), (_, _) => none) is :taken
  })
}

test "a shortcut may cross its own stretch" {
  expect taken(["00000", "04000", "44404", "44444"], [(0, 0, 8)]) == [true]
}

test "a shortcut may not run along the rim" {
  expect taken(["040", "000"], [(0, 0, 2)]) == [false]
  expect taken(["00", "04", "00"], [(0, 0, 2)]) == [false]
}

test "a shortcut may not pass over an islet or a gap, even once the stretch has been thinned" {
  rows: [Str; 5] = ["00000", "40004", each("40404", "40.04"), "40004", "44444"]
  expect taken(rows, [(0, 0, 10), (0, 1, 3), (0, 0, 10)]) == [false, true, false]
}

test "a stretch that has been thinned can be thinned again" {
  rows: [Str; 5] = ["00000", "40004", "40004", "40004", "44444"]
  expect taken(rows, [(0, 0, 4), (0, 4, 9), (0, 0, 10)]) == [true, true, true]
}
