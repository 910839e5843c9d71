// Meshes for the tests of the package's parts.

import /test/support/grid { Grid }
import ./levels { Levels }
import ./mesh { Mesh }

// Each character is a sample: a digit, or "." if it's missing. The first row has y = 0.
pub fn mesh_of(rows: [Str], levels: Levels) -> Mesh {
  grid = Grid.of(rows)
  Mesh.new(grid.width, grid.height, levels, (x, y) => grid.at(x, y))
}
