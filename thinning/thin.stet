// Thins lines to a map's scale.

import ../tracing/mesh { Mesh }
import ../tracing/paths { Paths }
import ../tracing/shapes { Line }
import ./loops

// Returns what's left of each path's line. A loop that's too small has no points.
pub fn lines(mesh: Mesh, paths: Paths, least_area: F64) -> List<Line> {
  is_small = loops.find_small(mesh, paths, least_area)
  List.filled_by(paths.lines.size, i => {
    if is_small[i] { Line { level: paths.lines[i].level, points: [] } } else { paths.lines[i] }
  })
}
