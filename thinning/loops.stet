// Finds the loops that are too small to keep.

import ../tracing/mesh { Mesh }
import ../tracing/paths { Paths }
import ./exact { encloses_less }
import ./laws { is_under }

// Returns whether each line goes. Whatever is inside such a loop goes by the same rule, since it's
// smaller still, and has no gap to surround or to end at.
pub fn find_small(mesh: Mesh, paths: Paths, least_area: F64) -> List<Bool> {
  claim result.size == paths.lines.size
  claim every i, line in paths.lines {
    if result[i] {
      line.points.first() == line.points.last() and is_under(line.points, least_area)
    }
  }

  has_gap = find_around_gaps(mesh, paths)
  List.filled_by(paths.lines.size, i => {
    line = paths.lines[i]
    line.is_closed() and not has_gap[i] and encloses_less(line.points, least_area)
  })
}

// Returns whether each line is a loop around an untraced cell. Those are the loops that the scan is
// inside when it leaves the known data.
fn find_around_gaps(mesh: Mesh, paths: Paths) -> List<Bool> {
  is_loop = paths.lines.map(line => line.is_closed())
  var has_gap = List.filled(paths.lines.size, false)

  // The loops that the scan is inside and that have shown no gap yet, with the innermost last.
  var inside = List<Size>()
  for event in mesh.scan {
    match event {
      :enter(_) => {}
      :leave(_) => while inside.pop() is some(line) { has_gap[line] = true }
      :cross(edge) => for i in 0..edge.crossing_count() {
        line = paths.line_of(edge.crossing(edge.level_met(i)))
        if not is_loop[line] or has_gap[line] { continue }
        if inside.last() == line { inside.pop() } else { inside.push(line) }
      }
    }
  }

  has_gap
}
