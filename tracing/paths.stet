// Follows a mesh's links to join its crossings into lines.

import ./levels { Levels }
import ./mesh { Mesh }
import ./shapes { Line, Point }

pub type Paths {
  pub readonly lines: List<Line>,

  // For each crossing, the index of its line once that has been followed.
  line_indexes: List<Size?>,
}

pub fn Paths.new(mesh: Mesh, levels: Levels) -> Paths {
  count = mesh.crossings.size
  var has_previous = List.filled(count, false)
  for crossing in mesh.crossings {
    if crossing.next is some(next) { has_previous[next] = true }
  }

  // Open lines go first, so that each is followed from its start. Whatever is left is on a loop.
  var paths = Paths { lines: [], line_indexes: List<Size?>.filled(count, none) }
  for start in 0..count {
    if not has_previous[start] { paths.follow(mesh, levels, start) }
  }

  for start in 0..count {
    if paths.line_indexes[start] is none { paths.follow(mesh, levels, start) }
  }

  paths
}

pub fn Paths.line_of(self, crossing: Size) -> Size {
  @line_indexes[crossing] else panic("every crossing is on a line")
}

pub fn Paths.into_lines_by_level(take self) -> List<Line> {
  var lines = take @lines
  lines.sort_by(line => line.level)
  lines
}

fn Paths.follow(edit self, mesh: Mesh, levels: Levels, start: Size) {
  var points = List<Point>(), at = start
  loop {
    points.push(mesh.crossings[at].point)
    if @line_indexes[at] is not none { break }
    @line_indexes[at] = @lines.size
    at = mesh.crossings[at].next else break
  }

  @lines.push(Line { level: levels.values[mesh.crossings[start].level], points })
}
