// Follows a mesh's links to join its crossings into lines.

part paths_proofs

import ./levels { Levels }
import ./mesh { Crossing, Mesh, links_never_merge, links_out }
import ./shapes { Line, Point }

pub type Paths {
  pub readonly lines: List<Line>,

  // For each crossing, the index of its line once that has been followed.
  pub readonly line_indexes: List<Size?>,

  // For proofs: the indexes of each line's crossings, in order.
  pub readonly routes: ProofOnly<List<List<Size>>> = proof_only([]),
}

pub fn Paths.new(mesh: Mesh, levels: Levels) -> Paths {
  proved require mesh.is_valid(), identical(mesh.grid.levels, levels)

  claim result.is_valid(mesh)

  proof links_are_one_to_one(mesh)
  count = mesh.crossings.size
  var has_previous = List.filled(count, false)
  for done, crossing in mesh.crossings {
    invariant every at in 0..count {
      has_previous[at] == any i in 0..done { mesh.crossings[i].next == at }
    }

    if crossing.next is some(next) { has_previous[next] = true }
  }

  // Open lines go first, so that each is followed from its start. Whatever is left is on a loop.
  var paths = Paths { lines: [], line_indexes: List<Size?>.filled(count, none) }
  for start in 0..count {
    invariant every at in 0..count {
      if not has_previous[at] { (paths.line_indexes[at] is not none) == (at < start) }
    }

    if not has_previous[start] { paths.follow(mesh, levels, start) }
  }

  proof the_rest_are_on_loops(paths, mesh)
  for start in 0..count {
    invariant every at, line in paths.line_indexes {
      line is not none or (at >= start and has_previous[at] and mesh.crossings[at].next is not none)
    }

    if paths.line_indexes[start] is none { paths.follow(mesh, levels, start) }
  }

  paths
}

pub fn Paths.line_of(self, crossing: Size) -> Size {
  @line_indexes[crossing] else panic("every crossing is on a line")
}

pub fn Paths.into_lines(take self) -> List<Line> { take @lines }

fn Paths.follow(edit self, mesh: Mesh, levels: Levels, start: Size) {
  spec before = old self
  proved require are_one_to_one(mesh.crossings), identical(mesh.grid.levels, levels)
  proved require @has_whole_lines(mesh), start < @line_indexes.size, @line_indexes[start] is none
  proved require not mesh.has_previous(start)
    or every i, line in @line_indexes { line is not none or mesh.crossings[i].next is not none }

  claim @has_whole_lines(mesh) and @line_indexes[start] is not none
  claim every i, line in before.line_indexes {
    if i != start and (line is not none or not mesh.has_previous(i)) { @line_indexes[i] == line }
  }

  var points = List<Point>(), at = start
  spec var route: List<Size> = []
  loop {
    invariant @line_indexes.size == mesh.crossings.size and is_walk(route, mesh.crossings)
    invariant at < mesh.crossings.size and before.line_indexes[at] is none
    invariant if route.is_empty() {
      at == start
    } else {
      route[0] == start and mesh.crossings[route[route.size - 1]].next == at
    }

    invariant points.size == route.size
      and every k, i in route { identical(points[k], mesh.crossings[i].point) }
    invariant every i in route {
      before.line_indexes[i] is none and @line_indexes[i] == @lines.size
    }

    invariant every i, line in @line_indexes { line == before.line_indexes[i] or route.has(i) }

    // Links never merge, so the only crossing that a line can come back to is its first.
    prove every k in 1..route.size { route[k] != at }
    points.push(mesh.crossings[at].point)
    if @line_indexes[at] is not none { break }
    @line_indexes[at] = @lines.size
    spec route = route + [at]
    at = mesh.crossings[at].next else break
  }

  @lines.push(Line { level: levels.values[mesh.crossings[start].level], points })
  @routes = proof_only(@routes + [route])
  prove is_walk(route, mesh.crossings)
  prove is_line_of(@lines[@lines.size - 1], route, mesh)
}
