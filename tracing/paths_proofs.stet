// What holds of paths while lines are followed, and once they all have been.

part of paths

// Links stay on their level, and neither merge nor lead straight back.
spec fn are_one_to_one(crossings: [Crossing]) -> Bool {
  (every i, crossing in crossings {
    if crossing.next is some(next) {
      next < crossings.size and next != i and crossings[next].level == crossing.level
    }
  })
    and every i, a in crossings {
      every j, b in crossings {
        if a.next is not none and a.next == b.next { i == j }
      }
    }
}

proof fn links_are_one_to_one(mesh: Mesh) {
  require mesh.is_valid()

  claim are_one_to_one(mesh.crossings)

  prove every i, a in mesh.crossings {
    every j, b in mesh.crossings {
      if a.next is not none and a.next == b.next { i == j }
    }
  } by {
    links_never_merge(mesh, i, j)
  }
}

// Whether some crossings are linked in this order, at one level, and none comes twice.
pub spec fn is_walk(route: [Size], crossings: [Crossing]) -> Bool {
  (every at in route { at < crossings.size })
    and (every at in route { crossings[at].level == crossings[route[0]].level })
    and (every k in 1..route.size { crossings[route[k - 1]].next == route[k] })
    and route.all_distinct(at => at)
}

// Whether a line has the points of a walk that either closes, or can't be extended at either end.
pub spec fn is_line_of(line: Line, route: [Size], mesh: Mesh) -> Bool {
  opaque

  if route.is_empty() or not is_walk(route, mesh.crossings) { return false }
  (first, last) = (mesh.crossings[route[0]], mesh.crossings[route[route.size - 1]])
  line.points.size == route.size + Int(last.next is not none)
    and (every k, at in route { identical(line.points[k], mesh.crossings[at].point) })
    and identical(mesh.grid.levels.values.get(first.level), some(line.level))
    and match last.next {
      none => not mesh.has_previous(route[0])
      some(next) => next == route[0] and identical(line.points[route.size], first.point)
    }
}

// Whether the lines so far are whole, and `line_indexes` says just which crossings each one has.
spec fn Paths.has_whole_lines(self, mesh: Mesh) -> Bool {
  @routes.size == @lines.size
    and @line_indexes.size == mesh.crossings.size
    and (every index, route in @routes { is_line_of(@lines[index], route, mesh) })
    and (every index, route in @routes {
      every at in route { at < @line_indexes.size and @line_indexes[at] == index }
    })
    and (every at, line in @line_indexes {
      if line is some(index) { index < @routes.size and @routes[index].has(at) }
    })
    and every at, crossing in mesh.crossings {
      if crossing.next is some(next) {
        next < @line_indexes.size and @line_indexes[next] == @line_indexes[at]
      }
    }
}

// Every crossing is on exactly one line, once.
pub spec fn Paths.is_valid(self, mesh: Mesh) -> Bool {
  opaque

  @has_whole_lines(mesh) and every line in @line_indexes { line is not none }
}

// Each crossing that's left has its own link in from another, so each has a link out too.
proof fn the_rest_are_on_loops(paths: Paths, mesh: Mesh) {
  require are_one_to_one(mesh.crossings), paths.has_whole_lines(mesh)
  require every at, line in paths.line_indexes { line is not none or mesh.has_previous(at) }

  claim every at, line in paths.line_indexes {
    line is not none or mesh.crossings[at].next is not none
  }

  left = unfollowed(paths.line_indexes, paths.line_indexes.size)
  pigeonhole(left, at => previous(mesh.crossings, at), left)
}

spec fn unfollowed(line_indexes: [Size?], count: Int) -> [Int] {
  require 0 <= count <= line_indexes.size
  decreases count

  claim result.all_distinct(at => at)
  claim every at in result { 0 <= at < count and line_indexes[at] is none }
  claim every at in 0..count {
    if line_indexes[at] is none { result.has(at) }
  }

  if count == 0 { return [] }
  unfollowed(line_indexes, count - 1)
    + if line_indexes[count - 1] is none { [count - 1] } else { [] }
}

spec fn previous(crossings: [Crossing], at: Int) -> Int {
  crossings.find_where(crossing => crossing.next == at) else -1
}
