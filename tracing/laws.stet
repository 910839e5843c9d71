// What a result has to be, in terms of the samples alone. Only claims use this.

import ./bands { have_each_ring_once }
import ./mesh { Crossing, Mesh, are_interpolated, crossings_match_the_data, links_in, links_out }
import ./paths { Paths, is_line_of }
import ./rings { Rings }
import ./shapes { Band, Line }
import ./sites_laws { Grid, Site }

// Some lines, and for each the sites that it passes through. `crossings` has each site's point.
pub spec data Tracing { lines: List<Line>, routes: List<List<Site>>, crossings: List<Crossing> }

// Whether these are all of a grid's contours, in any order.
pub spec fn are_contours(lines: [Line], grid: Grid) -> Bool {
  opaque

  any tracing: Tracing { is_permutation(lines, tracing.lines) and tracing.is_of(grid) }
}

pub spec fn are_by_level(lines: [Line]) -> Bool {
  every i in 1..lines.size { not (lines[i].level < lines[i - 1].level) }
}

// Whether the bands' rings are made of just these lines and the rim. Each line is there once for
// the band above it and once in reverse for the band below, and so is each rim edge's start for its
// band.
// - It doesn't say that pieces are joined in the right order, or which polygon a hole is in.
pub spec fn are_bands(bands: [Band], lines: [Line], grid: Grid) -> Bool {
  opaque

  any rings: Rings {
    pieces = rings.pieces()
    pieces.is_valid()
      and identical(pieces.mesh.grid, grid)
      and is_permutation(lines, pieces.paths.lines)
      and rings.is_valid()
      and have_each_ring_once(bands, rings, pieces.paths.lines)
  }
}

spec fn Tracing.is_of(self, grid: Grid) -> Bool {
  @routes.size == @lines.size
    and are_interpolated(@crossings, grid)
    and (every i, route in @routes { is_contour(@lines[i], route, @crossings, grid) })
    // Each site that should be crossed is on a line, and no site is on two.
    and (every site: Site {
      if grid.is_crossed(site) {
        any route in @routes { route.has(site) }
      }
    })
    and every i, route in @routes {
      every j in 0..i {
        every site in route { not @routes[j].has(site) }
      }
    }
}

spec fn is_contour(line: Line, route: [Site], crossings: [Crossing], grid: Grid) -> Bool {
  opaque

  if route.size < 2 or line.points.size < route.size { return false }
  (first, last) = (route[0], route[route.size - 1])
  closes = line.points.size == route.size + 1
    and grid.leads(last, first)
    and identical(line.points[route.size], line.points[0])
  ends_at_the_edge = line.points.size == route.size
    and not grid.has_cell(first.entry.across().cell)
    and not grid.has_cell(last.entry.cell)

  (closes or ends_at_the_edge)
    and route.all_distinct(site => site)
    and (every k in 1..route.size { grid.leads(route[k - 1], route[k]) })
    and every k, site in route {
      grid.is_crossed(site)
        and site.holds(line.points[k])
        and identical(grid.levels.values.get(site.level), some(line.level))
        and any crossing in crossings {
          crossing.site == site and identical(crossing.point, line.points[k])
        }
    }
}

pub proof fn paths_are_contours(paths: Paths, mesh: Mesh, lines: [Line]) {
  require mesh.is_valid(), paths.is_valid(mesh), is_permutation(lines, paths.lines)

  claim are_contours(lines, mesh.grid)

  routes = paths.routes.map(route => sites_of(route, mesh))
  prove every i, route in routes {
    is_contour(paths.lines[i], route, mesh.crossings, mesh.grid)
  } by {
    line_is_a_contour(paths.lines[i], paths.routes[i], mesh)
  }

  prove every site: Site {
    if mesh.grid.is_crossed(site) {
      any route in routes { route.has(site) }
    }
  } by {
    crossings_match_the_data(mesh, site)
    if mesh.indexes.get(site) is some(at) and paths.line_indexes[at] is some(i) {
      prove i < routes.size and paths.routes[i].has(at)
    }
  }

  prove every i, route in routes {
    every site in route {
      mesh.indexes.get(site) is some(at)
        and at < paths.line_indexes.size
        and paths.line_indexes[at] == i
    }
  }

  prove Tracing { lines: paths.lines, routes, crossings: mesh.crossings }.is_of(mesh.grid)
}

spec fn sites_of(route: [Size], mesh: Mesh) -> [Site] {
  claim if every at in route { at < mesh.crossings.size } {
    result.size == route.size and every k, at in route { result[k] == mesh.crossings[at].site }
  }

  if every at in route { at < mesh.crossings.size } {
    route.map(at => mesh.crossings[at].site)
  } else {
    []
  }
}

proof fn line_is_a_contour(line: Line, route: [Size], mesh: Mesh) {
  require mesh.is_valid(), is_line_of(line, route, mesh)

  claim is_contour(line, sites_of(route, mesh), mesh.crossings, mesh.grid)

  unfold is_line_of(line, route, mesh)
  passed = sites_of(route, mesh)
  prove every k, at in route {
    mesh.indexes.get(passed[k]) == at
      and passed[k].level == mesh.crossings[at].level
      and passed[k].holds(line.points[k])
      and mesh.grid.is_crossed(passed[k])
  } by {
    crossings_match_the_data(mesh, passed[k])
  }

  prove every k in 1..route.size { mesh.grid.leads(passed[k - 1], passed[k]) } by {
    links_out(mesh, route[k - 1])
  }

  links_out(mesh, route[route.size - 1])
  links_in(mesh, route[0])
  prove route.size >= 2
}
