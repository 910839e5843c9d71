// What a thinned result has to be. Only claims use this.

import ../tracing/bands { have_each_ring_once }
import ../tracing/laws { are_contours }
import ../tracing/rings { Rings }
import ../tracing/shapes { Band, Line, Point }
import ../tracing/sites_laws { Grid }
import ./exact { Reach, encloses_less }

// Some unthinned lines, and what's left of each.
pub spec data Pairing { whole: List<Line>, thinned: List<Line> }

// Whether these are what's left of all of a grid's contours, in any order.
pub spec fn are_thinned(lines: [Line], grid: Grid, tolerance: F64, least_area: F64) -> Bool {
  opaque

  any pairing: Pairing {
    are_contours(pairing.whole, grid)
      and pairing.is_valid(tolerance, least_area)
      and are_remaining(lines, pairing.thinned)
  }
}

// Whether the bands have the unthinned ones' rings, with just these lines in place of theirs, and
// less the rings of the loops that are lost.
pub spec fn are_thinned_bands(
  bands: [Band],
  lines: [Line],
  grid: Grid,
  tolerance: F64,
  least_area: F64,
) -> Bool {
  opaque

  any rings: Rings {
    pieces = rings.pieces()
    pieces.is_valid()
      and identical(pieces.mesh.grid, grid)
      and rings.is_valid()
      and any pairing: Pairing {
        identical(pairing.whole, pieces.paths.lines)
          and pairing.is_valid(tolerance, least_area)
          and are_remaining(lines, pairing.thinned)
          and have_each_ring_once(bands, rings, pairing.thinned)
      }
  }
}

pub spec fn are_remaining(lines: [Line], thinned: [Line]) -> Bool {
  opaque

  is_permutation(lines, thinned.filter(line => not line.points.is_empty()))
}

// Each line is whole, or has lost only points within the tolerance, or was a small loop.
pub spec fn Pairing.is_valid(self, tolerance: F64, least_area: F64) -> Bool {
  opaque

  @thinned.size == @whole.size
    and every i, line in @thinned { is_left_of(line, @whole[i], tolerance, least_area) }
}

pub spec fn is_left_of(line: Line, whole: Line, tolerance: F64, least_area: F64) -> Bool {
  is_lost = line.points.is_empty()
    and whole.points.first() == whole.points.last()
    and is_under(whole.points, least_area)
  identical(line.level, whole.level)
    and (is_lost
      or identical(line.points, whole.points)
      or (tolerance != 0.0 and follows(line.points, whole.points, tolerance)))
}

pub spec fn is_under(points: [Point], least_area: F64) -> Bool {
  opaque

  points.size <= 1 << 48
    and encloses_less(points, least_area) returns _
    and encloses_less(points, least_area)
}

// Whether a line keeps another's ends and some of its other points, in order, and passes near the
// rest.
pub spec fn follows(kept: [Point], points: [Point], tolerance: F64) -> Bool {
  opaque

  any indexes: List<Int> {
    follows_up_to(kept, indexes, points, points.size - 1, tolerance)
  }
}

pub spec fn follows_up_to(
  kept: [Point],
  indexes: [Int],
  points: [Point],
  last: Int,
  tolerance: F64,
) -> Bool {
  indexes.size == kept.size
    and indexes.first() == 0
    and indexes.last() == last
    and (every k, i in indexes { 0 <= i < points.size and identical(kept[k], points[i]) })
    and every k in 1..indexes.size { is_shortcut(points, indexes[k - 1], indexes[k], tolerance) }
}

// Whether each point between two others is within the tolerance of the segment that joins those.
pub spec fn is_shortcut(points: [Point], from: Int, to: Int, tolerance: F64) -> Bool {
  opaque

  0 <= from < to < points.size
    and (to == from + 1 or any reach: Reach {
      reach.is_within(tolerance) returns _
        and reach.is_within(tolerance)
        and every point in points[from + 1..to] { reach.covers(point, points[from], points[to]) }
    })
}
