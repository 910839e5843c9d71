// What a result on a map has to be, in terms of the one on the grid. Only claims use this.

import ../tracing/shapes { Band, Line, Placement, Point, Polygon }

// The limits are written out as README.md gives them, so that a slip in a constant is caught too.
pub spec fn is_placeable(placement: Placement, width: Int, height: Int) -> Bool {
  fits(placement.origin.x, placement.step_x, width)
    and fits(placement.origin.y, placement.step_y, height)
}

pub spec fn fits(origin: F64, step: F64, samples: Int) -> Bool {
  opaque

  if not (0 <= samples <= 1 << 56) { return false }
  end = origin + F64(max(samples - 1, 0)) * step
  origin.is_finite()
    and step.is_finite()
    and end.is_finite()
    and step.abs() >= 1e-300
    and step.abs() >= max(origin.abs(), end.abs()) * 1e-11
}

// Whether a coordinate is within a thousandth of a step of its place. The prover only follows
// rounding in numbers of moderate size, so this asks nothing of others.
pub spec fn is_accurate(coordinate: F64, cells: F64, origin: F64, step: F64) -> Bool {
  opaque

  place = origin + cells * step
  if 1e-15 <= step.abs() <= 1e15 and place.abs() <= 1e25 {
    (coordinate - place).abs() <= step.abs() * 0.001
  }
}

// Whether a path has another's points in their places, in reverse if the map is a mirror image.
pub spec fn is_placed_path(path: [Point], plain: [Point], placement: Placement) -> Bool {
  opaque

  Placement { origin, step_x, step_y } = placement
  path.size == plain.size and every i, point in path {
    original = plain[if (step_x < 0.0) == (step_y < 0.0) { i } else { path.size - 1 - i }]
    is_accurate(point.x, original.x, origin.x, step_x)
      and is_accurate(point.y, original.y, origin.y, step_y)
  }
}

pub spec fn are_placed_lines(lines: [Line], plain: [Line], placement: Placement) -> Bool {
  lines.size == plain.size and every i, line in lines {
    identical(line.level, plain[i].level)
      and is_placed_path(line.points, plain[i].points, placement)
  }
}

pub spec fn is_placed_polygon(polygon: Polygon, plain: Polygon, placement: Placement) -> Bool {
  opaque

  is_placed_path(polygon.outline, plain.outline, placement)
    and polygon.holes.size == plain.holes.size
    and every i, hole in polygon.holes { is_placed_path(hole, plain.holes[i], placement) }
}

pub spec fn is_placed_band(band: Band, plain: Band, placement: Placement) -> Bool {
  opaque

  identical(band.lower, plain.lower)
    and identical(band.upper, plain.upper)
    and band.polygons.size == plain.polygons.size
    and every i, polygon in band.polygons {
      is_placed_polygon(polygon, plain.polygons[i], placement)
    }
}

pub spec fn are_placed_bands(bands: [Band], plain: [Band], placement: Placement) -> Bool {
  bands.size == plain.size and every i, band in bands { is_placed_band(band, plain[i], placement) }
}
