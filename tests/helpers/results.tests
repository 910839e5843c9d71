// Describes results in terms that an example can give.

import contours { Band, Contours, Point }
import /test/support/geometry { Segment, boundary, double_area, double_cell_area, segments_of }

pub fn path_text(points: [Point]) -> Text { points.map(point => "{point.x},{point.y}").join(" ") }

pub fn hole_counts(bands: [Band]) -> List<List<Int>> {
  bands.map(band => band.polygons.map(polygon => polygon.holes.size))
}

// This is negative if the ring runs clockwise.
pub fn area(ring: [Point]) -> F64 { area_inside(segments_of(ring)) }

// Returns each band's area.
pub fn areas(traced: Contours) -> List<F64> {
  traced.bands.map(band => area_inside(band.polygons.flat_map(boundary)))
}

fn area_inside(rings: [Segment]) -> F64 { F64(double_area(rings)) / F64(double_cell_area) }
