// Where rings are put among the bands' polygons.

part of bands

// A polygon's outline is its ring 0, and its holes follow.
pub spec data Spot { band: Int, polygon: Int, ring: Int }

pub spec fn ring_at(bands: [Band], spot: Spot) -> List<Point>? {
  polygon = try (try bands.get(spot.band)).polygons.get(spot.polygon)
  if spot.ring == 0 { polygon.outline } else { polygon.holes.get(spot.ring - 1) }
}

// Which ring is at which spot.
pub spec data Layout { spots: SpecMap<Size, Spot>, rings: SpecMap<Spot, Size> }

spec fn Layout.with_ring(self, ring: Size, spot: Spot) -> Layout {
  Layout { spots: @spots.with_entry(ring, spot), rings: @rings.with_entry(spot, ring) }
}

// Whether the polygons have just the rings in this layout, each once and in its own band.
pub spec fn Layout.is_of(self, bands: [Band], rings: Rings, lines: [Line]) -> Bool {
  (every ring, spot in @spots {
    @rings.get(spot) == ring
      and rings.is_in_band(ring, spot.band)
      and ring_at(bands, spot) is some(points)
      and rings.has_points(ring, lines, points)
  })
    and every spot: Spot {
      if ring_at(bands, spot) is not none {
        @rings.get(spot) is some(ring) and @spots.get(ring) == spot
      } else {
        not @rings.has(spot)
      }
    }
}

pub spec fn are_between_levels(bands: [Band], levels: Levels) -> Bool {
  bands.size == levels.values.size + 1 and every i, band in bands {
    identical(band.lower, levels.values.get(i - 1)) and identical(band.upper, levels.values.get(i))
  }
}

// Whether there's a band between each two levels, and the polygons have every ring once, and
// nothing else. Only the sides of a line with no points are left out.
pub spec fn have_each_ring_once(bands: [Band], rings: Rings, lines: [Line]) -> Bool {
  opaque

  are_between_levels(bands, rings.pieces().mesh.grid.levels) and any layout: Layout {
    layout.is_of(bands, rings, lines) and every ring in 0..rings.starts.size {
      layout.spots.has(ring) != rings.lacks_points(ring, lines)
    }
  }
}
