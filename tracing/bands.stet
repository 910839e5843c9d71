// Groups rings into polygons, and polygons into bands.

import ./levels { Levels }
import ./mesh { Mesh }
import ./paths { Paths }
import ./rings { Piece, Rings }
import ./shapes { Band, Polygon }

pub fn fill(mesh: Mesh, paths: Paths, levels: Levels) -> List<Band> {
  proved require mesh.is_valid(), paths.is_valid(mesh)

  rings = Rings.new(mesh, paths)
  outlines = find_outlines(mesh, rings)

  var bands = List.filled_by(levels.values.size + 1, band => {
    Band { lower: levels.values.get(band - 1), upper: levels.values.get(band), polygons: [] }
  })

  // For each outline, the index of its polygon in its band.
  var polygon_indexes = List<Size?>.filled(outlines.size, none)
  for ring, outline in outlines {
    edit polygons = bands[rings.band(ring, levels)].polygons
    index = polygon_indexes[outline] else polygons.size
    if index == polygons.size {
      polygons.push(Polygon { outline: rings.points(outline), holes: [] })
    }

    polygon_indexes[outline] = index
    if ring != outline { polygons[index].holes.push(rings.points(ring)) }
  }

  bands
}

// Returns the outline that each ring is a hole in, or the ring itself if it's an outline.
//
// This needs no geometry. The scan first meets a ring from outside it, so a ring by which it enters
// a band is an outline, and one by which it leaves is a hole in the polygon that it was just in.
// Every hole surrounds a sample or a missing cell, so a ring that the scan misses is an outline.
fn find_outlines(mesh: Mesh, rings: Rings) -> List<Size> {
  var scan = Scan { rings, outlines: List<Size?>.filled(rings.starts.size, none) }
  for event in mesh.scan {
    match event {
      // A left side runs down and a right side runs up, so the scan meets one's end and the other's
      // start.
      :enter(rim_index) => scan.enter(rings.last_along(rim_index))
      :leave(rim_index) => scan.leave(rim_index)
      :cross(edge) => for i in 0..edge.crossing_count() {
        (before, after) = rings.pieces_at(edge, i)
        scan.leave(before)
        scan.enter(after)
      }
    }
  }

  List.filled_by(rings.starts.size, ring => scan.outlines[ring] else ring)
}

// `current` is the outline of the polygon that the scan is in.
type Scan { rings: read Rings, outlines: List<Size?>, current: Size? = none }

fn Scan.enter(edit self, piece: Piece) {
  ring = @rings.ring_of[piece]
  if @outlines[ring] is none { @outlines[ring] = ring }
  @current = @outlines[ring]
}

fn Scan.leave(edit self, piece: Piece) {
  ring = @rings.ring_of[piece]
  outline = @current.take() else panic("the scan only leaves a polygon that it has entered")
  if @outlines[ring] is none { @outlines[ring] = outline }
}
