// Groups rings into polygons, and polygons into bands.

part bands_proofs

import ./levels { Levels }
import ./mesh { Mesh }
import ./paths { Paths }
import ./pieces_laws { Pieces }
import ./rings { Piece, Rings }
import ./shapes { Band, Line, Point, Polygon }

// `lines` has the points to draw each path with. A loop that has none is left out, and then
// whatever is inside it has to have none too.
pub fn fill(mesh: Mesh, paths: Paths, levels: Levels, lines: [Line]) -> List<Band> {
  proved require mesh.is_valid(), paths.is_valid(mesh), identical(mesh.grid.levels, levels)

  claim any rings: Rings {
    rings.is_valid()
      and identical(rings.pieces(), Pieces { mesh, paths })
      and have_each_ring_once(result, rings, lines)
  }

  rings = Rings.new(mesh, paths)
  group(rings, find_outlines(mesh, rings), levels, lines)
}

fn group(rings: Rings, outlines: [Size], levels: Levels, lines: [Line]) -> List<Band> {
  proved require rings.is_valid(), rings.pieces().is_valid(), outlines.size == rings.starts.size
  proved require identical(rings.pieces().mesh.grid.levels, levels)

  claim have_each_ring_once(result, rings, lines)

  var bands = List.filled_by(levels.values.size + 1, band => {
    Band { lower: levels.values.get(band - 1), upper: levels.values.get(band), polygons: [] }
  })

  // For each outline, the index of its polygon in its band.
  var polygon_indexes = List<Size?>.filled(outlines.size, none)
  spec var layout = Layout { spots: SpecMap<Size, Spot>(), rings: SpecMap<Spot, Size>() }
  for ring, outline in outlines {
    invariant are_between_levels(bands, levels) and layout.is_of(bands, rings, lines)
    invariant polygon_indexes.size == outlines.size
    invariant every other, index in polygon_indexes {
      match index {
        none => layout.spots.has(other) == (other < ring and not rings.lacks_points(other, lines))
          and (other >= ring or outlines[other] != other or rings.lacks_points(other, lines))
        some(polygon) => outlines[other] == other
          and not rings.lacks_points(other, lines)
          and layout.spots.get(other) is some(spot)
          and spot.polygon == polygon
          and spot.ring == 0
      }
    }

    if rings.is_lost(ring, lines) { continue }
    if rings.is_lost(outline, lines) { panic("a hole is lost with its outline") }

    band = rings.band(ring, levels)
    if ring != outline and (outlines[outline] != outline or rings.band(outline, levels) != band) {
      panic("a hole is in an outline of its own band")
    }

    index = polygon_indexes[outline] else bands[band].polygons.size
    if index == bands[band].polygons.size {
      bands[band].polygons.push(Polygon { outline: rings.points(outline, lines), holes: [] })
      spec layout = layout.with_ring(outline, Spot { band, polygon: index, ring: 0 })
    }

    prove layout.is_of(bands, rings, lines)
    polygon_indexes[outline] = index
    if ring != outline {
      spec layout = layout.with_ring(ring, Spot {
        band,
        polygon: index,
        ring: bands[band].polygons[index].holes.size + 1,
      })

      bands[band].polygons[index].holes.push(rings.points(ring, lines))
    }
  }

  bands
}

// Returns the outline that each ring is a hole in, or the ring itself if it's an outline.
//
// This needs no geometry. The scan first meets a ring from outside it, so a ring by which it enters
// a band is an outline, and one by which it leaves is a hole in the polygon that it was just in.
// Every hole surrounds a sample or a missing cell, so a ring that the scan misses is an outline.
fn find_outlines(mesh: Mesh, rings: Rings) -> List<Size> {
  claim result.size == rings.starts.size

  var scan = Scan { rings, outlines: List<Size?>.filled(rings.starts.size, none) }
  for event in mesh.scan {
    match event {
      // A left side runs down and a right side runs up, so the scan meets one's end and the other's
      // start.
      :enter(rim_index) => scan.enter(rings.last_along(rim_index))
      :leave(rim_index) => scan.leave(rim_index)
      :cross(edge) => for i in 0..edge.crossing_count() {
        (before, after) = rings.pieces_at(edge, i)
        scan.leave(before)
        scan.enter(after)
      }
    }
  }

  List.filled_by(rings.starts.size, ring => scan.outlines[ring] else ring)
}

// `current` is the outline of the polygon that the scan is in.
type Scan { rings: read Rings, outlines: List<Size?>, current: Size? = none }

fn Scan.enter(edit self, piece: Piece) {
  ring = @rings.ring_of[piece]
  if @outlines[ring] is none { @outlines[ring] = ring }
  @current = @outlines[ring]
}

fn Scan.leave(edit self, piece: Piece) {
  ring = @rings.ring_of[piece]
  outline = @current.take() else panic("the scan only leaves a polygon that it has entered")
  if @outlines[ring] is none { @outlines[ring] = outline }
}
