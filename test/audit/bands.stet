// Audits a result's bands against rules 4 to 6 and 9 of NOTES.md, given that its lines are right.

import contours { Contours, Line }
import ../support/geometry { Exact, Segment, double_area, rings_of, segments_of, units_per_cell }
import ../support/mismatch { Mismatch }
import ./survey { GridEdge, Survey }

pub fn audit_bands(survey: Survey, traced: Contours) {
  if traced.bands.size != survey.levels.size + 1 { fail Mismatch { message: "a band is missing" } }

  for i, boundary in boundaries(survey, traced.lines) {
    band = traced.bands[i]
    if band.lower != survey.levels.get(i - 1) or band.upper != survey.levels.get(i) {
      fail Mismatch { message: "band {i} has the wrong levels" }
    }

    polygons = band.polygons.map(polygon => rings_of(polygon).map(ring => segments_of(ring)))
    audit_boundary(polygons, boundary)
    for rings in polygons { audit_polygon(rings) }
    audit_nesting(polygons)
  }
}

// Returns the segments that should bound each band: its lower lines, its upper lines in reverse,
// and its share of the rim.
fn boundaries(survey: Survey, lines: [Line]) -> List<List<Segment>> {
  var bands = List.filled(survey.levels.size + 1, List<Segment>())
  var line_ends = Map<GridEdge, List<Exact>>()
  for line in lines {
    above = survey.band_of(line.level)
    bands[above].append(segments_of(line.points))
    bands[above - 1].append(segments_of(line.points.reversed()))
    if line.points.first() == line.points.last() { continue }
    for end in [Exact.of(line.points[0]), Exact.of(line.points[line.points.size - 1])] {
      line_ends.get_or_insert(GridEdge.under(end).0, []).push(end)
    }
  }

  for y in 0..survey.grid.height {
    for x in 0..survey.grid.width {
      values = survey.grid.cell(x, y) else continue
      for side in 0..4 {
        edge = GridEdge.of_side(x, y, side)
        if not edge.is_on_rim(survey.grid) { continue }

        var from = corner(x, y, side), band: Int = survey.band_of(values[side])
        ends =
          (line_ends.get(edge) else []).sorted_by(end => (end.x + end.y - from.x - from.y).abs())
        for to in ends + [corner(x, y, (side + 1) % 4)] {
          bands[band].push(Segment { from, to })
          from = to
          band += if values[side] < values[(side + 1) % 4] { 1 } else { -1 }
        }
      }
    }
  }

  bands
}

fn corner(x: Int, y: Int, number: Int) -> Exact {
  Exact.at_sample(x + [0, 1, 1, 0][number], y + [0, 0, 1, 1][number])
}

fn audit_boundary(polygons: [List<List<Segment>>], boundary: [Segment]) {
  var unseen = Set.of(boundary)
  for segment in polygons.flat_map(rings => rings.flat_map(ring => ring)) {
    if not unseen.swap_remove(segment) {
      fail Mismatch { message: "{segment} doesn't bound its band, or comes twice" }
    }
  }

  if not unseen.is_empty() { fail Mismatch { message: "a band lacks {unseen.keys()[0]}" } }
}

// Each ring is closed and wound the right way. Segments of a right boundary only meet at their
// ends, so a ring that touches itself or another has a point that was seen before.
fn audit_polygon(rings: [List<Segment>]) {
  var ring_at = Map<Exact, Size>(), joined_to = List.filled_by(rings.size, i => Size(i))
  for i, ring in rings {
    start = ring[0].from
    if ring[ring.size - 1].to != start { fail Mismatch { message: "the ring at {start} is open" } }

    area = double_area(ring)
    if area == 0 or (area > 0) != (i == 0) {
      fail Mismatch { message: "the ring at {start} is wound the wrong way" }
    }

    for segment in ring {
      other = ring_at.put(segment.from, i) else continue
      (mine, theirs) = (group_of(edit joined_to, i), group_of(edit joined_to, other))
      if mine == theirs {
        fail Mismatch { message: "a ring touches itself, or cuts its polygon, at {segment.from}" }
      }

      joined_to[mine] = theirs
    }
  }
}

// Returns the ring that stands for all those that are joined to this one by touching.
fn group_of(edit joined_to: [Size], ring: Size) -> Size {
  var at = ring
  while joined_to[at] != at {
    joined_to[at] = joined_to[joined_to[at]]
    at = joined_to[at]
  }

  at
}

data Passage { at: Exact, is_entry: Bool, polygon: Size }

// Just above each row of samples, a walk to the right has to leave the polygon that it last
// entered. Every hole surrounds a sample or a cell, so some walk meets it.
fn audit_nesting(polygons: [List<List<Segment>>]) {
  var passages = List<Passage>()
  for polygon, rings in polygons {
    for segment in rings.flat_map(ring => ring) {
      is_entry = segment.to.y < segment.from.y
      at = if is_entry { segment.to } else { segment.from }
      if segment.from.y != segment.to.y and at.y % units_per_cell == 0 {
        passages.push(Passage { at, is_entry, polygon })
      }
    }
  }

  passages.sort_by(passage => (passage.at.y, passage.at.x))
  var inside: Size? = none
  for passage in passages {
    expected: Size? = if passage.is_entry { none } else { passage.polygon }
    if inside != expected {
      fail Mismatch { message: "the ring at {passage.at} is misplaced" }
    }

    inside = if passage.is_entry { passage.polygon } else { none }
  }
}
