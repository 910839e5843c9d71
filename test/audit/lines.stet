// Audits a result's lines against rules 1 to 3 and 9 of NOTES.md.
//
// Each level has to have just the textbook's segments, and the points on an edge have to be in
// order of level. The tests in tests/ check with exact geometry that such segments never meet.

import contours { Line }
import ../support/geometry { Exact, units_per_cell }
import ../support/mismatch { Mismatch }
import ./survey { GridEdge, Survey }
import ./textbook { textbook_case }

pub fn audit_lines(survey: Survey, lines: [Line]) {
  // For each edge, how far from its lower sample the last level crossed it.
  var reached = List.filled(2 * survey.grid.samples.size, 0), done = 0
  for level in survey.levels {
    var unseen = textbook_segments(survey, level)
    while done < lines.size and lines[done].level == level {
      audit_line(survey, lines[done], edit unseen, edit reached)
      done += 1
    }

    if unseen.any(to => to is not none) { fail Mismatch { message: "{level} lacks a segment" } }
  }

  if done < lines.size { fail Mismatch { message: "line {done} is out of order" } }
}

fn audit_line(survey: Survey, line: Line, edit unseen: [Size?], edit reached: [Int]) {
  if line.points.size < 2 { fail Mismatch { message: "{line} has no segment" } }

  last = line.points.size - 1
  is_closed = line.points[0] == line.points[last]
  var previous: Size? = none
  for i, point in line.points {
    (edge, along) = GridEdge.under(Exact.of(point))
    index = edge.index_in(survey.grid)
    if previous is some(from) and unseen[from].take() != index {
      fail Mismatch { message: "the segment to {point} is wrong, or comes twice" }
    }

    previous = index
    if not is_closed and (i == 0 or i == last) and not edge.is_on_rim(survey.grid) {
      fail Mismatch { message: "a line ends at {point}, inside the data" }
    }

    if is_closed and i == last { break }
    position = audit_position(survey, edge, along, line.level)
    if position <= reached[index] {
      fail Mismatch { message: "{point} isn't past a lower level" }
    }

    reached[index] = position
  }
}

// Returns how far a point is from its edge's lower sample. Rounding can move it by half a unit, and
// keeping it apart by a unit for each level that crosses the edge.
fn audit_position(survey: Survey, edge: GridEdge, along: Int, level: F64) -> Int {
  other = survey.grid.at(edge.x + Int(not edge.is_upright), edge.y + Int(edge.is_upright))
  (some(a), some(b)) = (survey.grid.at(edge.x, edge.y), other)
    else fail Mismatch { message: "a line crosses {edge}, which has a missing sample" }

  (low, high, position) = if a < b { (a, b, along) } else { (b, a, units_per_cell - along) }
  error = (F64(position) - (level - low) / (high - low) * F64(units_per_cell)).abs()
  if not (error <= 0.501 or error <= 0.501 + F64(survey.band_of(high) - survey.band_of(low))) {
    fail Mismatch { message: "{level} crosses {edge} {error} units from where it should" }
  }

  position
}

// For each edge, returns the one that a level's contour goes to next.
fn textbook_segments(survey: Survey, level: F64) -> List<Size?> {
  var segments = List<Size?>.filled(2 * survey.grid.samples.size, none)
  for y in 0..survey.grid.height {
    for x in 0..survey.grid.width {
      [sw, se, ne, nw] = survey.grid.cell(x, y) else continue
      case = Int(sw >= level) + 2 * Int(se >= level) + 4 * Int(ne >= level) + 8 * Int(nw >= level)
      is_center_above = (sw + se + ne + nw) / 4.0 >= level
      for (from, to) in textbook_case(case, is_center_above) {
        to_index = GridEdge.of_side(x, y, Int(to)).index_in(survey.grid)
        segments[GridEdge.of_side(x, y, Int(from)).index_in(survey.grid)] = to_index
      }
    }
  }

  segments
}
