// The audits judge the large grids. Here they have to accept what the slow checks accept, and to
// refuse results that have been damaged.

import contours { Line, Point, Polygon, Thinning }
import /test/audit/bands { audit_bands }
import /test/audit/lines { audit_lines }
import /test/audit/survey { Survey }
import /test/audit/thinned { audit_apart, audit_course }
import /test/support/grid { Grid }
import /test/support/mismatch { Mismatch }
import ./helpers/grids { Recipe }

// The audits' arithmetic overflows on extreme values, as the textbook's does.
test "generated grids pass the audits" (recipe: Recipe, has_ties: Bool) {
  (grid, levels) = Recipe { ..recipe, values: if has_ties { :digits } else { :fractions } }.make()
  survey = Survey { grid, levels }
  traced = grid.trace(levels)
  expect audit_lines(survey, traced.lines) succeeds
  expect audit_bands(survey, traced) succeeds
  expect audit_apart(grid, grid.thinned(levels, Thinning { tolerance: 2.0 }).lines) succeeds
}

type LineDamage = lost | repeated | reversed | cut_in_two | moved | on_a_sample | out_of_order

test "the audit refuses damaged lines" {
  survey = Survey { grid: Grid.of(["000", "040", "000"]), levels: [1.0, 2.0] }
  var lines = survey.grid.trace(survey.levels).lines
  match each(LineDamage.all) {
    :lost => lines.truncate(1)
    :repeated => lines.push(lines[1])
    :reversed => lines[1].points.reverse()
    :cut_in_two => {
      rest = copy lines[1].points[2..]
      lines[1].points.truncate(3)
      lines.push(Line { level: 2.0, points: rest })
    }
    :moved => lines[1].points[1].x += 3.0 / F64(1 << 28)
    :on_a_sample => lines[1].points[1].x = 1.0
    :out_of_order => lines.reverse()
  }

  expect audit_lines(survey, lines) fails Mismatch { .. }
}

type BandDamage = lost | repeated | in_the_wrong_band | hole_as_outline | hole_in_the_wrong_polygon

test "the audit refuses damaged bands" {
  survey = Survey { grid: Grid.of(["000400", "040400", "000400"]), levels: [2.0] }
  var traced = survey.grid.trace(survey.levels)
  edit low = traced.bands[0].polygons
  expect low.map(polygon => polygon.holes.size) == [1, 0]
  match each(BandDamage.all) {
    :lost => low.truncate(1)
    :repeated => low.push(low[1])
    :in_the_wrong_band => {
      polygon = low.remove(1)
      traced.bands[1].polygons.push(polygon)
    }
    :hole_as_outline => low.push(Polygon { outline: low[0].holes.remove(0), holes: [] })
    :hole_in_the_wrong_polygon => {
      hole = low[0].holes.remove(0)
      low[1].holes.push(hole)
    }
  }

  expect audit_bands(survey, traced) fails Mismatch { .. }
}

test "the audit refuses an outline that touches itself" {
  survey = Survey { grid: Grid.of([".00000", "000000", "00.000", "000000", "000000"]), levels: [] }
  var traced = survey.grid.trace(survey.levels)
  edit polygon = traced.bands[0].polygons[0]
  hole = polygon.holes.remove(0)
  pinch = polygon.outline.find(hole[1]) else panic("the hole touches the outline")
  polygon.outline = polygon.outline[..pinch] + hole[1..] + polygon.outline[pinch..]
  expect audit_bands(survey, traced) fails Mismatch { message } and message.contains("touches")
}

test "the audit refuses a thinned line that strays, or that meets the rim or another line" {
  grid = Grid.of(["040", "000"])
  line = grid.trace([2.0]).lines[0]
  ends = Line { ..line, points: [line.points[0], line.points[2]] }
  expect audit_course(line, ends, 0.5) succeeds
  expect audit_course(line, ends, 0.49) fails Mismatch { .. }
  expect audit_apart(grid, [ends]) fails Mismatch { .. }

  y = each(0.25, 0.5)
  across = Line { level: 1.0, points: [Point { x: 0.0, y }, Point { x: 2.0, y }] }
  expect audit_apart(grid, [line, across]) fails Mismatch { .. }
}
