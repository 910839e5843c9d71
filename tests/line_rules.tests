// Checks the rules about lines on generated grids.

import contours { Point }
import /test/audit/textbook { textbook_case }
import /test/support/geometry { units_per_cell }
import /test/support/grid { Grid }
import ./helpers/grids { Recipe }
import ./helpers/line_checks { expect_line_rules }

test "lines never meet, and each closes or ends at the edge of the data" (recipe: Recipe) {
  (grid, levels) = recipe.make()
  expect_line_rules(grid, grid.lines(levels))
}

// Plain marching squares for one level, a cell at a time.
fn textbook_segments(grid: Grid, level: F64) -> List<(Point, Point)> {
  var segments = List<(Point, Point)>()
  for y in 0..grid.height {
    for x in 0..grid.width {
      corners =
        [(x, y), (x + 1, y), (x + 1, y + 1), (x, y + 1)].filter_map(((i, j)) => grid.at(i, j))
      [sw, se, ne, nw] = corners else continue
      case = Int(sw >= level) + 2 * Int(se >= level) + 4 * Int(ne >= level) + 8 * Int(nw >= level)
      points = [
        Point { x: F64(x) + (level - sw) / (se - sw), y: F64(y) },
        Point { x: F64(x + 1), y: F64(y) + (level - se) / (ne - se) },
        Point { x: F64(x) + (level - nw) / (ne - nw), y: F64(y + 1) },
        Point { x: F64(x), y: F64(y) + (level - sw) / (nw - sw) },
      ]

      for (from, to) in textbook_case(case, corners.sum() / 4.0 >= level) {
        segments.push((points[Int(from)], points[Int(to)]))
      }
    }
  }

  segments
}

// Rounding can move a point by half a unit, and keeping it apart by a unit for each level.
fn is_near(a: Point, b: Point, level_count: Int) -> Bool {
  (a.x - b.x).hypot(a.y - b.y) <= F64(level_count + 1) / F64(units_per_cell)
}

// The textbook's arithmetic overflows on extreme values, so those are left to the test above.
test "lines have the textbook's segments, each once" (recipe: Recipe, has_ties: Bool) {
  (grid, levels) = Recipe { ..recipe, values: if has_ties { :digits } else { :fractions } }.make()
  lines = grid.lines(levels)
  expect lines.map(line => line.level).is_sorted()

  var expected = levels.map(level => textbook_segments(grid, level))
  for line in lines {
    edit remaining = expected[levels.find(line.level) else panic("that isn't one of the levels")]
    for i in 1..line.points.size {
      found = remaining.find_where(
        ((from, to)) => is_near(from, line.points[i - 1], levels.size)
          and is_near(to, line.points[i], levels.size)
      )
      remaining.remove(found else panic("the textbook doesn't have this segment"))
    }
  }

  expect expected.all(remaining => remaining.is_empty())
}
