// The audits judge the large grids. Here they have to accept what the slow checks accept, and to
// refuse results that have been damaged.

import contours { Line }
import ../test/audit/lines { audit_lines }
import ../test/audit/survey { Mismatch, Survey }
import ./grids { Grid, Recipe }

fn survey_of(grid: Grid, levels: [F64]) -> Survey {
  Survey.of(grid.width, grid.height, levels, (x, y) => grid.at(x, y))
}

// The audits' arithmetic overflows on extreme values, as the textbook's does.
test "generated grids pass the audits" (recipe: Recipe, has_ties: Bool) {
  (grid, levels) = Recipe { ..recipe, values: if has_ties { :digits } else { :fractions } }.make()
  survey = survey_of(grid, levels)
  expect audit_lines(survey, survey.trace().lines) succeeds
}

type LineDamage = lost | repeated | reversed | cut_in_two | moved | on_a_sample | out_of_order

test "the audit refuses damaged lines" {
  survey = survey_of(Grid.of(["000", "040", "000"]), [1.0, 2.0])
  var lines = survey.trace().lines
  match each(LineDamage.all) {
    :lost => lines.truncate(1)
    :repeated => lines.push(lines[1])
    :reversed => lines[1].points.reverse()
    :cut_in_two => {
      rest = copy lines[1].points[2..]
      lines[1].points.truncate(3)
      lines.push(Line { level: 2.0, points: rest })
    }
    :moved => lines[1].points[1].x += 3.0 / F64(1 << 28)
    :on_a_sample => lines[1].points[1].x = 1.0
    :out_of_order => lines.reverse()
  }

  expect audit_lines(survey, lines) fails Mismatch { .. }
}
