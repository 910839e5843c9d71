// Checks the rules on a map, on generated grids.

import contours { Thinning }
import ./helpers/grids { Recipe }
import ./helpers/map_checks { expect_same_parts, expect_same_points, expect_valid_map }
import ./helpers/maps { Region, placement_of }

table Detail            | tolerance: F64 | least_area: F64 {
  fine                  | 0.5            | 0.0
  whole                 | 0.0            | 0.0
  coarse                | 3.0            | 0.0
  whole_but_small_loops | 0.0            | 0.5
  medium                | 1.0            | 0.125
  coarsest              | 99.0           | 0.0
}

test "a map has the grid's results, and they follow the rules there" (
  recipe: Recipe,
  region: Region,
  flips_x: Bool,
  flips_y: Bool,
  detail: Detail,
) {
  set_time_limit(120s)
  ((grid, levels), placement) = (recipe.make(), region.placement(flips_x, flips_y))
  thinning = Thinning { tolerance: detail.tolerance, least_area: detail.least_area }
  (placed, plain) = (grid.placed(levels, placement, thinning), grid.thinned(levels, thinning))
  expect placed.lines == grid.placed_lines(levels, placement, thinning)
  expect_same_parts(placed, plain)
  expect_valid_map(grid, placed, placement)

  // Near the limit, there isn't always room for the grid's shortcuts (rule 10 of NOTES.md).
  if region is not :near_the_limit or thinning.tolerance == 0.0 {
    expect_same_points(placed, plain, placement)
  }
}

type HalfCells = Int where 0 <= it < 6

test "the grid's own placement moves no point, however close together they are" (
  recipe: Recipe,
  tolerance: HalfCells,
) {
  ((grid, levels), thinning) = (recipe.make(), Thinning { tolerance: F64(tolerance) / 2.0 })
  expect grid.placed(levels, placement_of((0.0, 0.0), (1.0, 1.0)), thinning)
    == grid.thinned(levels, thinning)
}
