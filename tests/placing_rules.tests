// Checks the rules on a map, in exact arithmetic on the F64s that the caller gets.

import contours { Placement, Thinning }
import /test/support/grid { Grid, placement_of }
import ./helpers/map_checks {
  expect_moved, expect_same_parts, expect_same_points, expect_valid_map,
}
import ./helpers/recipes { Recipe }
import ./thinning_rules { Choice }

data Setting { kind: Choice, flips_x: Bool, flips_y: Bool }

fn Setting.placement(self) -> Placement {
  (origin, (step_x, step_y)) = [
    ((833_000.1, 9_999_000.3), (0.02, 0.02)),
    ((500_000.0, 0.1), (0.02, 0.03)),          // This crosses the equator,
    ((524_287.9, 8_388_607.9), (0.02, 0.02)),  // and this a power of two.
    ((179.0, -89.0), (1.0 / 3600.0, 1.0 / 3600.0)),
    ((1e-290, 1e300), (1e-298, 3e291)),
    ((1e7, -1e7), (1.1e-4, 1.15e-4)),  // This is near the limit.
  ][@kind]

  placement_of(
    origin,
    (if @flips_x { -step_x } else { step_x }, if @flips_y { -step_y } else { step_y }),
  )
}

test "a map has the grid's results, and they follow the rules there" (
  recipe: Recipe,
  setting: Setting,
  choice: Choice,
) {
  set_time_limit(120s)
  ((grid, levels), placement) = (recipe.make(), setting.placement())
  thinning = Thinning {
    tolerance: [0.5, 0.0, 3.0, 0.0, 1.0, 99.0][choice],
    least_area: [0.0, 0.0, 0.0, 0.5, 0.125, 0.0][choice],
  }

  (placed, plain) = (grid.placed(levels, placement, thinning), grid.thinned(levels, thinning))
  expect placed.lines == grid.placed_lines(levels, placement, thinning)
  expect_same_parts(placed, plain)
  expect_valid_map(grid, placed, placement)

  // Near the limit, there isn't always room for the grid's shortcuts (rule 10 of NOTES.md).
  if setting.kind < 5 or thinning.tolerance == 0.0 { expect_same_points(placed, plain, placement) }
}

fn cliffs(seed: u32, side: Int) -> Grid {
  (grid, _) = Recipe {
    seed,
    width: side,
    height: side,
    values: :digits,
    gap_percent: 15,
    level_count: 1,
  }.make()

  Grid { ..grid, samples: grid.samples.map(sample => some(sample else -3.4e38)) }
}

// Samples on levels, and lines packed along cliffs, give many shortcuts that are only just clear.
test "a drone survey's cliffs are thinned as on the grid" (
  seed: u32,
  flips_x: Bool,
  flips_y: Bool,
) {
  set_time_limit(120s)
  (grid, levels) = (cliffs(seed, 6), List.filled_by(8, i => F64(i) / 2.0))
  (placement, thinning) =
    (Setting { kind: 0, flips_x, flips_y }.placement(), Thinning { tolerance: 2.0 })
  placed = grid.placed(levels, placement, thinning)
  expect_valid_map(grid, placed, placement)
  expect_same_points(placed, grid.thinned(levels, thinning), placement)
}

// A grid in UTM where a shortcut clears another line by less than the map's F64s can show. `sizes`
// counts each line's points, and `course` is where one of them goes when north is up.
data Squeeze {
  rows: List<List<F64>>,
  levels: List<F64>,
  tolerance: F64,
  northing: F64,
  step: F64,
  sizes: List<Int>,
  line: Size,
  course: List<(F64, F64)>,
}

const squeezes = [
  Squeeze {
    rows: [[0.0, -9999.0, -9999.0, 0.0], [-9999.0, 1.0, 2.0, 1.0]],
    levels: [0.0, 1.0],
    tolerance: 0.25,
    northing: 5e6,
    step: 0.02,
    sizes: [2, 3, 2],
    line: 1,
    course: [(500000.06, 5e6), (500000.04, 4999999.980004), (500000.019998, 4999999.98)],
  },
  Squeeze {
    rows: [[1e-9, 0.0, 0.1], [0.0, 1.0, 0.0], [0.0, 1e-5, 1e-7]],
    levels: [1e-8, 1e-7, 1e-6],
    tolerance: 2.0,
    northing: 5e6,
    step: 0.02,
    sizes: [3, 2, 3, 2, 2, 2],
    line: 4,
    course: [(500000.038182, 4999999.96), (500000.04, 4999999.98)],
  },
  Squeeze {
    rows: [[-9999.0, 2.0, 1.0, 2.0], [-9999.0, -9999.0, 0.0, -9999.0]],
    levels: [1.0, 2.0],
    tolerance: 0.5,
    northing: 9e6,
    step: 0.25,
    sizes: [2, 3, 2],
    line: 0,
    course: [(500000.249975, 9e6), (500000.75, 8999999.999975)],
  },
  Squeeze {
    rows: [[6.0, 5.0, 6.0, -9999.0], [-9999.0, -9999.0, -9999.0, -9999.0]],
    levels: [5.0, 6.0],
    tolerance: 3.0,
    northing: 9e6,
    step: 0.1,
    sizes: [2, 2, 3],
    line: 0,
    course: [(500000.0, 8999999.99999), (500000.20001, 9e6)],
  },
]

test "a line that barely clears another on the grid gains no point on a north-up map" {
  Squeeze { rows, levels, tolerance, northing, step, sizes, line, course } = each(squeezes)
  placement = placement_of((5e5, northing), (step, -step))
  lines = Grid.of_numbers(rows).placed(levels, placement, Thinning { tolerance }).lines
  expect lines.map(other => other.points.size) == sizes
  for i, point in lines[line].points {
    expect point.x.is_near(course[i].0, step / 1000.0)
    expect point.y.is_near(course[i].1, step / 1000.0)
  }
}

test "a line that barely clears another keeps the grid's points, whatever the steps' signs" {
  Squeeze { rows, levels, tolerance, northing, step, .. } = each(squeezes)
  placement = placement_of((5e5, northing), (each(step, -step), each(step, -step)))
  expect_moved(Grid.of_numbers(rows), levels, placement, tolerance)
}

test "cliffs keep the grid's points even where there are few F64s to a cell" {
  placement = Setting { kind: 5, flips_x: false, flips_y: each(false, true) }.placement()
  expect_moved(cliffs(u32(each(12, 19)), 5), List.filled_by(20, i => F64(i) / 5.0), placement, 2.0)
}

// Two shortcuts leave one point at almost the same angle, with another line's point between them.
// On this map, no F64 is between them until both points are hundreds of ticks from their sample.
test "a point in a narrow wedge keeps its place there" {
  grid =
    Grid.of_numbers([[0.1, 1.0, 0.001], [1.0, 1e-9, 0.01], [0.001, 0.0, 0.0], [0.001, 0.01, 0.01]])
  placement = placement_of((707_721.0, 373_674.0), (-0.04978578, -0.02))
  expect_moved(grid, [1e-9, 2e-9], placement, 2.25)
}

// A strip of data between the rim and a cliff. The line at 0 follows the cliff for 21 cells, and
// then passes a sample that's exactly on the level 3.
pub const strip = [[3.0] + List.filled(20, 2.0) + [3.0, -9999.0], List.filled(23, -9999.0)]

// On the grid, the shortcut clears the line around that sample by a sixth of a step. With both its
// ends a thousandth of a cell farther out, it would still be under the first F64 beside the rim.
test "where a map has no room for the grid's shortcuts, lines keep other points and stay apart" {
  (grid, levels, thinning) = (Grid.of_numbers(strip), [0.0, 3.0], Thinning { tolerance: 2.0 })
  placement = Setting { kind: 0, flips_x: false, flips_y: each(false, true) }.placement()
  (placed, plain) = (grid.placed(levels, placement, thinning), grid.thinned(levels, thinning))
  expect plain.lines.map(line => line.points.size) == [2, 2, 3]
  expect placed.lines.map(line => line.points.size) == [3, 2, 3]
  expect_same_parts(placed, plain)
  expect_valid_map(grid, placed, placement)
}

// One shortcut needs the crossing below the sample (2, 3) to be at most 42 ticks from it, and
// another needs it to be at least 92, with all their other corners a whole slack out of the way.
test "where two shortcuts have no room together, one line keeps another point" {
  grid = Grid.of_numbers([
    [1e-4, 1e-8, 1e-6, 1e-6, 0.0],
    [0.01, 0.1, 1e-7, 1.0, 1e-7],
    [1e-6, 1e-9, 0.1, 1.0, 0.0],
    [0.01, 1.0, 1e-9, 0.0, 1e-5],
  ])

  (levels, thinning) = ([1e-9, 1e-7, 1e-3, 1.0], Thinning { tolerance: 1.5 })
  placement = Setting { kind: 0, flips_x: false, flips_y: each(false, true) }.placement()
  (placed, plain) = (grid.placed(levels, placement, thinning), grid.thinned(levels, thinning))
  expect placed.lines.sum(line => line.points.size) == plain.lines.sum(line => line.points.size) + 1
  expect_same_parts(placed, plain)
  expect_valid_map(grid, placed, placement)
}

// Here the line at 3 runs all along the strip, and is thinned after the line at 0. So the point
// that there would be no room for isn't on the map.
test "a shortcut needs no room on the map for a point that's dropped later" {
  spur = [3.0] + List.filled(22, -9999.0)
  grid = Grid.of_numbers([List.filled(22, 3.0) + [-9999.0], spur, spur])
  setting = Setting { kind: 0, flips_x: each(false, true), flips_y: each(false, true) }
  expect_moved(grid, [0.0, 3.0], setting.placement(), 0.25)
}

test "the grid's own placement moves no point, however close together they are" (
  recipe: Recipe,
  choice: Choice,
) {
  ((grid, levels), thinning) = (recipe.make(), Thinning { tolerance: F64(choice) / 2.0 })
  expect grid.placed(levels, placement_of((0.0, 0.0), (1.0, 1.0)), thinning)
    == grid.thinned(levels, thinning)
}
