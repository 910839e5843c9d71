// Examples in which a thinned line clears another by less than a map's F64s can show. In some the
// map can make room for it, and in some it can't.

import contours { Thinning }
import /test/support/grid { Grid }
import ./helpers/grids { strip }
import ./helpers/map_checks { expect_moved, expect_same_parts, expect_valid_map }
import ./helpers/maps { Region, placement_of }

// A grid in UTM. `sizes` counts each line's points, and `course` is where one of them goes when
// north is up.
data Squeeze {
  rows: List<List<F64>>,
  levels: List<F64>,
  tolerance: F64,
  northing: F64,
  step: F64,
  sizes: List<Int>,
  line: Size,
  course: List<(F64, F64)>,
}

const squeezes = [
  Squeeze {
    rows: [[0.0, -9999.0, -9999.0, 0.0], [-9999.0, 1.0, 2.0, 1.0]],
    levels: [0.0, 1.0],
    tolerance: 0.25,
    northing: 5e6,
    step: 0.02,
    sizes: [2, 3, 2],
    line: 1,
    course: [(500000.06, 5e6), (500000.04, 4999999.980004), (500000.019998, 4999999.98)],
  },
  Squeeze {
    rows: [[1e-9, 0.0, 0.1], [0.0, 1.0, 0.0], [0.0, 1e-5, 1e-7]],
    levels: [1e-8, 1e-7, 1e-6],
    tolerance: 2.0,
    northing: 5e6,
    step: 0.02,
    sizes: [3, 2, 3, 2, 2, 2],
    line: 4,
    course: [(500000.038182, 4999999.96), (500000.04, 4999999.98)],
  },
  Squeeze {
    rows: [[-9999.0, 2.0, 1.0, 2.0], [-9999.0, -9999.0, 0.0, -9999.0]],
    levels: [1.0, 2.0],
    tolerance: 0.5,
    northing: 9e6,
    step: 0.25,
    sizes: [2, 3, 2],
    line: 0,
    course: [(500000.249975, 9e6), (500000.75, 8999999.999975)],
  },
  Squeeze {
    rows: [[6.0, 5.0, 6.0, -9999.0], [-9999.0, -9999.0, -9999.0, -9999.0]],
    levels: [5.0, 6.0],
    tolerance: 3.0,
    northing: 9e6,
    step: 0.1,
    sizes: [2, 2, 3],
    line: 0,
    course: [(500000.0, 8999999.99999), (500000.20001, 9e6)],
  },
]

test "a line that barely clears another on the grid gains no point on a north-up map" {
  Squeeze { rows, levels, tolerance, northing, step, sizes, line, course } = each(squeezes)
  placement = placement_of((5e5, northing), (step, -step))
  lines = Grid.of_numbers(rows).placed(levels, placement, Thinning { tolerance }).lines
  expect lines.map(other => other.points.size) == sizes
  for i, point in lines[line].points {
    expect point.x.is_near(course[i].0, step / 1000.0)
    expect point.y.is_near(course[i].1, step / 1000.0)
  }
}

test "a line that barely clears another keeps the grid's points, whatever the steps' signs" {
  Squeeze { rows, levels, tolerance, northing, step, .. } = each(squeezes)
  placement = placement_of((5e5, northing), (each(step, -step), each(step, -step)))
  expect_moved(Grid.of_numbers(rows), levels, placement, tolerance)
}

// Two shortcuts leave one point at almost the same angle, with another line's point between them.
// On this map, no F64 is between them until both points are hundreds of ticks from their sample.
test "a point in a narrow wedge keeps its place there" {
  grid =
    Grid.of_numbers([[0.1, 1.0, 0.001], [1.0, 1e-9, 0.01], [0.001, 0.0, 0.0], [0.001, 0.01, 0.01]])
  placement = placement_of((707_721.0, 373_674.0), (-0.04978578, -0.02))
  expect_moved(grid, [1e-9, 2e-9], placement, 2.25)
}

// On the grid, the shortcut clears the line around that sample by a sixth of a unit. With both its
// ends a thousandth of a cell farther out, it would still be under the first F64 beside the rim.
test "where a map has no room for the grid's shortcuts, lines keep other points and stay apart" {
  (grid, levels, thinning) = (strip, [0.0, 3.0], Thinning { tolerance: 2.0 })
  placement = Region.far_north.placement(flips_y: each(false, true))
  (placed, plain) = (grid.placed(levels, placement, thinning), grid.thinned(levels, thinning))
  expect plain.lines.map(line => line.points.size) == [2, 2, 3]
  expect placed.lines.map(line => line.points.size) == [3, 2, 3]
  expect_same_parts(placed, plain)
  expect_valid_map(grid, placed, placement)
}

// One shortcut needs the crossing below the sample (2, 3) to be at most 42 ticks from it, and
// another needs it to be at least 92, with all their other corners a whole slack out of the way.
test "where two shortcuts have no room together, one line keeps another point" {
  grid = Grid.of_numbers([
    [1e-4, 1e-8, 1e-6, 1e-6, 0.0],
    [0.01, 0.1, 1e-7, 1.0, 1e-7],
    [1e-6, 1e-9, 0.1, 1.0, 0.0],
    [0.01, 1.0, 1e-9, 0.0, 1e-5],
  ])

  (levels, thinning) = ([1e-9, 1e-7, 1e-3, 1.0], Thinning { tolerance: 1.5 })
  placement = Region.far_north.placement(flips_y: each(false, true))
  (placed, plain) = (grid.placed(levels, placement, thinning), grid.thinned(levels, thinning))
  expect placed.lines.sum(line => line.points.size) == plain.lines.sum(line => line.points.size) + 1
  expect_same_parts(placed, plain)
  expect_valid_map(grid, placed, placement)
}

// Here the line at 3 runs all along the strip, and is thinned after the line at 0. So the point
// that there would be no room for isn't on the map.
test "a shortcut needs no room on the map for a point that's dropped later" {
  spur = [3.0] + List.filled(22, -9999.0)
  grid = Grid.of_numbers([List.filled(22, 3.0) + [-9999.0], spur, spur])
  placement = Region.far_north.placement(each(false, true), each(false, true))
  expect_moved(grid, [0.0, 3.0], placement, 0.25)
}
