// Examples of results in map coordinates.

import contours { Point, Thinning }
import /test/support/grid { Grid }
import ./helpers/map_checks { Scale }
import ./helpers/maps { placement_of }
import ./helpers/results { area, areas, hole_counts, path_text }

const peak = Grid { width: 3, height: 3, samples: [0.0, 0.0, 0.0, 0.0, 40.0, 0.0, 0.0, 0.0, 0.0] }
const slope = Grid.of(["04", "04"])
const slope_with_gap = Grid.of(["04.", "044"])
const shore = Grid.of(["00000", "44244"])

test "a peak's loop runs counterclockwise, whichever way the rows go" {
  (step_y, expected) = each(
    (10.0, "1010,2005 1015,2010 1010,2015 1005,2010 1010,2005"),
    (-10.0, "1010,1995 1005,1990 1010,1985 1015,1990 1010,1995"),
  )

  traced = peak.placed([20.0], placement_of((1000.0, 2000.0), (10.0, step_y)))
  expect traced.lines.map(line => path_text(line.points)) == [expected]
  expect areas(traced) == [350.0, 50.0] and hole_counts(traced.bands) == [[1], [0]]
}

test "a north-up outline runs counterclockwise, and its hole clockwise" {
  lower = peak.placed([20.0], placement_of((1000.0, 2000.0), (10.0, -10.0))).bands[0].polygons[0]
  expect lower.outline.all(point => max((point.x - 1010.0).abs(), (point.y - 1990.0).abs()) == 10.0)
  expect area(lower.outline) == 400.0 and area(lower.holes[0]) == -50.0
}

test "higher ground is on a line's left, whatever the steps' signs" {
  (step, expected) = each(
    ((8.0, 2.0), "102,52 102,50"),
    ((8.0, -2.0), "102,50 102,48"),
    ((-8.0, 2.0), "98,50 98,52"),
    ((-8.0, -2.0), "98,48 98,50"),
  )

  traced = slope.placed([1.0], placement_of((100.0, 50.0), step))
  expect path_text(traced.lines[0].points) == expected and areas(traced) == [4.0, 12.0]
}

test "a saddle on a north-up map is joined at its mean, and parted above it" {
  (saddle, placement) = (Grid.of(["40", "04"]), placement_of((100.0, 50.0), (8.0, -4.0)))
  traced = saddle.placed([2.0, 3.0], placement)
  expect traced.lines.map(line => (line.level, path_text(line.points))) == [
    (2.0, "108,48 104,50"),
    (2.0, "100,48 104,46"),
    (3.0, "100,49 102,50"),
    (3.0, "108,47 106,46"),
  ]

  expect traced.bands.map(band => band.polygons.map(polygon => area(polygon.outline)))
    == [[4.0, 4.0], [22.0], [1.0, 1.0]]
  expect saddle.placed_lines([2.0, 3.0], placement) == traced.lines
}

test "cells that touch only at a corner are separate polygons on a map" {
  (grid, placement) =
    (Grid.of(["00.", "000", ".00"]), placement_of((1000.0, 2000.0), (10.0, -10.0)))
  traced = grid.placed([], placement)
  expect traced.lines.is_empty() and grid.placed_lines([], placement).is_empty()

  [band] = traced.bands else panic("expected one band")
  expect band.lower is none and band.upper is none and hole_counts([band]) == [[0, 0]]
  for polygon in band.polygons {
    expect polygon.outline.size == 5 and area(polygon.outline) == 100.0
    expect polygon.outline.has(Point { x: 1010.0, y: 1990.0 })
  }
}

test "a small loop stays on a map only if it's around a gap" {
  (middle, loop_areas, band_areas): (Str, List<F64>, List<F64>) =
    each(("04.40", [850.0], [750.0, 450.0]), ("04040", [], [1600.0, 0.0]))
  crater = Grid.of(["00000", "04440", middle, "04440", "00000"])
  (placement, thinning) =
    (placement_of((1000.0, 2000.0), (10.0, -10.0)), Thinning { least_area: 9.0 })
  traced = crater.placed([2.0], placement, thinning)
  expect traced.lines.all(line => line.is_closed())
  expect traced.lines.map(line => area(line.points)) == loop_areas and areas(traced) == band_areas
  expect crater.placed_lines([2.0], placement, thinning) == traced.lines
}

test "a one-second tile's bands stop at its gap" {
  second = 1.0 / 3600.0
  traced = slope_with_gap.placed([1.0], placement_of((-120.0, 38.0), (second, -second)))
  [from, to] = traced.lines[0].points else panic("the line has two points")
  expect from.x.is_near(-120.0 + 0.25 * second, 1e-13) and to.x == from.x
  expect from.y == 38.0 and to.y == 38.0 - second
  for band in traced.bands {
    expect band.polygons.all(polygon => polygon.outline.all(point => point.x <= -120.0 + second))
  }
}

test "the tolerance is in cells" {
  placement = placement_of((500_000.0, 4_000_000.0), (30.0, -20.0))
  straight = shore.placed([1.0], placement, Thinning { tolerance: 0.3 })
  expect path_text(straight.lines[0].points) == "500120,3999995 500000,3999995"
  expect areas(straight) == [600.0, 1800.0]

  bent = shore.placed([1.0], placement, Thinning { tolerance: 0.2 })
  expect path_text(bent.lines[0].points) == "500120,3999995 500060,3999990 500000,3999995"

  (tolerance, expected) = each((0.3, straight.lines), (0.2, bent.lines))
  expect expected == shore.placed_lines([1.0], placement, Thinning { tolerance })
}

test "the least area is in cells" {
  placement = placement_of((1000.0, 2000.0), (10.0, each(10.0, -10.0)))
  expect peak.placed([20.0], placement, Thinning { least_area: 0.4 }).lines.size == 1

  flat = peak.placed([20.0], placement, Thinning { least_area: 0.6 })
  expect flat.lines.is_empty() and areas(flat) == [400.0, 0.0]
  expect hole_counts(flat.bands) == [[0], []]
}

test "the grid's own placement changes nothing" {
  (grid, level) = each((peak, 20.0), (slope, 1.0), (slope_with_gap, 1.0), (shore, 1.0))
  own = placement_of((0.0, 0.0), (1.0, 1.0))
  thinning = Thinning { tolerance: each(0.0, 0.2, 0.3), least_area: each(0.0, 0.4, 0.6) }
  expect grid.placed([level], own) == grid.trace([level])
  expect grid.placed([level], own, thinning) == grid.thinned([level], thinning)
}

test "a peak that's exactly on a level keeps its tiny loop in a drone survey" {
  placement = placement_of((833_000.0, 9_999_000.0), (0.02, each(0.02, -0.02)))
  (traced, scale) = (peak.placed([40.0], placement), Scale.of(peak, placement))
  expect area(scale.path(traced.lines[0].points)) > 0.0
  expect area(scale.path(traced.bands[0].polygons[0].holes[0])) < 0.0
}

test "a peak's tiny loop goes from a map only if the least area is over 2^-55" {
  placement = placement_of((500_000.0, 9_000_000.0), (0.02, -0.02))
  (exact, more) = (Thinning { least_area: 1.0.ldexp(-55) }, Thinning { least_area: 3e-17 })
  kept = peak.placed([40.0], placement, exact)
  [line] = kept.lines else panic("expected one line")
  expect line.is_closed() and line.points.size == 5
  expect Set.of(line.points.map(point => (point.x.bits(), point.y.bits()))).size == 4
  expect kept.bands[0].polygons[0].holes == [line.points.reversed()]
  expect peak.placed_lines([40.0], placement, exact) == kept.lines

  lost = peak.placed([40.0], placement, more)
  expect lost.lines.is_empty() and hole_counts(lost.bands) == [[0], []]
  expect peak.placed_lines([40.0], placement, more).is_empty()
}

test "a drone survey has room for 10,000 lines at the top of a cliff, but not for 11,100" {
  cliff = Grid { width: 2, height: 2, samples: [-3.4e38, 2e4, -3.4e38, 2e4] }
  placement = placement_of((1e7, 1e7), (0.02, -0.02))
  expect cliff.placed(List.filled_by(10_000, i => F64(i)), placement).lines.size == 10_000
  expect cliff.placed(List.filled_by(11_100, i => F64(i)), placement) fails :levels_too_crowded
}

test "11,000 lines fit across a corner at a northing of 9,999 km, and 11,100 are refused" {
  corner = Grid.of_numbers([[-3.4e38, 200.0], [200.0, 200.0]])
  placement = placement_of((500_000.0, 9_999_000.0), (0.02, -0.02))
  levels = List.filled_by(11_100, i => F64(i) / 100.0)
  expect corner.placed(levels, placement) fails :levels_too_crowded

  // Each goes from the north side to the west side, farther from the corner than the one before.
  lines = corner.placed(levels[..11_000], placement).lines
  expect lines.size == 11_000
  var east = 500_000.0, south = 9_999_000.0
  for line in lines {
    [on_north, on_west] = line.points.sorted_by(point => -point.y) else panic("it has two points")
    expect on_north.y == 9_999_000.0 and on_west.x == 500_000.0
    expect on_north.x > east and on_west.y < south
    (east, south) = (on_north.x, on_west.y)
  }
}
