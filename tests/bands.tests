import contours
import /test/support/grid { Grid }
import ./helpers/results { areas, hole_counts, path_text }

test "a hill is a hole in the band below it" {
  [low, high] = Grid.of(["000", "040", "000"]).trace([2.0]).bands else panic("expected two bands")
  expect low.lower is none and low.upper == 2.0 and high.lower == 2.0 and high.upper is none
  expect hole_counts([low, high]) == [[1], [0]]
  expect path_text(low.polygons[0].outline) == "0,0 1,0 2,0 2,1 2,2 1,2 0,2 0,1 0,0"
  expect path_text(low.polygons[0].holes[0]) == "1,0.5 0.5,1 1,1.5 1.5,1 1,0.5"
  expect high.polygons[0].outline == low.polygons[0].holes[0].reversed()
}

test "a band that the data never reaches has no polygons" {
  expect hole_counts(Grid.of(["55", "55"]).trace([1.0, 5.0, 9.0]).bands) == [[], [], [0], []]
  expect hole_counts(Grid.of(["5.", "55"]).trace([1.0]).bands) == [[], []]
}

test "levels that differ only in the sign of zero have one line and two bands" {
  (grid, levels) = (Grid.of_numbers([[-1.0, 1.0], [-1.0, 1.0]]), [0.0, -0.0, 0.0])
  traced = grid.trace(levels)
  expect traced.lines.map(line => path_text(line.points)) == ["0.5,1 0.5,0"]
  expect areas(traced) == [0.5, 0.5] and grid.lines(levels) == traced.lines
}

test "a grid with no cells has only empty bands" {
  (width, height) = each((0, 0), (0, 5), (5, 0), (1, 5), (5, 1))
  expect hole_counts(contours.trace(width, height, [1.5], (x, y) => F64(x + y)).bands) == [[], []]
}

test "holes side by side belong to the same polygon" {
  grid = Grid.of(["00000000000", "00000000000", "04040.00400", "00000000000", "00000000000"])
  expect hole_counts(grid.trace([2.0]).bands) == [[4], [0, 0, 0]]
}

test "an island in a gap is a polygon of its own, with its own holes" {
  grid = Grid.of([
    "000000000",
    "000000000",
    "00.....00",
    "00.000.00",
    "00.040.00",
    "00.000.00",
    "00.....00",
    "000000000",
    "000000000",
  ])

  bands = grid.trace([2.0]).bands
  expect hole_counts(bands) == [[1, 1], [0]]
  expect bands[0].polygons.map(polygon => polygon.holes[0].size) == [25, 5]
}

test "each of many nested islands has just the next one as its hole" {
  radius = 60
  traced = contours.trace(2 * radius + 1, 2 * radius + 1, [0.5], (x, y) => {
    F64(max((x - radius).abs(), (y - radius).abs()) % 2)
  })

  polygons = traced.bands.flat_map(band => band.polygons)
  expect polygons.size == radius + 1 and polygons.count(polygon => polygon.holes.is_empty()) == 1
  for polygon in polygons {
    left = polygon.outline.map(point => point.x).min() else panic("an outline has points")
    expected: List<F64?> = if left > F64(radius - 1) { [] } else { [(left + 0.5).floor() + 0.5] }
    expect polygon.holes.map(hole => hole.map(point => point.x).min()) == expected
  }
}
