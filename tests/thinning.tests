// Examples of thinning.

import contours { Contours, Thinning }
import /test/support/geometry { Exact, are_disjoint, segments_of, winding }
import /test/support/grid { Grid }
import ./helpers/results { areas, hole_counts, path_text }

fn peak(thinning: Thinning) -> Contours {
  contours.trace_thinned(3, 3, [10.0, 20.0, 40.0], thinning, (x, y) => {
    if x == 1 and y == 1 { 40.0 } else { 0.0 }
  })
}

test "a peak loses its loops from the top, and their ground joins the band around them" {
  two = peak(Thinning { least_area: 0.5 })
  expect two.lines.map(line => line.level) == [10.0, 20.0]
  expect hole_counts(two.bands) == [[1], [1], [0], []] and areas(two)[2] == 0.5

  one = peak(Thinning { least_area: each(0.6, 1.125) })
  expect one.lines.map(line => line.level) == [10.0] and areas(one) == [2.875, 1.125, 0.0, 0.0]

  flat = peak(Thinning { least_area: 2.0 })
  expect flat.lines.is_empty() and areas(flat)[0] == 4.0
  expect hole_counts(flat.bands) == [[0], [], [], []]
}

test "a crater loses its pit, and then its wall" {
  crater = Grid.of(["00000", "04440", "04040", "04440", "00000"])
  filled = crater.thinned([2.0], Thinning { least_area: 1.0 })
  expect hole_counts(filled.bands) == [[1], [0]] and areas(filled) == [7.5, 8.5]

  flat = crater.thinned([2.0], Thinning { least_area: 9.0 })
  expect flat.lines.is_empty() and areas(flat) == [16.0, 0.0]
}

test "a loop around a gap stays" {
  crater = Grid.of(["00000", "04440", "04.40", "04440", "00000"])
  expect crater.thinned([2.0], Thinning { least_area: 9.0 }) == crater.trace([2.0])
}

test "a loop's area is measured before it's thinned, and it keeps three points" {
  lines = peak(Thinning { tolerance: 10.0, least_area: 1.125 }).lines
  expect lines.map(line => (line.level, line.points.size)) == [(10.0, 4)]
}

test "a line keeps a bump only if it's over the tolerance" {
  grid = Grid.of(["00000", "44244"])
  straight = grid.thinned([1.0], Thinning { tolerance: each(0.3, 0.25) })
  expect path_text(straight.lines[0].points) == "0,0.25 4,0.25" and areas(straight) == [1.0, 3.0]

  bent = grid.thinned([1.0], Thinning { tolerance: 0.2 })
  expect path_text(bent.lines[0].points).contains(" 2,0.5 ")
  expect grid.thinned([1.0], Thinning {}).lines[0].points.size == 5
}

test "a line isn't thinned onto the edge of the data" {
  traced = Grid.of(["040", "000"]).thinned([2.0], Thinning { tolerance: 10.0, least_area: 10.0 })
  expect path_text(traced.lines[0].points) == "1.5,0 1,0.5 0.5,0" and areas(traced)[1] == 0.25
}

test "a shore is thinned around an islet or a gap in its bay" {
  (middle, upper_polygons, area) = each(("40404", 2, 16.0), ("40.04", 1, 12.0))
  bay = Grid.of(["00000", "40004", middle, "40004", "44444"])
  traced = bay.thinned([2.0], Thinning { tolerance: 10.0 })
  shore = traced.lines[0].points
  expect 2 < shore.size < 11 and path_text([shore[0], shore[shore.size - 1]]) == "0,0.5 4,0.5"
  expect hole_counts(traced.bands)[0] == [1] and traced.bands[1].polygons.size == upper_polygons
  expect areas(traced).sum() == area

  water = traced.bands[0].polygons[0]
  expect are_disjoint(segments_of(shore) + segments_of(water.holes[0]))
  expect winding(segments_of(water.outline), Exact.of(water.holes[0][0])) == 1
}

test "a bowl's loops lose most of their points, and stay nested" {
  (count, gap, tolerance, most_points) = each((9, 10, 0.5, 400), (99, 1, 2.0, 4000))
  levels = List.filled_by(count, i => F64((i + 1) * gap))
  lines = contours.lines_thinned(201, 201, levels, Thinning { tolerance }, (x, y) => {
    F64(x - 100).hypot(F64(y - 100))
  })

  expect lines.size == count and lines.all(line => line.is_closed())
  expect lines.sum(line => line.points.size) <= most_points
  for i in 1..count {
    (inner, outer) = (segments_of(lines[i - 1].points), segments_of(lines[i].points))
    expect are_disjoint(inner + outer) and winding(outer, inner[0].from) == -1
  }
}

test "nested bends all become straight, whichever of them is thinned first" {
  sign = each(1.0, -1.0)
  levels = List.filled_by(20, i => sign * (5.0 + F64(i) / 8.0))
  lines = contours.lines_thinned(9, 10, levels, Thinning { tolerance: 5.0 }, (x, y) => {
    sign * F64(y + (x - 4).abs())
  })

  expect lines.map(line => line.points.size) == List.filled(20, 2)
}

test "one crowded spot doesn't leave the rest of a line unthinned" {
  (sea, land) = ("0".repeat(100), "4".repeat(100))
  grid = Grid.of([
    "{sea}000{sea}",
    "{land}000{land}",
    "{land}040{land}",
    "{land}000{land}",
    "{land}444{land}",
  ])

  expect 2 < grid.thinned([2.0], Thinning { tolerance: 10.0 }).lines[0].points.size < 8
}
