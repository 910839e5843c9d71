// Examples of thinning.

import contours { Contours, Thinning }
import ./bands { hole_counts }
import ./geometry { double_area, segments_of, unit }
import ./grids { Grid }

fn areas(traced: Contours) -> List<F64> {
  traced.bands.map(band => {
    rings = band.polygons.flat_map(polygon => [polygon.outline] + polygon.holes)
    F64(rings.sum(ring => double_area(segments_of(ring)))) / F64(2 * unit * unit)
  })
}

fn peak(thinning: Thinning) -> Contours {
  contours.trace_thinned(3, 3, [10.0, 20.0, 40.0], thinning, (x, y) => {
    if x == 1 and y == 1 { 40.0 } else { 0.0 }
  })
}

test "a peak loses its loops from the top, and their ground joins the band around them" {
  two = peak(Thinning { least_area: 0.5 })
  expect two.lines.map(line => line.level) == [10.0, 20.0]
  expect hole_counts(two.bands) == [[1], [1], [0], []] and areas(two)[2] == 0.5

  one = peak(Thinning { least_area: each(0.6, 1.125) })
  expect one.lines.map(line => line.level) == [10.0] and areas(one) == [2.875, 1.125, 0.0, 0.0]

  flat = peak(Thinning { least_area: 2.0 })
  expect flat.lines.is_empty() and areas(flat)[0] == 4.0
  expect hole_counts(flat.bands) == [[0], [], [], []]
}

test "a crater loses its pit, and then its wall" {
  crater = Grid.of(["00000", "04440", "04040", "04440", "00000"])
  filled = crater.thinned([2.0], Thinning { least_area: 1.0 })
  expect hole_counts(filled.bands) == [[1], [0]] and areas(filled) == [7.5, 8.5]

  flat = crater.thinned([2.0], Thinning { least_area: 9.0 })
  expect flat.lines.is_empty() and areas(flat) == [16.0, 0.0]
}

test "a loop around a gap stays" {
  crater = Grid.of(["00000", "04440", "04.40", "04440", "00000"])
  expect crater.thinned([2.0], Thinning { least_area: 9.0 }) == crater.trace([2.0])
}
