// What the calls all owe their caller: how they ask for samples, and what they refuse.

import contours { Line, Placement, PlacementProblem, Problem, Thinning, ThinningProblem }
import sim
import ./helpers/maps { placement_of }

type Call = trace | lines | trace_thinned | lines_thinned | trace_placed | lines_placed

const north_up = placement_of((1000.0, 2000.0), (10.0, -10.0))

fn Call.run<E>(
  self,
  width: Int,
  height: Int,
  levels: [F64],
  sample: fn(Int, Int) -> F64? fails E,
  thinning: Thinning = Thinning { tolerance: 0.5, least_area: 1.0 },
  placement: Placement = north_up,
) -> List<Line> fails PlacementProblem | ThinningProblem | Problem | E {
  match self {
    :trace => contours.trace(width, height, levels, sample).lines
    :lines => contours.lines(width, height, levels, sample)
    :trace_thinned => contours.trace_thinned(width, height, levels, thinning, sample).lines
    :lines_thinned => contours.lines_thinned(width, height, levels, thinning, sample)
    :trace_placed => contours.trace_placed(width, height, levels, placement, thinning, sample).lines
    :lines_placed => contours.lines_placed(width, height, levels, placement, thinning, sample)
  }
}

test "each sample is asked for once, row by row" {
  (width, height) = each((3, 2), (1, 4), (4, 1), (0, 3), (130, 70))
  levels = List.filled_by(each(0, 2), i => F64(i) + 0.5)
  has_gaps = each(false, true)

  var asked = List<(Int, Int)>()
  _ = each(Call.all).run(width, height, levels, (x, y) => {
    asked.push((x, y))
    if has_gaps and (x + 2 * y) % 5 == 0 { none } else { F64(x % 3) }
  })

  expect asked == List.filled_by(width * height, i => (i % width, i / width))
}

type Length = Int where 0 <= it <= 3000

test "a grid with no cells takes no more memory than the smallest" (call: Call, length: Length) {
  (width, height) = each((length, 0), (length, 1), (0, length), (1, length))
  smallest = sim.bytes_allocated(() => { _ = call.run(0, 0, [5.0], no_sample) })
  expect sim.bytes_allocated(() => { _ = call.run(width, height, [5.0], (x, y) => F64(x + y)) })
    <= smallest
}

test "a side that's negative or too long is refused before any sample is asked for" {
  bad = each(Int.min_value(), -1, (1 << 25) + 1, Int.max_value())
  (width, height) = each((bad, 0), (bad, 2), (0, bad), (2, bad))
  expect each(Call.all).run(width, height, [], no_sample) fails Problem.size_out_of_range(w, h)
    and (w, h) == (width, height)
}

fn no_sample(_x: Int, _y: Int) -> F64? { panic("a sample was asked for") }

test "a bad thinning is refused before any sample is asked for" {
  bad = each(-1.0, -5e-324, F64.nan(), F64.infinity(), -F64.infinity())
  call = each(Call.trace_thinned, Call.lines_thinned, Call.trace_placed, Call.lines_placed)
  expect call.run(2, 2, [], no_sample, Thinning { tolerance: bad }) fails :bad_tolerance
  expect call.run(2, 2, [], no_sample, Thinning { least_area: bad }) fails :bad_least_area
}

test "a bad placement is refused before any sample is asked for" {
  (nan, infinity) = (F64.nan(), F64.infinity())
  (origin, step) = if each(true, false) {
    (0.0, each(0.0, -0.0, nan, infinity, -infinity, 1e308, -1e308, 5e-324))
  } else {
    (each(nan, infinity, -infinity, 1e12), 1.0)
  }

  placement =
    each(placement_of((origin, 0.0), (step, 1.0)), placement_of((0.0, origin), (1.0, step)))
  call = each(Call.trace_placed, Call.lines_placed)
  expect call.run(3, 3, [20.0], no_sample, placement: placement) fails :bad_placement
}

test "of several bad arguments, the first that's checked is the one that's refused" {
  (call, flat) = (each(Call.trace_placed, Call.lines_placed), placement_of((0.0, 0.0), (0.0, 0.0)))
  (nan, bad_area) = (F64.nan(), Thinning { least_area: -1.0 })
  expect call.run(
    -1,
    2,
    [nan],
    no_sample,
    Thinning { ..bad_area, tolerance: -1.0 },
    flat,
  ) fails :bad_tolerance
  expect call.run(-1, 2, [nan], no_sample, bad_area, flat) fails :bad_least_area
  expect call.run(each(-1, 2), 2, [nan], no_sample, Thinning {}, flat) fails :level_not_finite(0)
  expect call.run(-1, 2, [1.0], no_sample, Thinning {}, flat) fails :size_out_of_range(-1, 2)
  expect call.run(2, 2, [1.0], no_sample, Thinning {}, flat) fails :bad_placement
}

test "each axis's far end is found from its own side" {
  (call, wide) =
    (each(Call.trace_placed, Call.lines_placed), placement_of((0.0, 0.0), (1e308, 1.0)))
  expect call.run(3, 2, [], no_sample, placement: wide) fails :bad_placement
  expect call.run(2, 3, [0.5], (x, _) => F64(x), placement: wide).size == 1
}

test "a level that isn't finite is refused" {
  bad = each(F64.nan(), F64.infinity(), -F64.infinity())
  call = each(Call.all)
  expect call.run(2, 2, [1.0, bad], no_sample) fails :level_not_finite(1)
  expect call.run(0, 0, [bad, bad], no_sample) fails :level_not_finite(0)
}

test "a sample that isn't finite is refused, even if it's on no known cell" {
  bad = each(F64.nan(), F64.infinity(), -F64.infinity())
  other: F64? = each(0.0, none)
  rows = [[other, other, other], [other, other, bad]]
  call = each(Call.all)
  expect call.run(3, 2, [], (x, y) => rows[y][x]) fails :sample_not_finite(2, 1)
  expect call.run(3, 1, [], (x, _) => rows[1][x]) fails :sample_not_finite(2, 0)
  expect call.run(1, 3, [], (_, y) => rows[1][y]) fails :sample_not_finite(0, 2)
}

data Unreadable { row: Int }

test "the sample function's own failure reaches the caller, and ends the call" {
  var asked = 0
  expect each(Call.all).run(2, 3, [], (_, y) => {
    asked += 1
    if y == 1 { fail Unreadable { row: y } } else { 0.0 }
  }) fails Unreadable { row: 1 }

  expect asked == 3
}

test "a refusal says what was wrong" {
  expect "{Problem.sample_not_finite(2, 1)}"
    == "the sample at (2, 1) isn't finite; return none if it's missing"
  expect "{Problem.size_out_of_range(-1, 2)}"
    == "the grid is -1 by 2, but each side has to be from 0 to 33554432"
  expect "{Problem.too_many_levels}" == "there are more than 268435455 levels"
  expect "{Problem.level_not_finite(3)}" == "the level at index 3 isn't finite"
  expect "{ThinningProblem.bad_tolerance}" == "the tolerance has to be finite, and 0 or more"
  expect "{ThinningProblem.bad_least_area}" == "the least area has to be finite, and 0 or more"
  expect "{PlacementProblem.bad_placement}"
    == "the grid's corners and steps have to be finite, and each step's size at least 1e-300 and "
      + "at least 1e-11 of the corners' coordinates"
  expect "{PlacementProblem.levels_too_crowded}"
    == "too many lines are too close together for the map to keep them apart"
}
