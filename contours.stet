// Traces contour lines and the filled bands between them from a grid of samples, by marching
// squares.

pub module

import ./placing/axis { Axis }
import ./placing/chart { Chart }
import ./placing/laws as placing_laws { are_placed_bands, are_placed_lines, is_placeable }
import ./placing/map_lines { thin_for_map }
import ./thinning/laws { are_remaining, are_thinned, are_thinned_bands }
import ./thinning/thin
import ./tracing/bands
import ./tracing/laws as tracing_laws { are_bands, are_by_level, are_contours }
import ./tracing/levels { Levels }
import ./tracing/mesh { Mesh }
import ./tracing/paths { Paths }
import ./tracing/shapes
import ./tracing/sites_laws { Grid }
import ./tracing/spacing

pub type Point = shapes.Point
pub type Line = shapes.Line
pub type Polygon = shapes.Polygon
pub type Band = shapes.Band
pub type Placement = shapes.Placement

// Both lists go from the lowest level to the highest. There's one more band than there are distinct
// levels, even if some have no polygons.
pub data Contours { lines: List<Line>, bands: List<Band> }

// In a wider or taller grid, an F64 couldn't hold every point exactly.
pub const max_side = (1 << 53) / spacing.units_per_cell

// Any more wouldn't all fit between two samples without touching.
pub const max_levels = spacing.units_per_cell - 1

pub type Problem =
  | size_out_of_range(width: Int, height: Int)
  | too_many_levels
  | level_not_finite(index: Int)
  | sample_not_finite(x: Int, y: Int)

Problem is Shown {
  fn text(self) -> Text {
    match self {
      :size_out_of_range(width, height) =>
        "the grid is {width} by {height}, but each side has to be from 0 to {max_side}"
      :too_many_levels => "there are more than {max_levels} levels"
      :level_not_finite(index) => "the level at index {index} isn't finite"
      :sample_not_finite(x, y) =>
        "the sample at ({x}, {y}) isn't finite; return none if it's missing"
    }
  }
}

// How much detail to leave out. With the defaults, none is.
pub data Thinning {
  // How far a line may stray from a point that it drops, in cell widths. At 0, it drops none.
  tolerance: F64 = 0.0,

  // A loop goes if it encloses fewer cells than this, unless it surrounds a gap.
  least_area: F64 = 0.0,
}

// These aren't cases of Problem, so that callers who don't thin needn't handle them.
pub type ThinningProblem = bad_tolerance | bad_least_area

ThinningProblem is Shown {
  fn text(self) -> Text {
    match self {
      :bad_tolerance => "the tolerance has to be finite, and 0 or more"
      :bad_least_area => "the least area has to be finite, and 0 or more"
    }
  }
}

pub type PlacementProblem = bad_placement | levels_too_crowded

PlacementProblem is Shown {
  fn text(self) -> Text {
    match self {
      :bad_placement =>
        "the grid's corners and steps have to be finite, and each step's size at least 1e-300 and "
          + "at least 1e-11 of the corners' coordinates"
      :levels_too_crowded => "too many lines are too close together for the map to keep them apart"
    }
  }
}

// Traces the lines and bands of a grid that's `width` by `height` samples. The levels can be in any
// order. `sample(x, y)` returns none for a missing sample, and is called once for each, row by row.
pub fn trace<E>(
  width: Int,
  height: Int,
  levels: [F64],
  sample: fn(Int, Int) -> F64? fails E,
) -> Contours fails Problem | E {
  claim if succeeds { is_traceable(width, height, levels) }
  claim if is_traceable(width, height, levels) {
    not fails :too_many_levels
      and not fails :level_not_finite(_)
      and not fails :size_out_of_range(_, _)
  }

  // If `sample` has no effects, a good grid is never refused, and a bad one always is.
  claim succeeds == (is_traceable(width, height, levels) and are_usable(width, height, sample))

  // These are the contours and bands of some grid. If `sample` has no effects, it's the grid that
  // it gives.
  claim if succeeds {
    any grid: Grid {
      grid.has_levels(levels)
        and are_contours(result.lines, grid)
        and are_bands(result.bands, result.lines, grid)
    }
  }

  claim if succeeds {
    any grid: Grid {
      grid.has_levels(levels)
        and grid.has_samples(width, height, sample)
        and are_contours(result.lines, grid)
        and are_bands(result.bands, result.lines, grid)
    }
  }

  claim if succeeds { are_by_level(result.lines) }

  whole = trace_paths(checked_frame(width, height, levels), sample)
  filled = whole.bands(whole.paths.lines)
  Contours { lines: whole.into_lines(), bands: filled }
}

// Returns the same lines as `trace`, and saves the time and memory that the bands take.
pub fn lines<E>(
  width: Int,
  height: Int,
  levels: [F64],
  sample: fn(Int, Int) -> F64? fails E,
) -> List<Line> fails Problem | E {
  claim if succeeds { is_traceable(width, height, levels) }
  claim if is_traceable(width, height, levels) {
    not fails :too_many_levels
      and not fails :level_not_finite(_)
      and not fails :size_out_of_range(_, _)
  }

  // If `sample` has no effects, a good grid is never refused, and a bad one always is.
  claim succeeds == (is_traceable(width, height, levels) and are_usable(width, height, sample))

  // The lines are the contours of some grid. If `sample` has no effects, it's the grid that it
  // gives.
  claim if succeeds {
    any grid: Grid { grid.has_levels(levels) and are_contours(result, grid) }
  }

  claim if succeeds {
    any grid: Grid {
      grid.has_levels(levels)
        and grid.has_samples(width, height, sample)
        and are_contours(result, grid)
    }
  }

  claim if succeeds { are_by_level(result) }

  trace_paths(checked_frame(width, height, levels), sample).into_lines()
}

// Does what `trace` does, and then leaves out the detail that a map can't show. The lines still
// never meet, and the bands are bounded by exactly those lines.
pub fn trace_thinned<E>(
  width: Int,
  height: Int,
  levels: [F64],
  thinning: Thinning,
  sample: fn(Int, Int) -> F64? fails E,
) -> Contours fails ThinningProblem | Problem | E {
  spec tolerance = thinning.tolerance
  spec least_area = thinning.least_area
  claim if not is_amount(tolerance) { fails :bad_tolerance }
  claim if is_amount(tolerance) and not is_amount(least_area) { fails :bad_least_area }

  // If `sample` has no effects, nothing else is refused but what `trace` refuses.
  claim if is_amount(tolerance) and is_amount(least_area) {
    succeeds == (is_traceable(width, height, levels) and are_usable(width, height, sample))
  }

  // This too is only for a `sample` with no effects.
  claim if succeeds {
    any grid: Grid {
      grid.has_levels(levels)
        and grid.has_samples(width, height, sample)
        and are_thinned(result.lines, grid, tolerance, least_area)
        and are_thinned_bands(result.bands, result.lines, grid, tolerance, least_area)
    }
  }

  claim if succeeds { are_by_level(result.lines) }

  thinned_draft(width, height, levels, thinning, sample).into_contours()
}

// Returns the same lines as `trace_thinned`, and saves the time and memory that the bands take.
pub fn lines_thinned<E>(
  width: Int,
  height: Int,
  levels: [F64],
  thinning: Thinning,
  sample: fn(Int, Int) -> F64? fails E,
) -> List<Line> fails ThinningProblem | Problem | E {
  spec tolerance = thinning.tolerance
  spec least_area = thinning.least_area
  claim if not is_amount(tolerance) { fails :bad_tolerance }
  claim if is_amount(tolerance) and not is_amount(least_area) { fails :bad_least_area }

  // If `sample` has no effects, nothing else is refused but what `trace` refuses.
  claim if is_amount(tolerance) and is_amount(least_area) {
    succeeds == (is_traceable(width, height, levels) and are_usable(width, height, sample))
  }

  // This too is only for a `sample` with no effects.
  claim if succeeds {
    any grid: Grid {
      grid.has_levels(levels)
        and grid.has_samples(width, height, sample)
        and are_thinned(result, grid, tolerance, least_area)
    }
  }

  claim if succeeds { are_by_level(result) }

  thinned_draft(width, height, levels, thinning, sample).into_lines()
}

// Returns what `trace_thinned` does, in a map's coordinates, and wound the same way there whatever
// the steps' signs. The thinning is still in cells, and `Thinning {}` thins nothing.
pub fn trace_placed<E>(
  width: Int,
  height: Int,
  levels: [F64],
  placement: Placement,
  thinning: Thinning,
  sample: fn(Int, Int) -> F64? fails E,
) -> Contours fails PlacementProblem | ThinningProblem | Problem | E {
  spec tolerance = thinning.tolerance
  spec least_area = thinning.least_area
  spec is_good =
    is_amount(tolerance) and is_amount(least_area) and is_traceable(width, height, levels)
  claim if succeeds { is_good }
  claim if is_good and not is_placeable(placement, width, height) { fails :bad_placement }

  // The rest are for a `sample` with no effects.
  claim if is_good
      and is_placeable(placement, width, height)
      and are_usable(width, height, sample) {
    succeeds or fails :levels_too_crowded
  }

  claim if succeeds {
    any grid: Grid {
      grid.has_levels(levels) and grid.has_samples(width, height, sample) and any plain: Contours {
        are_thinned(plain.lines, grid, tolerance, least_area)
          and are_thinned_bands(plain.bands, plain.lines, grid, tolerance, least_area)
          and are_by_level(plain.lines)
          and are_placed_lines(result.lines, plain.lines, placement)
          and are_placed_bands(result.bands, plain.bands, placement)
      }
    }
  }

  (draft, chart) = placed_draft(width, height, levels, placement, thinning, sample)
  var traced = draft.into_contours()
  chart.place_lines(edit traced.lines)
  chart.place_bands(edit traced.bands)
  traced
}

// Returns the same lines as `trace_placed`, and saves the time and memory that the bands take.
pub fn lines_placed<E>(
  width: Int,
  height: Int,
  levels: [F64],
  placement: Placement,
  thinning: Thinning,
  sample: fn(Int, Int) -> F64? fails E,
) -> List<Line> fails PlacementProblem | ThinningProblem | Problem | E {
  spec tolerance = thinning.tolerance
  spec least_area = thinning.least_area
  spec is_good =
    is_amount(tolerance) and is_amount(least_area) and is_traceable(width, height, levels)
  claim if succeeds { is_good }
  claim if is_good and not is_placeable(placement, width, height) { fails :bad_placement }

  // The rest are for a `sample` with no effects.
  claim if is_good
      and is_placeable(placement, width, height)
      and are_usable(width, height, sample) {
    succeeds or fails :levels_too_crowded
  }

  claim if succeeds {
    any grid: Grid {
      grid.has_levels(levels)
        and grid.has_samples(width, height, sample)
        and any plain: List<Line> {
          are_thinned(plain, grid, tolerance, least_area)
            and are_by_level(plain)
            and are_placed_lines(result, plain, placement)
        }
    }
  }

  (draft, chart) = placed_draft(width, height, levels, placement, thinning, sample)
  var remaining = draft.into_lines()
  chart.place_lines(edit remaining)
  remaining
}

// A grid's contours, before any are thinned.
type Unthinned { levels: Levels, mesh: Mesh, paths: Paths }

// `drawn` has the points to draw each path with.
fn Unthinned.bands(self, drawn: [Line]) -> List<Band> {
  proved require @is_valid()

  bands.fill(@mesh, @paths, @levels, drawn)
}

fn Unthinned.into_lines(take self) -> List<Line> {
  spec before = old self
  proved require @is_valid()

  claim are_contours(result, before.mesh.grid) and is_permutation(result, before.paths.lines)
  claim are_by_level(result)

  found = by_level((take @paths).into_lines())
  proof tracing_laws.paths_are_contours(before.paths, before.mesh, found)
  found
}

spec fn Unthinned.is_valid(self) -> Bool {
  @mesh.is_valid() and @paths.is_valid(@mesh) and identical(@mesh.grid.levels, @levels)
}

// A grid's contours, and what thinning has left of each. A loop that has gone has no points.
type Draft { whole: Unthinned, thinned: List<Line> }

fn thinned_draft<E>(
  width: Int,
  height: Int,
  levels: [F64],
  thinning: Thinning,
  sample: fn(Int, Int) -> F64? fails E,
) -> Draft fails ThinningProblem | Problem | E {
  check_thinning(thinning)
  whole = trace_paths(checked_frame(width, height, levels), sample)
  thinned = thin.lines(whole.mesh, whole.paths, thinning.tolerance, thinning.least_area)
  Draft { whole, thinned }
}

// The draft is still on the grid, and the chart will put it on the map.
fn placed_draft<E>(
  width: Int,
  height: Int,
  levels: [F64],
  placement: Placement,
  thinning: Thinning,
  sample: fn(Int, Int) -> F64? fails E,
) -> (Draft, Chart) fails PlacementProblem | ThinningProblem | Problem | E {
  check_thinning(thinning)
  frame = checked_frame(width, height, levels)
  (x, y) = checked_axes(frame, placement)
  whole = trace_paths(frame, sample)
  var chart = Chart.of(x, y, whole.mesh.crossings) else fail PlacementProblem.levels_too_crowded
  Thinning { tolerance, least_area } = thinning
  thinned = thin_for_map(whole.mesh, whole.paths, tolerance, least_area, edit chart)
  (Draft { whole, thinned }, chart)
}

fn Draft.into_contours(take self) -> Contours {
  proved require @whole.is_valid()

  filled = @whole.bands(@thinned)
  Contours { lines: @into_lines(), bands: filled }
}

fn Draft.into_lines(take self) -> List<Line> {
  claim are_remaining(result, (old self).thinned) and are_by_level(result)

  var remaining = take @thinned
  remaining.retain(line => not line.points.is_empty())
  by_level(remaining)
}

// Lines of one level keep their order.
fn by_level(take unsorted: List<Line>) -> List<Line> {
  claim is_permutation(result, old unsorted) and are_by_level(result)

  var sorted = unsorted
  sorted.sort_by(line => line.level)
  sorted
}

// The limits are written out as README.md gives them, so that a slip in a constant is caught too.
spec fn is_traceable(width: Int, height: Int, levels: [F64]) -> Bool {
  0 <= width <= 1 << 25
    and 0 <= height <= 1 << 25
    and levels.size < 1 << 28
    and every level in levels { level.is_finite() }
}

spec fn is_amount(number: F64) -> Bool { number.is_finite() and not (number < 0.0) }

// Whether every sample is finite or missing.
spec fn are_usable<E>(width: Int, height: Int, sample: fn(Int, Int) -> F64? fails E) -> Bool {
  every x: Size {
    every y: Size {
      if x < width and y < height {
        sample(x, y) succeeds and if sample(x, y) is some(value) { value.is_finite() }
      }
    }
  }
}

fn check_thinning(thinning: Thinning) fails ThinningProblem {
  if not (0.0 <= thinning.tolerance < F64.infinity()) { fail :bad_tolerance }
  if not (0.0 <= thinning.least_area < F64.infinity()) { fail :bad_least_area }
}

// A size and levels that are within the limits.
type Frame { width: Size, height: Size, levels: Levels }

fn checked_frame(width: Int, height: Int, levels: [F64]) -> Frame fails Problem {
  if levels.size > max_levels { fail :too_many_levels }
  if levels.find_where(level => not level.is_finite()) is some(i) { fail :level_not_finite(i) }
  if not (0 <= width <= max_side and 0 <= height <= max_side) {
    fail :size_out_of_range(width, height)
  }

  Frame { width, height, levels: Levels.new(levels) }
}

fn checked_axes(frame: Frame, placement: Placement) -> (Axis, Axis) fails PlacementProblem {
  x = Axis.of(placement.origin.x, placement.step_x, frame.width) else fail :bad_placement
  y = Axis.of(placement.origin.y, placement.step_y, frame.height) else fail :bad_placement
  (x, y)
}

fn trace_paths<E>(take frame: Frame, sample: fn(Int, Int) -> F64? fails E) -> Unthinned
    fails Problem | E {
  spec width = (old frame).width
  spec height = (old frame).height
  claim if succeeds {
    result.is_valid() and identical(result.levels, (old frame).levels)
  }

  claim if succeeds { result.mesh.grid.has_samples(width, height, sample) }
  claim if succeeds { are_contours(result.paths.lines, result.mesh.grid) }
  claim not fails :too_many_levels
    and not fails :level_not_finite(_)
    and not fails :size_out_of_range(_, _)
  claim succeeds == are_usable(width, height, sample)

  mesh = Mesh.new(frame.width, frame.height, frame.levels, (x, y) => {
    value = try sample(x, y)
    if not value.is_finite() { fail NotFinite { x, y } }
    value
  }) catch NotFinite { x, y } {
    fail Problem.sample_not_finite(x, y)
  }

  paths = Paths.new(mesh, frame.levels)
  proof tracing_laws.paths_are_contours(paths, mesh, paths.lines)
  Unthinned { levels: take frame.levels, mesh, paths }
}

// With a type of its own, this is plainly the only refusal that the sweep can make.
data NotFinite { x: Int, y: Int }
