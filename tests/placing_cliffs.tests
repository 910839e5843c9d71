// Draws grids whose values differ by many powers of ten, so that lines run very close to samples
// and to each other, and checks that they're thinned in UTM just as they are on the grid.

import contours { Placement, Thinning }
import random
import /test/support/grid { Grid }
import ./helpers/grids { Recipe, strip }
import ./helpers/map_checks {
  expect_moved, expect_same_parts, expect_same_points, expect_valid_map,
}
import ./helpers/maps { Region, placement_of }

// Some samples are at the floor. The rest, and the levels, are on one of the ten rungs above it.
table Ladder         | floor: F64 {
  heights_with_9999  | -9999.0
  heights_with_32768 | -32768.0
  densities          | 0.0
}

fn Ladder.rung(self, i: Int) -> F64 {
  if self is :densities { 10.0.powi(-i) } else { F64(i) }
}

fn Ladder.samples(self, count: Size, edit rng: random.Rng) -> List<F64?> {
  floor_percent = rng.between(10, 50)
  List.filled_by(count, _ => {
    some(if rng.below(100) < floor_percent { @floor } else { @rung(rng.below(10)) })
  })
}

data Case { grid: Grid, levels: List<F64>, placement: Placement, tolerance: F64 }

fn Ladder.draw(self, seed: u32, longest_side: Int) -> Case {
  var rng = random.new(seed)
  (width, height) = (rng.between(2, longest_side), rng.between(2, longest_side))
  samples = @samples(width * height, edit rng)

  // Most are in the far north of UTM's range, where its F64s are coarsest.
  northing = if rng.chance(0.75) { 9e6 + 1e6 * rng.float() } else { 1e7 * rng.float() }
  step = [0.02, 0.02, 0.1, 0.25][rng.below(4)]
  Case {
    grid: Grid { width, height, samples },
    levels: rng.sample(List.filled_by(10, i => @rung(i)), rng.between(2, 10)),
    placement: placement_of(
      (166_000.0 + 668_000.0 * rng.float(), northing),
      (if rng.chance(0.5) { step } else { -step }, if rng.chance(0.5) { step } else { -step }),
    ),
    tolerance: F64(rng.between(1, 12)) / 4.0,
  }
}

test "cliffs and densities have the grid's points in UTM" (ladder: Ladder, seed: u32) {
  set_time_limit(120s)
  Case { grid, levels, placement, tolerance } = ladder.draw(seed, 30)
  thinning = Thinning { tolerance }
  placed = grid.placed(levels, placement, thinning)
  expect_same_points(placed, grid.thinned(levels, thinning), placement)
}

// The check that a map is valid takes quadratic time, so these are smaller.
test "cliffs and densities make valid maps with those points" (ladder: Ladder, seed: u32) {
  set_time_limit(120s)
  Case { grid, levels, placement, tolerance } = ladder.draw(seed, 7)
  expect_moved(grid, levels, placement, tolerance)
}

// With cells of 0.11 mm, there's sometimes no room for the grid's points.
test "cliffs and densities make valid maps near the limit" (ladder: Ladder, seed: u32) {
  set_time_limit(120s)
  Case { grid, levels, placement: drawn, tolerance } = ladder.draw(seed, 7)
  placement = Region.near_the_limit.placement(drawn.step_x < 0.0, drawn.step_y < 0.0)
  thinning = Thinning { tolerance }
  placed = grid.placed(levels, placement, thinning)
  expect_same_parts(placed, grid.thinned(levels, thinning))
  expect_valid_map(grid, placed, placement)
}

test "one line with no room doesn't change the cliffs beyond a gap" (seed: u32) {
  set_time_limit(120s)
  var rng = random.new(seed), grid = copy strip
  grid.samples.grow_by(grid.width, none)
  grid.samples.append(Ladder.heights_with_9999.samples(12 * grid.width, edit rng))
  grid.height += 13

  (levels, thinning) = ([0.0, 3.0, 4.0, 5.0, 6.0, 7.0, 8.0, 9.0], Thinning { tolerance: 2.0 })
  placed = grid.placed_lines(levels, placement_of((5e5, 9e6), (0.02, 0.02)), thinning)
  sizes = grid.thinned(levels, thinning).lines.map(line => line.points.size)
  expect placed.map(line => line.points.size) == [sizes[0] + 1] + sizes[1..]
}

fn cliffs(seed: u32, side: Int) -> Grid {
  (grid, _) = Recipe {
    seed,
    width: side,
    height: side,
    values: :digits,
    gap_percent: 15,
    level_count: 1,
  }.make()

  Grid { ..grid, samples: grid.samples.map(sample => some(sample else -3.4e38)) }
}

// Samples on levels, and lines packed along cliffs, give many shortcuts that are only just clear.
test "a drone survey's cliffs are thinned as on the grid" (
  seed: u32,
  flips_x: Bool,
  flips_y: Bool,
) {
  set_time_limit(120s)
  (grid, levels) = (cliffs(seed, 6), List.filled_by(8, i => F64(i) / 2.0))
  (placement, thinning) =
    (Region.far_north.placement(flips_x, flips_y), Thinning { tolerance: 2.0 })
  placed = grid.placed(levels, placement, thinning)
  expect_valid_map(grid, placed, placement)
  expect_same_points(placed, grid.thinned(levels, thinning), placement)
}

test "cliffs keep the grid's points even where there are few F64s to a cell" {
  placement = Region.near_the_limit.placement(flips_y: each(false, true))
  expect_moved(cliffs(u32(each(12, 19)), 5), List.filled_by(20, i => F64(i) / 5.0), placement, 2.0)
}
