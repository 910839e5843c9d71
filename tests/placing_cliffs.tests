// Draws grids whose values differ by many powers of ten, so that lines run very close to samples
// and to each other, and checks that they're thinned in UTM just as they are on the grid.

import contours { Placement, Thinning }
import random
import /test/support/grid { Grid, placement_of }
import ./helpers/map_checks {
  expect_moved, expect_same_parts, expect_same_points, expect_valid_map,
}
import ./placing_rules { strip }

// Some samples are at the floor. The rest, and the levels, are on one of the ten rungs above it.
table Ladder         | floor: F64 {
  heights_with_9999  | -9999.0
  heights_with_32768 | -32768.0
  densities          | 0.0
}

fn Ladder.rung(self, i: Int) -> F64 {
  if self is :densities { 10.0.powi(-i) } else { F64(i) }
}

fn Ladder.samples(self, count: Size, edit rng: random.Rng) -> List<F64?> {
  floor_percent = rng.between(10, 50)
  List.filled_by(count, _ => {
    some(if rng.below(100) < floor_percent { @floor } else { @rung(rng.below(10)) })
  })
}

data Case { grid: Grid, levels: List<F64>, placement: Placement, tolerance: F64 }

fn Ladder.draw(self, seed: u32, longest_side: Int) -> Case {
  var rng = random.new(seed)
  (width, height) = (rng.between(2, longest_side), rng.between(2, longest_side))
  samples = @samples(width * height, edit rng)

  // Most are in the far north of UTM's range, where its F64s are coarsest.
  northing = if rng.chance(0.75) { 9e6 + 1e6 * rng.float() } else { 1e7 * rng.float() }
  step = [0.02, 0.02, 0.1, 0.25][rng.below(4)]
  Case {
    grid: Grid { width, height, samples },
    levels: rng.sample(List.filled_by(10, i => @rung(i)), rng.between(2, 10)),
    placement: placement_of(
      (166_000.0 + 668_000.0 * rng.float(), northing),
      (if rng.chance(0.5) { step } else { -step }, if rng.chance(0.5) { step } else { -step }),
    ),
    tolerance: F64(rng.between(1, 12)) / 4.0,
  }
}

test "cliffs and densities have the grid's points in UTM" (ladder: Ladder, seed: u32) {
  set_time_limit(120s)
  Case { grid, levels, placement, tolerance } = ladder.draw(seed, 30)
  thinning = Thinning { tolerance }
  placed = grid.placed(levels, placement, thinning)
  expect_same_points(placed, grid.thinned(levels, thinning), placement)
}

// The check that a map is valid takes quadratic time, so these are smaller.
test "cliffs and densities make valid maps with those points" (ladder: Ladder, seed: u32) {
  set_time_limit(120s)
  Case { grid, levels, placement, tolerance } = ladder.draw(seed, 7)
  expect_moved(grid, levels, placement, tolerance)
}

// With cells of 0.11 mm, there's sometimes no room for the grid's points.
test "cliffs and densities make valid maps near the limit" (ladder: Ladder, seed: u32) {
  set_time_limit(120s)
  Case { grid, levels, placement: drawn, tolerance } = ladder.draw(seed, 7)
  steps = (1.1e-4.copysign(drawn.step_x), 1.15e-4.copysign(drawn.step_y))
  (placement, thinning) = (placement_of((1e7, -1e7), steps), Thinning { tolerance })
  placed = grid.placed(levels, placement, thinning)
  expect_same_parts(placed, grid.thinned(levels, thinning))
  expect_valid_map(grid, placed, placement)
}

test "one line with no room doesn't change the cliffs beyond a gap" (seed: u32) {
  set_time_limit(120s)
  var rng = random.new(seed), grid = Grid.of_numbers(strip)
  grid.samples.grow_by(grid.width, none)
  grid.samples.append(Ladder.heights_with_9999.samples(12 * grid.width, edit rng))
  grid.height += 13

  (levels, thinning) = ([0.0, 3.0, 4.0, 5.0, 6.0, 7.0, 8.0, 9.0], Thinning { tolerance: 2.0 })
  placed = grid.placed_lines(levels, placement_of((5e5, 9e6), (0.02, 0.02)), thinning)
  sizes = grid.thinned(levels, thinning).lines.map(line => line.points.size)
  expect placed.map(line => line.points.size) == [sizes[0] + 1] + sizes[1..]
}
