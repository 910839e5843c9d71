// Grids for the tests to trace.

import contours { Contours, Line, Placement, Point, Thinning }
import random

pub data Grid { width: Size, height: Size, samples: List<F64?> }

// Each character is a sample: a digit, or "." if it's missing. The first row has y = 0.
pub fn Grid.of(rows: [Str]) -> Grid {
  var samples = List<F64?>()
  for row in rows {
    for character in row.bytes {
      samples.push(character.to_digit(10).map(digit => F64(digit)))
    }
  }

  Grid { width: rows[0].size, height: rows.size, samples }
}

pub fn Grid.of_numbers(rows: [List<F64>]) -> Grid {
  samples = rows.flat_map(row => row.map(value => some(value)))
  Grid { width: rows[0].size, height: rows.size, samples }
}

// Everything outside the grid is missing.
pub fn Grid.at(self, x: Int, y: Int) -> F64? {
  if 0 <= x < @width and 0 <= y < @height { @samples[y * @width + x] } else { none }
}

// Whether all four corners of a cell are known. The cell is named by its least corner.
pub fn Grid.has_cell(self, x: Int, y: Int) -> Bool {
  [@at(x, y), @at(x + 1, y), @at(x + 1, y + 1), @at(x, y + 1)].all(sample => sample is not none)
}

pub fn Grid.lines(self, levels: [F64]) -> List<Line> {
  contours.lines(@width, @height, levels, (x, y) => @at(x, y))
}

pub fn Grid.trace(self, levels: [F64]) -> Contours {
  contours.trace(@width, @height, levels, (x, y) => @at(x, y))
}

pub fn Grid.thinned(self, levels: [F64], thinning: Thinning) -> Contours {
  contours.trace_thinned(@width, @height, levels, thinning, (x, y) => @at(x, y))
}

pub fn Grid.placed(
  self,
  levels: [F64],
  placement: Placement,
  thinning: Thinning = Thinning {},
) -> Contours {
  contours.trace_placed(@width, @height, levels, placement, thinning, (x, y) => @at(x, y))
}

pub fn Grid.placed_lines(
  self,
  levels: [F64],
  placement: Placement,
  thinning: Thinning,
) -> List<Line> {
  contours.lines_placed(@width, @height, levels, placement, thinning, (x, y) => @at(x, y))
}

pub fn placement_of(origin: (F64, F64), step: (F64, F64)) -> Placement {
  Placement { origin: Point { x: origin.0, y: origin.1 }, step_x: step.0, step_y: step.1 }
}

// With `digits`, many samples and saddles are exactly on a level. With `extremes`, differences
// overflow, and crossings are too close to tell apart.
pub type Values = digits | fractions | extremes

pub type Length = Int where 2 <= it <= 16
pub type GapPercent = Int where 0 <= it <= 25
pub type LevelCount = Int where 1 <= it <= 4

// What a generated test draws, from which it makes a grid and levels.
pub data Recipe {
  seed: u32,
  width: Length,
  height: Length,
  values: Values,
  gap_percent: GapPercent,
  level_count: LevelCount,
}

pub fn Recipe.make(self) -> (Grid, List<F64>) {
  var rng = random.new(@seed), samples = List<F64?>(), levels = List<F64>()
  for _ in 0..@width * @height {
    samples.push(if rng.below(100) < @gap_percent { none } else { @values.draw(edit rng) })
  }

  for _ in 0..@level_count { levels.push_unique(@values.draw(edit rng)) }
  (Grid { width: @width, height: @height, samples }, levels.sorted())
}

fn Values.draw(self, edit rng: random.Rng) -> F64 {
  match self {
    :digits => F64(rng.below(5))
    :fractions => rng.normal()
    :extremes => {
      sizes = [0.0, F64.from_bits(1), 1e-300, 1.0, 1.0 + F64.epsilon(), 1e300, F64.max_value()]
      sizes[rng.below(sizes.size)] * if rng.chance(0.5) { 1.0 } else { -1.0 }
    }
  }
}
