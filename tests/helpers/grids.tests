// The grids that several test files trace.

import random
import /test/support/grid { Grid }

// With `digits`, many samples and saddles are exactly on a level. With `extremes`, differences
// overflow, and crossings are too close to tell apart.
pub type Values = digits | fractions | extremes

pub type Length = Int where 2 <= it <= 16
pub type GapPercent = Int where 0 <= it <= 25
pub type LevelCount = Int where 1 <= it <= 4

// What a generated test draws, from which it makes a grid and levels.
pub data Recipe {
  seed: u32,
  width: Length,
  height: Length,
  values: Values,
  gap_percent: GapPercent,
  level_count: LevelCount,
}

pub fn Recipe.make(self) -> (Grid, List<F64>) {
  var rng = random.new(@seed), samples = List<F64?>(), levels = List<F64>()
  for _ in 0..@width * @height {
    samples.push(if rng.below(100) < @gap_percent { none } else { @values.draw(edit rng) })
  }

  for _ in 0..@level_count { levels.push_unique(@values.draw(edit rng)) }
  (Grid { width: @width, height: @height, samples }, levels.sorted())
}

fn Values.draw(self, edit rng: random.Rng) -> F64 {
  match self {
    :digits => F64(rng.below(5))
    :fractions => rng.normal()
    :extremes => {
      sizes = [0.0, F64.from_bits(1), 1e-300, 1.0, 1.0 + F64.epsilon(), 1e300, F64.max_value()]
      sizes[rng.below(sizes.size)] * if rng.chance(0.5) { 1.0 } else { -1.0 }
    }
  }
}

// A strip of data between the rim and a cliff. The line at 0 follows the cliff for 21 cells, and
// then passes a sample that's exactly on the level 3. At 2 cm in the far north, a map has no room
// for that.
pub const strip =
  Grid.of_numbers([[3.0] + List.filled(20, 2.0) + [3.0, -9999.0], List.filled(23, -9999.0)])
