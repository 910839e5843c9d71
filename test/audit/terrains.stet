// The kinds of grid that are hard on tracing, at any size.

import random
import ./survey { Survey }

pub type Terrain =
  | hills
  | noise
  | nested_islands
  | dots
  | chessboard_of_gaps
  | ties_and_gaps
  | wide_strip
  | tall_strip
  | levels_in_one_cell

// The grid has about `side` squared samples or levels. A side is one more than a multiple of 4.
pub fn Terrain.survey(self, side: Size) -> Survey {
  tenths = List.filled_by(9, i => F64(i + 1) / 10.0)
  area = (side - 1) * (side - 1)
  var rng = random.new(1)
  match self {
    :hills => Survey.of(side, side, tenths, (x, y) => {
      0.5 + 0.5 * (F64(x) / 70.0).sin() * (F64(y) / 90.0).cos()
    })
    :noise => Survey.of(side, side, tenths, (_, _) => rng.float())
    :nested_islands => Survey.of(side, side, [0.5], (x, y) => {
      F64(max((x - side / 2).abs(), (y - side / 2).abs()) % 2)
    })
    :dots => Survey.of(side, side, [0.5], (x, y) => F64((x % 2) * (y % 2)))

    // Each gap takes four cells, and touches its neighbours at its corners.
    :chessboard_of_gaps => Survey.of(side, side, [], (x, y) => {
      if x % 2 == 1 and y % 2 == 1 and (x + y) % 4 == 0 { none } else { 0.0 }
    })
    :ties_and_gaps => rough_ground(side, side, 7)
    :wide_strip => rough_ground(area / 5, 4, 2)
    :tall_strip => rough_ground(4, area / 5, 2)
    :levels_in_one_cell =>
      Survey.of(2, 2, List.filled_by(area, i => F64(i + 1)), (x, _) => F64(x) * 1e300)
  }
}

// Whole numbers put many samples and saddles exactly on a level.
fn rough_ground(width: Size, height: Size, gap_percent: Int) -> Survey {
  var rng = random.new(2)
  Survey.of(width, height, [1.0, 2.0, 2.5], (_, _) => {
    if rng.below(100) < gap_percent { none } else { F64(rng.below(5)) }
  })
}
