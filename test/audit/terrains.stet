// The kinds of grid that are hard on tracing, at any size.

import random
import ./survey { Survey }

pub type Terrain =
  | hills
  | noise
  | nested_islands
  | dots
  | chessboard_of_gaps
  | ties_and_gaps
  | wide_strip
  | tall_strip
  | levels_in_one_cell

// The grid has about `side` squared samples or levels. A side is one more than a multiple of 4.
pub fn Terrain.survey(self, side: Size) -> Survey {
  tenths = List.filled_by(9, i => F64(i + 1) / 10.0)
  area = (side - 1) * (side - 1)
  var rng = random.new(1)
  match self {
    :hills => Survey.of(side, side, tenths, (x, y) => {
      0.5 + 0.5 * (F64(x) / 70.0).sin() * (F64(y) / 90.0).cos()
    })
    :noise => Survey.of(side, side, tenths, (_, _) => rng.float())
    :nested_islands => Survey.of(side, side, [0.5], (x, y) => {
      F64(max((x - side / 2).abs(), (y - side / 2).abs()) % 2)
    })
    :dots => Survey.of(side, side, [0.5], (x, y) => F64((x % 2) * (y % 2)))

    // Each gap takes four cells, and touches its neighbours at its corners.
    :chessboard_of_gaps => Survey.of(side, side, [], (x, y) => {
      if x % 2 == 1 and y % 2 == 1 and (x + y) % 4 == 0 { none } else { 0.0 }
    })
    :ties_and_gaps => rough_ground(side, side, 7)
    :wide_strip => rough_ground(area / 5, 4, 2)
    :tall_strip => rough_ground(4, area / 5, 2)
    :levels_in_one_cell =>
      Survey.of(2, 2, List.filled_by(area, i => F64(i + 1)), (x, _) => F64(x) * 1e300)
  }
}

// These are hard on thinning.
pub type Tangle = spiral | zigzag | bowl | nested_bends | islets_off_a_shore

pub fn Tangle.survey(self, side: Size) -> Survey {
  (area, middle) = ((side - 1) * (side - 1), side / 2)
  match self {
    :spiral => Survey.of(side, side, [0.0], (x, y) => {
      (east, north) = (F64(x - middle), F64(y - middle))
      (east.hypot(north) + north.atan2(east)).sin()
    })
    :zigzag => Survey.of(area / 2, 2, [1.0], (x, y) => F64(y * (2 + 2 * (x % 2))))
    :bowl => Survey.of(side, side, List.filled_by(side, i => F64(i) / 2.0), (x, y) => {
      F64(x - middle).hypot(F64(y - middle))
    })

    // Each is in the way of the one before it.
    :nested_bends => Survey.of(3, 2, List.filled_by(area / 4, i => F64(i + 1)), (x, y) => {
      F64(y * area * (2 - x % 2))
    })
    :islets_off_a_shore => Survey.of(area / 4 + 1, 5, [0.5], (x, y) => {
      is_coast = y == 4 or (y > 0 and (x == 0 or x == area / 4))
      if is_coast or (y == 2 and x % 2 == 0) { 1.0 } else { 0.0 }
    })
  }
}

// Whole numbers put many samples and saddles exactly on a level.
fn rough_ground(width: Size, height: Size, gap_percent: Int) -> Survey {
  var rng = random.new(2)
  Survey.of(width, height, [1.0, 2.0, 2.5], (_, _) => {
    if rng.below(100) < gap_percent { none } else { F64(rng.below(5)) }
  })
}

// Mountains in whole metres, with detail at every scale, some gaps, and a level every 20 metres.
pub fn rugged_ground(side: Size) -> Survey {
  var rng = random.new(3)
  knots = List.filled_by(1 << 16, _ => rng.float())
  Survey.of(side, side, List.filled_by(200, i => F64(20 * i)), (x, y) => {
    if rng.below(5000) == 0 or blend(knots, x + 999, y, 37) < 0.03 { return none }
    var height = 0.0
    for gap in [2, 5, 11, 23, 47, 97, 199, 401] {
      height += 9.0 * F64(gap).pow(0.85) * blend(knots, x, y, gap)
    }

    height.round()
  })
}

// Interpolates in a square of 256 by 256 knots, which are `gap` samples apart, and repeat.
fn blend(knots: [F64], x: Int, y: Int, gap: Int) -> F64 {
  var sum = 0.0
  for (i, across) in [(x / gap, gap - x % gap), (x / gap + 1, x % gap)] {
    for (j, up) in [(y / gap, gap - y % gap), (y / gap + 1, y % gap)] {
      sum += knots[(j % 256) * 256 + i % 256] * F64(across * up)
    }
  }

  sum / F64(gap * gap)
}
