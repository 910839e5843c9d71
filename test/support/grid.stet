// A grid that holds all its samples, so that tests and scripts can trace it and look at it.

import contours { Contours, Line, Placement, Thinning }

pub data Grid { width: Size, height: Size, samples: List<F64?> }

// Each character is a sample: a digit, or "." if it's missing. The first row has y = 0.
pub fn Grid.of(rows: [Str]) -> Grid {
  var samples = List<F64?>()
  for row in rows {
    for character in row.bytes {
      samples.push(character.to_digit(10).map(digit => F64(digit)))
    }
  }

  Grid { width: rows[0].size, height: rows.size, samples }
}

pub fn Grid.of_numbers(rows: [List<F64>]) -> Grid {
  samples = rows.flat_map(row => row.map(value => some(value)))
  Grid { width: rows[0].size, height: rows.size, samples }
}

pub fn Grid.filled_by(width: Size, height: Size, sample: fn(Int, Int) -> F64?) -> Grid {
  Grid { width, height, samples: List.filled_by(width * height, i => sample(i % width, i / width)) }
}

// Everything outside the grid is missing.
pub fn Grid.at(self, x: Int, y: Int) -> F64? {
  if 0 <= x < @width and 0 <= y < @height { @samples[y * @width + x] } else { none }
}

// Returns a known cell's values, counterclockwise from its least corner, which is (x, y).
pub fn Grid.cell(self, x: Int, y: Int) -> [F64; 4]? {
  [try @at(x, y), try @at(x + 1, y), try @at(x + 1, y + 1), try @at(x, y + 1)]
}

pub fn Grid.has_cell(self, x: Int, y: Int) -> Bool { @cell(x, y) is not none }

pub fn Grid.lines(self, levels: [F64]) -> List<Line> {
  contours.lines(@width, @height, levels, (x, y) => @at(x, y))
}

pub fn Grid.trace(self, levels: [F64]) -> Contours {
  contours.trace(@width, @height, levels, (x, y) => @at(x, y))
}

pub fn Grid.thinned(self, levels: [F64], thinning: Thinning) -> Contours {
  contours.trace_thinned(@width, @height, levels, thinning, (x, y) => @at(x, y))
}

pub fn Grid.thinned_lines(self, levels: [F64], thinning: Thinning) -> List<Line> {
  contours.lines_thinned(@width, @height, levels, thinning, (x, y) => @at(x, y))
}

pub fn Grid.placed(
  self,
  levels: [F64],
  placement: Placement,
  thinning: Thinning = Thinning {},
) -> Contours {
  contours.trace_placed(@width, @height, levels, placement, thinning, (x, y) => @at(x, y))
}

pub fn Grid.placed_lines(
  self,
  levels: [F64],
  placement: Placement,
  thinning: Thinning = Thinning {},
) -> List<Line> {
  contours.lines_placed(@width, @height, levels, placement, thinning, (x, y) => @at(x, y))
}
