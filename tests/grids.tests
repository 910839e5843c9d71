// Grids for the tests to trace.

import contours { Line, Point }

pub data Grid { width: Size, height: Size, samples: List<F64?> }

// Each character is a sample: a digit, or "." if it's missing. The first row has y = 0.
pub fn Grid.of(rows: [Str]) -> Grid {
  var samples = List<F64?>()
  for row in rows {
    for character in row.bytes {
      samples.push(character.to_digit(10).map(digit => F64(digit)))
    }
  }

  Grid { width: rows[0].size, height: rows.size, samples }
}

// Everything outside the grid is missing.
pub fn Grid.at(self, x: Int, y: Int) -> F64? {
  if 0 <= x < @width and 0 <= y < @height { @samples[y * @width + x] } else { none }
}

pub fn Grid.lines(self, levels: [F64]) -> List<Line> {
  contours.lines(@width, @height, levels, (x, y) => @at(x, y))
}

pub fn path_text(points: [Point]) -> Text { points.map(point => "{point.x},{point.y}").join(" ") }
