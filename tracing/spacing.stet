// Where contours cross the edge between two neighbouring samples.
//
// A unit is 2^-28 of a cell, and a position is a whole number of units from the lower sample. No
// two crossings share a position, and none is on a sample, which is why contours never touch and no
// ring collapses to a line.

// An F64 has 53 bits. A position takes 28 of them, and leaves 25 for the sample's row or column.
pub const units_per_cell = 1 << 28

// Replaces `positions` with those of `levels`, which rise from above `low` up to at most `high`.
pub fn find_positions(levels: [F64], low: F64, high: F64, edit positions: List<Int>) {
  require levels.size < units_per_cell, low.is_finite(), high.is_finite()
  require levels.all(level => low < level <= high)
  proved require every i in 1..levels.size { levels[i - 1] < levels[i] }

  claim positions.size == levels.size
  claim are_apart(positions)

  // A crossing is moved by at most a unit for each level, and not at all unless one has to be.
  claim every i, level in levels { is_near(positions[i], level, low, high, levels.size) }

  claim if every i, level in levels {
    (if i == 0 { 0 } else { interpolate(levels[i - 1], low, high) })
      < interpolate(level, low, high)
      < units_per_cell
  } {
    every i, level in levels { positions[i] == interpolate(level, low, high) }
  }

  positions.clear()
  for i, level in levels {
    invariant positions.size == i and are_in_order(positions)
    invariant every j in 0..i {
      interpolate(levels[j], low, high) returns _
        and positions[j] == interpolate(levels[j], low, high)
    }

    positions.push(interpolate(level, low, high))
    proof if i > 0 { interpolation_rises(levels[i - 1], level, low, high) }
  }

  spread(edit positions)
}

fn interpolate(level: F64, low: F64, high: F64) -> Int {
  claim 0 <= result <= units_per_cell

  // It's the nearest unit to the plain formula's answer, wherever that doesn't overflow.
  claim if low < level <= high and (high - low).is_finite() {
    (F64(result) - (level - low) / (high - low) * F64(units_per_cell)).abs() <= 0.500001
  }

  // Halving keeps the difference of huge samples finite, but would lose that of tiny ones.
  scale = if (high - low).is_finite() { 1.0 } else { 0.5 }
  fraction = (level * scale - low * scale) / (high * scale - low * scale)
  (fraction * F64(units_per_cell) + 0.5).to_int(0, units_per_cell)
    else panic("a level is between its two samples")
}

// Rounding never puts a higher level before a lower one.
proof fn interpolation_rises(a: F64, b: F64, low: F64, high: F64) {
  require low.is_finite(), high.is_finite(), low < a <= b <= high

  claim if interpolate(a, low, high) returns first and interpolate(b, low, high) returns second {
    first <= second
  }

  scale = if (high - low).is_finite() { 1.0 } else { 0.5 }
  prove low * scale <= a * scale <= b * scale <= high * scale
  prove (low * scale).is_finite() and (high * scale).is_finite()
  (rise_a, rise_b, span) =
    (a * scale - low * scale, b * scale - low * scale, high * scale - low * scale)
  prove 0.0 <= rise_a <= rise_b <= span
  if span > 0.0 and span.is_finite() {
    prove rise_a / span <= rise_b / span
    prove rise_a / span * F64(units_per_cell) <= rise_b / span * F64(units_per_cell)
    prove rise_a / span * F64(units_per_cell) + 0.5 <= rise_b / span * F64(units_per_cell) + 0.5
  }
}

// Moves positions off the samples and off each other.
fn spread(edit positions: [Int]) {
  require positions.size < units_per_cell

  claim are_apart(positions)
  claim if are_apart(old positions) { positions == old positions }
  claim if are_in_order(old positions) {
    every i, position in positions { (position - (old positions)[i]).abs() <= positions.size }
  }

  spec wanted = old positions
  var previous = 0
  for i in 0..positions.size {
    invariant previous == if i == 0 { 0 } else { positions[i - 1] }

    invariant if are_in_order(wanted) {
      every j in 0..i {
        wanted[j] - positions.size <= positions[j] <= wanted[j] + j + 1
      }
    }

    last_with_room = units_per_cell - (positions.size - i)
    previous = min(max(positions[i], previous + 1), last_with_room)
    positions[i] = previous
  }
}

pub spec fn is_near(position: Int, level: F64, low: F64, high: F64, slack: Int) -> Bool {
  opaque

  interpolate(level, low, high) returns _
    and (position - interpolate(level, low, high)).abs() <= slack
}

pub spec fn are_apart(positions: [Int]) -> Bool {
  (every position in positions { 0 < position < units_per_cell })
    and every i in 1..positions.size { positions[i - 1] < positions[i] }
}

spec fn are_in_order(positions: [Int]) -> Bool {
  (every position in positions { 0 <= position <= units_per_cell })
    and every i in 1..positions.size { positions[i - 1] <= positions[i] }
}
