// The levels to trace, and the rule that says which band a value is in.
//
// Bands are numbered from 0, and level n is the boundary between bands n and n + 1. Values are only
// compared with levels here. Everything else works from band numbers, and so follows the same rule.

pub type Levels { pub readonly values: List<F64> }
  claim every level in @values { level.is_finite() }
  claim every i in 0..@values.size {
    every j in 0..i { @values[j] < @values[i] }
  }

// The levels can come in any order, and repeats are dropped.
pub fn Levels.new(given: [F64]) -> Levels {
  require given.all(level => level.is_finite())

  claim given.all(level => result.values.has(level))
  claim result.values.all(level => given.has(level))

  var values = given.sorted()
  values.dedup()
  Levels { values }
}

// A value that's exactly on a level is in the band above it.
pub fn Levels.band_of(self, value: F64) -> Size {
  claim result <= @values.size
  claim every i, level in @values { (level <= value) == (i < result) }

  @values.partition_point(level => level <= value)
}
