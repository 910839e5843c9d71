type Coordinate = Int where 0 <= it < (1 << 25) - 1
type Position = Int where 0 < it < 1 << 28

// The claims say which whole number of units a point is at. The prover can't show that dividing
// that number loses nothing, so this tries it across the longest side.
test "a coordinate is exact" (start: Coordinate, position: Position) {
  for from in [start, (1 << 25) - 2 - start] {
    expect coordinate(from, from, position) == F64(from)
    expect (coordinate(from, from + 1, position) - F64(from)) * F64(1 << 28) == F64(position)
    expect (F64(from + 1) - coordinate(from + 1, from, position)) * F64(1 << 28) == F64(position)
  }
}
