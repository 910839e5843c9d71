fn path(pairs: [(Int, Int)]) -> List<Segment> {
  segments_of(pairs.map(((x, y)) => Point { x: F64(x), y: F64(y) }))
}

test "paths that cross, touch or turn back aren't disjoint" {
  expect are_disjoint(path([(0, 0), (2, 0), (2, 2), (0, 0)]))
  expect not are_disjoint(path([(0, 0), (2, 2)]) + path([(0, 2), (2, 0)]))
  expect not are_disjoint(path([(0, 0), (2, 0)]) + path([(1, 1), (1, 0)]))
  expect not are_disjoint(path([(0, 0), (2, 0), (1, 0)]))
}
