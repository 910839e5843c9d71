// Shifts crossings along their edges until thinned lines pass everything on the same side as they
// do on the grid. This is a search, which may not succeed.

part of chart

// The search gives up after this many rounds, or this many more tries than there are turns.
const most_rounds = 100
const spare_tries = 10_000

// Whether a turn goes the same way on the map as on the grid, allowing for a mirror.
pub fn Chart.keeps(self, turn: Turn) -> Bool {
  [a, b, c] = turn.corners
  start = @ticks(a.point())
  area = @ticks(b.point()).minus(start).cross(@ticks(c.point()).minus(start))
  if @is_mirrored() { area < 0 } else { area > 0 }
}

// Returns whether the map now keeps all the turns. Either way, each edge's crossings stay in order.
pub fn Chart.settle(edit self, turns: [Turn], crossings: [Crossing]) -> Bool {
  claim identical(@x, old @x) and identical(@y, old @y)

  if turns.all(turn => @keeps(turn)) { return true }

  // Crossings that are only a tick apart would be in each other's way.
  if Chart.of(@x, @y, crossings, room: 8.0 * @stride()) is some(roomy) { self = roomy }

  indexes = find_corners(turns, crossings)
  var tries = 0
  for _ in 0..most_rounds {
    wrong = turns.filter(turn => not @keeps(turn))
    if wrong.is_empty() { return true }
    tries += wrong.size
    if tries > turns.size + spare_tries { break }
    for turn in wrong {
      if not @keeps(turn) { @widen(turn, indexes, crossings) }
    }
  }

  false
}

// How far a turn's corners move at a time, between them, in cells.
fn Chart.stride(self) -> F64 { 4.0 * max(@x.cells_per_tick(), @y.cells_per_tick()) }

// Returns the index of each corner that's a crossing. The others are samples, which stay put.
fn find_corners(turns: [Turn], crossings: [Crossing]) -> Map<Vector, Size> {
  var corners = Set<Vector>(), indexes = Map<Vector, Size>()
  for turn in turns { corners.extend(turn.corners) }
  for index, crossing in crossings {
    at = Vector.of(crossing.point)
    if corners.has(at) { indexes[at] = index }
  }

  indexes
}

// Moves each corner of a turn away from the opposite side, in proportion to how much that helps.
fn Chart.widen(edit self, turn: Turn, indexes: Map<Vector, Size>, crossings: [Crossing]) {
  gains = List.filled_by(3, i => if indexes.has(turn.corners[i]) { gain_of(turn, i) } else { 0 })
  total = gains.sum(gain => gain.abs())
  for i, corner in turn.corners {
    if gains[i] != 0 {
      @slide(crossings, indexes[corner], @stride() * F64(gains[i]) / F64(total))
    }
  }
}

// How fast a turn's area grows as one corner moves along its edge.
fn gain_of(turn: Turn, corner: Size) -> Int {
  opposite = turn.corners[(corner + 2) % 3].minus(turn.corners[(corner + 1) % 3])
  if is_on_column(turn.corners[corner].point()) { opposite.x } else { -opposite.y }
}

// Moves a crossing along its edge by a share of a cell, or as far as its neighbours and slack
// allow.
fn Chart.slide(edit self, crossings: [Crossing], index: Size, cells: F64) {
  point = crossings[index].point
  is_upright = is_on_column(point)
  axis = if is_upright { @y } else { @x }
  (nearest, now) = (axis.nearest(along(point, is_upright)), @ticks_along(point, is_upright))
  var wanted = (now + axis.ticks_in(cells)).clamp(nearest - axis.slack, nearest + axis.slack)

  (start, end) = edge_under(point)
  beside = [index - 1, index + 1].filter_map(i => crossings.get(i)?.point)
  for neighbour in beside.filter(other => edge_under(other) == (start, end)) + [start, end] {
    limit = @ticks_along(neighbour, is_upright)
    wanted = if limit < now { max(wanted, limit + 1) } else { min(wanted, limit - 1) }
  }

  @set_shift(point, wanted - nearest)
}

fn Chart.ticks_along(self, point: Point, is_upright: Bool) -> Int {
  if is_upright { @ticks(point).y } else { @ticks(point).x }
}
