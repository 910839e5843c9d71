// Shifts crossings along their edges until thinned lines pass everything on the same side as they
// do on the grid. This is a search, which may not succeed.

part of chart

// The search gives up after this many rounds, or this many more moves than there are turns.
const most_rounds = 100
const spare_moves = 100_000

// It starts with crossings this many of the map's coarser ticks apart.
const starting_room = 32.0

// Whether a turn goes the same way on the map as on the grid, allowing for a mirror.
pub fn Chart.keeps(self, turn: Turn) -> Bool { @area(turn) > 0 }

// Returns twice a turn's area in ticks, which is negative if the map has flipped it.
fn Chart.area(self, turn: Turn) -> i128 {
  [a, b, c] = turn.corners
  start = @ticks(a.point())
  area = @ticks(b.point()).minus(start).cross(@ticks(c.point()).minus(start))
  if @is_mirrored() { -area } else { area }
}

// Returns how much that area grows for each tick that one corner moves along its edge.
fn Chart.gain(self, turn: Turn, corner: Size) -> Int {
  (from, to) = (turn.corners[(corner + 1) % 3], turn.corners[(corner + 2) % 3])
  opposite = @ticks(to.point()).minus(@ticks(from.point()))
  gain = if is_on_column(turn.corners[corner].point()) { opposite.x } else { -opposite.y }
  if @is_mirrored() { -gain } else { gain }
}

// Returns whether the map now keeps all the turns. Either way, each edge's crossings stay in order.
pub fn Chart.settle(edit self, turns: [Turn], crossings: [Crossing]) -> Bool {
  claim identical(@x, old @x) and identical(@y, old @y)

  if turns.all(turn => @keeps(turn)) { return true }

  // Crossings that are only a tick apart would be in each other's way.
  room = starting_room * max(@x.cells_per_tick(), @y.cells_per_tick())
  if Chart.of(@x, @y, crossings, room) is some(roomy) { self = roomy }

  indexes = find_corners(turns, crossings)
  var moves = 0, rng = random.new(0)
  for round in 0..most_rounds {
    wrong = turns.filter(turn => not @keeps(turn))
    if wrong.is_empty() { return true }
    for turn in wrong {
      // The corner that helps most is the first to be tried, since it moves least. But two turns
      // could then pull one corner back and forth forever, so later rounds leave that to chance.
      var corners = [0, 1, 2].filter(corner => indexes.has(turn.corners[corner]))
      if round == 0 {
        corners.sort_by(corner => -@gain(turn, corner).abs())
      } else {
        rng.shuffle(edit corners)
      }

      for corner in corners {
        (area, gain) = (@area(turn), @gain(turn, corner))
        if area > 0 or gain == 0 { continue }

        // If its edge is almost in line with the opposite side, this can be thousands of ticks.
        needed = -area / gain.abs() + 1
        index = indexes[turn.corners[corner]]
        moves += @slide(crossings, index, gain.sign(), needed + overshoot(round, edit rng))
      }

      if moves > turns.size + spare_moves { return false }
    }
  }

  false
}

// Moves that are just far enough would only creep along a narrow wedge between two shortcuts. So a
// few go some ticks farther, which can be more with each round, up to the most that a step has.
fn overshoot(round: Size, edit rng: random.Rng) -> Int {
  if round > 0 and rng.chance(0.25) { 1 << rng.below(min(round, 53)) } else { 0 }
}

// Returns the index of each corner that's a crossing. The others are samples, which stay put.
fn find_corners(turns: [Turn], crossings: [Crossing]) -> Map<Vector, Size> {
  var corners = Set<Vector>(), indexes = Map<Vector, Size>()
  for turn in turns { corners.extend(turn.corners) }
  for index, crossing in crossings {
    at = Vector.of(crossing.point)
    if corners.has(at) { indexes[at] = index }
  }

  indexes
}

// Moves a crossing along its edge, up the map's axis if `sign` is 1 and down if it's -1, and pushes
// those in its way ahead of it. They stop when one runs out of slack or is a tick from the sample.
// Returns how many there were in all.
fn Chart.slide(edit self, crossings: [Crossing], index: Size, sign: Int, ticks: i128) -> Size {
  claim identical(@x, old @x) and identical(@y, old @y)

  var track = Track.under(crossings[index].point, @x, @y)
  if track.sign != sign { track.turn_round() }

  start = @position_on(track, crossings[index].point)
  var goal = Int(min(start + ticks, track.end))

  is_next_ahead =
    crossing_on(track, crossings, index + 1) is some(next) and @position_on(track, next) > start
  way = if is_next_ahead { 1 } else { -1 }
  var pushed = List<Point>()
  while crossing_on(track, crossings, index + way * pushed.size) is some(point)
      and start <= @position_on(track, point) < goal + pushed.size {
    limit = min(track.nearest(point) + track.axis.slack, track.end - 1)
    goal = min(goal, limit - pushed.size)
    pushed.push(point)
  }

  for i, point in pushed { @move_to(track, point, goal + i) }
  pushed.size
}

fn crossing_on(track: Track, crossings: [Crossing], index: Int) -> Point? {
  point = (try crossings.get(index)).point
  if track.has(point) { point } else { none }
}

fn Chart.position_on(self, track: Track, crossing: Point) -> Int {
  track.position_of(@ticks(crossing))
}
