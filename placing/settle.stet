// Shifts crossings along their edges until thinned lines pass everything on the same side as they
// do on the grid. This is a search, which may not succeed.

part of chart

// These four are round numbers that work, and nearby ones do about as well. But changing any of
// them changes the last bits of some maps' points.

// Turns with no room would keep the search going forever. The slowest that are known to have room
// are narrow wedges, which take 30 to 50 rounds, and allowing 1,000 settled no more drawn grids.
const most_rounds = 100

// The search may move a crossing once for each turn, and this many times more. One slide can push
// thousands of crossings, so the rounds alone wouldn't limit the time. This is enough for 1,000
// levels along a cliff at 2 cm, and a tenth of it isn't always.
const spare_moves = 100_000

// The search starts with crossings this many of the map's coarser ticks apart, so that a small move
// doesn't push a whole crowd. With no room, those 1,000 levels often run out of moves. From 4 ticks
// to 256, they don't.
const starting_room = 32.0

// With no overshooting, many narrow wedges run out of rounds, but a chance of 0.1 is enough for
// them. It's kept low so that most moves go no farther than they have to.
const overshoot_chance = 0.25

// Whether a turn goes the same way on the map as on the grid, allowing for a mirror.
pub fn Chart.keeps(self, turn: Turn) -> Bool { @area(turn) > 0 }

// Returns twice a turn's area in ticks, which is negative if the map has flipped it.
fn Chart.area(self, turn: Turn) -> i128 {
  [a, b, c] = turn.corners
  start = @ticks(a.point())
  area = @ticks(b.point()).minus(start).cross(@ticks(c.point()).minus(start))
  if @is_mirrored() { -area } else { area }
}

// Returns how much that area grows for each tick that one corner moves along its edge.
fn Chart.gain(self, turn: Turn, corner: Size) -> Int {
  (from, to) = (turn.corners[(corner + 1) % 3], turn.corners[(corner + 2) % 3])
  opposite = @ticks(to.point()).minus(@ticks(from.point()))
  gain = if is_on_column(turn.corners[corner].point()) { opposite.x } else { -opposite.y }
  if @is_mirrored() { -gain } else { gain }
}

// Returns whether the map now keeps all the turns. Either way, each edge's crossings stay in order.
pub fn Chart.settle(edit self, turns: [Turn], crossings: [Crossing]) -> Bool {
  claim identical(@x, old @x) and identical(@y, old @y)

  if turns.all(turn => @keeps(turn)) { return true }

  @make_room(crossings)
  var search = Search.new(turns, crossings)
  for round in 0..most_rounds {
    wrong = turns.filter(turn => not @keeps(turn))
    if wrong.is_empty() { return true }
    for turn in wrong {
      @mend(turn, round, edit search)
      if search.moves_left < 0 { return false }
    }
  }

  false
}

// Starts afresh with the crossings farther apart, if they fit that way.
fn Chart.make_room(edit self, crossings: [Crossing]) {
  claim identical(@x, old @x) and identical(@y, old @y)

  room = starting_room * max(@x.cells_per_tick(), @y.cells_per_tick())
  if Chart.of(@x, @y, crossings, room) is some(roomy) { self = roomy }
}

// `indexes` has the corners that can move, and where each is in `crossings`.
type Search { crossings: [Crossing], indexes: Map<Vector, Size>, moves_left: Int, rng: random.Rng }

// The seed is fixed, so that a grid always gets the same map.
fn Search.new(turns: [Turn], crossings: [Crossing]) -> Search {
  indexes = find_corners(turns, crossings)
  Search { crossings, indexes, moves_left: turns.size + spare_moves, rng: random.new(0) }
}

// Slides a turn's corners one at a time, until the map keeps it or each has gone as far as it can.
fn Chart.mend(edit self, turn: Turn, round: Size, edit search: Search) {
  claim identical(@x, old @x) and identical(@y, old @y)

  for corner in @corners_to_try(turn, round, edit search) {
    (area, gain) = (@area(turn), @gain(turn, corner))
    if area > 0 or gain == 0 { continue }

    // If its edge is almost in line with the opposite side, this can be thousands of ticks.
    needed = -area / gain.abs() + 1
    ticks = needed + overshoot(round, edit search.rng)
    index = search.indexes[turn.corners[corner]]
    search.moves_left -= @slide(search.crossings, index, gain.sign(), ticks)
  }
}

// The corner that helps most is the first to be tried, since it moves least. But two turns could
// then pull one corner back and forth forever, so later rounds leave the order to chance.
fn Chart.corners_to_try(self, turn: Turn, round: Size, edit search: Search) -> List<Int> {
  var corners = [0, 1, 2].filter(corner => search.indexes.has(turn.corners[corner]))
  if round == 0 {
    corners.sort_by(corner => -@gain(turn, corner).abs())
  } else {
    search.rng.shuffle(edit corners)
  }

  corners
}

// Moves that are just far enough would only creep along a narrow wedge between two shortcuts. So a
// few go some ticks farther, which can be more with each round, up to the most that a step has.
fn overshoot(round: Size, edit rng: random.Rng) -> Int {
  if round > 0 and rng.chance(overshoot_chance) { 1 << rng.below(min(round, 53)) } else { 0 }
}

// Returns the index of each corner that's a crossing. The others are samples, which stay put.
fn find_corners(turns: [Turn], crossings: [Crossing]) -> Map<Vector, Size> {
  var corners = Set<Vector>(), indexes = Map<Vector, Size>()
  for turn in turns { corners.extend(turn.corners) }
  for index, crossing in crossings {
    at = Vector.of(crossing.point)
    if corners.has(at) { indexes[at] = index }
  }

  indexes
}

// Moves a crossing along its edge, up the map's axis if `sign` is 1 and down if it's -1, and pushes
// those in its way ahead of it. They stop when one runs out of slack or is a tick from the sample.
// Returns how many there were in all.
fn Chart.slide(edit self, crossings: [Crossing], index: Size, sign: Int, ticks: i128) -> Size {
  claim identical(@x, old @x) and identical(@y, old @y)

  var track = Track.under(crossings[index].point, @x, @y)
  if track.sign != sign { track.turn_round() }

  start = @position_on(track, crossings[index].point)
  var goal = Int(min(start + ticks, track.end))

  is_next_ahead =
    crossing_on(track, crossings, index + 1) is some(next) and @position_on(track, next) > start
  way = if is_next_ahead { 1 } else { -1 }
  var pushed = List<Point>()
  while crossing_on(track, crossings, index + way * pushed.size) is some(point)
      and start <= @position_on(track, point) < goal + pushed.size {
    limit = min(track.nearest(point) + track.axis.slack, track.end - 1)
    goal = min(goal, limit - pushed.size)
    pushed.push(point)
  }

  for i, point in pushed { @move_to(track, point, goal + i) }
  pushed.size
}

fn crossing_on(track: Track, crossings: [Crossing], index: Int) -> Point? {
  point = (try crossings.get(index)).point
  if track.has(point) { point } else { none }
}

fn Chart.position_on(self, track: Track, crossing: Point) -> Int {
  track.position_of(@ticks(crossing))
}
