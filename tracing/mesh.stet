// Sweeps the grid, two rows at a time, to find each point where a contour crosses an edge and link
// it to the next. Each is computed once, and shared by the cells on both sides.

import ./cell { Cell, Side, center_value }
import ./levels { Levels }
import ./shapes { Point }
import ./spacing

// `next` is the index of the contour's next crossing, or none if the known data ends here.
pub data Crossing { point: Point, level: Size, next: Size? = none }

// A side of a known cell that has no known cell beyond it. It starts at (x, y), and has the cell on
// its left.
pub data RimEdge { x: Int, y: Int, side: Side, edge: Edge }

// What's met by a scan along each row of cells, from left to right and just inside their bottom
// sides. It enters and leaves the known data by the rim edges with these indexes.
pub type ScanEvent = enter(Size) | cross(Edge) | leave(Size)

pub data Mesh {
  crossings: List<Crossing> = [],
  rim: List<RimEdge> = [],
  scan: List<ScanEvent> = [],
}

// A known sample.
data Corner { x: Int, y: Int, value: F64, band: Size }

// The edge between two samples, with the band at each end. Its crossings are stored in order of
// level, starting at `first`.
pub data Edge { from: Size, to: Size, first: Size }

// Returns the index of the edge's crossing of a level.
pub fn Edge.crossing(self, level: Int) -> Size { @first + level - min(@from, @to) }

pub fn Edge.crossing_count(self) -> Size { (@to - @from).abs() }

fn Edge.reversed(self) -> Edge { Edge { from: @to, to: @from, first: @first } }

type Sweep {
  levels: Levels,
  mesh: Mesh = Mesh {},

  // For each cell of the last row, its top side if it's known.
  tops: List<Edge?>,

  // This is scratch space for one edge.
  positions: List<Int> = [],
}

// Each sample has to be finite, or none.
pub fn Mesh.new<E>(
  width: Size,
  height: Size,
  levels: Levels,
  sample: fn(Int, Int) -> F64? fails E,
) -> Mesh fails E {
  var sweep = Sweep { levels, tops: List<Edge?>.filled(width, none) }
  var lower = List<Corner?>.filled(width, none), upper = List<Corner?>.filled(width, none)
  for y in 0..height {
    swap(edit lower, edit upper)
    for x in 0..width {
      upper[x] = sample(x, y).map(value => Corner { x, y, value, band: levels.band_of(value) })
    }

    sweep.add_row(y - 1, lower, upper)
  }

  // A row of missing samples closes the rim along the top.
  lower.fill(none)
  sweep.add_row(height - 1, upper, lower)
  take sweep.mesh
}

// Adds the cells between the rows y and y + 1.
fn Sweep.add_row(edit self, y: Int, lower: [Corner?], upper: [Corner?]) {
  var last_right: Edge? = none
  for x in 0..lower.size {
    corners = known_corners(lower, upper, x) else {
      if @tops[x].take() is some(edge) { @mesh.rim.push(RimEdge { x: x + 1, y, side: 2, edge }) }
      if last_right.take() is some(edge) {
        @mesh.scan.push(:leave(@mesh.rim.size))
        @mesh.rim.push(RimEdge { x, y, side: 1, edge })
      }

      continue
    }

    bottom = @tops[x]?.reversed() else { @add_edge(corners[0], corners[1]) }
    right = @add_edge(corners[1], corners[2])
    top = @add_edge(corners[2], corners[3])
    left = last_right?.reversed() else { @add_edge(corners[3], corners[0]) }
    @link_cell(corners, [bottom, right, top, left])

    if @tops[x] is none { @mesh.rim.push(RimEdge { x, y, side: 0, edge: bottom }) }
    if last_right is none {
      @mesh.scan.push(:enter(@mesh.rim.size))
      @mesh.rim.push(RimEdge { x, y: y + 1, side: 3, edge: left })
    }

    if bottom.crossing_count() > 0 { @mesh.scan.push(:cross(bottom)) }
    @tops[x] = top
    last_right = right
  }
}

fn known_corners(lower: [Corner?], upper: [Corner?], x: Size) -> [Corner; 4]? {
  if x + 1 == lower.size { return none }
  [try lower[x], try lower[x + 1], try upper[x + 1], try upper[x]]
}

fn Sweep.add_edge(edit self, from: Corner, to: Corner) -> Edge {
  first = @mesh.crossings.size
  if from.band < to.band { @add_crossings(from, to) }
  if to.band < from.band { @add_crossings(to, from) }
  Edge { from: from.band, to: to.band, first }
}

fn Sweep.add_crossings(edit self, low: Corner, high: Corner) {
  spacing.place(@levels.values[low.band..high.band], low.value, high.value, edit @positions)
  for i, position in @positions {
    point = Point { x: coordinate(low.x, high.x, position), y: coordinate(low.y, high.y, position) }
    @mesh.crossings.push(Crossing { point, level: low.band + i })
  }
}

// This is exact, given the limit on the grid's size.
fn coordinate(from: Int, to: Int, position: Int) -> F64 {
  F64(from * spacing.steps + (to - from) * position) / F64(spacing.steps)
}

fn Sweep.link_cell(edit self, corners: [Corner; 4], sides: [Edge; 4]) {
  if sides.all(edge => edge.from == edge.to) { return }

  [a, b, c, d] = corners
  center = @levels.band_of(center_value([a.value, b.value, c.value, d.value]))
  cell = Cell { corners: [a.band, b.band, c.band, d.band], center }
  for side, entry in sides {
    // This range is empty unless the side falls.
    for level in entry.to..entry.from {
      @mesh.crossings[entry.crossing(level)].next = sides[cell.exit(side, level)].crossing(level)
    }
  }
}
