// Joins lines and the rim of the known data into the rings that bound the bands.
//
// A ring is a cycle of pieces, with its band on the left. Each line is two pieces: itself for the
// band above, and its reverse for the band below. So neighbouring bands can't disagree about a
// point. The start of each rim edge is a piece too.

import ./levels { Levels }
import ./mesh { Edge, Mesh, RimEdge }
import ./paths { Paths }
import ./shapes { Point }

// Pieces are numbered with the rim's first, and then the lower and upper side of each line.
pub type Piece = Size

pub type Rings {
  mesh: read Mesh,
  paths: read Paths,

  // For each piece, the one that follows it, and the index of its ring.
  next: List<Piece>,
  pub readonly ring_of: List<Size> = [],

  // One piece of each ring.
  pub readonly starts: List<Piece> = [],
}

pub fn Rings.new(mesh: Mesh, paths: Paths) -> Rings {
  // Each side of a closed line is a ring already. Every other piece is linked along the rim.
  piece_count = mesh.rim.size + 2 * paths.lines.size
  var rings = Rings { mesh, paths, next: List.filled_by(piece_count, piece => piece) }

  var rim_indexes = Map<(Int, Int, Int), Size>()
  for index, rim in mesh.rim { rim_indexes[(rim.x, rim.y, rim.side)] = index }

  var pinches = List<Pinch>()
  for index, rim in mesh.rim {
    rings.link_along(index)
    last = rings.last_along(index)
    (x, y) = end_of(rim)
    left = rim_indexes.get((x, y, (rim.side + 1) % 4))
    ahead = rim_indexes.get((x, y, rim.side))
    right = rim_indexes.get((x, y, (rim.side + 3) % 4))
    rings.next[last] = left else ahead else right else panic("the rim is made of loops")
    if left is not none and right is some(other_way) { pinches.push(Pinch { last, other_way }) }
  }

  rings.number()
  rings.split_at(pinches)
  rings
}

// Where two known cells touch only at a corner, the rim has two ways on. `last` is the piece that
// arrives, and `other_way` is the right turn, which leads to the other cell.
data Pinch { last: Piece, other_way: Piece }

// Turning left at each pinch keeps apart the areas that only touch there. But if one area touches
// itself, its ring passes the point twice, and turning right instead splits that into two rings.
fn Rings.split_at(edit self, pinches: [Pinch]) {
  if pinches.is_empty() { return }
  for pinch in pinches {
    if @ring_of[pinch.last] == @ring_of[pinch.other_way] { @next[pinch.last] = pinch.other_way }
  }

  @number()
}

fn end_of(rim: RimEdge) -> (Int, Int) {
  (rim.x + [1, 0, -1, 0][rim.side], rim.y + [0, 1, 0, -1][rim.side])
}

// Links the pieces along a rim edge, up to the last one.
fn Rings.link_along(edit self, rim_index: Size) {
  edge = @mesh.rim[rim_index].edge
  var last: Piece = rim_index
  for i in 0..edge.crossing_count() {
    (before, after) = @pieces_at(edge, i)
    @next[last] = before
    last = after
  }
}

// Returns the piece whose ring runs along the end of a rim edge.
pub fn Rings.last_along(self, rim_index: Size) -> Piece {
  edge = @mesh.rim[rim_index].edge
  if edge.crossing_count() == 0 { rim_index } else { @pieces_at(edge, edge.crossing_count() - 1).1 }
}

// Returns the two sides of the line that's met i-th along an edge, with the nearer one first.
pub fn Rings.pieces_at(self, edge: Edge, i: Size) -> (Piece, Piece) {
  is_uphill = edge.from < edge.to
  level = if is_uphill { edge.from + i } else { edge.from - 1 - i }
  below = @mesh.rim.size + 2 * @paths.line_of(edge.crossing(level))
  if is_uphill { (below, below + 1) } else { (below + 1, below) }
}

fn Rings.number(edit self) {
  var is_numbered = List.filled(@next.size, false)
  @ring_of.grow_to(@next.size, 0)
  @starts.clear()
  for start in 0..@next.size {
    if is_numbered[start] { continue }

    var piece: Piece = start
    while not is_numbered[piece] {
      is_numbered[piece] = true
      @ring_of[piece] = @starts.size
      piece = @next[piece]
    }

    @starts.push(start)
  }
}

type Part = rim(index: Size) | below(line: Size) | above(line: Size)

fn Rings.part(self, piece: Piece) -> Part {
  if piece < @mesh.rim.size { return :rim(piece) }
  side = piece - @mesh.rim.size
  if side % 2 == 0 { :below(side / 2) } else { :above(side / 2) }
}

pub fn Rings.band(self, ring: Size, levels: Levels) -> Size {
  match @part(@starts[ring]) {
    :rim(index) => @mesh.rim[index].edge.from
    :below(line) => levels.band_of(@paths.lines[line].level) - 1
    :above(line) => levels.band_of(@paths.lines[line].level)
  }
}

// The first point is repeated at the end.
pub fn Rings.points(self, ring: Size) -> List<Point> {
  var points = List<Point>(), piece = @starts[ring]
  loop {
    match @part(piece) {
      :rim(index) => points.push(Point { x: F64(@mesh.rim[index].x), y: F64(@mesh.rim[index].y) })
      :above(line) => points.extend(@paths.lines[line].points)
      :below(line) => {
        start = points.size
        points.extend(@paths.lines[line].points)
        points[start..].reverse()
      }
    }

    piece = @next[piece]
    if piece == @starts[ring] { break }
  }

  if points.last() != points.first() { points.push(points[0]) }
  points
}
