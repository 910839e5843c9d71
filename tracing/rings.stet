// Joins lines and the rim of the known data into the rings that bound the bands.
//
// A ring is a cycle of pieces, with its band on the left. Each line is two pieces: itself for the
// band above, and its reverse for the band below. So neighbouring bands can't disagree about a
// point. The start of each rim edge is a piece too.

part rings_proofs

import ./levels { Levels }
import ./mesh { Edge, Mesh, RimEdge, is_rim_indexed }
import ./paths { Paths }
import ./pieces_laws {
  Pieces, RimSpan, next_keeps_the_band, piece_has_a_span, pieces_never_merge, span_has_a_piece,
}
import ./rim_laws {
  facing_edge, is_pinch, left_turn, no_turn, pinches_come_in_pairs, right_turn, side_from, way_on,
  ways_on_keep_the_band,
}
import ./shapes { Line, Point }
import ./sites_laws { Place }

// Pieces are numbered with the rim's first, and then the lower and upper side of each line.
pub type Piece = Size

pub type Rings {
  mesh: read Mesh,
  paths: read Paths,

  // For each piece, the one that follows it, and the index of its ring.
  next: List<Piece>,
  pub readonly ring_of: List<Size> = [],

  // One piece of each ring.
  pub readonly starts: List<Piece> = [],

  // For proofs: each ring's pieces, in order.
  pub readonly cycles: ProofOnly<List<List<Piece>>> = proof_only([]),
}

pub fn Rings.new(mesh: Mesh, paths: Paths) -> Rings {
  spec all = Pieces { mesh, paths }
  proved require all.is_valid()

  claim result.is_valid() and identical(result.pieces(), all)

  // Each side of a closed line is a ring already. Every other piece is linked along the rim.
  piece_count = mesh.rim.size + 2 * paths.lines.size
  var rings = Rings { mesh, paths, next: List.filled_by(piece_count, piece => piece) }

  rim_indexes = index_rim(mesh)
  var pinches = List<Pinch>()
  spec var pinched: List<Size> = []
  for index, rim in mesh.rim {
    invariant identical(rings.pieces(), all) and rings.ring_of.is_empty()
    invariant are_linked_up_to(rings.next, all, RimSpan { rim: index, passed: 0 })
    invariant are_pinches(pinches, pinched, all, index)

    rings.link_along(index)
    last = rings.last_along(index)
    (x, y) = end_of(rim)
    left = rim_indexes.get((x, y, (rim.side + 1) % 4))
    ahead = rim_indexes.get((x, y, rim.side))
    right = rim_indexes.get((x, y, (rim.side + 3) % 4))
    prove left == way_on(mesh, index, left_turn)
    prove ahead == way_on(mesh, index, no_turn)
    prove right == way_on(mesh, index, right_turn)
    next = left else ahead else right else panic("the rim is made of loops")
    proof one_more_link(
      rings.next,
      all,
      RimSpan { rim: index, passed: all.crossings_on(index) },
      last,
      next,
    )
    rings.next[last] = next
    if left is not none and right is some(other_way) {
      pinches.push(Pinch { last, other_way })
      spec pinched = pinched + [index]
    }
  }

  proof links_pair_the_pieces(rings.next, all)
  proof pinches_can_trade(pinches, pinched, rings.next, all)
  rings.number()
  rings.split_at(pinches)
  rings
}

// Returns the index of each rim edge, by where it starts and which side it is.
fn index_rim(mesh: Mesh) -> Map<(Int, Int, Int), Size> {
  proved require mesh.is_valid()

  claim every key: (Int, Int, Int) { result.get(key) == rim_index_at(mesh, key) }

  prove is_rim_indexed(mesh.rim, mesh.rim_indexes, mesh.cells)
  var indexes = Map<(Int, Int, Int), Size>()
  for index, rim in mesh.rim {
    invariant every key: (Int, Int, Int) {
      indexes.get(key)
        == if rim_index_at(mesh, key) is some(i) and i < index { some(i) } else { none }
    }

    indexes[(rim.x, rim.y, rim.side)] = index
  }

  indexes
}

// Where two known cells touch only at a corner, the rim has two ways on. `last` is the piece that
// arrives, and `other_way` is the right turn, which leads to the other cell.
data Pinch { last: Piece, other_way: Piece }

// Turning left at each pinch keeps apart the areas that only touch there. But if one area touches
// itself, its ring passes the point twice, and turning right instead splits that into two rings.
fn Rings.split_at(edit self, pinches: [Pinch]) {
  proved require @is_valid(), can_trade(pinches, @next, @pieces())

  claim @is_valid() and identical(@pieces(), (old self).pieces())

  if pinches.is_empty() { return }
  for done, pinch in pinches {
    // Each pinch is judged by the rings as they were before any was split.
    invariant have_traded(pinches[..done], old @next, @next, @ring_of)

    if @ring_of[pinch.last] == @ring_of[pinch.other_way] { @next[pinch.last] = pinch.other_way }
  }

  proof trading_keeps_the_pairs(pinches, old @next, @next, @ring_of, @pieces())
  @number()
}

fn end_of(rim: RimEdge) -> (Int, Int) {
  (rim.x + [1, 0, -1, 0][rim.side], rim.y + [0, 1, 0, -1][rim.side])
}

// Links the pieces along a rim edge, up to the last one.
fn Rings.link_along(edit self, rim_index: Size) {
  spec all = (old self).pieces()
  proved require all.is_valid(), rim_index < @mesh.rim.size
  proved require are_linked_up_to(@next, all, RimSpan { rim: rim_index, passed: 0 })

  claim identical(@pieces(), all)
  claim are_linked_up_to(@next, all, RimSpan {
    rim: rim_index,
    passed: all.crossings_on(rim_index),
  })

  edge = @mesh.rim[rim_index].edge
  var last: Piece = rim_index
  for i in 0..edge.crossing_count() {
    (before, after) = @pieces_at(edge, i)
    proof one_more_link(@next, all, RimSpan { rim: rim_index, passed: i }, last, before)
    @next[last] = before
    last = after
  }
}

// Returns the piece whose ring runs along the end of a rim edge.
pub fn Rings.last_along(self, rim_index: Size) -> Piece {
  edge = @mesh.rim[rim_index].edge
  if edge.crossing_count() == 0 { rim_index } else { @pieces_at(edge, edge.crossing_count() - 1).1 }
}

// Returns the two sides of the line that's met i-th along an edge, with the nearer one first.
pub fn Rings.pieces_at(self, edge: Edge, i: Size) -> (Piece, Piece) {
  claim result.1 == @pieces().side_beyond(edge, i) and result.0 == @pieces().other_side(result.1)

  is_uphill = edge.from < edge.to
  below = @mesh.rim.size + 2 * @paths.line_of(edge.crossing(edge.level_met(i)))
  if is_uphill { (below, below + 1) } else { (below + 1, below) }
}

fn Rings.number(edit self) {
  proved require are_paired(@next, @pieces()), @ring_of.size <= @next.size

  claim @is_valid() and identical(@pieces(), (old self).pieces()) and @next == old @next

  var is_numbered = List.filled(@next.size, false)
  @ring_of.grow_to(@next.size, 0)
  @starts.clear()
  @cycles = proof_only([])
  for start in 0..@next.size {
    invariant is_numbered.size == @next.size
      and @ring_of.size == @next.size
      and @cycles.size == @starts.size
    invariant every ring, cycle in @cycles {
      every piece in cycle {
        piece < @next.size and is_numbered[piece] and @ring_of[piece] == ring
      }
    }

    invariant every piece, ring in @ring_of {
      if is_numbered[piece] { ring < @cycles.size and @cycles[ring].has(piece) }
    }

    invariant every piece, to in @next {
      is_numbered[to] == is_numbered[piece]
        and if is_numbered[piece] { @ring_of[to] == @ring_of[piece] }
    }

    if is_numbered[start] { continue }

    spec (was_numbered, earlier_rings) = (is_numbered, @ring_of)
    spec var cycle: List<Piece> = []
    var piece: Piece = start
    while not is_numbered[piece] {
      invariant is_numbered.size == @next.size
        and @ring_of.size == @next.size
        and is_chain(cycle, @next)
      invariant if cycle.is_empty() {
        piece == start
      } else {
        cycle[0] == start and @next[cycle[cycle.size - 1]] == piece
      }

      invariant every i in cycle {
        not was_numbered[i] and is_numbered[i] and @ring_of[i] == @starts.size
      }

      invariant every i, ring in @ring_of {
        cycle.has(i) or (is_numbered[i] == was_numbered[i] and ring == earlier_rings[i])
      }

      is_numbered[piece] = true
      @ring_of[piece] = @starts.size
      spec cycle = cycle + [piece]
      piece = @next[piece]
    }

    // No two pieces lead to the same one, so the walk can only have come back to its start.
    prove is_cycle(cycle, start, @next)
    @starts.push(start)
    @cycles = proof_only(@cycles + [cycle])
  }
}

type Part = rim(index: Size) | below(line: Size) | above(line: Size)

fn Rings.part(self, piece: Piece) -> Part {
  if piece < @mesh.rim.size { return :rim(piece) }
  side = piece - @mesh.rim.size
  if side % 2 == 0 { :below(side / 2) } else { :above(side / 2) }
}

pub fn Rings.band(self, ring: Size, levels: Levels) -> Size {
  proved require @is_valid(), @pieces().is_valid(), identical(@mesh.grid.levels, levels)

  claim @is_in_band(ring, result)

  proof if ring < @starts.size { ring_keeps_its_band(self, ring) }
  proof if ring < @starts.size and @starts[ring] >= @mesh.rim.size {
    pieces_laws.line_is_at_its_level(@pieces(), (@starts[ring] - @mesh.rim.size) / 2)
  }

  match @part(@starts[ring]) {
    :rim(index) => @mesh.rim[index].edge.from
    :below(line) => levels.band_of(@paths.lines[line].level) - 1
    :above(line) => levels.band_of(@paths.lines[line].level)
  }
}

// Whether a ring is a side of a loop that has no points in `lines`.
pub fn Rings.is_lost(self, ring: Size, lines: [Line]) -> Bool {
  claim result == @lacks_points(ring, lines)

  match @part(@starts[ring]) {
    :rim(_) => false
    :below(line) | :above(line) => lines[line].points.is_empty()
  }
}

// `lines` has the points to draw each path with. The first point is repeated at the end.
pub fn Rings.points(self, ring: Size, lines: [Line]) -> List<Point> {
  proved require @is_valid()

  claim @has_points(ring, lines, result)

  var points = List<Point>(), piece = @starts[ring]
  prove ring < @cycles.size and is_cycle(@cycles[ring], @starts[ring], @next)
  spec cycle = @cycles[ring]
  spec var done = 0
  loop {
    invariant 0 <= done < cycle.size and piece == cycle[done]
    invariant identical(points, @pieces().points_along(cycle[..done], lines))

    match @part(piece) {
      :rim(index) => points.push(Point { x: F64(@mesh.rim[index].x), y: F64(@mesh.rim[index].y) })
      :above(line) => points.extend(lines[line].points)
      :below(line) => {
        start = points.size
        points.extend(lines[line].points)
        points[start..].reverse()
      }
    }

    spec done += 1
    prove identical(points, @pieces().points_along(cycle[..done], lines))
    piece = @next[piece]
    if piece == @starts[ring] { break }
  }

  prove done == cycle.size and cycle[..done] == cycle
  if points.last() != points.first() { points.push(points[0]) }
  points
}
