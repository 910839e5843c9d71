// Which piece of a ring should follow which, as rings.stet numbers them. Only claims use this.

import ./mesh { Edge, Mesh, crossings_match_the_data, links_in, links_out }
import ./paths { Paths, is_line_of }
import ./rim_laws { next_edge }
import ./shapes { Line, Point }
import ./sites_laws { Site }

pub spec data Pieces { mesh: Mesh, paths: Paths }

pub spec fn Pieces.is_valid(self) -> Bool { @mesh.is_valid() and @paths.is_valid(@mesh) }

pub spec fn Pieces.count(self) -> Int { @mesh.rim.size + 2 * @paths.lines.size }

// The part of a rim edge that comes after some number of its crossings.
pub spec data RimSpan { rim: Int, passed: Int }

pub spec fn Pieces.crossings_on(self, rim: Int) -> Int {
  if @mesh.rim.get(rim) is some(found) { (found.edge.to - found.edge.from).abs() } else { -1 }
}

pub spec fn Pieces.has(self, span: RimSpan) -> Bool { 0 <= span.passed <= @crossings_on(span.rim) }

// The side of the line that's met i-th along an edge, and that's further along it.
pub spec fn Pieces.side_beyond(self, edge: Edge, i: Int) -> Int {
  level = if edge.from < edge.to { edge.from + i } else { edge.from - 1 - i }
  line = if @paths.line_indexes.get(edge.index_of(level)) is some(some(index)) { index } else { 0 }
  @mesh.rim.size + 2 * line + Int(edge.from < edge.to)
}

pub spec fn Pieces.other_side(self, piece: Int) -> Int {
  if (piece - @mesh.rim.size) % 2 == 0 { piece + 1 } else { piece - 1 }
}

// The piece that ends where a span starts.
pub spec fn Pieces.into(self, span: RimSpan) -> Int {
  if span.passed > 0 and @mesh.rim.get(span.rim) is some(found) {
    @side_beyond(found.edge, span.passed - 1)
  } else {
    span.rim
  }
}

// The piece that starts where a span ends, with a left turn at any pinch.
pub spec fn Pieces.out_of(self, span: RimSpan) -> Int {
  if span.passed == @crossings_on(span.rim) { return next_edge(@mesh, span.rim) else -1 }
  @other_side(@into(RimSpan { rim: span.rim, passed: span.passed + 1 }))
}

// The span that starts where a piece ends. There's none after a closed line.
pub spec fn Pieces.span_after(self, piece: Int) -> RimSpan? {
  opaque

  if piece < @mesh.rim.size { return RimSpan { rim: piece, passed: 0 } }
  route = try @paths.routes.get((piece - @mesh.rim.size) / 2)
  first = try @mesh.crossings.get(try route.first())
  last = try @mesh.crossings.get(try route.last())
  if last.next is not none { return none }

  is_above = (piece - @mesh.rim.size) % 2 == 1
  index =
    try @mesh.rim_indexes.get(if is_above { last.site.entry.across() } else { first.site.entry })
  edge = (try @mesh.rim.get(index)).edge
  RimSpan {
    rim: index,
    passed: if is_above { last.level + 1 - edge.from } else { edge.from - first.level },
  }
}

pub spec fn Pieces.next(self, piece: Int) -> Int {
  if @span_after(piece) is some(span) { @out_of(span) } else { piece }
}

// The band that a piece bounds.
pub spec fn Pieces.band(self, piece: Int) -> Int {
  opaque

  if @mesh.rim.get(piece) is some(found) { return found.edge.from }
  @level_of((piece - @mesh.rim.size) / 2) + (piece - @mesh.rim.size) % 2
}

pub spec fn Pieces.level_of(self, line: Int) -> Int {
  if @paths.routes.get(line) is some(route)
      and route.first() is some(at)
      and @mesh.crossings.get(at) is some(crossing) {
    crossing.level
  } else {
    0
  }
}

// A piece is the start of a rim edge, a line for the band above it, or its reverse for the one
// below. `lines` has the points that each path is drawn with.
pub spec fn Pieces.points_of(self, piece: Int, lines: [Line]) -> [Point] {
  if @mesh.rim.get(piece) is some(found) { return [Point { x: F64(found.x), y: F64(found.y) }] }
  line = lines.get((piece - @mesh.rim.size) / 2) else return []
  if (piece - @mesh.rim.size) % 2 == 1 { line.points } else { line.points.reversed() }
}

pub spec fn Pieces.points_along(self, chain: [Size], lines: [Line]) -> [Point] {
  chain.flat_map(piece => @points_of(piece, lines))
}

pub proof fn line_is_at_its_level(pieces: Pieces, line: Size) {
  require pieces.is_valid(), line < pieces.paths.lines.size

  claim identical(
    pieces.mesh.grid.levels.values.get(pieces.level_of(line)),
    some(pieces.paths.lines[line].level),
  )
}

// Each span has its own piece that leads into it, in its own band.
pub proof fn span_has_a_piece(pieces: Pieces, span: RimSpan) {
  require pieces.is_valid(), pieces.has(span)

  spec piece = pieces.into(span)
  spec edge = pieces.mesh.rim[span.rim].edge
  spec rise = if edge.from < edge.to { 1 } else { -1 }
  claim 0 <= piece < pieces.count() and (piece < pieces.mesh.rim.size) == (span.passed == 0)
  claim pieces.span_after(piece) == span
  claim pieces.band(piece)
    == if edge.from < edge.to { edge.from + span.passed } else { edge.from - span.passed }
  claim if span.passed > 0 {
    pieces.span_after(pieces.other_side(piece)) is not none
      and pieces.band(pieces.other_side(piece)) == pieces.band(piece) - rise
  }

  Pieces { mesh, paths } = pieces
  if span.passed > 0 {
    side = mesh.rim[span.rim].cell_side()
    rim_laws.rim_edge_is_right(mesh, span.rim)
    rim_laws.rim_matches_the_data(mesh, side)
    level = if edge.from < edge.to { edge.from + span.passed - 1 } else { edge.from - span.passed }

    site = Site { entry: if edge.from < edge.to { side.across() } else { side }, level }
    at = edge.index_of(level)
    prove edge.has(side, site) and mesh.indexes.get(site) == at
    crossings_match_the_data(mesh, site)
    links_out(mesh, at)
    links_in(mesh, at)
    crossing_has_a_line(pieces, at)
    if paths.line_indexes[at] is some(line) { line_has_ends(pieces, line) }
  }
}

// A crossing with no link out ends its line, and one with no link in starts an open one.
proof fn crossing_has_a_line(pieces: Pieces, at: Size) {
  require pieces.is_valid(), at < pieces.mesh.crossings.size

  spec (mesh, paths) = (pieces.mesh, pieces.paths)
  claim paths.line_indexes.size == mesh.crossings.size and paths.routes.size == paths.lines.size
  claim paths.line_indexes[at] is some(line)
    and line < paths.lines.size
    and pieces.level_of(line) == mesh.crossings[at].level
    and (mesh.crossings[at].next is not none or paths.routes[line].last() == at)
    and (mesh.has_previous(at) or paths.routes[line].first() == at)
}

// An open line starts on a rim edge that falls through its level, and ends on one that rises.
proof fn line_has_ends(pieces: Pieces, line: Size) {
  require pieces.is_valid(), line < pieces.paths.lines.size

  spec (mesh, paths) = (pieces.mesh, pieces.paths)
  spec route = paths.routes[line]
  spec (first, last) = (route[0], route[route.size - 1])
  claim line < paths.routes.size and route.size > 0
  claim first < mesh.crossings.size and last < mesh.crossings.size
  claim paths.line_indexes.get(first) == some(some(line))
    and paths.line_indexes.get(last) == some(some(line))
  claim mesh.has_previous(first) == (mesh.crossings[last].next is not none)
  claim if mesh.crossings[last].next is none {
    mesh.rim_indexes.get(mesh.crossings[first].site.entry) is some(i)
      and i < mesh.rim.size
      and mesh.rim[i].edge.to <= mesh.crossings[first].level < mesh.rim[i].edge.from
      and mesh.rim[i].edge.index_of(mesh.crossings[first].level) == first
  }

  claim if mesh.crossings[last].next is none {
    mesh.rim_indexes.get(mesh.crossings[last].site.entry.across()) is some(i)
      and i < mesh.rim.size
      and mesh.rim[i].edge.from <= mesh.crossings[last].level < mesh.rim[i].edge.to
      and mesh.rim[i].edge.index_of(mesh.crossings[last].level) == last
  }

  links_in(mesh, first)
  rim_laws.loose_ends_are_on_the_rim(mesh, first)
  rim_laws.loose_ends_are_on_the_rim(mesh, last)
}

pub proof fn piece_has_a_span(pieces: Pieces, piece: Int) {
  require pieces.is_valid(), 0 <= piece < pieces.count()

  claim if pieces.span_after(piece) is some(span) {
    pieces.has(span) and pieces.into(span) == piece
  }

  if piece >= pieces.mesh.rim.size { line_has_ends(pieces, (piece - pieces.mesh.rim.size) / 2) }
}

// A piece leads to one in the same band, and only a side of a closed line is reached from no
// span.
pub proof fn next_keeps_the_band(pieces: Pieces, piece: Int) {
  require pieces.is_valid(), 0 <= piece < pieces.count()

  spec next = pieces.next(piece)
  claim 0 <= next < pieces.count() and pieces.band(next) == pieces.band(piece)
  claim (pieces.span_after(next) is none) == (pieces.span_after(piece) is none)

  piece_has_a_span(pieces, piece)
  if pieces.span_after(piece) is some(span) {
    span_has_a_piece(pieces, span)
    if span.passed < pieces.crossings_on(span.rim) {
      span_has_a_piece(pieces, RimSpan { rim: span.rim, passed: span.passed + 1 })
    } else {
      rim_laws.rim_is_loops(pieces.mesh, span.rim, span.rim)

      // The next rim edge is one of these three.
      rim_laws.ways_on_keep_the_band(pieces.mesh, span.rim, rim_laws.left_turn)
      rim_laws.ways_on_keep_the_band(pieces.mesh, span.rim, rim_laws.no_turn)
      rim_laws.ways_on_keep_the_band(pieces.mesh, span.rim, rim_laws.right_turn)
    }
  }
}

pub proof fn pieces_never_merge(pieces: Pieces, a: Int, b: Int) {
  require pieces.is_valid(), 0 <= a < pieces.count(), 0 <= b < pieces.count()

  claim if pieces.next(a) == pieces.next(b) { a == b }

  next_keeps_the_band(pieces, a)
  next_keeps_the_band(pieces, b)
  piece_has_a_span(pieces, a)
  piece_has_a_span(pieces, b)
  if pieces.span_after(a) is some(one) and pieces.span_after(b) is some(other) {
    rim_laws.rim_is_loops(pieces.mesh, one.rim, other.rim)
    if one.passed < pieces.crossings_on(one.rim) {
      span_has_a_piece(pieces, RimSpan { rim: one.rim, passed: one.passed + 1 })
    }

    if other.passed < pieces.crossings_on(other.rim) {
      span_has_a_piece(pieces, RimSpan { rim: other.rim, passed: other.passed + 1 })
    }
  }
}
