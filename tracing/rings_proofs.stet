// What holds of rings while their pieces are linked and numbered, and afterward.

part of rings

pub spec fn Rings.pieces(self) -> Pieces { Pieces { mesh: @mesh, paths: @paths } }

// Each piece leads to one of the same band, and no two lead to the same one.
spec fn are_paired(next: [Piece], pieces: Pieces) -> Bool {
  next.size == pieces.count()
    and (every piece, to in next { to < next.size and pieces.band(to) == pieces.band(piece) })
    and next.all_distinct(to => to)
}

// Whether the pieces have been linked up to some span of the rim.
spec fn are_linked_up_to(next: [Piece], pieces: Pieces, end: RimSpan) -> Bool {
  next.size == pieces.count() and every piece, to in next {
    is_done = pieces.span_after(piece) is some(span)
      and (span.rim < end.rim or (span.rim == end.rim and span.passed < end.passed))
    to == if is_done { pieces.next(piece) } else { piece }
  }
}

proof fn one_more_link(next: [Piece], pieces: Pieces, span: RimSpan, piece: Piece, to: Piece) {
  require pieces.is_valid(), pieces.has(span), are_linked_up_to(next, pieces, span)
  require piece == pieces.into(span), to == pieces.out_of(span)

  spec after = if span.passed < pieces.crossings_on(span.rim) {
    RimSpan { rim: span.rim, passed: span.passed + 1 }
  } else {
    RimSpan { rim: span.rim + 1, passed: 0 }
  }

  claim piece < next.size and are_linked_up_to(next.with_item_at(piece, to), pieces, after)

  span_has_a_piece(pieces, span)
  prove every other in 0..next.size {
    if pieces.span_after(other) is some(found) { pieces.has(found) and pieces.into(found) == other }
  } by {
    piece_has_a_span(pieces, other)
  }
}

proof fn links_pair_the_pieces(next: [Piece], pieces: Pieces) {
  require pieces.is_valid(),
    are_linked_up_to(next, pieces, RimSpan { rim: pieces.mesh.rim.size, passed: 0 })

  claim are_paired(next, pieces)
  claim every piece, to in next { to == pieces.next(piece) }

  prove every piece, to in next { to < next.size and pieces.band(to) == pieces.band(piece) } by {
    next_keeps_the_band(pieces, piece)
  }

  prove every a in 0..next.size {
    every b in 0..a { next[a] != next[b] }
  } by {
    pieces_never_merge(pieces, a, b)
  }
}

// The pinch at the end of a rim edge, if there's one.
spec fn is_pinch_of(pinch: Pinch, pieces: Pieces, index: Int) -> Bool {
  0 <= index < pieces.mesh.rim.size
    and is_pinch(pieces.mesh, index)
    and pinch.last == pieces.into(RimSpan { rim: index, passed: pieces.crossings_on(index) })
    and way_on(pieces.mesh, index, right_turn) == pinch.other_way
}

// Whether `pinches` has those of the rim edges up to `end`, whose indexes are in `edges`.
spec fn are_pinches(pinches: [Pinch], edges: [Size], pieces: Pieces, end: Int) -> Bool {
  pinches.size == edges.size
    and (every i, pinch in pinches { is_pinch_of(pinch, pieces, edges[i]) })
    and every index in 0..end {
      if is_pinch(pieces.mesh, index) {
        any edge in edges { edge == index }
      }
    }
}

// Each pinch has a partner that it can trade ways with.
spec fn can_trade(pinches: [Pinch], next: [Piece], pieces: Pieces) -> Bool {
  (every pinch in pinches { pinch.last < next.size and pinch.other_way < next.size })
    and (every pinch in pinches { pieces.band(pinch.other_way) == pieces.band(pinch.last) })
    and (every pinch in pinches {
      any partner in pinches { are_partners(pinch, partner, next) }
    })
    and every a in pinches {
      every b in pinches {
        if a.last == b.last { a.other_way == b.other_way }
      }
    }
}

spec fn are_partners(a: Pinch, b: Pinch, next: [Piece]) -> Bool {
  next.get(a.last) == b.other_way and next.get(b.last) == a.other_way
}

proof fn pinches_can_trade(pinches: [Pinch], edges: [Size], next: [Piece], pieces: Pieces) {
  require pieces.is_valid(), are_pinches(pinches, edges, pieces, pieces.mesh.rim.size)
  require next.size == pieces.count(), every piece, to in next { to == pieces.next(piece) }

  claim can_trade(pinches, next, pieces)

  prove every i, pinch in pinches {
    pinch.last < next.size
      and pinch.other_way < next.size
      and pieces.span_after(pinch.last)
        == RimSpan { rim: edges[i], passed: pieces.crossings_on(edges[i]) }
      and way_on(pieces.mesh, edges[i], left_turn) == next[pinch.last]
      and pieces.band(pinch.other_way) == pieces.band(pinch.last)
  } by {
    span_has_a_piece(pieces, RimSpan { rim: edges[i], passed: pieces.crossings_on(edges[i]) })
    ways_on_keep_the_band(pieces.mesh, edges[i], right_turn)
  }

  prove every i, pinch in pinches {
    any partner in pinches { are_partners(pinch, partner, next) }
  } by {
    pinches_come_in_pairs(pieces.mesh, edges[i])
  }
}

// Whether just these pinches have turned right, if their two ways were on one ring.
spec fn have_traded(pinches: [Pinch], before: [Piece], after: [Piece], ring_of: [Size]) -> Bool {
  after.size == before.size
    and (every pinch in pinches {
      if is_on_one_ring(pinch, ring_of) { after.get(pinch.last) == pinch.other_way }
    })
    and every piece, to in after {
      to == before[piece]
        or any pinch in pinches { pinch.last == piece and is_on_one_ring(pinch, ring_of) }
    }
}

spec fn is_on_one_ring(pinch: Pinch, ring_of: [Size]) -> Bool {
  ring_of.get(pinch.last) == ring_of.get(pinch.other_way)
}

// Both partners turn or neither does, since their ways are on the same two rings.
proof fn trading_keeps_the_pairs(
  pinches: [Pinch],
  before: [Piece],
  after: [Piece],
  ring_of: [Size],
  pieces: Pieces,
) {
  require are_paired(before, pieces),
    can_trade(pinches, before, pieces),
    have_traded(pinches, before, after, ring_of)
  require ring_of.size == before.size, every piece, to in before { ring_of[to] == ring_of[piece] }

  claim are_paired(after, pieces)
}

// Whether some pieces follow one another in this order, and none comes twice.
spec fn is_chain(cycle: [Piece], next: [Piece]) -> Bool {
  (every piece in cycle { piece < next.size })
    and (every k in 1..cycle.size { next[cycle[k - 1]] == cycle[k] })
    and cycle.all_distinct(piece => piece)
}

spec fn is_cycle(cycle: [Piece], start: Piece, next: [Piece]) -> Bool {
  cycle.size > 0
    and is_chain(cycle, next)
    and cycle[0] == start
    and next[cycle[cycle.size - 1]] == start
}

// Every piece is on exactly one ring, once, and all of a ring's pieces bound the same band.
pub spec fn Rings.is_valid(self) -> Bool {
  opaque

  are_paired(@next, @pieces())
    and @ring_of.size == @next.size
    and @cycles.size == @starts.size
    and (every ring, cycle in @cycles { is_cycle(cycle, @starts[ring], @next) })
    and (every ring, cycle in @cycles {
      every piece in cycle { piece < @ring_of.size and @ring_of[piece] == ring }
    })
    and (every piece, ring in @ring_of { ring < @cycles.size and @cycles[ring].has(piece) })
    and every piece, to in @next { @ring_of[to] == @ring_of[piece] }
}

spec fn rim_index_at(mesh: Mesh, key: (Int, Int, Int)) -> Size? {
  (x, y, side) = key
  if 0 <= side < 4 { mesh.rim_indexes.get(side_from(Place { x, y }, side)) } else { none }
}

pub spec fn Rings.is_in_band(self, ring: Int, band: Int) -> Bool {
  @cycles.get(ring) is some(cycle) and cycle.size > 0 and @pieces().band(cycle[0]) == band
}

pub spec fn Rings.lacks_points(self, ring: Int, lines: [Line]) -> Bool {
  @starts.get(ring) is some(piece)
    and piece >= @mesh.rim.size
    and lines.get((piece - @mesh.rim.size) / 2) is some(line)
    and line.points.is_empty()
}

// Whether these are the points of a ring's pieces, with the first repeated if it has to be.
pub spec fn Rings.has_points(self, ring: Int, lines: [Line], points: [Point]) -> Bool {
  opaque

  joined = @pieces().points_along(@cycles.get(ring) else [], lines)
  if joined.last() == joined.first() {
    identical(points, joined)
  } else {
    identical(points, joined + [joined[0]])
  }
}

pub proof fn ring_keeps_its_band(rings: Rings, ring: Size) {
  require rings.is_valid(), ring < rings.starts.size

  claim rings.cycles.get(ring) is some(cycle)
    and cycle.first() == rings.starts[ring]
    and rings.starts[ring] < rings.pieces().count()
  claim every piece in rings.cycles[ring] {
    rings.pieces().band(piece) == rings.pieces().band(rings.starts[ring])
  }
}
