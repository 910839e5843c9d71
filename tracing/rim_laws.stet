// How the edges of the rim follow one another. Only claims use this.

import ./cell { Side }
import ./mesh {
  Mesh, are_covered, crossings_match_the_data, edge_at, is_between_cells, is_rim_indexed, links_out,
}
import ./sites_laws { CellSide, Grid, Place, Site }

// Each is the number of quarter turns counterclockwise.
pub const left_turn = 1
pub const no_turn = 0
pub const right_turn = 3

pub spec fn side_from(start: Place, side: Side) -> CellSide {
  CellSide {
    cell: Place { x: start.x - Int(side == 1 or side == 2), y: start.y - Int(side >= 2) },
    side,
  }
}

pub spec fn end_corner(side: CellSide) -> Place { side.cell.corner((side.side + 1) % 4) }

// The rim edge, if any, that starts where this one ends, and turns by this much.
pub spec fn way_on(mesh: Mesh, index: Int, turn: Side) -> Size? {
  side = (try mesh.rim.get(index)).cell_side()
  mesh.rim_indexes.get(side_from(end_corner(side), (side.side + turn) % 4))
}

pub spec fn next_edge(mesh: Mesh, index: Int) -> Size? {
  way_on(mesh, index, left_turn)
    else way_on(mesh, index, no_turn)
    else way_on(mesh, index, right_turn)
}

pub spec fn is_pinch(mesh: Mesh, index: Int) -> Bool {
  way_on(mesh, index, left_turn) is not none and way_on(mesh, index, right_turn) is not none
}

// The rim edge, if any, that comes to the same corner from the opposite direction.
pub spec fn facing_edge(mesh: Mesh, index: Int) -> Size? {
  side = (try mesh.rim.get(index)).cell_side()
  mesh.rim_indexes.get(side_from(end_corner(side), side.side).across())
}

// The rim has just the sides with a known cell inside and none outside, each once.
pub proof fn rim_matches_the_data(mesh: Mesh, side: CellSide) {
  require mesh.is_valid()

  claim mesh.rim_indexes.has(side)
    == (mesh.grid.has_cell(side.cell) and not mesh.grid.has_cell(side.across().cell))
  claim if mesh.rim_indexes.get(side) is some(i) {
    i < mesh.rim.size and mesh.rim[i].cell_side() == side
  }
}

// A rim edge has the bands of the samples at its ends, and the crossings between them.
pub proof fn rim_edge_is_right(mesh: Mesh, index: Size) {
  require mesh.is_valid(), index < mesh.rim.size

  spec (side, edge) = (mesh.rim[index].cell_side(), mesh.rim[index].edge)
  claim mesh.rim_indexes.get(side) == index and edge.is_indexed(side, mesh.indexes)
  claim band_at(mesh.grid, side.cell.corner(side.side)) == edge.from
  claim band_at(mesh.grid, end_corner(side)) == edge.to

  prove is_rim_indexed(mesh.rim, mesh.rim_indexes, mesh.cells)
    and are_covered(mesh.cells, mesh.indexes)
  prove mesh.cells.get(side.cell)?.cell == mesh.grid.cell(side.cell)
}

spec fn band_at(grid: Grid, place: Place) -> Size? {
  grid.levels.band_of(try grid.samples.get(place))
}

// Any way on starts in the band that the edge ended in.
pub proof fn ways_on_keep_the_band(mesh: Mesh, index: Size, turn: Side) {
  require mesh.is_valid(), index < mesh.rim.size

  claim if way_on(mesh, index, turn) is some(next) {
    next < mesh.rim.size and mesh.rim[next].edge.from == mesh.rim[index].edge.to
  }

  rim_edge_is_right(mesh, index)
  if way_on(mesh, index, turn) is some(next) { rim_edge_is_right(mesh, next) }
}

// Which edges go on from a corner depends on the two cells beyond it.
proof fn ways_on(mesh: Mesh, index: Size) {
  require mesh.is_valid(), index < mesh.rim.size

  spec side = mesh.rim[index].cell_side()
  spec ahead = side_from(end_corner(side), side.side)
  spec (has_left, has_right) =
    (mesh.grid.has_cell(ahead.cell), mesh.grid.has_cell(ahead.across().cell))
  claim mesh.rim_indexes.get(side) == index
  claim mesh.grid.has_cell(side.cell) and not mesh.grid.has_cell(side.across().cell)
  claim (way_on(mesh, index, left_turn) is not none) == not has_left
  claim (way_on(mesh, index, no_turn) is not none) == (has_left and not has_right)
  claim (way_on(mesh, index, right_turn) is not none) == has_right

  // Whether a side is on the rim comes down to which of its two cells are known.
  rim_matches_the_data(mesh, side)
  rim_matches_the_data(mesh, ahead)
  rim_matches_the_data(mesh, side_from(end_corner(side), (side.side + right_turn) % 4))
}

// Each edge leads to another, and no two lead to the same one.
pub proof fn rim_is_loops(mesh: Mesh, a: Size, b: Size) {
  require mesh.is_valid(), a < mesh.rim.size, b < mesh.rim.size

  claim next_edge(mesh, a) is some(next) and next < mesh.rim.size
  claim if next_edge(mesh, a) == next_edge(mesh, b) { a == b }

  ways_on(mesh, a)
  ways_on(mesh, b)
  prove every side, i in mesh.rim_indexes { i < mesh.rim.size and mesh.rim[i].cell_side() == side }
}

// Two edges come to a pinch, and the left turn of each is the right turn of the other.
pub proof fn pinches_come_in_pairs(mesh: Mesh, index: Size) {
  require mesh.is_valid(), index < mesh.rim.size, is_pinch(mesh, index)

  claim facing_edge(mesh, index) is some(other)
    and other < mesh.rim.size
    and way_on(mesh, other, left_turn) == way_on(mesh, index, right_turn)
    and way_on(mesh, other, right_turn) == way_on(mesh, index, left_turn)

  ways_on(mesh, index)
  side = mesh.rim[index].cell_side()
  rim_matches_the_data(mesh, side_from(end_corner(side), side.side).across())
}

// A crossing with no known cell on one side is one of a rim edge's.
pub proof fn loose_ends_are_on_the_rim(mesh: Mesh, at: Size) {
  require mesh.is_valid(), at < mesh.crossings.size

  spec (entry, level) = (mesh.crossings[at].site.entry, mesh.crossings[at].site.level)
  claim level == mesh.crossings[at].level
  claim if not mesh.grid.has_cell(entry.across().cell) {
    mesh.rim_indexes.get(entry) is some(i)
      and i < mesh.rim.size
      and mesh.rim[i].edge.to <= level < mesh.rim[i].edge.from
      and mesh.rim[i].edge.index_of(level) == at
  }

  claim if not mesh.grid.has_cell(entry.cell) {
    mesh.rim_indexes.get(entry.across()) is some(i)
      and i < mesh.rim.size
      and mesh.rim[i].edge.from <= level < mesh.rim[i].edge.to
      and mesh.rim[i].edge.index_of(level) == at
  }

  site = mesh.crossings[at].site
  links_out(mesh, at)
  crossings_match_the_data(mesh, site)
  prove is_rim_indexed(mesh.rim, mesh.rim_indexes, mesh.cells)
    and are_covered(mesh.cells, mesh.indexes)
}
