// What holds of a mesh while the sweep builds it, and once it has finished.

part of mesh

// A cell that has been added, with its four edges.
pub spec data Added { cell: Cell, sides: [Edge; 4] }

// Each crossing is at its site, and no two have the same one.
pub spec fn are_indexed(crossings: [Crossing], indexes: SpecMap<Site, Size>) -> Bool {
  opaque

  (every i, crossing in crossings {
    indexes.get(crossing.site) == i
      and crossing.level == crossing.site.level
      and crossing.site.holds(crossing.point)
  }) and every site, i in indexes { i < crossings.size and crossings[i].site == site }
}

pub spec fn Edge.spans(self, level: Int) -> Bool { min(@from, @to) <= level < max(@from, @to) }

// Whether a site is one of an edge's crossings, if that edge is this side of a cell.
pub spec fn Edge.has(self, side: CellSide, site: Site) -> Bool {
  @spans(site.level) and site.entry == if @to < @from { side } else { side.across() }
}

pub spec fn Edge.index_of(self, level: Int) -> Int { @first + level - min(@from, @to) }

// Whether `Edge.crossing` finds the right crossings.
pub spec fn Edge.is_indexed(self, side: CellSide, indexes: SpecMap<Site, Size>) -> Bool {
  every site: Site {
    if @has(side, site) { indexes.get(site) == @index_of(site.level) }
  }
}

spec fn is_unused(side: CellSide, indexes: SpecMap<Site, Size>) -> Bool {
  every site, _ in indexes { site.entry != side and site.entry != side.across() }
}

pub spec fn edge_at(cells: SpecMap<Place, Added>, side: CellSide) -> Edge? {
  if cells.get(side.cell) is some(added) { added.sides[side.side] } else { none }
}

// Each edge has the bands of the corners at its ends.
spec fn Added.is_whole(self) -> Bool {
  @sides[0].from == @cell.corners[0]
    and @sides[0].to == @cell.corners[1]
    and @sides[1].from == @cell.corners[1]
    and @sides[1].to == @cell.corners[2]
    and @sides[2].from == @cell.corners[2]
    and @sides[2].to == @cell.corners[3]
    and @sides[3].from == @cell.corners[3]
    and @sides[3].to == @cell.corners[0]
}

// Each side of each cell has its crossings, and there are no others.
pub spec fn are_covered(cells: SpecMap<Place, Added>, indexes: SpecMap<Site, Size>) -> Bool {
  opaque

  (every _, added in cells { added.is_whole() })
    and (every side: CellSide {
      if edge_at(cells, side) is some(edge) { edge.is_indexed(side, indexes) }
    })
    and every site, _ in indexes { is_between_cells(site, cells) }
}

// A site has a cell on one side at least. Its level falls on the way in, and rises on the way out.
pub spec fn is_between_cells(site: Site, cells: SpecMap<Place, Added>) -> Bool {
  (ahead, behind) = (edge_at(cells, site.entry), edge_at(cells, site.entry.across()))
  (ahead is not none or behind is not none)
    and (if ahead is some(edge) { edge.to <= site.level < edge.from })
    and (if behind is some(edge) { edge.from <= site.level < edge.to })
}

// A crossing leads to where its contour leaves the cell ahead, or nowhere if that hasn't been
// added.
pub spec fn is_linked(
  crossing: Crossing,
  cells: SpecMap<Place, Added>,
  indexes: SpecMap<Site, Size>,
) -> Bool {
  site = crossing.site
  added = cells.get(site.entry.cell) else return crossing.next is none
  added.cell.falls(site.entry.side, site.level)
    and crossing.next is not none
    and crossing.next == indexes.get(site.after(added.cell))
}

pub spec fn are_linked(
  crossings: [Crossing],
  cells: SpecMap<Place, Added>,
  indexes: SpecMap<Site, Size>,
) -> Bool {
  opaque

  every crossing in crossings { is_linked(crossing, cells, indexes) }
}

// Each crossing is where its samples put it, and those on one edge are strictly in order of level.
pub spec fn are_interpolated(crossings: [Crossing], grid: Grid) -> Bool {
  opaque

  (every crossing in crossings {
    grid.interpolates(crossing.site, crossing.point, crossing.position)
  })
    and every a in crossings {
      every b in crossings {
        if a.site.entry == b.site.entry and a.site.level < b.site.level { a.position < b.position }
      }
    }
}

spec fn Corner.is_of(self, grid: Grid) -> Bool {
  identical(grid.samples.get(Place { x: @x, y: @y }), some(@value))
    and @band == grid.levels.band_of(@value)
}

// The side that runs from a sample to its neighbour.
spec fn side_between(from: Corner, to: Corner) -> CellSide {
  if from.x < to.x {
    return CellSide { cell: Place { x: from.x, y: from.y }, side: 0 }
  }

  if from.y < to.y {
    return CellSide { cell: Place { x: from.x - 1, y: from.y }, side: 1 }
  }

  if to.x < from.x {
    return CellSide { cell: Place { x: to.x, y: to.y - 1 }, side: 2 }
  }

  CellSide { cell: Place { x: to.x, y: to.y }, side: 3 }
}

spec fn are_neighbours(a: Corner, b: Corner) -> Bool { (a.x - b.x).abs() + (a.y - b.y).abs() == 1 }

spec fn are_corners(corners: [Corner; 4], place: Place) -> Bool {
  corners[0].x == place.x
    and corners[0].y == place.y
    and corners[1].x == place.x + 1
    and corners[1].y == place.y
    and corners[2].x == place.x + 1
    and corners[2].y == place.y + 1
    and corners[3].x == place.x
    and corners[3].y == place.y + 1
}

spec fn cell_of(corners: [Corner; 4], levels: Levels) -> Cell {
  [a, b, c, d] = corners
  Cell {
    corners: [a.band, b.band, c.band, d.band],
    center: levels.band_of(center_value([a.value, b.value, c.value, d.value])),
  }
}

// Whether a mesh has gained just the crossings of one edge, with no links yet.
spec fn Mesh.has_gained(self, before: Mesh, side: CellSide, edge: Edge) -> Bool {
  identical(self, Mesh { ..before, crossings: @crossings, indexes: @indexes })
    and @crossings.size >= before.crossings.size
    and (every i, crossing in @crossings {
      if i < before.crossings.size {
        identical(crossing, before.crossings[i])
      } else {
        crossing.next is none and edge.has(side, crossing.site)
      }
    })
    and every site: Site {
      if edge.has(side, site) {
        @indexes.get(site) == edge.index_of(site.level)
      } else {
        @indexes.get(site) == before.indexes.get(site)
      }
    }
}

// Whether just the crossings that lead into a cell have been linked, up to a side and a level.
spec fn are_linked_up_to(
  crossings: [Crossing],
  before: Mesh,
  place: Place,
  cell: Cell,
  side: Int,
  level: Int,
) -> Bool {
  crossings.size == before.crossings.size and every i, crossing in crossings {
    site = crossing.site
    is_done = site.entry.side < side or (site.entry.side == side and site.level < level)
    identical(crossing, Crossing { ..before.crossings[i], next: crossing.next })
      and if site.entry.cell == place and cell.falls(site.entry.side, site.level) and is_done {
        crossing.next is not none and crossing.next == before.indexes.get(site.after(cell))
      } else {
        crossing.next == before.crossings[i].next
      }
  }
}

pub spec fn RimEdge.cell_side(self) -> CellSide {
  CellSide {
    cell: Place { x: @x - Int(@side == 1 or @side == 2), y: @y - Int(@side >= 2) },
    side: @side,
  }
}

// No two rim edges are the same side of a cell.
pub spec fn is_rim_indexed(
  rim: [RimEdge],
  rim_indexes: SpecMap<CellSide, Size>,
  cells: SpecMap<Place, Added>,
) -> Bool {
  opaque

  (every i, item in rim {
    rim_indexes.get(item.cell_side()) == i and edge_at(cells, item.cell_side()) == item.edge
  }) and every side, i in rim_indexes { i < rim.size and rim[i].cell_side() == side }
}

// Whether a row of corners is the grid's row y.
spec fn is_row(row: [Corner?], y: Int, grid: Grid) -> Bool {
  every x, known in row {
    match known {
      none => not grid.samples.has(Place { x, y })
      some(corner) => corner.x == x
        and corner.y == y
        and corner.band == grid.levels.band_of(corner.value)
        and identical(grid.samples.get(Place { x, y }), some(corner.value))
    }
  }
}

proof fn corners_are_the_grids(lower: [Corner?], upper: [Corner?], place: Place, grid: Grid) {
  require 0 <= place.x < lower.size, lower.size == upper.size, lower.size <= 1 << 48
  require is_row(lower, place.y, grid), is_row(upper, place.y + 1, grid)
  require every known, _ in grid.samples { 0 <= known.x < lower.size }

  claim match known_corners(lower, upper, place.x) {
    none => grid.cell(place) is none
    some(corners) => are_corners(corners, place)
      and grid.cell(place) == cell_of(corners, grid.levels)
      and every corner in corners { corner.is_of(grid) }
  }
}

// Whether a mesh is right for the cells that come before one place.
spec fn Mesh.has_reached(self, next: Place) -> Bool {
  are_indexed(@crossings, @indexes)
    and are_covered(@cells, @indexes)
    and are_linked(@crossings, @cells, @indexes)
    and is_rim_indexed(@rim, @rim_indexes, @cells)
    and (every place: Place {
      @cells.get(place)?.cell == if place.is_before(next) { @grid.cell(place) } else { none }
    })
    and every side: CellSide {
      beyond = side.across().cell
      @rim_indexes.has(side)
        == (@cells.has(side.cell) and not @cells.has(beyond) and beyond.is_before(next))
    }
}

spec fn Sweep.has_reached(self, next: Place, last_right: Edge?) -> Bool {
  @mesh.has_reached(next)
    and last_right == edge_at(@mesh.cells, CellSide { cell: next, side: 3 }.across())
    and every x, top in @tops {
      top == edge_at(@mesh.cells, CellSide {
        cell: Place { x, y: if x < next.x { next.y } else { next.y - 1 } },
        side: 2,
      })
    }
}

// What a finished mesh is. It has the grid's known cells, a crossing wherever a level passes
// through a side of one, the links that `Cell.exit` gives, and each side that has no known cell
// beyond it.
pub spec fn Mesh.is_valid(self) -> Bool {
  opaque
  are_indexed(@crossings, @indexes)
    and are_covered(@cells, @indexes)
    and are_linked(@crossings, @cells, @indexes)
    and is_rim_indexed(@rim, @rim_indexes, @cells)
    and are_interpolated(@crossings, @grid)
    and (every place: Place { @cells.get(place)?.cell == @grid.cell(place) })
    and every side: CellSide {
      @rim_indexes.has(side) == (@cells.has(side.cell) and not @cells.has(side.across().cell))
    }
}

proof fn sweep_is_finished(mesh: Mesh, height: Int) {
  require mesh.has_reached(Place { x: 0, y: height }), are_interpolated(mesh.crossings, mesh.grid)
  require every place, _ in mesh.grid.samples { place.y < height }

  claim mesh.is_valid()
}
