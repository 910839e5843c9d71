// Names for the parts of a grid, and where its contours should go. Only claims use these.

import ./cell { Cell, Side, center_value }
import ./levels { Levels }

// A sample, or the cell that has it as its least corner.
pub spec data Place { x: Int, y: Int }

// Corners and sides are numbered as in cell.stet.
pub spec fn Place.corner(self, number: Side) -> Place {
  Place { x: @x + Int(number == 1 or number == 2), y: @y + Int(number >= 2) }
}

// The sweep goes row by row.
pub spec fn Place.is_before(self, other: Place) -> Bool {
  @y < other.y or (@y == other.y and @x < other.x)
}

pub spec data CellSide { cell: Place, side: Side }

// The same edge, as a side of the neighbouring cell.
pub spec fn CellSide.across(self) -> CellSide {
  match @side {
    0 => CellSide { cell: Place { x: @cell.x, y: @cell.y - 1 }, side: 2 }
    1 => CellSide { cell: Place { x: @cell.x + 1, y: @cell.y }, side: 3 }
    2 => CellSide { cell: Place { x: @cell.x, y: @cell.y + 1 }, side: 0 }
    else => CellSide { cell: Place { x: @cell.x - 1, y: @cell.y }, side: 1 }
  }
}

// Where a level's contour crosses an edge. It's named by the cell that it leads into, which may be
// missing.
pub spec data Site { entry: CellSide, level: Size }

// The known samples.
pub spec data Grid { samples: SpecMap<Place, F64>, levels: Levels }

// A cell is known if all its corners are.
pub spec fn Grid.cell(self, place: Place) -> Cell? {
  opaque
  a = try @samples.get(place.corner(0))
  b = try @samples.get(place.corner(1))
  c = try @samples.get(place.corner(2))
  d = try @samples.get(place.corner(3))
  Cell {
    corners: [@levels.band_of(a), @levels.band_of(b), @levels.band_of(c), @levels.band_of(d)],
    center: @levels.band_of(center_value([a, b, c, d])),
  }
}

// Where a contour that has come into a cell goes out of it.
pub spec fn Site.after(self, cell: Cell) -> Site {
  require cell.falls(@entry.side, @level)

  Site {
    entry: CellSide { cell: @entry.cell, side: cell.exit(@entry.side, @level) }.across(),
    level: @level,
  }
}

// Two known cells have the same bands at the corners that they share.
pub proof fn neighbours_agree(grid: Grid, place: Place) {
  claim if grid.cell(place) is some(cell)
      and grid.cell(Place { x: place.x, y: place.y - 1 }) is some(below) {
    cell.corners[0] == below.corners[3] and cell.corners[1] == below.corners[2]
  }

  claim if grid.cell(place) is some(cell)
      and grid.cell(Place { x: place.x - 1, y: place.y }) is some(beside) {
    cell.corners[0] == beside.corners[1] and cell.corners[3] == beside.corners[2]
  }
}
