// Names for the parts of a grid, and where its contours should go. Only claims use these.

import ./cell { Cell, Side, center_value }
import ./levels { Levels }
import ./shapes { Point }
import ./spacing { is_near, units_per_cell }

// A sample, or the cell that has it as its least corner.
pub spec data Place { x: Int, y: Int }

// Corners and sides are numbered as in cell.stet.
pub spec fn Place.corner(self, number: Side) -> Place {
  Place { x: @x + Int(number == 1 or number == 2), y: @y + Int(number >= 2) }
}

// The sweep goes row by row.
pub spec fn Place.is_before(self, other: Place) -> Bool {
  @y < other.y or (@y == other.y and @x < other.x)
}

pub spec data CellSide { cell: Place, side: Side }

// The same edge, as a side of the neighbouring cell.
pub spec fn CellSide.across(self) -> CellSide {
  match @side {
    0 => CellSide { cell: Place { x: @cell.x, y: @cell.y - 1 }, side: 2 }
    1 => CellSide { cell: Place { x: @cell.x + 1, y: @cell.y }, side: 3 }
    2 => CellSide { cell: Place { x: @cell.x, y: @cell.y + 1 }, side: 0 }
    else => CellSide { cell: Place { x: @cell.x - 1, y: @cell.y }, side: 1 }
  }
}

// Where a level's contour crosses an edge. It's named by the cell that it leads into, which may be
// missing.
pub spec data Site { entry: CellSide, level: Size }

// Whether a point is some units along a side, from the corner where that starts.
pub spec fn CellSide.has_point(self, point: Point, along: Int) -> Bool {
  start = @cell.corner(@side)
  (x, y) = match @side {
    0 => (along, 0)
    1 => (0, along)
    2 => (-along, 0)
    else => (0, -along)
  }

  is_at_unit(point.x, start.x * units_per_cell + x)
    and is_at_unit(point.y, start.y * units_per_cell + y)
}

spec fn is_at_unit(coordinate: F64, unit: Int) -> Bool {
  Int.min_value() <= unit <= Int.max_value()
    and identical(coordinate, F64(unit) / F64(units_per_cell))
}

// Whether a point is on a site's edge, at a unit that's strictly between the two samples.
pub spec fn Site.holds(self, point: Point) -> Bool {
  opaque

  any along in 1..units_per_cell { @entry.has_point(point, along) }
}

// The known samples.
pub spec data Grid { samples: SpecMap<Place, F64>, levels: Levels }

pub spec fn Grid.has_levels(self, given: [F64]) -> Bool {
  given.all(level => @levels.values.has(level)) and @levels.values.all(level => given.has(level))
}

// Whether the grid has just what a sample function gives.
pub spec fn Grid.has_samples<E>(
  self,
  width: Int,
  height: Int,
  sample: fn(Int, Int) -> F64? fails E,
) -> Bool {
  (every place, _ in @samples { 0 <= place.x < width and 0 <= place.y < height })
    and every x: Size {
      every y: Size {
        if x < width and y < height {
          sample(x, y) succeeds and identical(@samples.get(Place { x, y }), sample(x, y))
        }
      }
    }
}

// A cell is known if all its corners are.
pub spec fn Grid.cell(self, place: Place) -> Cell? {
  opaque
  a = try @samples.get(place.corner(0))
  b = try @samples.get(place.corner(1))
  c = try @samples.get(place.corner(2))
  d = try @samples.get(place.corner(3))
  Cell {
    corners: [@levels.band_of(a), @levels.band_of(b), @levels.band_of(c), @levels.band_of(d)],
    center: @levels.band_of(center_value([a, b, c, d])),
  }
}

pub spec fn Grid.has_cell(self, place: Place) -> Bool {
  @samples.has(place.corner(0))
    and @samples.has(place.corner(1))
    and @samples.has(place.corner(2))
    and @samples.has(place.corner(3))
}

// Whether a contour should pass through a site: it's on a side of a known cell, the sample on its
// left is at or above its level, and the one on its right is below.
pub spec fn Grid.is_crossed(self, site: Site) -> Bool {
  CellSide { cell, side } = site.entry
  (@has_cell(cell) or @has_cell(site.entry.across().cell))
    and @levels.values.get(site.level) is some(level)
    and @samples.get(cell.corner(side)) is some(left)
    and @samples.get(cell.corner((side + 1) % 4)) is some(right)
    and level <= left
    and not (level <= right)
}

// Whether a point is `position` units from the lower sample of a site's edge, and that's where
// interpolation puts the site's level, give or take a unit for each level that crosses the edge.
pub spec fn Grid.interpolates(self, site: Site, point: Point, position: Int) -> Bool {
  CellSide { cell, side } = site.entry
  site.entry.has_point(point, units_per_cell - position)
    and @levels.values.get(site.level) is some(level)
    and @samples.get(cell.corner(side)) is some(high)
    and @samples.get(cell.corner((side + 1) % 4)) is some(low)
    and is_near(position, level, low, high, @levels.band_of(high) - @levels.band_of(low))
}

// Whether a contour goes from one site across a known cell to another.
pub spec fn Grid.leads(self, from: Site, to: Site) -> Bool {
  @cell(from.entry.cell) is some(cell)
    and cell.falls(from.entry.side, from.level)
    and to == from.after(cell)
}

// Where a contour that has come into a cell goes out of it.
pub spec fn Site.after(self, cell: Cell) -> Site {
  require cell.falls(@entry.side, @level)

  Site {
    entry: CellSide { cell: @entry.cell, side: cell.exit(@entry.side, @level) }.across(),
    level: @level,
  }
}

// Two known cells have the same bands at the corners that they share.
pub proof fn neighbours_agree(grid: Grid, place: Place) {
  claim if grid.cell(place) is some(cell)
      and grid.cell(Place { x: place.x, y: place.y - 1 }) is some(below) {
    cell.corners[0] == below.corners[3] and cell.corners[1] == below.corners[2]
  }

  claim if grid.cell(place) is some(cell)
      and grid.cell(Place { x: place.x - 1, y: place.y }) is some(beside) {
    cell.corners[0] == beside.corners[1] and cell.corners[3] == beside.corners[2]
  }
}

// The bands of a known cell's corners say which of its sites are crossed.
pub proof fn cells_show_crossings(grid: Grid, site: Site) {
  spec (ahead, behind) = (site.entry, site.entry.across())
  claim (grid.cell(ahead.cell) is not none) == grid.has_cell(ahead.cell)
  claim (grid.cell(behind.cell) is not none) == grid.has_cell(behind.cell)
  claim if grid.cell(ahead.cell) is some(cell) {
    cell.falls(ahead.side, site.level) == grid.is_crossed(site)
  }

  claim if grid.cell(behind.cell) is some(cell) {
    cell.rises(behind.side, site.level) == grid.is_crossed(site)
  }
}

pub proof fn contours_never_merge(grid: Grid, a: Site, b: Site, to: Site) {
  claim if grid.leads(a, to) and grid.leads(b, to) { a == b }
}

// The site by which a contour came into the cell behind this one.
pub spec fn Grid.site_before(self, site: Site) -> Site {
  opaque

  place = site.entry.across().cell
  for side in 0..4 {
    from = Site { entry: CellSide { cell: place, side }, level: site.level }
    if @leads(from, site) { return from }
  }

  site
}

pub proof fn contours_come_from_somewhere(grid: Grid, site: Site) {
  require grid.is_crossed(site), grid.has_cell(site.entry.across().cell)

  claim grid.leads(grid.site_before(site), site) and grid.is_crossed(grid.site_before(site))

  behind = site.entry.across()
  if grid.cell(behind.cell) is some(known) {
    cell.each_exit_has_one_entry(known, behind.side, site.level)
  }
}
