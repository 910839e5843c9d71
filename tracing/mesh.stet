// Sweeps the grid, two rows at a time, to find each point where a contour crosses an edge and link
// it to the next. Each is computed once, and shared by the cells on both sides.

part mesh_laws, mesh_proofs

import ./cell { Cell, Side, center_value }
import ./levels { Levels }
import ./shapes { Point }
import ./sites_laws { CellSide, Grid, Place, Site }
import ./spacing

// `next` is the index of the contour's next crossing, or none if the known data ends here. For
// proofs, `position` is how many units the point is from its edge's lower sample.
pub data Crossing {
  point: Point,
  level: Size,
  next: Size? = none,
  site: ProofOnly<Site>,
  position: ProofOnly<Int>,
}

// A side of a known cell that has no known cell beyond it. It starts at (x, y), and has the cell on
// its left.
pub data RimEdge { x: Int, y: Int, side: Side, edge: Edge }

// What's met by a scan along each row of cells, from left to right and just inside their bottom
// sides. It enters and leaves the known data by the rim edges with these indexes.
pub type ScanEvent = enter(Size) | cross(Edge) | leave(Size)

pub data Mesh {
  crossings: List<Crossing> = [],
  rim: List<RimEdge> = [],
  scan: List<ScanEvent> = [],

  // For proofs: the samples and cells so far, and where each crossing and rim edge is in its list.
  grid: ProofOnly<Grid>,
  rim_indexes: ProofOnly<SpecMap<CellSide, Size>> = proof_only(SpecMap<CellSide, Size>()),
  cells: ProofOnly<SpecMap<Place, Added>> = proof_only(SpecMap<Place, Added>()),
  indexes: ProofOnly<SpecMap<Site, Size>> = proof_only(SpecMap<Site, Size>()),
}

// A known sample.
data Corner { x: Int, y: Int, value: F64, band: Size }

// The edge between two samples, with the band at each end. Its crossings are stored in order of
// level, starting at `first`.
pub data Edge { from: Size, to: Size, first: Size }

// Returns the index of the edge's crossing of a level.
pub fn Edge.crossing(self, level: Int) -> Size { @first + level - min(@from, @to) }

pub fn Edge.crossing_count(self) -> Size { (@to - @from).abs() }

// Returns the level that's met i-th on the way along the edge.
pub fn Edge.level_met(self, i: Size) -> Int {
  if @from < @to { @from + i } else { @from - 1 - i }
}

fn Edge.reversed(self) -> Edge { Edge { from: @to, to: @from, first: @first } }

type Sweep {
  levels: Levels,
  mesh: Mesh,

  // For each cell of the last row, its top side if it's known.
  tops: List<Edge?>,

  // This is scratch space for one edge.
  positions: List<Int> = [],
}

// Each sample has to be finite, or none. The claims on `sweep_grid` say what this returns.
pub fn Mesh.new<E>(
  width: Size,
  height: Size,
  levels: Levels,
  sample: fn(Int, Int) -> F64? fails E,
) -> Mesh fails E {
  // Passing a constant saves the loop from testing it at each sample.
  if width < 2 or height < 2 {
    sweep_grid(width, height, levels, sample, has_cells: false)
  } else {
    sweep_grid(width, height, levels, sample, has_cells: true)
  }
}

// With no cells, no row has to be kept. Each sample is still asked for, since that can fail.
inline fn sweep_grid<E>(
  width: Size,
  height: Size,
  levels: Levels,
  sample: fn(Int, Int) -> F64? fails E,
  has_cells: Bool,
) -> Mesh fails E {
  proved require has_cells == (width >= 2 and height >= 2)

  claim if succeeds { result.is_valid() and identical(result.grid.levels, levels) }
  claim if succeeds { result.grid.has_samples(width, height, sample) }
  claim if every x: Size {
    every y: Size {
      if x < width and y < height { sample(x, y) succeeds }
    }
  } {
    succeeds
  }

  row_size = if has_cells { width } else { 0 }
  mesh = Mesh { grid: proof_only(Grid { samples: SpecMap<Place, F64>(), levels }) }
  var sweep = Sweep { levels, mesh, tops: List<Edge?>.filled(row_size, none) }
  var lower = List<Corner?>.filled(row_size, none), upper = List<Corner?>.filled(row_size, none)
  for y in 0..height {
    invariant lower.size == row_size and upper.size == row_size and sweep.tops.size == row_size
    invariant identical(sweep.levels, levels) and identical(sweep.mesh.grid.levels, levels)
    invariant if has_cells {
      sweep.has_reached(Place { x: 0, y: y - 1 }, none) and is_row(upper, y - 1, sweep.mesh.grid)
    } else {
      identical(sweep.mesh, Mesh { grid: sweep.mesh.grid })
    }

    invariant are_interpolated(sweep.mesh.crossings, sweep.mesh.grid)
    invariant every place, _ in sweep.mesh.grid.samples {
      0 <= place.x < width and 0 <= place.y < y
    }

    invariant every i in 0..width {
      every j in 0..y {
        sample(i, j) succeeds
          and identical(sweep.mesh.grid.samples.get(Place { x: i, y: j }), sample(i, j))
      }
    }

    swap(edit lower, edit upper)
    spec var samples = sweep.mesh.grid.samples
    for x in 0..width {
      invariant upper.size == row_size
      invariant if has_cells { is_row(upper[..x], y, Grid { samples, levels }) }
      invariant every place, _ in samples {
        0 <= place.x < width and 0 <= place.y and place.is_before(Place { x, y })
      }

      invariant every place: Place {
        if place.y < y {
          identical(samples.get(place), sweep.mesh.grid.samples.get(place))
        }
      }

      invariant every i in 0..x {
        sample(i, y) succeeds and identical(samples.get(Place { x: i, y }), sample(i, y))
      }

      known = sample(x, y)
      if has_cells {
        upper[x] = known.map(value => Corner { x, y, value, band: levels.band_of(value) })
      }

      spec samples = if known is some(value) {
        samples.with_entry(Place { x, y }, value)
      } else {
        samples
      }
    }

    prove every place: Place {
      if place.y < y - 1 {
        Grid { samples, levels }.cell(place) == sweep.mesh.grid.cell(place)
      }
    }

    prove are_interpolated(sweep.mesh.crossings, Grid { samples, levels })
    sweep.mesh.grid = proof_only(Grid { samples, levels })
    if has_cells { sweep.add_row(y - 1, lower, upper) }
  }

  // A row of missing samples closes the rim along the top.
  if has_cells {
    lower.fill(none)
    sweep.add_row(height - 1, upper, lower)
    proof sweep_is_finished(sweep.mesh, height)
  }

  take sweep.mesh
}

// Adds the cells between the rows y and y + 1.
fn Sweep.add_row(edit self, y: Int, lower: [Corner?], upper: [Corner?]) {
  spec grid = old @mesh.grid
  proved require @has_reached(Place { x: 0, y }, none), identical(grid.levels, @levels)
  proved require lower.size == @tops.size, upper.size == @tops.size
  proved require is_row(lower, y, grid), is_row(upper, y + 1, grid)
  proved require every place, _ in grid.samples { 0 <= place.x < lower.size }
  proved require are_interpolated(@mesh.crossings, @mesh.grid)

  claim @has_reached(Place { x: 0, y: y + 1 }, none)
  claim are_interpolated(@mesh.crossings, @mesh.grid)
  claim identical(@mesh.grid, grid) and @tops.size == lower.size

  var last_right: Edge? = none
  for x in 0..lower.size {
    invariant @has_reached(Place { x, y }, last_right)

    proof corners_are_the_grids(lower, upper, Place { x, y }, grid)
    if known_corners(lower, upper, x) is some(corners) {
      last_right = @pass_cell(x, y, corners, last_right)
    } else {
      @pass_gap(x, y, last_right.take())
    }
  }

  prove every place: Place {
    if place.x < 0 or place.x >= lower.size - 1 { grid.cell(place) is none }
  }
}

// Adds a known cell, and any rim below it or to its left. Returns its right side.
fn Sweep.pass_cell(edit self, x: Size, y: Int, corners: [Corner; 4], last_right: Edge?) -> Edge {
  spec place = Place { x, y }
  proved require @has_reached(place, last_right),
    x < @tops.size,
    identical(@mesh.grid.levels, @levels)
  proved require are_corners(corners, place), @mesh.grid.cell(place) == cell_of(corners, @levels)
  proved require are_interpolated(@mesh.crossings, @mesh.grid),
    every corner in corners { corner.is_of(@mesh.grid) }

  claim @has_reached(Place { x: x + 1, y }, result)
  claim are_interpolated(@mesh.crossings, @mesh.grid)
  claim identical(@mesh.grid, old @mesh.grid) and @tops.size == old @tops.size

  proof sites_laws.neighbours_agree(@mesh.grid, place)
  [bottom, right, top, left] = @add_cell(corners, @tops[x], last_right)
  spec before = old @mesh
  spec (south, west) = (CellSide { cell: place, side: 0 }, CellSide { cell: place, side: 3 })
  prove edge_at(@mesh.cells, south) == bottom and edge_at(@mesh.cells, west) == left
  prove is_rim_indexed(@mesh.rim, @mesh.rim_indexes, @mesh.cells)
  if @tops[x] is none { @mesh.add_rim(RimEdge { x, y, side: 0, edge: bottom }) }
  if last_right is none {
    @mesh.scan.push(:enter(@mesh.rim.size))
    @mesh.add_rim(RimEdge { x, y: y + 1, side: 3, edge: left })
  }

  prove every side: CellSide {
    @mesh.rim_indexes.has(side)
      == (before.rim_indexes.has(side)
        or (side == south and @tops[x] is none)
        or (side == west and last_right is none))
  }

  if bottom.crossing_count() > 0 { @mesh.scan.push(:cross(bottom)) }
  @tops[x] = top
  right
}

// Adds the rim of the known cells that are below a missing one or to its left.
fn Sweep.pass_gap(edit self, x: Size, y: Int, last_right: Edge?) {
  proved require @has_reached(Place { x, y }, last_right), x < @tops.size
  proved require @mesh.grid.cell(Place { x, y }) is none

  claim @has_reached(Place { x: x + 1, y }, none)
  claim identical(@mesh.grid, old @mesh.grid) and @tops.size == old @tops.size

  if @tops[x].take() is some(edge) { @mesh.add_rim(RimEdge { x: x + 1, y, side: 2, edge }) }
  if last_right is some(edge) {
    @mesh.scan.push(:leave(@mesh.rim.size))
    @mesh.add_rim(RimEdge { x, y, side: 1, edge })
  }
}

fn Mesh.add_rim(edit self, rim: RimEdge) {
  proved require is_rim_indexed(@rim, @rim_indexes, @cells)
  proved require not @rim_indexes.has(rim.cell_side()), edge_at(@cells, rim.cell_side()) == rim.edge

  claim is_rim_indexed(@rim, @rim_indexes, @cells)
  claim every side: CellSide {
    @rim_indexes.has(side) == ((old @rim_indexes).has(side) or side == rim.cell_side())
  }

  @rim_indexes = proof_only(@rim_indexes.with_entry(rim.cell_side(), @rim.size))
  @rim.push(rim)
}

fn known_corners(lower: [Corner?], upper: [Corner?], x: Size) -> [Corner; 4]? {
  if x + 1 == lower.size { return none }
  [try lower[x], try lower[x + 1], try upper[x + 1], try upper[x]]
}

// Adds a cell's crossings and links, and returns its sides. It shares a side with each known cell
// below it or to its left.
fn Sweep.add_cell(edit self, corners: [Corner; 4], below: Edge?, beside: Edge?) -> [Edge; 4] {
  spec place = Place { x: corners[0].x, y: corners[0].y }
  spec before = old @mesh
  proved require are_corners(corners, place)
  proved require are_indexed(before.crossings, before.indexes),
    are_covered(before.cells, before.indexes)
  proved require are_linked(before.crossings, before.cells, before.indexes)
  proved require not before.cells.has(place),
    not before.cells.has(place.corner(1)),
    not before.cells.has(place.corner(3))
  proved require below == edge_at(before.cells, CellSide { cell: place, side: 0 }.across())
  proved require beside == edge_at(before.cells, CellSide { cell: place, side: 3 }.across())
  proved require if below is some(edge) {
    edge.from == corners[1].band and edge.to == corners[0].band
  }

  proved require if beside is some(edge) {
    edge.from == corners[0].band and edge.to == corners[3].band
  }

  proved require are_interpolated(@mesh.crossings, @mesh.grid),
    identical(@mesh.grid.levels, @levels)
  proved require every corner in corners { corner.is_of(@mesh.grid) }

  claim are_interpolated(@mesh.crossings, @mesh.grid)
  claim are_indexed(@mesh.crossings, @mesh.indexes) and are_covered(@mesh.cells, @mesh.indexes)
  claim are_linked(@mesh.crossings, @mesh.cells, @mesh.indexes)
  claim identical(@mesh.grid, before.grid)
    and @mesh.rim == before.rim
    and identical(@mesh.rim_indexes, before.rim_indexes)
  claim identical(@mesh.cells, before.cells.with_entry(place, Added {
    cell: cell_of(corners, @levels),
    sides: result,
  }))

  bottom = below?.reversed() else { @add_edge(corners[0], corners[1]) }
  right = @add_edge(corners[1], corners[2])
  top = @add_edge(corners[2], corners[3])
  left = beside?.reversed() else { @add_edge(corners[3], corners[0]) }
  sides = [bottom, right, top, left]
  spec added = Added { cell: cell_of(corners, @levels), sides }
  prove added.is_whole()
  prove bottom.is_indexed(CellSide { cell: place, side: 0 }, @mesh.indexes)
  prove right.is_indexed(CellSide { cell: place, side: 1 }, @mesh.indexes)
  prove top.is_indexed(CellSide { cell: place, side: 2 }, @mesh.indexes)
  prove left.is_indexed(CellSide { cell: place, side: 3 }, @mesh.indexes)
  prove every site, i in before.indexes { @mesh.indexes.get(site) == i }
  prove are_linked(@mesh.crossings, before.cells, @mesh.indexes)
  prove are_interpolated(@mesh.crossings, @mesh.grid)
  @link_cell(corners, sides)
  prove are_interpolated(@mesh.crossings, @mesh.grid)
  @mesh.cells = proof_only(before.cells.with_entry(place, added))
  sides
}

fn Sweep.add_edge(edit self, from: Corner, to: Corner) -> Edge {
  proved require are_neighbours(from, to), are_indexed(@mesh.crossings, @mesh.indexes)
  proved require is_unused(side_between(from, to), @mesh.indexes)
  proved require are_interpolated(@mesh.crossings, @mesh.grid),
    identical(@mesh.grid.levels, @levels)
  proved require from.is_of(@mesh.grid), to.is_of(@mesh.grid)

  claim result.from == from.band and result.to == to.band
  claim are_interpolated(@mesh.crossings, @mesh.grid)
  claim are_indexed(@mesh.crossings, @mesh.indexes)
  claim @mesh.has_gained(old @mesh, side_between(from, to), result)

  first = @mesh.crossings.size
  if from.band < to.band { @add_crossings(from, to) }
  if to.band < from.band { @add_crossings(to, from) }
  Edge { from: from.band, to: to.band, first }
}

fn Sweep.add_crossings(edit self, low: Corner, high: Corner) {
  spec side = side_between(high, low)
  spec first = old @mesh.crossings.size
  proved require are_neighbours(high, low),
    low.band < high.band,
    are_indexed(@mesh.crossings, @mesh.indexes),
    is_unused(side, @mesh.indexes)
  proved require are_interpolated(@mesh.crossings, @mesh.grid),
    identical(@mesh.grid.levels, @levels)
  proved require low.is_of(@mesh.grid), high.is_of(@mesh.grid)

  claim are_interpolated(@mesh.crossings, @mesh.grid)
  claim are_indexed(@mesh.crossings, @mesh.indexes)
  claim @mesh.has_gained(old @mesh, side, Edge { from: high.band, to: low.band, first })

  spacing.find_positions(
    @levels.values[low.band..high.band],
    low.value,
    high.value,
    edit @positions,
  )
  for i, position in @positions {
    invariant @mesh.crossings.size == first + i
    invariant every crossing in @mesh.crossings {
      if crossing.site.entry == side {
        low.band <= crossing.site.level < low.band + i
          and crossing.position == @positions[crossing.site.level - low.band]
      }
    }

    invariant are_indexed(@mesh.crossings, @mesh.indexes)
    invariant @mesh.has_gained(old @mesh, side, Edge { from: low.band + i, to: low.band, first })

    point = Point { x: coordinate(low.x, high.x, position), y: coordinate(low.y, high.y, position) }
    spec site = Site { entry: side, level: low.band + i }
    prove side.has_point(point, spacing.units_per_cell - position)
    prove site.holds(point)
    prove every j in 0..i { @positions[j] < position }
    @mesh.indexes = proof_only(@mesh.indexes.with_entry(site, @mesh.crossings.size))
    @mesh.crossings.push(Crossing {
      point,
      level: low.band + i,
      site: proof_only(site),
      position: proof_only(position),
    })
  }
}

// This is exact, given the limit on the grid's size.
fn coordinate(from: Int, to: Int, position: Int) -> F64 {
  F64(from * spacing.units_per_cell + (to - from) * position) / F64(spacing.units_per_cell)
}

fn Sweep.link_cell(edit self, corners: [Corner; 4], sides: [Edge; 4]) {
  spec place = Place { x: corners[0].x, y: corners[0].y }
  spec added = Added { cell: cell_of(corners, old @levels), sides }
  spec before = old @mesh
  proved require added.is_whole(), are_indexed(@mesh.crossings, @mesh.indexes)
  proved require every side: Side {
    sides[side].is_indexed(CellSide { cell: place, side }, @mesh.indexes)
  }

  claim identical(@mesh, Mesh { ..before, crossings: @mesh.crossings })
  claim are_linked_up_to(@mesh.crossings, before, place, added.cell, 4, 0)

  if sides.all(edge => edge.from == edge.to) { return }

  [a, b, c, d] = corners
  center = @levels.band_of(center_value([a.value, b.value, c.value, d.value]))
  cell = Cell { corners: [a.band, b.band, c.band, d.band], center }
  for side, entry in sides {
    invariant are_linked_up_to(@mesh.crossings, before, place, cell, side, 0)

    // This range is empty unless the side falls.
    for level in entry.to..entry.from {
      invariant are_linked_up_to(@mesh.crossings, before, place, cell, side, level)

      spec site = Site { entry: CellSide { cell: place, side }, level }
      spec exit = cell.exit(side, level)
      prove entry.has(site.entry, site) and before.indexes.get(site) == entry.index_of(level)
      prove sides[exit].has(CellSide { cell: place, side: exit }, site.after(cell))
      prove before.indexes.get(site.after(cell)) == sides[exit].index_of(level)
      @mesh.crossings[entry.crossing(level)].next = sides[cell.exit(side, level)].crossing(level)
    }
  }
}
