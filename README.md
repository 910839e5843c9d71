# contours

A Stet package that traces contour lines, and the filled bands between them, from a grid of samples
by marching squares. Lines come back joined into paths, and bands as polygons with their holes.
Both can be [thinned](#thinning) to a map's scale, and given in
[map coordinates](#map-coordinates).

Add it with `stet add PATH_TO_THIS_FOLDER local/contours`.

```stet
import local/contours

fn main() {
  // A hill, with one sample missing.
  rows: List<List<F64?>> = [
    [0.0, 0.0, 0.0, 0.0],
    [0.0, 40.0, 0.0, 0.0],
    [0.0, 0.0, 0.0, none],
  ]

  traced = contours.trace(4, 3, [10.0, 20.0], (x, y) => rows[y][x])

  for line in traced.lines {
    points = line.points.map(point => (point.x, point.y))
    Console.print("level {line.level}: {points}")
  }

  for i, band in traced.bands {
    for polygon in band.polygons {
      Console.print("band {i}: {polygon.outline.size} points, holes: {polygon.holes.size}")
    }
  }
}
```

```text
level 10: [(1, 0.25), (1.75, 1), (1, 1.75), (0.25, 1), (1, 0.25)]
level 20: [(1, 0.5), (1.5, 1), (1, 1.5), (0.5, 1), (1, 0.5)]
band 0: 11 points, holes: 1
band 1: 5 points, holes: 1
band 2: 5 points, holes: 0
```

demo/main.stet draws a hiking map. Build it with `stet build demo/main.stet -o tmp/demo`, and run
`tmp/demo > tmp/map.svg`.

## The calls

`trace(width, height, levels, sample)` returns `Contours { lines, bands }`, both from the lowest
level to the highest. `lines` takes the same arguments, and returns only the lines.

- `width` and `height` count samples, and sample (x, y) is at the point (x, y).
- `levels` can be in any order, and repeats are dropped.
- `sample(x, y)` returns a number, or none if it's missing. It's called once for each sample, row by
  row. Only two rows are kept, or none if the grid has no cells. If it fails, the call fails in the
  same way.

| Type | What it holds |
|-|-|
| `Line` | `level` and `points`. `is_closed()` says whether it's a loop. |
| `Band` | `polygons` that cover `lower <= value < upper`. The first band has no `lower`, and the last no `upper`. A band is listed even if it's empty. |
| `Polygon` | An `outline` and its `holes`. An island in a hole is a polygon of its own. |
| `Point` | `x` and `y`, as F64s. |

Both calls fail with a `Problem` if a level or a sample is NaN or infinite, if a side is negative or
over `max_side` (2^25), or if there are more than `max_levels` (2^28 - 1). Beyond those limits, F64s
couldn't keep the points apart.

## The rules

- **Gaps.** A cell is traced only if all four corners are known. A line that doesn't close has both
  ends on the edge of those cells.
- **A sample on a level** is above it. So a peak that's exactly on a level gets a tiny loop, and a
  pit gets none. That loop's area is 2^-55 of a cell, which the usual formula rounds to 0 unless you
  first subtract one of its points from the rest. To be rid of it, thin with a least area.
- **Saddles.** The high corners are joined if the mean of the four is at or above the level. The
  mean is rounded, as F64 sums are, so a saddle whose exact mean is within rounding of a level can
  go either way. Lines and bands still agree, since every level uses the same rounded mean.
- **Winding.** With y pointing up, a line has higher ground on its left, outlines run
  counterclockwise and holes run clockwise. Loops repeat their first point at the end.
- **Lines never touch.** Points are interpolated linearly, and rounded to 2^-28 of a cell. One that
  would land on a sample or on another line's point is moved aside, by at most 2^-28 for each level
  that crosses that edge. If you round the points further, they may coincide.
- **Polygons are valid.** No ring touches itself, and each polygon's inside is connected. Two rings
  of one band touch only where two known cells meet at just a corner.
- **Boundaries are shared.** Both bands beside a line have exactly its points. Along the edge of the
  known data, a ring has a point at each sample.

Time grows with the cells plus the points returned, times at most a logarithm, however deeply holes
nest. A million samples of smooth hills take about 30 ms, and a million of pure noise at nine
levels, which gives 7 million points, take about a second and a gigabyte.

## Thinning

`trace_thinned(width, height, levels, thinning, sample)` leaves out the detail that a map can't
show, and `lines_thinned` returns the same lines alone. Use these rather than thinning each line
yourself, which makes lines cross and loops collapse.

```stet
import local/contours { Thinning }

fn main() {
  // A shore with a small dent, and a rock off it.
  rows: List<List<F64>> = [
    [0.0, 0.0, 0.0, 0.0, 0.0],
    [0.0, 0.0, 2.0, 0.0, 0.0],
    [0.0, 0.0, 0.0, 0.0, 0.0],
    [4.0, 4.0, 2.0, 4.0, 4.0],
  ]

  for thinning in [Thinning {}, Thinning { tolerance: 0.3, least_area: 1.0 }] {
    traced = contours.trace_thinned(5, 4, [1.0], thinning, (x, y) => rows[y][x])
    Console.print("polygons of land: {traced.bands[1].polygons.size}")
    for line in traced.lines { Console.print("  {line.points.map(point => (point.x, point.y))}") }
  }
}
```

```text
polygons of land: 2
  [(0, 2.25), (1, 2.25), (2, 2.5), (3, 2.25), (4, 2.25)]
  [(2, 0.5), (2.5, 1), (2, 1.5), (1.5, 1), (2, 0.5)]
polygons of land: 1
  [(0, 2.25), (4, 2.25)]
```

Both fields of a `Thinning` are 0 unless you give them, and then the result is exactly `trace`'s. If
one is negative, NaN or infinite, the call fails before it asks for a sample, with a
`ThinningProblem`: `bad_tolerance` or `bad_least_area`. Otherwise it fails as `trace` does.

- **Small loops go first.** A loop goes if it encloses less than `least_area` cells, counting all
  that's inside it, before any point is dropped. What's inside goes too, and that ground joins the
  band around it. An open line always stays, and so does a loop around an untraced cell.
- **Then lines lose points.** Each point that's dropped is within `tolerance` cell widths of the
  segment that replaces it. The rest stay unmoved and in order. An open line keeps both ends, and a
  loop keeps its winding and at least three points. A tolerance of 0 drops none.
- **Lines still never touch,** or meet the edge of the known data except at their ends. Every other
  line and gap stays on the same side. Lines keep the extra points that this needs, so a tolerance
  that's much wider than the space between them gains little more.
- **An open line becomes just its ends** if these rules allow that, and no other line is in the way.
- **Bands follow their lines.** They still tile the known cells with valid polygons, and keep all
  their points along the edge of the known data. A sample may now be in another band than its own.

Time grows with the cells plus the unthinned points, times about a logarithm. A rugged tile of 3601
by 3601 has 5.8 million points. At a tolerance of 0.5 and a least area of 1 it keeps 1.3 million,
which is 0.1% more than Douglas and Peucker's method leaves of each line alone. That takes two or
three times as long as `trace`.

## Map coordinates

`trace_placed(width, height, levels, placement, thinning, sample)` returns what `trace_thinned`
does, in a map's coordinates, and `lines_placed` returns the same lines alone. Pass `Thinning {}` to
thin nothing.

```stet
import local/contours { Placement, Point, Thinning }

fn main() {
  // A north-up raster with 10 m cells. Its first row is the northernmost, so step_y is negative.
  rows: List<List<F64>> = [
    [0.0, 0.0, 0.0],
    [0.0, 40.0, 0.0],
    [0.0, 0.0, 0.0],
  ]

  placement = Placement { origin: Point { x: 1000.0, y: 2000.0 }, step_x: 10.0, step_y: -10.0 }
  traced = contours.trace_placed(3, 3, [20.0], placement, Thinning {}, (x, y) => rows[y][x])

  summit = traced.bands[1].polygons[0].outline
  Console.print("{summit.map(point => (point.x, point.y))}")
}
```

```text
[(1010, 1995), (1005, 1990), (1010, 1985), (1015, 1990), (1010, 1995)]
```

The origin is where sample (0, 0) is. If your raster gives the outer corner of its first pixel, add
half a step on each axis.

- **Points.** The grid's (x, y) goes to (`origin.x + x * step_x`, `origin.y + y * step_y`), to
  within a thousandth of a step on each axis. Origin (0, 0) with steps of 1 changes nothing.
- **Winding is judged on the map,** with its y pointing up. So if just one step is negative, each
  line and ring has its points in reverse. Lines, bands, polygons and holes keep their order.
- **The rest is still on the grid:** the tolerance, the least area, and the positions that `sample`
  is given and that a refusal names.
- **Lines still never touch,** and bands still tile with valid polygons and share their lines'
  points. A map's F64s can be coarser than 2^-28 of a cell, so converting points yourself can make
  lines cross and tiny loops collapse. These calls shift points along their cells' sides to prevent
  that, within the thousandth of a step.
- **Thinned lines keep the same points as on the grid,** unless the map has no room for them.

Placing usually takes one to three times as long as `trace_thinned`. A large grid that's speckled
with a no-data value can take six times, and one where the map has no room about 20.

### Where the map has no room

A thinned line can clear another by less than the map's F64s can show. The calls then search for
shifts that hold the two apart. If they find none, the lines there keep other points, usually one
more, within the same tolerance. The call doesn't say so, and all the other rules still hold.

It takes a map whose F64s are coarse, and has only been seen where they're over 2^-28 of a cell
apart. In UTM, that means cells under 50 cm. These are the known ways, in the far north of UTM's
range:

| Where | What it takes |
|-|-|
| A long, straight cliff | A no-data value such as -9999 is left in along a row or a column, and a line follows it past a sample that's exactly on another level. It has to do so for about 20 cells at 2 cm, 200 at 10 cm, or 2,000 at 25 cm. |
| Values over many powers of ten | Two lines that both pass very close to samples each need the other to give way. At 2 cm, 3 of a million drawn densities had that, with values of 0 and from 1e-9 to 1. |
| Many levels along a cliff | Beside a no-data value of -3.4e38 at 2 cm, it has been seen with 2,000 levels, and not with 1,000. The search then stops early, so lines elsewhere in the grid may differ too. |
| Cells under 2 cm | It gets likelier as they shrink. At 2 mm, it happened in 3% of the drawn surveys below. |

At 2 cm, it happened in none of a million drawn surveys of up to 30 by 30, with whole numbers from 0
to 9, two to ten levels, and 10% to 50% of the samples at -9999 or -32768. To have no cliff at all,
return none for a missing sample.

### Refusals

The calls fail as `trace_thinned` does, or with a `PlacementProblem`. Here an axis's *reach* is how
far from 0 the grid gets on it.

- `bad_placement` comes before any sample is asked for. The origin, a step or the far corner is NaN
  or infinite, or a step's size is under 1e-300 or under 1e-11 of its reach. That's 0.1 mm at a
  northing of 10,000 km.
- `levels_too_crowded` comes after. So many lines pass so close together between two samples that
  parting them would move one too far. That takes more than `4e12 * |step| / reach - 16` levels
  between those samples, and over 10,000 with 2 cm cells anywhere in UTM.

## What's proved

These hold of what `trace` and `lines` return, for a grid of any size. tracing/laws.stet has the
exact statements.

- **Lines are where the data says.** A level's lines have one point between each two neighbouring
  samples of a known cell that are on opposite sides of it, and no other points. Each such point is
  on exactly one line, once, apart from a loop's repeat of its first.
- **Points are interpolated.** Those on an edge are strictly between its two samples, and strictly
  in order of level. Each is at most 2^-28 for each of those levels from where interpolation
  puts it.
- **Lines are whole.** Each goes from side to side of known cells, with higher ground on its left.
  It closes, or has both ends on the edge of the known data. Lines come in order of level.
- **Bands share their lines' points.** Each line is in the rings of the band above it once, and in
  those of the band below it once, in reverse. The rings have no other points but the samples along
  the edge of the known data, each in its own band. Every ring closes, and there's a band between
  each two levels.
- **Only bad input is refused.** A call fails if, and only if, it's beyond the limits above, a level
  or a sample isn't finite, or `sample` itself fails.

These hold of what `trace_thinned` and `lines_thinned` return, if `sample` has no effects.
thinning/laws.stet has the exact statements.

- **Lines keep their course.** Each is one of the grid's contours, with its level, its two ends and
  some of its other points, in order. Lines come in order of level. A tolerance of 0 drops no point.
- **No line strays.** Points are dropped only if their distance from the segment that replaces them
  was found to be within the tolerance. Measuring the distance is proved, but comparing it with the
  tolerance is only tested.
- **Only small loops are lost.** A line is missing only if it's closed, and its area was found to be
  under `least_area`. Measuring and comparing that area is only tested.
- **Bands share the thinned lines' points.** Each line that's left is in the rings of the band above
  it, and in reverse in those of the band below. The rings have no other points but the samples
  along the edge of the known data. A lost loop's two rings go with it, and it's only tested that
  they take no other line or sample with them.
- **Only bad input is refused.** A bad tolerance or least area is refused as that. With good ones, a
  call fails just if `trace` would.

These hold of what `trace_placed` and `lines_placed` return, if `sample` has no effects.
placing/laws.stet has the exact statements.

- **The result is a thinned one, moved.** It comes from lines and bands on the grid that follow the
  first four rules of thinning above. It isn't proved that those are the ones that `trace_thinned`
  returns. So having the same points, polygons and holes, in the same order, is only tested, and the
  points [can differ](#where-the-map-has-no-room).
- **Points are in their places,** to within a thousandth of a step of the formula as F64s work it
  out. Each line and ring is reversed just if one step is negative and the other isn't. Both are
  proved for steps whose size is from 1e-15 to 1e15 and coordinates up to 1e25, and only tested
  beyond that.
- **A bad placement is refused as that,** if the other arguments are good. With good arguments and
  samples, the only possible refusal is `levels_too_crowded`. It's only tested that ordinary grids
  don't get that one.

These hold of one edge or one cell.

- No point on an edge is moved aside unless one would be on a sample or on another.
- Interpolation gives the nearest 2^-28 to `(level - low) / (high - low)`, as F64s work that out,
  unless `high - low` overflows.
- A saddle's high corners are joined just if its rounded mean is at or above the level.
- The ends of two segments in a cell never alternate around it, at one level or two, even in a
  saddle. That's the condition for straight segments not to cross.

Where the proofs stop:

- They're about calls that return. They don't rule out a panic or an endless loop.
- "The data" is what `sample` returns, if it has no effects. If it has, such as reading a file, the
  result is only proved right for some grid. That this is the one it gave, and which samples are
  refused, are then only tested.
- A point is proved to be the right whole number of steps, divided by 2^28. That the division is
  exact is only tested.
- Working out a saddle's mean is only tested.
- Stet proves them for the `sample` functions that it sees here. To have one proved for yours, put a
  claim on your function that makes the call.

## What's checked on every call

A hole has to be attached to an outline of its own band that hasn't been lost, or the call panics.
The proofs about bands rest on that check. The proof that points are in their places rests on checks
that the map's F64s are fine enough, and that no shift is too large. Indexes and arithmetic that
aren't proved are checked too.

## What's only tested

- That lines never meet, across a whole result.
- That polygons are valid and tile the known cells, that outlines run counterclockwise and holes
  clockwise, and that each hole is in the polygon directly around it.
- That each sample is asked for once, what each refusal says, and `is_closed()`.
- That thinned lines stay clear of each other and of the edge of the data, that nothing changes
  sides, and that loops keep three points and their winding.
- That a loop around a gap stays and every other small loop goes, that lines of one level keep their
  order, and that a `Thinning` of zeros changes nothing.
- How many points thinning leaves, and that an open line becomes its two ends when it can.
- That on a map, lines stay apart, bands share their points exactly and tile, and rounding turns no
  ring round.
- That a bad placement is refused before any sample is asked for, and that the calls that take a
  placement refuse a NaN or infinite sample.
- That `lines`, `lines_thinned` and `lines_placed` return just the lines of the matching `trace`
  call, in the same order.
- Time and memory.

| Where | What it does |
|-|-|
| tests/ | Checks every rule about results by brute force, in exact arithmetic. It uses generated grids of up to 16 by 16 with gaps, ties and extreme values, and every two-cell grid of three values and gaps. Thinning is checked on the generated grids, with distances to within 1e-12, and exact ties in examples. Maps are checked on those grids too, in UTM, in degrees and near the limits, with every sign of step. Drawn cliffs and densities of up to 30 by 30 have to keep the grid's points in UTM. |
| test/large.stet | Checks every point, segment, ring and hole of nine grids with about a million samples or levels, against the textbook's table. Those have no values that overflow. |
| test/speed.stet | Checks that 64 times the samples cost at most 7 times as much for each sample, level and point, and at most 10 times what sorting takes for each number. Thinning has the first of those limits, also on a spiral, a zigzag and deeply nested lines. |
| test/tile.stet | Thins a rugged tile of 3601 by 3601. Checks every line's course, that no lines meet, the bands' total area, the count of points and the time. |
| test/drone.stet | Places a rugged survey of 1201 by 1201 with 2 cm cells at a northing of 9,999 km, thinned and not. Checks every point against the grid's, that no lines meet, and the time. Checks the points and lines of a noisy one with no-data values left in, too. |
| test/no_cells.stet | Checks that the widest grids of no rows or one row take no more memory than the tallest, in every call. |
| test/most_levels.stet | Tries both sides of the limit on levels. It takes 2 GB. |
