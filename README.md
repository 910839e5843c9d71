# contours

This Stet package turns a grid of samples into contour lines and the filled bands between them, by
marching squares. A hiking map could draw elevation with it, and a statistics tool could shade a
density plot. The lines never touch, and the bands fit together with no gaps or overlaps, even where
samples are missing. The results can also be [thinned](#thinning) to a map's scale, and given in
[map coordinates](#map-coordinates).

## Tracing a grid

Add the package with `stet add PATH_TO_THIS_FOLDER local/contours`. Then give `trace` the grid's
width and height in samples, the levels, and a function that returns each sample.

```stet
import local/contours

fn main() {
  // A hill, with one sample missing.
  rows: List<List<F64?>> = [
    [0.0, 0.0, 0.0, 0.0],
    [0.0, 40.0, 0.0, 0.0],
    [0.0, 0.0, 0.0, none],
  ]

  traced = contours.trace(4, 3, [10.0, 20.0], (x, y) => rows[y][x])

  for line in traced.lines {
    points = line.points.map(point => (point.x, point.y))
    Console.print("level {line.level}: {points}")
  }

  for i, band in traced.bands {
    for polygon in band.polygons {
      Console.print("band {i}: {polygon.outline.size} points, holes: {polygon.holes.size}")
    }
  }
}
```

```text
level 10: [(1, 0.25), (1.75, 1), (1, 1.75), (0.25, 1), (1, 0.25)]
level 20: [(1, 0.5), (1.5, 1), (1, 1.5), (0.5, 1), (1, 0.5)]
band 0: 11 points, holes: 1
band 1: 5 points, holes: 1
band 2: 5 points, holes: 0
```

Sample (x, y) is at the point (x, y). Your function is called once for each sample, row by row, and
returns none if it's missing. If the function fails, the call fails in the same way. The levels can
be in any order, and repeats are dropped.

The result's `lines` and `bands` both go from the lowest level to the highest. A `Line` has a
`level` and `points`, and `is_closed()` says whether it's a loop. A `Band` has the `polygons` that
cover `lower <= value < upper`, and is listed even if it has none. The first band has no `lower`,
and the last has no `upper`. A `Polygon` has an `outline` and `holes`, which are its *rings*. An
island in a hole is a polygon of its own.

If you don't need the bands, `lines`, `lines_thinned` and `lines_placed` take the same arguments as
the three `trace` calls, and return just the lines.

For a larger example, demo/main.stet draws a hiking map. Build it with
`stet build demo/main.stet -o tmp/demo`, and run `tmp/demo > tmp/map.svg`.

### The rules

A *cell* is the square between four neighbouring samples, and it's *known* if none of them is
missing. The *known data* is all the known cells, and the other cells are *gaps*. So the edge of the
known data runs around the outside of the grid and around each gap.

- Only the known data is traced, and the bands cover all of it once. Lines never cross or touch, and
  each either closes or has both ends on the edge of the known data.
- With y pointing up, a line has higher ground on its left, outlines run counterclockwise and holes
  run clockwise. Loops and rings repeat their first point at the end.
- Points are interpolated linearly, and rounded to 2^-28 of a cell. One that would land on a sample
  or on another line's point is moved aside, by at most 2^-28 for each level that passes between
  those two samples. If you round the points further, they may coincide.
- A sample that's exactly on a level counts as above it, so such a peak gets a tiny loop and a pit
  gets none. That loop's area is 2^-55 of a cell, which the usual formula rounds to 0 unless you
  first subtract one of its points from the rest. To be rid of it, thin with a least area.
- In a saddle, the high corners are joined if the mean of the four is at or above the level. The
  mean is rounded, so one that's within rounding of a level can go either way, but lines and bands
  still agree.
- Both bands beside a line have exactly its points. Along the edge of the known data, a ring has a
  point at each sample.
- No ring touches itself, and each polygon's inside is connected. Two rings of one band touch only
  where two known cells meet at just a corner.

## Thinning

`trace_thinned` leaves out the detail that a map can't show. Use it rather than thinning each line
yourself, which makes lines cross and loops collapse.

```stet fragment
thinning = contours.Thinning { tolerance: 0.3, least_area: 1.0 }
traced = contours.trace_thinned(4, 3, [10.0, 20.0], thinning, (x, y) => rows[y][x])
```

First, a loop goes if it encloses less than `least_area` cells, counting all that's inside it.
What's inside goes too, and that ground joins the band around it. An open line always stays, and so
does a loop around a gap.

Then lines lose points. Each that's dropped is within `tolerance` cell widths of the segment that
replaces it, and the rest stay unmoved and in order. A loop keeps its winding and at least three
points. An open line keeps both ends, and becomes just those if the rules allow it and no other line
is in the way. Both fields are 0 unless you give them, and a 0 leaves nothing out.

Thinned lines still never touch, or meet the edge of the known data except at their ends, and every
other line and gap stays on the same side. Lines keep the extra points that this needs, so a
tolerance that's much wider than the space between them gains little more. The bands follow their
lines, so a sample may end up in another band than its own. They still tile the known data with
valid polygons, and keep all their points along its edge.

## Map coordinates

`trace_placed` returns what `trace_thinned` does, in a map's coordinates. The origin is where sample
(0, 0) is, so if your raster gives the outer corner of its first pixel, add half a step on each
axis.

```stet fragment
// The cells are 10 m wide. The first row is the northernmost, so step_y is negative.
origin = contours.Point { x: 1000.0, y: 2000.0 }
placement = contours.Placement { origin, step_x: 10.0, step_y: -10.0 }
traced = contours.trace_placed(4, 3, [20.0], placement, contours.Thinning {}, (x, y) => rows[y][x])
```

The grid's (x, y) goes to (`origin.x + x * step_x`, `origin.y + y * step_y`), to within a thousandth
of a step on each axis. Origin (0, 0) with steps of 1 changes nothing. The tolerance, the least
area, and the positions that your function is given or that a refusal names are still on the grid.

Winding is judged on the map, with its y pointing up. So if just one step is negative, each line and
ring has its points in reverse. Lines, bands, polygons and holes keep their order.

A map's F64s can be coarser than 2^-28 of a cell, so converting the points yourself can make lines
cross and tiny loops collapse. This call prevents that by shifting points along their cells' sides,
within that thousandth of a step. It never shifts a sample. Thinned lines keep the same points as on
the grid, unless [the map has no room](#where-the-map-has-no-room).

## Limits

### What's refused

- Every call fails with a `Problem` if a level or a sample is NaN or infinite, if a side is negative
  or over `max_side` (2^25), or if there are more than `max_levels` (2^28 - 1). Beyond those limits,
  F64s couldn't keep the points apart.
- A tolerance or a least area that's negative, NaN or infinite is refused with a `ThinningProblem`,
  `bad_tolerance` or `bad_least_area`, before any sample is asked for.
- A placement is refused with the `PlacementProblem` `bad_placement`, also before any sample, if the
  origin, a step or the far corner is NaN or infinite. So is a step whose size is under 1e-300 or
  under 1e-11 of its *reach*, which is how far from 0 the grid gets on that axis. That's 0.1 mm at a
  northing of 10,000 km.
- The other `PlacementProblem`, `levels_too_crowded`, comes after the samples are read. It means
  that so many lines are so close together that parting them would move one too far. That takes more
  than `4e12 * |step| / reach - 16` levels between two samples, which is over 10,000 with 2 cm cells
  anywhere in UTM.

### Time and memory

Tracing keeps only two rows of samples, or none if the grid has no cells. Its time grows with the
cells plus the points returned, times at most a logarithm, however deeply holes nest. A million
samples of smooth hills take about 30 ms. A million of pure noise at nine levels give 7 million
points, and take about a second and a gigabyte.

Thinning's time grows with the cells plus the unthinned points, times about a logarithm. On a rugged
tile of 3601 by 3601, it takes two or three times as long as `trace`. A tolerance of 0.5 and a least
area of 1 leave 1.3 million of that tile's 5.8 million points, which is 0.1% more than Douglas and
Peucker's method leaves of each line alone.

Placing usually takes one to three times as long as `trace_thinned`. A large grid that's speckled
with a no-data value can take six times, and one where the map has no room about 20.

### Where the map has no room

A thinned line can clear another by less than the map's F64s can show. If no shifts are found that
hold the two apart, the lines there keep other points, usually one more, within the same tolerance.
The call doesn't say so, and all the other rules still hold.

This has only been seen where the map's F64s are over 2^-28 of a cell apart, which in UTM means
cells under 50 cm. These are the known ways, in the far north of UTM's range:

- A no-data value such as -9999 is left in along a row or a column, and a line follows that cliff
  past a sample that's exactly on another level. It has to do so for about 20 cells at 2 cm, 200 at
  10 cm, or 2,000 at 25 cm. To have no cliff at all, return none for a missing sample.
- Two lines that both pass very close to samples each need the other to give way. At 2 cm, 3 of a
  million drawn densities had that, with values of 0 and from 1e-9 to 1.
- Many levels run beside a no-data value of -3.4e38. At 2 cm, it has been seen with 2,000 levels,
  and not with 1,000. The search then stops early, so lines elsewhere in the grid may differ too.
- The cells are under 2 cm, and it gets likelier as they shrink. It happened in 3% of drawn surveys
  at 2 mm, and in none of a million at 2 cm. Those were up to 30 by 30, with whole numbers from 0 to
  9, two to ten levels, and 10% to 50% of the samples at -9999 or -32768.

## What's proved

These hold for a grid of any size. The exact statements are the claims in contours.stet, whose terms
are defined in the laws.stet of tracing/, thinning/ and placing/.

- **Lines are where the data says.** An unthinned level has one point between each two neighbouring
  samples of a known cell that are on opposite sides of it, and no other points. Each is on exactly
  one line, once, apart from a loop's repeat of its first.
- **Points are interpolated.** Those between two samples are strictly between them, and strictly in
  order of level. Each is at most 2^-28 for each of those levels from where interpolation puts it.
- **Lines are whole.** Each unthinned line goes from side to side of known cells, with higher ground
  on its left, and closes or has both ends on the edge of the known data. Lines come in order of
  level, thinned or not.
- **On any one side of a cell,** no point is moved aside unless one would be on a sample or on
  another. Interpolation gives the nearest 2^-28 to `(level - low) / (high - low)`, as F64s work
  that out, unless `high - low` overflows.
- **In any one cell,** the ends of two unthinned segments never alternate around it, at one level or
  two, which is the condition for them not to cross. A saddle's high corners are joined just if its
  rounded mean is at or above the level.
- **Thinned lines keep their course.** Each is one of the grid's contours, with its level, its two
  ends and some of its other points, in order. A point is dropped only if its distance from the
  segment that replaces it was measured correctly and judged to be within the tolerance, and a
  tolerance of 0 drops none. A line is lost only if it's closed and was judged to be too small.
- **Bands share their lines' points,** thinned or not. Each line is in the rings of the band above
  it once, and in those of the band below it once, in reverse. The rings have no other points but
  the samples along the edge of the known data, each in its own band. A lost loop's two rings go
  with it. Every ring closes, and there's a band between each two levels.
- **A result on a map is a thinned one, moved.** Each point is within a thousandth of a step of the
  formula, as F64s work it out, and each line and ring is reversed just if one step is negative and
  the other isn't. That's proved for steps whose size is from 1e-15 to 1e15, and coordinates up to
  1e25.
- **Only bad input is refused.** A call without a placement fails if, and only if, its input is
  [refused above](#whats-refused) or your function fails. A bad tolerance or least area is then
  refused as that. A bad placement is refused as that if the other arguments are good, and with good
  arguments and samples, the only possible refusal is `levels_too_crowded`.

The proofs are about calls that return, so they don't rule out a panic or an endless loop. Some rest
on checks that are made on every call, and that panic if they fail. Those about bands need each hole
to be attached to an outline of its own band that hasn't been lost. Those about maps need the map's
F64s to be fine enough, and no shift to be too large. Indexes and arithmetic that aren't proved are
checked too.

The proofs also take your function to have no effects. If it has some, such as reading a file, they
only show that what `trace` and `lines` return is right for some grid. Stet proves the claims for
the functions that it sees here. To have one proved for yours, put a claim on your function that
makes the call.

## What's only tested

- Across a whole result, lines never meet. Polygons are valid, tile the known data and are wound the
  right way, and each hole is in the polygon directly around it.
- A saddle's mean and `is_closed()` are worked out correctly, and dividing a point's whole number of
  2^-28ths loses nothing.
- Thinning compares distances with the tolerance correctly, and measures and compares areas
  correctly. A loop around a gap stays, every other small loop goes, and a lost loop's rings take no
  other line or sample with them.
- Thinned lines stay clear of each other and of the edge of the known data, and nothing changes
  sides. Loops keep three points and their winding, and lines of one level keep their order.
- Thinning leaves few points, an open line becomes its two ends when it can, and a `Thinning` of
  zeros changes nothing.
- A map has the same points, polygons and holes as `trace_thinned` returns, in the same order,
  wherever it has room. Its lines stay apart, its bands share their points exactly and tile, and
  rounding turns no ring round. Its points are in their places beyond the proved range too.
- A bad placement is refused before any sample is asked for. The calls with a placement refuse a NaN
  or infinite sample, and don't refuse ordinary grids as too crowded. Each refusal says what's
  wrong.
- Each sample is asked for once. If your function has effects, the result is for the grid that it
  gave, and the right samples are refused.
- The three `lines` calls return just the lines of the matching `trace` call, in the same order.
- Time and memory grow as described above.

`stet test` checks the rules by brute force, in exact arithmetic, on every two-cell grid of three
values and gaps, and on generated grids of up to 16 by 16 with gaps, ties and extreme values.
Thinning's distances are checked to within 1e-12, with exact ties in examples. Maps are checked in
UTM, in degrees and near the limits, with every sign of step, and drawn cliffs and densities of up
to 30 by 30 have to keep the grid's points in UTM. `stet test --scripts` also runs these:

| Script in test/ | What it does |
|-|-|
| large.stet | It checks every point, segment, ring and hole of nine grids with about a million samples or levels. None has values that overflow. |
| speed.stet | It checks that 64 times the samples cost at most 7 times as much for each sample, level and point, and at most 10 times what sorting takes for each number. Thinning has the first of those limits, also on spirals, zigzags and nested lines. |
| tile.stet | It thins a tile of 3601 by 3601, and checks the lines, the bands' total area, the count of points and the time. |
| drone.stet | It places a survey of 1201 by 1201 with 2 cm cells at a northing of 9,999 km, and checks the points, that no lines meet, and the time. It also checks a noisy one with no-data values left in. |
| no_cells.stet | It checks that the widest grids of no rows or one row take no more memory than the tallest, in every call. |
| most_levels.stet | It tries both sides of the limit on levels, which takes 2 GB. |
