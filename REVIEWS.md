# Reviews

## 2027-01-07, at 27c5be0

I called the package from another project, and judged its answers in exact arithmetic with a checker
of my own.

- 30,000 generated grids of up to 22 by 22, with ties, gaps, cliffs and extreme values, thinned and
  placed in UTM, in degrees and at the limits, with every sign of step. No lines met, no ring was
  wound wrongly, no hole was misplaced, no dropped point strayed, and nothing panicked.
- 6,765 runs on made-up surveys of up to 300 by 300, and a million on tiny grids, comparing how many
  points each line has on the map and on the grid. That found the bug below.
- Spirals, combs, cones, checkerboards and long strips, up to a million samples, at tolerances of
  0.5 and 1e9. Time grew about in step with size, and no call took over 3 s.
- Bad placements, which asked for no sample, empty and one-row grids, README.md's examples, and
  running the demo. All were as documented.

### Bug: with 2 cm cells, a thinned line can have other points on the map than on the grid

This one is minor: the lines were still apart, and the bands valid. Rows are given from y = 0. Both
inputs have origin (500000, 5000000) and steps (0.02, -0.02), with `trace_placed` or `lines_placed`.

1. `0 -9999 -9999 0 / -9999 1 2 1`, levels 0 and 1, tolerance 0.25.
   - `trace_thinned` gives level 0 three points: (0.9999, 1), (2, 0.9998) and (3 - 2^-28, 0). The
     map should have those three, placed and reversed.
   - It has four: (500000.0599999702, 5000000), (500000.04, 4999999.980004), **(500000.02,
     4999999.980002)** and (500000.01999799995, 4999999.98).
2. A density with no missing-data value: `1e-9 0 0.1 / 0 1 0 / 0 1e-5 1e-7`, levels 1e-8, 1e-7 and
   1e-6, tolerance 2.
   - `trace_thinned` makes one line at 1e-6 just its ends, (2, 0.99999) and (1.90909, 2).
   - On the map it has a third point, (500000.0399999106, 4999999.98).

TICKET.md asks for the same lines as today, and names 2 cm cells in UTM. README.md and NOTES.md let
lines keep other points if no shifts are found, but say that at 2 cm this takes hundreds of levels.
These inputs have two and three. The right answer exists for both: within 60 tries of random shifts,
none over 1e-5 of a cell, I had a map with the grid's own points that passed every exact check.

It happened in 46 of 2,365 runs on 2 cm surveys that had -9999, -32767 or -3.4e38 left in as samples,
and placing then took up to 15 times as long as `trace_thinned`. It didn't in 2,230 without such
values, or in 2,170 with one-second cells.

### For the owner to decide

- NOTES.md asks whether other points are better than a refusal. Going by the bug, a refusal would
  turn away some ordinary surveys. A caller isn't told when it happens.
- `levels_too_crowded` refuses a 2 cm survey after all its samples are read, though the ticket only
  allows refusals well beyond such grids. `-3.4e38 200 / 200 200` at origin (500000, 9999000), with
  levels every 0.01 from 0, works with 11,000 levels and is refused with 11,100. That's 111 m of
  relief at 1 cm, with the no-data value left in. README.md gives the limit.

## 2027-01-07, at 5c8d97b

A second review of the same code, which looked where the first didn't. I found no new kind of bug,
but the one above reaches further than it says.

- 247,800 generated grids of up to 24 by 24, with ties and gaps, against a model of thinning in
  exact arithmetic. Just the right loops went, those around gaps stayed, no line changed sides, and
  each open line that could be just its ends was. Polygons were connected, even where rings touch,
  and tiled the known cells. `lines_thinned` and `lines_placed` matched their `trace` calls.
- 9,500 maps with cells from 0.11 mm to 30 m, with very unequal steps, with 2 cm cells in degrees,
  and across a power of two. On the 3,277 that I checked exactly, which included each whose points
  differed from the grid's, no rings crossed and none was wound wrongly.
- Data with many ties, up to a million samples: ramps in whole metres, class codes, counts, roofs,
  narrow densities, scattered gaps and slanting edges. No call took over 2.3 s.
- A pattern at the far end of grids of 2^25 by 8 and 8 by 2^25. Its thinned lines were the same as
  at the origin, and origin (0, 0) with steps of 1 changed nothing.
- A `sample` that counts its calls, fails, reads a missing file or calls the package itself. Also
  `stet prove deps` in a caller, and `stet release` on a clone. All worked.

### The bug above also happens with 10 cm and 25 cm cells, and keeps open lines from being straight

It's still minor: the lines stayed apart, and the bands valid. Rows are given from y = 0. Both
inputs have origin (500000, 9000000), with `trace_placed` or `lines_placed`.

1. `-9999 2 1 2 / -9999 -9999 0 -9999`, levels 1 and 2, tolerance 0.5, steps (0.25, -0.25).
   - `trace_thinned` makes the line at 1 just its ends, (3, 0.0001) and (0.9999, 0).
   - On the map it has a third point, (500000.25, 8999999.999975003).
   - The two points (500000.2499, 9000000) and (500000.75, 8999999.9999) would be right.
2. `6 5 6 -9999 / -9999 -9999 -9999 -9999`, levels 5 and 6, tolerance 3, steps (0.1, -0.1).
   - `trace_thinned` makes the line at 5 just its ends, (2.0001, 0) and (0, 0.0001).
   - On the map it has a third point, (500000.2, 8999999.999990005).
   - The two points (500000, 8999999.99995) and (500000.20005, 9000000) would be right.

TICKET.md asks for the same lines as today. Each pair that I give is within a thousandth of a step,
and the map passed the exact checks with it. README.md and NOTES.md mention only 2 cm cells, and
still say that it takes hundreds of levels.

On noisy whole-number grids of up to 30 by 30, with 10% to 50% of the samples at -9999 or -32768,
the points differed in 2,442 of 14,400 runs at 10 cm, and in 360 of 12,000 at 25 cm. They didn't in
52,500 runs with cells of 50 cm to 10 m, or of one second. Among the 9,500 maps it also happened at
5 cm, and with 2 cm cells in degrees, but only with such a value left in as a sample.

### For the owner to decide

Nothing new. The two questions above are still open, and the first applies to cells of up to 25 cm.
