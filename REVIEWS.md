# Reviews

## 2027-01-07, at 27c5be0

I called the package from another project, and judged its answers in exact arithmetic with a checker
of my own.

- 30,000 generated grids of up to 22 by 22, with ties, gaps, cliffs and extreme values, thinned and
  placed in UTM, in degrees and at the limits, with every sign of step. No lines met, no ring was
  wound wrongly, no hole was misplaced, no dropped point strayed, and nothing panicked.
- 6,765 runs on made-up surveys of up to 300 by 300, and a million on tiny grids, comparing how many
  points each line has on the map and on the grid. That found the bug below.
- Spirals, combs, cones, checkerboards and long strips, up to a million samples, at tolerances of
  0.5 and 1e9. Time grew about in step with size, and no call took over 3 s.
- Bad placements, which asked for no sample, empty and one-row grids, README.md's examples, and
  running the demo. All were as documented.

### Bug: with 2 cm cells, a thinned line can have other points on the map than on the grid

This one is minor: the lines were still apart, and the bands valid. Rows are given from y = 0. Both
inputs have origin (500000, 5000000) and steps (0.02, -0.02), with `trace_placed` or `lines_placed`.

1. `0 -9999 -9999 0 / -9999 1 2 1`, levels 0 and 1, tolerance 0.25.
   - `trace_thinned` gives level 0 three points: (0.9999, 1), (2, 0.9998) and (3 - 2^-28, 0). The
     map should have those three, placed and reversed.
   - It has four: (500000.0599999702, 5000000), (500000.04, 4999999.980004), **(500000.02,
     4999999.980002)** and (500000.01999799995, 4999999.98).
2. A density with no missing-data value: `1e-9 0 0.1 / 0 1 0 / 0 1e-5 1e-7`, levels 1e-8, 1e-7 and
   1e-6, tolerance 2.
   - `trace_thinned` makes one line at 1e-6 just its ends, (2, 0.99999) and (1.90909, 2).
   - On the map it has a third point, (500000.0399999106, 4999999.98).

TICKET.md asks for the same lines as today, and names 2 cm cells in UTM. README.md and NOTES.md let
lines keep other points if no shifts are found, but say that at 2 cm this takes hundreds of levels.
These inputs have two and three. The right answer exists for both: within 60 tries of random shifts,
none over 1e-5 of a cell, I had a map with the grid's own points that passed every exact check.

It happened in 46 of 2,365 runs on 2 cm surveys that had -9999, -32767 or -3.4e38 left in as samples,
and placing then took up to 15 times as long as `trace_thinned`. It didn't in 2,230 without such
values, or in 2,170 with one-second cells.

### For the owner to decide

- NOTES.md asks whether other points are better than a refusal. Going by the bug, a refusal would
  turn away some ordinary surveys. A caller isn't told when it happens.
- `levels_too_crowded` refuses a 2 cm survey after all its samples are read, though the ticket only
  allows refusals well beyond such grids. `-3.4e38 200 / 200 200` at origin (500000, 9999000), with
  levels every 0.01 from 0, works with 11,000 levels and is refused with 11,100. That's 111 m of
  relief at 1 cm, with the no-data value left in. README.md gives the limit.
