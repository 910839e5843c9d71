# Notes

## Open questions
- SPEC.md doesn't say what a NaN or infinite sample means. It's refused, with its position, since
  the sample function already has a way to say "missing" and a silent gap could hide a caller's bug.
- SPEC.md doesn't say whether contours may touch. Here they never do, so that every polygon is
  valid. The price is that a contour passes a hair beside a sample that's on its level, and not
  through it. So a peak on a level is a polygon 2^-27 of a cell wide, which collapses to a point if
  a caller rounds it, as F32s or most map formats do. Should such polygons be left out instead?
- SPEC.md doesn't say how exact the saddle rule has to be. Here a tie is settled in F64s, so it can
  depend on the unit: the rows `3 0` and `1 4` have their high corners joined at level 2, but
  `0.3 0` and `0.1 0.4` don't at 0.2. An exact sum wouldn't change that, though a tolerance would.

## Rules that always hold
1. Contours never cross or touch, at one level or at different ones.
2. Every contour closes, or has both ends on the edge of the known data.
3. A contour is where the data says it is: it passes once between each two neighbouring samples of
   a known cell that are on opposite sides of its level, and nowhere else.
4. The bands cover every cell with four known corners exactly once, and cover nothing else.
5. Neighbouring bands have exactly the points of the contour between them.
6. Every hole belongs to the polygon directly around it, however deeply islands nest.
7. Tracing costs about cells times levels at most, and asks for each sample once.

## Other rules
- Levels that differ only in the sign of zero are one level.
