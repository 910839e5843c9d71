# Notes

## Open questions
- With cells of 2 cm or more in UTM, cliffs of -9999 and densities should keep the grid's points. A
  very few can't, such as a straight cliff of about 20 cells along the rim (see "Where the map has
  no room" in README.md). No shift along a cell's side is enough there, so rules 1, 2 and 4 come
  first, and a line keeps another point. Moving samples too might make room, but would bend the rows
  and the rim, so that bands no longer cover just the known cells. Is it right not to?

## Rules that always hold
1. Contours never cross or touch, at one level or at different ones, thinned or not.
2. Every contour closes, or has both ends on the edge of the known data. It meets that edge nowhere
   else.
3. An unthinned contour is where the data says it is: it passes once between each two neighbouring
   samples of a known cell that are on opposite sides of its level, and nowhere else.
4. The bands cover every cell with four known corners exactly once, and cover nothing else, thinned
   or not.
5. Neighbouring bands have exactly the points of the contour between them, thinned or not.
6. Every hole belongs to the polygon directly around it, however deeply islands nest.
7. Tracing costs about cells times levels at most, and asks for each sample once. Thinning's time
   grows about in step with the cells and the unthinned points, however long or nested the lines.
   A grid with no cells takes no more memory than the smallest, however wide or tall it is.
8. A thinned line keeps some of its own points, in order. Each that it drops is within the tolerance
   of the segment that replaces it, and every other line and gap stays on the same side of it.
9. Thinning loses just the loops that enclose less than the least area and no untraced cell.
10. With a placement, every point is within a thousandth of a step, on each axis, of where that puts
    it. The rules above hold on the map too, with the tolerance and the least area measured on the
    grid.
11. Higher ground is on a line's left, outlines run counterclockwise and holes run clockwise. With a
    placement, that's on the map, with its y pointing up, whatever the steps' signs.
12. A thinned line or ring has the same points on the map as on the grid. Where no shifts are found
    that hold those lines apart, they keep other points within the tolerance, with no refusal.

## Other rules
- Levels that differ only in the sign of zero are one level.
- A tolerance or a least area of -0 is 0, and isn't refused.
- If several inputs are bad, a bad tolerance is reported first, and then a bad least area. A bad
  placement is reported after bad levels or a bad size.
- Open lines that stay in each other's way keep extra points, even if all could be straightened at
  once.
