# Notes

## Rules that always hold
Unless a rule says otherwise, it holds whether or not the result is thinned, on the grid and on a
map. Comments in the tests cite these by number.

1. Contours never cross or touch, at one level or at different ones.
2. Every contour closes, or has both ends on the edge of the known data. It meets that edge nowhere
   else.
3. An unthinned contour is where the data says it is: it passes once between each two neighbouring
   samples of a known cell that are on opposite sides of its level, and nowhere else.
4. The bands cover every cell with four known corners exactly once, and cover nothing else. So a
   sample is never moved to make room on a map.
5. Neighbouring bands have exactly the points of the contour between them.
6. Every hole belongs to the polygon directly around it, however deeply islands nest.
7. Tracing costs about cells times levels at most, and asks for each sample once. Thinning's time
   grows about in step with the cells and the unthinned points, however long or nested the lines.
   A grid with no cells takes no more memory than the smallest, however wide or tall it is.
8. Thinning loses just the loops that enclose less than the least area and no untraced cell. Every
   other line keeps some of its own points, in order. Each that it drops is within the tolerance of
   the segment that replaces it, and every other line and gap stays on the same side of it. The
   tolerance and the least area are measured on the grid.
9. With y pointing up, higher ground is on a line's left, outlines run counterclockwise and holes
   run clockwise. With a placement, that's on the map, whatever the steps' signs.
10. A line or ring on a map has the points that it has on the grid, each within a thousandth of a
    step, on each axis, of where the placement puts it. Only where no shifts are found that hold
    thinned lines apart do they keep other points, within the tolerance and with no refusal.

## Other rules
- Levels that differ only in the sign of zero are one level.
- A tolerance or a least area of -0 is 0, and isn't refused.
- If several inputs are bad, the one that's reported is the first of the tolerance, the least area,
  the levels, the size and the placement.
- Open lines that stay in each other's way keep extra points, even if all could be straightened at
  once.
