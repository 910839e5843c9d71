// Finds where a shortcut passes a point so closely that they might change sides on a map.

import ../thinning/exact { Vector }
import ../tracing/spacing { units_per_cell }

// A shortcut's ends and a point beside it, in units of the grid. They run counterclockwise there.
pub data Turn { corners: [Vector; 3] }

// No point is as much as this many units from where it belongs on a map, on either axis.
const most_error_in_units = units_per_cell / 1000

// Returns the turn that three points make, unless they're in line, or too far from that for any map
// to straighten it.
pub fn Turn.if_slight(from: Vector, to: Vector, point: Vector) -> Turn? {
  (way, offset) = (to.minus(from), point.minus(from))
  size = way.x.abs() + way.y.abs() + offset.x.abs() + offset.y.abs()
  most_change = 2 * most_error_in_units * i128(size + 4 * most_error_in_units)
  area = way.cross(offset)
  if area == 0 or area.abs() > most_change { return none }
  Turn { corners: if area > 0 { [from, to, point] } else { [to, from, point] } }
}
