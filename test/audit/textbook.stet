// The textbook's table for marching squares, which the tests and the audits compare with.

pub type Compass = south | east | north | west

// From its lowest bit, a case says whether the southwest, southeast,
// northeast and northwest corners are at or above the level.
pub fn textbook_case(case: Int, is_center_above: Bool) -> List<(Compass, Compass)> {
  match case {
    1 => [(:south, :west)]
    2 => [(:east, :south)]
    3 => [(:east, :west)]
    4 => [(:north, :east)]
    5 if is_center_above => [(:south, :east), (:north, :west)]
    5 => [(:south, :west), (:north, :east)]
    6 => [(:north, :south)]
    7 => [(:north, :west)]
    8 => [(:west, :north)]
    9 => [(:south, :north)]
    10 if is_center_above => [(:west, :south), (:east, :north)]
    10 => [(:east, :south), (:west, :north)]
    11 => [(:east, :north)]
    12 => [(:west, :east)]
    13 => [(:south, :east)]
    14 => [(:west, :south)]
    else => []
  }
}
