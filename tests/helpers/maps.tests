// The maps that the tests place grids on.

import contours { Placement, Point }

pub fn placement_of(origin: (F64, F64), step: (F64, F64)) -> Placement {
  Placement { origin: Point { x: origin.0, y: origin.1 }, step_x: step.0, step_y: step.1 }
}

pub table Region        | origin: (F64, F64)       | step: (F64, F64) {
  far_north             | (833_000.1, 9_999_000.3) | (0.02, 0.02)
  across_the_equator    | (500_000.0, 0.1)         | (0.02, 0.03)
  across_a_power_of_two | (524_287.9, 8_388_607.9) | (0.02, 0.02)
  in_degrees            | (179.0, -89.0)           | (1.0 / 3600.0, 1.0 / 3600.0)
  tiny_and_huge         | (1e-290, 1e300)          | (1e-298, 3e291)
  near_the_limit        | (1e7, -1e7)              | (1.1e-4, 1.15e-4)
}

// A flip makes that axis's step negative.
pub fn Region.placement(self, flips_x: Bool = false, flips_y: Bool = false) -> Placement {
  (step_x, step_y) = @step
  placement_of(
    @origin,
    (if flips_x { -step_x } else { step_x }, if flips_y { -step_y } else { step_y }),
  )
}
