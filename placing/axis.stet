// One axis of a map.
//
// A step is the size of a cell on the map, with a sign. Coordinates are whole numbers of ticks. A
// tick is the space between F64s at the end of the grid that's farther from zero, so an F64 holds
// each exactly, and geometry in ticks is the map's own.

part axis_proofs

import ./laws { fits, is_accurate }

// A point has to be within a thousandth of a step of its place. Some ticks of that are set aside
// for rounding.
const most_error_in_steps = 0.00099
const rounding_ticks = 16.0

// With these, a step has over 45,000 ticks, and a tick doesn't underflow.
const least_step = 1e-300
const least_step_share = 1e-11

pub type Axis {
  pub readonly origin: F64,
  pub readonly step: F64,
  tick: F64,

  // How many ticks a point may be moved from its nearest.
  pub readonly slack: Size,
}
  where step.abs() * 1e-16 <= tick <= step.abs() * 2.3e-5
    and (F64(slack) + rounding_ticks) * tick <= step.abs() * 0.000991

// Returns none unless F64s can show that many samples, and the points between them.
pub fn Axis.of(origin: F64, step: F64, samples: Size) -> Axis? {
  claim (result is not none) == fits(origin, step, samples)
  claim if result is some(axis) {
    identical(axis.origin, origin) and identical(axis.step, step)
  }

  end = origin + F64(max(samples - 1, 0)) * step
  if not (origin.is_finite() and step.is_finite() and end.is_finite()) { return none }

  farthest = max(origin.abs(), end.abs())
  if step.abs() < least_step or step.abs() < farthest * least_step_share { return none }

  (_, exponent) = max(farthest, step.abs()).frexp()
  tick = 1.0.ldexp(exponent - 53)
  slack = (step.abs() / tick * most_error_in_steps - rounding_ticks).to_int()
    else panic("a step has at most 2^53 ticks")
  Axis { origin, step, tick, slack }
}

// Returns the tick that's nearest to where a coordinate of the grid belongs.
pub fn Axis.nearest(self, cells: F64) -> Int {
  ((@origin + cells * @step) / @tick).round().to_int(-(1 << 53), 1 << 53)
    else panic("a point is in the grid")
}

pub fn Axis.coordinate(self, ticks: Int) -> F64 { F64(ticks) * @tick }

pub fn Axis.cells_per_tick(self) -> F64 { @tick / @step.abs() }

// Converts a move of less than a cell, rounding toward zero.
pub fn Axis.ticks_in(self, cells: F64) -> Int {
  (@step / @tick * cells).to_int() else panic("a step has at most 2^53 ticks")
}
