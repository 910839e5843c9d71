// A point that's moved by no more than the slack is still within a thousandth of a step.

part of axis

pub proof fn slack_is_accurate(axis: Axis, cells: F64, ticks: Int) {
  require -(1 << 60) <= ticks <= 1 << 60

  claim if axis.nearest(cells) returns nearest and (ticks - nearest).abs() <= axis.slack {
    is_accurate(axis.coordinate(ticks), cells, axis.origin, axis.step)
  }

  rounding_is_small(axis.origin + cells * axis.step, axis.step.abs(), axis.tick, axis.slack, ticks)
}

proof fn rounding_is_small(place: F64, step: F64, tick: F64, slack: Size, ticks: Int) {
  require step * 1e-16 <= tick <= step * 2.3e-5,
    (F64(slack) + rounding_ticks) * tick <= step * 0.000991
  require -(1 << 60) <= ticks <= 1 << 60

  claim if 1e-15 <= step <= 1e15
      and place.abs() <= 1e25
      and (place / tick).round().to_int(-(1 << 53), 1 << 53) is some(nearest)
      and (ticks - nearest).abs() <= slack {
    (F64(ticks) * tick - place).abs() <= step * 0.001
  }

  if not (1e-15 <= step <= 1e15 and place.abs() <= 1e25) { return }
  nearest = (place / tick).round().to_int(-(1 << 53), 1 << 53) else return
  if (ticks - nearest).abs() > slack { return }
  prove 9e-32 <= tick <= 1e11
  prove (place / tick).abs() <= 9.1e15
  prove (F64(nearest) - place / tick).abs() <= 4.0
  prove F64(slack) <= 1e13
  prove slack <= 10_000_000_000_001
  prove (F64(ticks) - F64(nearest)).abs() <= F64(slack) + 3.0
  prove (F64(nearest) * tick - place).abs() <= 7.0 * tick
  errors_add_up(F64(ticks), F64(nearest), place, step, tick, F64(slack))
}

proof fn errors_add_up(ticks: F64, nearest: F64, place: F64, step: F64, tick: F64, slack: F64) {
  require ticks.abs() <= 9.2e15, nearest.abs() <= 9.2e15, place.abs() <= 1e25
  require 1e-15 <= step <= 1e15, 9e-32 <= tick <= 1e11, 0.0 <= slack <= 2e13
  require (ticks - nearest).abs() <= slack + 3.0, (nearest * tick - place).abs() <= 7.0 * tick
  require (slack + rounding_ticks) * tick <= step * 0.000991

  claim (ticks * tick - place).abs() <= step * 0.001
}
