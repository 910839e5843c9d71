// Tries both sides of the limit on levels, which takes a list of 2 GB. The first level is NaN, so a
// list that passes the limit is refused for that, and is never sorted.

import contours { Problem }
import ./support/mismatch { ensure }

fn refusal(call: fn() fails Problem) -> Problem? {
  call() catch problem { return problem }
  none
}

fn ensure_refused(levels: [F64], expected: Problem) {
  by_trace = refusal(() => { _ = contours.trace(2, 2, levels, (_, _) => 0.0) })
  by_lines = refusal(() => { _ = contours.lines(2, 2, levels, (_, _) => 0.0) })
  message = "with {levels.size} levels, both calls should say that {expected}"
  ensure(by_trace == expected and by_lines == expected, message)
}

fn main() {
  var levels = List.filled(1 << 28, 0.0)
  levels[0] = F64.nan()
  ensure_refused(levels, :too_many_levels)
  ensure_refused(levels[..levels.size - 1], :level_not_finite(0))
}
