// Checks that the widest grids of no rows or one row take no more memory than the tallest, in every
// call, and that each of their samples is asked for once.

import contours { Contours, Placement, Point, Thinning, max_side }
import unix { Process }
import ./support/mismatch { Mismatch, ensure }

const levels = [5.0]
const thinning = Thinning { tolerance: 0.5 }
const placement = Placement { origin: Point { x: 0.0, y: 0.0 }, step_x: 1.0, step_y: -1.0 }

// The peak may creep up by this much. A byte for each column would add 32 MB.
const spare_bytes = 4 << 20

type Call = trace | lines | trace_thinned | lines_thinned | trace_placed | lines_placed

// Whether the call returns no lines, and two empty bands if it returns any.
fn Call.finds_nothing(self, width: Int, height: Int, sample: fn(Int, Int) -> F64?) -> Bool {
  match self {
    :trace => is_blank(contours.trace(width, height, levels, sample))
    :lines => contours.lines(width, height, levels, sample).is_empty()
    :trace_thinned => is_blank(contours.trace_thinned(width, height, levels, thinning, sample))
    :lines_thinned => contours.lines_thinned(width, height, levels, thinning, sample).is_empty()
    :trace_placed =>
      is_blank(contours.trace_placed(width, height, levels, placement, thinning, sample))
    :lines_placed =>
      contours.lines_placed(width, height, levels, placement, thinning, sample).is_empty()
  }
}

fn is_blank(traced: Contours) -> Bool {
  traced.lines.is_empty() and traced.bands.map(band => band.polygons.size) == [0, 0]
}

// Makes each call, and returns the most memory that this process has used so far.
fn peak_after(width: Int, height: Int) -> Int {
  for call in Call.all {
    var asked = 0, are_in_turn = true
    is_empty = call.finds_nothing(width, height, (x, y) => {
      if x >= width or y * width + x != asked { are_in_turn = false }
      asked += 1
      F64(x)
    })

    ensure(is_empty, "{call} found something in {width} by {height}")
    ensure(are_in_turn and asked == width * height, "{call} didn't ask once for each sample")
  }

  :ok(_, _, peak) = Process.resource_usage() else fail Mismatch { message: "can't read the peak" }
  peak
}

fn main() {
  for short_side in [0, 1] {
    tall = peak_after(short_side, max_side)
    wide = peak_after(max_side, short_side)
    message = "{max_side} by {short_side} took {wide >> 20} MB, not {tall >> 20}"
    ensure(wide <= tall + spare_bytes, message)
  }
}
